// Works out what bringing one view's changes into another would do, and alters neither.
part proofs/merge

import ./fields { Triple, agree_on, field_size, fields_per_line }
import ./layer { Layer }
import ./packed { Position, is_set, no_positions_make_zero }
import ./replica { Sides, are_differing_lines, has_same_field }
import ./units {
  Line, differ, group_size, is_ascending, line_in, line_size, lines_where, number_of, patched,
  place_of,
}
import ./view { View }
import ./writer { is_touched, makes_page, makes_write }

// Three views of one Base. `changed` lists the lines in which the source differs from `earlier`, in
// order, and no other line is read.
pub data Merge { target: View, source: View, earlier: View, changed: [Int] }

// Whether the target reads as my side, and the source as theirs.
pub spec fn Merge.stands_for(self, sides: Sides) -> Bool {
  has_one_size(sides)
    and sees(@target, sides.mine)
    and sees(@source, sides.theirs)
    and sees(@earlier, sides.earlier)
    and are_differing_lines(@changed, sides.theirs, sides.earlier)
}

pub spec fn has_one_size(sides: Sides) -> Bool {
  sides.mine.size == sides.theirs.size == sides.earlier.size
}

pub spec fn sees(view: View, bytes: [u8]) -> Bool {
  bytes.size == view.base.bytes.size
    and view.changes.groups.size == bytes.size.ceil_div(group_size)
    and every group: Size {
      every page in 0..64 {
        every position in 0..64 {
          view.seen(group, page, position) == line_in(bytes, number_of(group, page, position))
        }
      }
    }
}

// The offsets of the fields that clash, in order.
pub simd fn Merge.clashes(self, sides: ProofOnly<Sides>) -> List<Int> {
  proved require @stands_for(sides)
  claim sides.are_clashes(result)

  var offsets = List<Int>()
  for i, number in @changed {
    invariant every at: Int {
      offsets.has(at) == (@changed[..i].has(at.floor_div(64)) and sides.clashes_at(at))
    }

    (group, page, position) = place_of(number)
    triple = @triple(group, page, position)
    proof line_clashes(sides, number)
    prove every at in offsets { at < number * 64 }
    add_clashes(edit offsets, triple, number, sides)
  }

  proof clashes_are_in_changed_lines(sides)
  offsets
}

inline fn add_clashes(
  edit offsets: List<Int>,
  triple: Triple,
  number: Size,
  sides: ProofOnly<Sides>,
) {
  proved require is_ascending(offsets) and every at in offsets { at < number * 64 }
  proved require every field in 0..8 {
    triple.is_clash(field) == sides.clashes_at(number * 64 + field * 8)
  }

  claim is_ascending(offsets)
  claim every at: Int {
    offsets.has(at)
      == ((old offsets).has(at) or (number * 64 <= at < number * 64 + 64 and sides.clashes_at(at)))
  }

  for field in 0..fields_per_line {
    spec next = number * 64 + field * 8

    invariant every at: Int {
      offsets.has(at)
        == ((old offsets).has(at) or (number * 64 <= at < next and sides.clashes_at(at)))
    }

    if triple.clashes(field) { offsets.push(number * line_size + field * field_size) }
  }
}

// The merged lines that differ from the target's.
pub simd fn Merge.new_lines(self, source_wins: Bool, sides: ProofOnly<Sides>) -> Layer {
  spec merged = sides.merged(source_wins)

  proved require @stands_for(sides)
  claim is_difference(result, sides.mine, merged)

  var lines = Layer.new(@target.base.bytes.size)
  for index in 0..lines.groups.size {
    invariant every group: Size {
      every page in 0..64 {
        every position in 0..64 {
          lines.stored(group, page, position)
            == if group < index {
              new_line(sides.mine, merged, number_of(group, page, position))
            } else {
              none
            }
        }
      }
    }

    @add_new_lines(edit lines, index, source_wins, sides)
  }

  lines
}

// Whether a layer holds just the lines of `after` that differ from those of `before`.
pub spec fn is_difference(lines: Layer, before: [u8], after: [u8]) -> Bool {
  every group: Size {
    every page in 0..64 {
      every position in 0..64 {
        lines.stored(group, page, position)
          == new_line(before, after, number_of(group, page, position))
      }
    }
  }
}

pub spec fn new_line(before: [u8], after: [u8], number: Int) -> Line? {
  if line_in(after, number) != line_in(before, number) { line_in(after, number) } else { none }
}

inline fn Merge.add_new_lines(
  self,
  edit lines: Layer,
  index: Size,
  source_wins: Bool,
  sides: ProofOnly<Sides>,
) {
  spec merged = sides.merged(source_wins)

  proved require @stands_for(sides) and @has_group(index)
  claim lines.groups.size == old lines.groups.size
  claim every group: Size {
    every page in 0..64 {
      every position in 0..64 {
        lines.stored(group, page, position)
          == if group == index
              and new_line(sides.mine, merged, number_of(group, page, position)) is some(line) {
                some(line)
              } else {
                (old lines).stored(group, page, position)
              }
      }
    }
  }

  proof group_is_merged(sides, index, source_wins)
  listed = @target.base.listed_lines(@changed, index) else return
  altered = lines_where(listed, (page, position) => {
    triple = @triple(index, page, position)
    differ(triple.merged(source_wins), triple.target)
  })

  lines.put_lines(index, altered, (page, position) => {
    @triple(index, page, position).merged(source_wins)
  })
}

spec fn Merge.has_group(self, group: Size) -> Bool {
  is_in(@target, group) and is_in(@source, group) and is_in(@earlier, group)
}

spec fn is_in(view: View, group: Size) -> Bool {
  group * group_size < view.base.bytes.size and group < view.changes.groups.size
}

inline fn Merge.triple(self, group: Size, page: Position, position: Position) -> Triple {
  proved require @has_group(group)
  claim never panics
  claim terminates
  claim result.target == @target.seen(group, page, position)
    and result.source == @source.seen(group, page, position)
    and result.earlier == @earlier.seen(group, page, position)

  Triple {
    target: @target.whole_line(group, page, position),
    source: @source.whole_line(group, page, position),
    earlier: @earlier.whole_line(group, page, position),
  }
}
