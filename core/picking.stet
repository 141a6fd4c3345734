// Picks some of a view's lines, and puts them in the copy that an apply keeps.
import ./base { Base, Version }
import ./layer { Layer }
import ./packed { Packed, Position, positions_where }
import ./units { Line, differ, group_size, is_ascending, number_of, pages_per_group }
import ./view { View }

// The lines with these numbers, which are in order, as a view sees them.
pub simd fn pick(view: View, numbers: [Int]) -> Layer {
  proved require is_ascending(numbers)
  claim result.groups.size == view.base.bytes.size.ceil_div(group_size)
  claim has_picked(result, view, numbers, result.groups.size)

  var picked = Layer.new(view.base.bytes.size)
  for index in 0..picked.groups.size {
    invariant has_picked(picked, view, numbers, index)

    pick_in_group(edit picked, view, numbers, index)
  }

  picked
}

inline fn pick_in_group(edit picked: Layer, view: View, numbers: [Int], index: Size) {
  require index * group_size < view.base.bytes.size, index < view.changes.groups.size
  proved require is_ascending(numbers)
  claim picked.groups.size == old picked.groups.size
  claim every group: Size {
    every page in 0..64 {
      every position in 0..64 {
        picked.stored(group, page, position)
          == if group == index and numbers.has(number_of(index, page, position)) {
            some(view.seen(index, page, position))
          } else {
            (old picked).stored(group, page, position)
          }
      }
    }
  }

  listed = view.base.listed_lines(numbers, index) else return
  picked.put_lines(index, listed, (page, position) => view.whole_line(index, page, position))
}

// Whether a layer holds just those of a view's numbered lines that are in the groups before `end`.
pub spec fn has_picked(picked: Layer, view: View, numbers: [Int], end: Int) -> Bool {
  every group: Size {
    every page in 0..64 {
      every position in 0..64 {
        picked.stored(group, page, position)
          == if group < end and numbers.has(number_of(group, page, position)) {
            some(view.seen(group, page, position))
          } else {
            none
          }
      }
    }
  }
}

// Puts the picked lines in a layer that lies over a version of the base. Their pages are left
// loose, with just the lines that differ from that version, even if they were full.
pub simd fn record(edit kept: Layer, picked: Layer, base: Base, version: Version) {
  spec before = View { base, version, changes: old kept }

  claim has_recorded(before, kept, picked, picked.groups.size * 64)

  for index, pages in picked.groups {
    invariant has_recorded(before, kept, picked, index * 64)

    if pages.pages() == 0 {
      prove every page in 0..64 { picked.bitmap(index, page) == 0 }
      continue
    }

    for page in 0..pages_per_group {
      invariant has_recorded(before, kept, picked, index * 64 + page)

      if picked.held(index, page) != 0 {
        record_page(edit kept, picked, base, version, index, page)
      }
    }
  }
}

// Whether the pages before `end` have had their picked lines, and all others are as they were.
pub spec fn has_recorded(before: View, after: Layer, picked: Layer, end: Int) -> Bool {
  after.groups.size == before.changes.groups.size and every group: Size {
    every page in 0..64 {
      if group * 64 + page < end and picked.bitmap(group, page) != 0 {
        every position in 0..64 {
          after.stored(group, page, position) == recorded(before, picked, group, page, position)
        }
      } else {
        after.agrees_on(before.changes, group, page)
      }
    }
  }
}

// What's held for a line, in a page that has picked lines.
pub spec fn recorded(
  before: View,
  picked: Layer,
  group: Size,
  page: Position,
  position: Position,
) -> Line? {
  line = picked.stored(group, page, position) else before.seen(group, page, position)
  if line != before.original(group, page, position) { line } else { none }
}

inline fn record_page(
  edit kept: Layer,
  picked: Layer,
  base: Base,
  version: Version,
  group: Size,
  page: Position,
) {
  spec before = View { base, version, changes: old kept }

  require group * group_size < base.bytes.size

  claim kept.agrees_except(old kept, group, page)
  claim every position in 0..64 {
    kept.stored(group, page, position) == recorded(before, picked, group, page, position)
  }

  pages = picked.groups[group]
  var lines = kept.take_page(group, page)
  lines.put_all(picked.held(group, page), position => pages.held_line(page, position))

  // A comparison takes each line of a page that isn't full to differ from the original.
  changed = positions_where(lines.bitmap, position => {
    differ(lines.item(position), base.whole_line(version, group, page, position))
  })

  kept.put_page(group, page, Packed.of(changed, position => lines.item(position)))
}
