// Why merging lines does what the rule says of whole tables. None of this is compiled.
part of merge

spec fn triple_in(sides: Sides, number: Int) -> Triple {
  Triple {
    target: line_in(sides.mine, number),
    source: line_in(sides.theirs, number),
    earlier: line_in(sides.earlier, number),
  }
}

// The zeros past the end of a short field make no difference.
proof fn field_is_in_line(a: [u8], b: [u8], number: Int, offset: Int) {
  require a.size == b.size, 0 <= number, 0 <= offset < 64
  claim has_same_field(a, b, number * 64 + offset)
    == agree_on(line_in(a, number), line_in(b, number), offset / 8)
}

proof fn byte_is_merged(sides: Sides, number: Int, offset: Int, source_wins: Bool) {
  spec triple = triple_in(sides, number)
  spec at = number * 64 + offset

  require has_one_size(sides), 0 <= number, 0 <= offset < 64

  claim triple.is_clash(offset / 8) == (sides.outcome(at) is :clash)
  claim triple.merged_line(source_wins)[offset]
    == line_in(sides.merged(source_wins), number)[offset]

  // The rule makes three comparisons, and each gives the same answer on the lines.
  field_is_in_line(sides.theirs, sides.earlier, number, offset)
  field_is_in_line(sides.theirs, sides.mine, number, offset)
  field_is_in_line(sides.mine, sides.earlier, number, offset)
}

proof fn line_clashes(sides: Sides, number: Int) {
  require has_one_size(sides), 0 <= number
  claim every field in 0..8 {
    triple_in(sides, number).is_clash(field) == sides.clashes_at(number * 64 + field * 8)
  }
}

proof fn clashes_are_in_changed_lines(sides: Sides) {
  require has_one_size(sides)
  claim every at: Int {
    if sides.clashes_at(at) {
      at >= 0 and line_in(sides.theirs, at / 64) != line_in(sides.earlier, at / 64)
    }
  }
}

proof fn line_is_merged(sides: Sides, number: Int, source_wins: Bool) {
  spec triple = triple_in(sides, number)
  spec line = line_in(sides.merged(source_wins), number)

  require has_one_size(sides), 0 <= number

  claim triple.merged_line(source_wins) == line
  claim triple.source != triple.earlier or line == triple.target

  prove every offset in 0..64 { triple.merged_line(source_wins)[offset] == line[offset] } by {
    byte_is_merged(sides, number, offset, source_wins)
  }
}

proof fn group_is_merged(sides: Sides, group: Size, source_wins: Bool) {
  require has_one_size(sides)
  claim every page in 0..64 {
    every position in 0..64 {
      spec triple = triple_in(sides, number_of(group, page, position))
      spec line = line_in(sides.merged(source_wins), number_of(group, page, position))
      triple.merged_line(source_wins) == line
        and (triple.source != triple.earlier or line == triple.target)
    }
  } by {
    line_is_merged(sides, number_of(group, page, position), source_wins)
  }
}

// Putting in the lines that differ is the same as writing the whole table.
pub proof fn difference_makes_write(lines: Layer, view: View, before: [u8], after: [u8]) {
  require sees(view, before), before.size == after.size, is_difference(lines, before, after)
  claim makes_write(lines, view, after)

  prove every group: Size {
    every page in 0..64 { makes_page(lines, view, after, group, page) }
  } by {
    difference_makes_page(lines, view, before, after, group, page)
  }
}

proof fn difference_makes_page(
  lines: Layer,
  view: View,
  before: [u8],
  after: [u8],
  group: Size,
  page: Position,
) {
  require sees(view, before), before.size == after.size, is_difference(lines, before, after)
  claim makes_page(lines, view, after, group, page)

  prove every position in 0..64 {
    spec number = number_of(group, page, position)
    patched(line_in(before, number), 0 - number * 64, after) == line_in(after, number)
  }

  if not is_touched(group, page, 0, after.size) {
    prove every position in 0..64 { lines.stored(group, page, position) is none }
    no_positions_make_zero(lines.bitmap(group, page))
  }
}
