// Why a comparison needn't read most lines, and how its list grows. None of this is compiled.
part of comparison

spec fn has_same_originals(a: View, b: View, group: Size) -> Bool {
  every page in 0..64 {
    every position in 0..64 {
      a.original(group, page, position) == b.original(group, page, position)
    }
  }
}

// A line that's marked as surely differing does, and one that nothing holds doesn't.
proof fn marks_are_enough(
  a: View,
  b: View,
  between: [Past],
  group: Size,
  page: Position,
  position: Position,
  replaced: u64,
  recurring: u64,
) {
  spec in_a = a.changes.bitmap(group, page)
  spec in_b = b.changes.bitmap(group, page)

  require identical(a.base, b.base), a.is_minimal(group, page), b.is_minimal(group, page)
  require a.base.tells_apart(a.version, b.version, between, group, page, position)
  require is_set(replaced, position) == is_held_by(between, group, page, position)
  require is_set(recurring, position) == a.base.is_recurring(group, page, position)

  claim if is_set(surely_differing(in_a, in_b, replaced, recurring), position) {
    differs_at(a, b, group, page, position)
  }

  claim if not is_set(in_a | in_b | replaced, position) {
    not differs_at(a, b, group, page, position)
  }
}

proof fn group_is_added(listed: [Int], a: View, b: View, first: Int, group: Size, lines: Bitmaps) {
  require first <= group < 1 << 44, lists_differences(listed, a, b, first, group)
  require every page in 0..64 {
    every position in 0..64 {
      is_set(lines[page], position) == differs_at(a, b, group, page, position)
    }
  }

  claim lists_differences(listed + group_numbers(group, lines), a, b, first, group + 1)

  group_is_listed(group, lines, number => differs(a, b, number))
}

proof fn parts_join(a: View, b: View, parts: [Part], group_count: Int, count: Int) {
  require 0 <= count <= parts.size,
    group_count >= 0,
    parts.size == group_count.ceil_div(groups_per_part)
  require every i in 0..parts.size {
    lists_differences(
      parts[i].numbers(),
      a,
      b,
      i * groups_per_part,
      min((i + 1) * groups_per_part, group_count),
    )
  }

  decreases count
  claim lists_differences(joined(parts, count), a, b, 0, min(count * groups_per_part, group_count))

  if count == 0 {} else { parts_join(a, b, parts, group_count, count - 1) }
}
