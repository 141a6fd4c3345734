// Why a comparison needn't read most lines, and how its list grows. None of this is compiled.
part of comparison

spec fn has_same_originals(a: View, b: View, group: Size) -> Bool {
  every page in 0..64 {
    every position in 0..64 {
      a.original(group, page, position) == b.original(group, page, position)
    }
  }
}

// A line that's marked as surely differing does, and one that nothing holds doesn't.
proof fn marks_are_enough(
  a: View,
  b: View,
  between: [Past],
  group: Size,
  page: Position,
  position: Position,
  replaced: u64,
  recurring: u64,
) {
  spec in_a = a.changes.bitmap(group, page)
  spec in_b = b.changes.bitmap(group, page)

  require identical(a.base, b.base), a.is_minimal(group, page), b.is_minimal(group, page)
  require a.base.tells_apart(a.version, b.version, between, group, page, position)
  require is_set(replaced, position) == is_held_by(between, group, page, position)
  require is_set(recurring, position) == a.base.is_recurring(group, page, position)

  claim if is_set(surely_differing(in_a, in_b, replaced, recurring), position) {
    differs_at(a, b, group, page, position)
  }

  claim if not is_set(in_a | in_b | replaced, position) {
    not differs_at(a, b, group, page, position)
  }
}

proof fn nothing_is_listed(a: View, b: View, first: Int) {
  claim lists_differences([], a, b, first, first)
}

proof fn lists_join(
  earlier: [Int],
  later: [Int],
  a: View,
  b: View,
  first: Int,
  middle: Int,
  end: Int,
) {
  require first <= middle <= end,
    lists_differences(earlier, a, b, first, middle),
    lists_differences(later, a, b, middle, end)
  claim lists_differences(earlier + later, a, b, first, end)

  unfold lists_differences(earlier, a, b, first, middle)
  unfold lists_differences(later, a, b, middle, end)
  listings_join(
    earlier,
    later,
    first * 4096,
    middle * 4096,
    end * 4096,
    number => differs(a, b, number),
  )
}

proof fn group_is_added(listed: [Int], a: View, b: View, first: Int, group: Size, lines: Bitmaps) {
  require first <= group < 1 << 44, lists_differences(listed, a, b, first, group)
  require every page in 0..64 {
    every position in 0..64 {
      is_set(lines[page], position) == differs_at(a, b, group, page, position)
    }
  }

  claim lists_differences(listed + group_numbers(group, lines), a, b, first, group + 1)

  prove every page in 0..64 {
    every position in 0..64 {
      differs(a, b, number_of(group, page, position)) == differs_at(a, b, group, page, position)
    }
  }

  group_is_listed(group, lines, number => differs(a, b, number))
  lists_join(listed, group_numbers(group, lines), a, b, first, group, group + 1)
}

proof fn group_is_skipped(listed: [Int], a: View, b: View, first: Int, group: Size) {
  require first <= group, lists_differences(listed, a, b, first, group)
  require every page in 0..64 {
    every position in 0..64 { not differs_at(a, b, group, page, position) }
  }

  claim lists_differences(listed, a, b, first, group + 1)

  prove every number in group * 4096..(group + 1) * 4096 {
    number / 4096 == group and not differs(a, b, number)
  }

  lists_join(listed, [], a, b, first, group, group + 1)
}

proof fn parts_join(a: View, b: View, parts: [Part], group_count: Int, count: Int) {
  require 0 <= count <= parts.size,
    group_count >= 0,
    parts.size == group_count.ceil_div(groups_per_part)
  require every i in 0..parts.size {
    lists_differences(
      parts[i].numbers(),
      a,
      b,
      i * groups_per_part,
      min((i + 1) * groups_per_part, group_count),
    )
  }

  decreases count
  claim lists_differences(joined(parts, count), a, b, 0, min(count * groups_per_part, group_count))

  if count == 0 {
    nothing_is_listed(a, b, 0)
  } else {
    parts_join(a, b, parts, group_count, count - 1)
    lists_join(
      joined(parts, count - 1),
      parts[count - 1].numbers(),
      a,
      b,
      0,
      (count - 1) * groups_per_part,
      min(count * groups_per_part, group_count),
    )
  }
}
