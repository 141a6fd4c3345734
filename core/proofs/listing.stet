// The numbers that a set of lines stands for. None of this is compiled.
part of listing

spec fn page_numbers(first: Int, bitmap: u64) -> [Int] {
  opaque

  decreases bitmap.count_ones()
  claim result.size == bitmap.count_ones()

  if bitmap == 0 { return [] }
  [first + bitmap.trailing_zeros()] + page_numbers(first, bitmap & (bitmap - 1))
}

proof fn lowest_comes_first(first: Int, bitmap: u64) {
  spec all = page_numbers(first, bitmap)

  claim page_numbers(first, bitmap & (bitmap -% 1)) == all[min(1, all.size)..]
  claim all.is_empty() or all[0] == first + bitmap.trailing_zeros()
}

// Those of a group's pages before `end`.
spec fn pages_numbers(group: Size, lines: Bitmaps, end: Int) -> [Int] {
  require 0 <= end <= 64
  decreases end
  claim result.size == lines[..end].sum(bitmap => bitmap.count_ones())

  if end == 0 { return [] }
  pages_numbers(group, lines, end - 1) + page_numbers(number_of(group, end - 1, 0), lines[end - 1])
}

spec fn numbers_in(groups: [(Size, Bitmaps)]) -> [Int] {
  opaque

  claim if groups.is_empty() { result.is_empty() }

  (group, lines) = groups.last() else return []
  numbers_in(groups[..groups.size - 1]) + group_numbers(group, lines)
}

proof fn one_more_group(groups: [(Size, Bitmaps)], index: Int) {
  require 0 <= index < groups.size
  claim numbers_in(groups[..index + 1])
    == numbers_in(groups[..index]) + group_numbers(groups[index].0, groups[index].1)
}

proof fn empty_pages_add_nothing(group: Size, lines: Bitmaps, start: Int, end: Int) {
  require 0 <= start <= end <= 64, every page in start..end { lines[page] == 0 }
  decreases end
  claim pages_numbers(group, lines, end) == pages_numbers(group, lines, start)

  if end > start { empty_pages_add_nothing(group, lines, start, end - 1) }
}

pub proof fn listings_join(
  a: [Int],
  b: [Int],
  low: Int,
  middle: Int,
  high: Int,
  test: fn(Int) -> Bool,
) {
  require low <= middle <= high, is_listing(a, low, middle, test), is_listing(b, middle, high, test)
  claim is_listing(a + b, low, high, test)
}

// `low` is where the bitmap's positions begin, since those below it have been listed.
proof fn page_is_listed(first: Int, low: Int, bitmap: u64, test: fn(Int) -> Bool) {
  require 0 <= low <= 64
  require every position in 0..64 {
    is_set(bitmap, position) == (position >= low and test(first + position))
  }

  decreases 64 - low
  claim is_listing(page_numbers(first, bitmap), first + low, first + 64, test)

  if bitmap == 0 {} else {
    lowest = bitmap.trailing_zeros()
    rest = bitmap & (bitmap - 1)
    lowest_is_taken(bitmap)
    page_is_listed(first, lowest + 1, rest, test)

    listings_join(
      [first + lowest],
      page_numbers(first, rest),
      first + low,
      first + lowest + 1,
      first + 64,
      test,
    )
  }
}

proof fn lowest_is_taken(bitmap: u64) {
  spec lowest = bitmap.trailing_zeros()

  require bitmap != 0

  claim lowest < 64
    and is_set(bitmap, lowest)
    and every position in 0..lowest { not is_set(bitmap, position) }
  claim every position in 0..64 {
    is_set(bitmap & (bitmap - 1), position) == (is_set(bitmap, position) and position != lowest)
  }
}

pub proof fn group_is_listed(group: Size, lines: Bitmaps, test: fn(Int) -> Bool) {
  require every page in 0..64 {
    every position in 0..64 {
      is_set(lines[page], position) == test(number_of(group, page, position))
    }
  }

  claim is_listing(group_numbers(group, lines), group * 4096, (group + 1) * 4096, test)

  pages_are_listed(group, lines, 64, test)
}

proof fn pages_are_listed(group: Size, lines: Bitmaps, end: Int, test: fn(Int) -> Bool) {
  require 0 <= end <= 64
  require every page in 0..64 {
    every position in 0..64 {
      is_set(lines[page], position) == test(number_of(group, page, position))
    }
  }

  decreases end
  claim is_listing(pages_numbers(group, lines, end), group * 4096, number_of(group, end, 0), test)

  if end > 0 {
    first = number_of(group, end - 1, 0)
    pages_are_listed(group, lines, end - 1, test)
    page_is_listed(first, 0, lines[end - 1], test)
  }
}
