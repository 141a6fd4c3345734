// Turns sets of lines into a list of their numbers.
part proofs/listing

import parallel
import ./packed { is_set, positions }
import ./units { Bitmaps, count_lines, is_ascending, line_number, number_of, pages_of }

// The lines in some groups, as a set for each group that might have any.
pub type Part { groups: List<(Size, Bitmaps)>, count: Size }
  claim @count == numbers_in(@groups).size

pub spec fn Part.numbers(self) -> [Int] { numbers_in(@groups) }

pub fn Part.new() -> Part {
  claim result.numbers().is_empty()

  Part { groups: [], count: 0 }
}

pub inline fn Part.add(edit self, group: Size, lines: Bitmaps) {
  claim @numbers() == (old self).numbers() + group_numbers(group, lines)

  @count += count_lines(lines)
  @groups.push((group, lines))
  proof one_more_group(@groups, @groups.size - 1)
}

pub fn Part.list(self) -> List<Int> {
  claim result == @numbers()

  var numbers = List.filled(@count, 0)
  @list_into(edit numbers)
  numbers
}

// Lists some parts one after another, on all the cores.
pub fn join(parts: [Part]) -> List<Int> {
  claim result == joined(parts, parts.size)

  var bounds: List<Int> = [0]
  for i, part in parts { bounds.push(bounds[i] + part.count) }

  var numbers = List.filled(bounds[parts.size], 0)
  parallel.parts(edit numbers, bounds, (i, edit out) => {
    invariant numbers.size == bounds[parts.size]
      and bounds[i] <= numbers.size
      and numbers[..bounds[i]] == joined(parts, i)

    parts[i].list_into(edit out)
  })

  numbers
}

simd fn Part.list_into(self, edit numbers: [Int]) {
  require numbers.size == @count
  claim numbers == @numbers()

  var size: Size = 0
  for i, (group, lines) in @groups {
    invariant size <= numbers.size and numbers[..size] == numbers_in(@groups[..i])

    list_group(edit numbers, edit size, group, lines)
  }
}

// Adds a group's lines after the first `size` numbers.
inline fn list_group(edit numbers: [Int], edit size: Size, group: Size, lines: Bitmaps) {
  proved require size <= numbers.size
  claim size <= numbers.size
    and numbers[..size] == (old numbers)[..old size] + group_numbers(group, lines)

  spec var next = 0
  for page in positions(pages_of(lines)) {
    invariant 0 <= next <= 64
      and every other in 0..64 { _rest.has(other) == (other >= next and lines[other] != 0) }
    invariant size <= numbers.size
      and numbers[..size] == (old numbers)[..old size] + pages_numbers(group, lines, next)

    proof empty_pages_add_nothing(group, lines, next, page)
    list_page(edit numbers, edit size, line_number(group, page, 0), lines[page])
    spec next = page + 1
  }

  proof empty_pages_add_nothing(group, lines, next, 64)
}

// A loop that stopped at each page's last line would be mispredicted, so where there's room, this
// one writes eight numbers at a time, and the next page writes over any that are too many.
inline fn list_page(edit numbers: [Int], edit size: Size, first: Size, bitmap: u64) {
  spec start = old size
  spec all = page_numbers(first, bitmap)

  proved require size <= numbers.size
  claim size <= numbers.size and numbers[..size] == (old numbers)[..start] + all

  var rest = bitmap, at = size
  size += rest.count_ones()
  while at < size {
    invariant start <= at <= numbers.size
      and page_numbers(first, rest) == all[min(at, size) - start..]
    invariant every i in 0..start { numbers[i] == (old numbers)[i] }
    invariant every i in start..min(at, size) { numbers[i] == all[i - start] }

    if at + 8 <= numbers.size {
      list_next(edit numbers[at..at + 8], first, edit rest)
      at += 8
    } else {
      list_next(edit numbers[at..at + 1], first, edit rest)
      at += 1
    }
  }
}

// Fills a block with the first numbers of `rest`, and takes them out of it. Any others are junk.
inline fn list_next(edit block: [Int], first: Size, edit rest: u64) {
  spec all = page_numbers(first, old rest)

  claim every i in 0..min(block.size, all.size) { block[i] == all[i] }
  claim page_numbers(first, rest) == all[min(block.size, all.size)..]

  for i in 0..block.size {
    invariant every done in 0..min(i, all.size) { block[done] == all[done] }
    invariant page_numbers(first, rest) == all[min(i, all.size)..]

    proof lowest_comes_first(first, rest)
    block[i] = first + rest.trailing_zeros()
    rest &= rest -% 1
  }
}

// Whether some numbers are in order, and are all those from `low` up to `high` that pass a test.
pub spec fn is_listing(numbers: [Int], low: Int, high: Int, test: fn(Int) -> Bool) -> Bool {
  is_ascending(numbers)
    and (every number in numbers { low <= number < high and test(number) })
    and every number in low..high {
      if test(number) { numbers.has(number) }
    }
}

pub spec fn group_numbers(group: Size, lines: Bitmaps) -> [Int] { pages_numbers(group, lines, 64) }

// The numbers of the first `count` parts.
pub spec fn joined(parts: [Part], count: Int) -> [Int] {
  require 0 <= count <= parts.size
  decreases count

  if count == 0 { [] } else { joined(parts, count - 1) + parts[count - 1].numbers() }
}
