// Lines, pages and groups of pages, and how a run of bytes falls across them.
import ./packed { Position, bit, is_set, positions, positions_by, positions_where }

pub const line_size = 64
pub const lines_per_page = 64
pub const page_size = line_size * lines_per_page
pub const pages_per_group = 64
pub const lines_per_group = lines_per_page * pages_per_group
pub const group_size = page_size * pages_per_group

pub type Line = [u8; line_size]

pub const blank_line = [u8(0); line_size]

// A set of a group's lines, as a bitmap for each page.
pub type Bitmaps = [u64; pages_per_group]

pub const no_lines = [u64(0); pages_per_group]

pub inline fn count_lines(bitmaps: Bitmaps) -> Size { bitmaps.sum(bitmap => bitmap.count_ones()) }

// How many of the wanted lines aren't held.
pub inline fn count_missing(wanted: Bitmaps, held: Bitmaps) -> Size {
  claim if result == 0 {
    every page in 0..64 { (held[page] | wanted[page]) == held[page] }
  }

  var count: Size = 0
  for page in 0..pages_per_group {
    prove (wanted[page] & ~held[page]).count_ones() > 0 or (held[page] | wanted[page]) == held[page]
    count += (wanted[page] & ~held[page]).count_ones()
  }

  count
}

pub inline fn is_empty(bitmaps: Bitmaps) -> Bool {
  claim result == every page in 0..64 { bitmaps[page] == 0 }

  var joined: u64 = 0
  for page in 0..pages_per_group { joined |= bitmaps[page] }

  joined == 0
}

// The pages that have any of the lines.
pub inline fn pages_of(bitmaps: Bitmaps) -> u64 {
  claim every page in 0..64 { is_set(result, page) == (bitmaps[page] != 0) }

  positions_by(page => bitmaps[page] != 0)
}

// Makes a set of lines from each page's bitmap.
pub inline fn bitmaps_by(bitmap: pure fn(Position) -> u64) -> Bitmaps {
  claim every page in 0..64 { result[page] == bitmap(page) }

  var bitmaps = [u64(0); pages_per_group]
  for page in 0..pages_per_group { bitmaps[page] = bitmap(page) }
  bitmaps
}

pub inline fn add_line(edit lines: Bitmaps, added_page: Position, added: Position) {
  claim every page in 0..64 {
    every position in 0..64 {
      is_set(lines[page], position)
        == (is_set((old lines)[page], position) or (page == added_page and position == added))
    }
  }

  lines[added_page] |= bit(added)
}

// Adds one set of lines to another.
pub inline fn add_lines(edit lines: Bitmaps, more: Bitmaps) {
  claim every page in 0..64 { lines[page] == ((old lines)[page] | more[page]) }

  for page in 0..pages_per_group { lines[page] |= more[page] }
}

// `rest` is what's left of `page`, and `pages` are those that are still to come.
pub type Places { lines: read Bitmaps, pages: u64, page: Position, rest: u64 }
  claim not is_set(@pages, @page) or @rest == 0
  claim every page in 0..64 {
    if is_set(@pages, page) { @lines[page] != 0 }
  }

// A set of lines in order, each by its page and its position in that.
pub inline fn places(lines: Bitmaps) -> Places {
  claim every page in 0..64 {
    every position in 0..64 { result.has(page, position) == is_set(lines[page], position) }
  }

  Places { lines, pages: pages_of(lines), page: 0, rest: 0 }
}

// Whether a line is still to come.
pub spec fn Places.has(self, page: Position, position: Position) -> Bool {
  opaque

  (page == @page and is_set(@rest, position))
    or (is_set(@pages, page) and is_set(@lines[page], position))
}

pub spec fn Places.is_part_of(self, lines: Bitmaps) -> Bool {
  every page in 0..64 {
    every position in 0..64 {
      if @has(page, position) { is_set(lines[page], position) }
    }
  }
}

pub Places is Iterator {
  inline fn next(edit self) -> (Position, Position)? {
    claim if result is some((page, position)) { (old self).has(page, position) }
    claim every page in 0..64 {
      every position in 0..64 {
        @has(page, position) == ((old self).has(page, position) and result != (page, position))
      }
    }

    claim if result is none {
      every page in 0..64 {
        every position in 0..64 { not @has(page, position) }
      }
    }

    if @rest == 0 {
      if @pages == 0 { return none }
      @page = @pages.trailing_zeros()
      @pages &= @pages - 1
      @rest = @lines[@page]
    }

    position: Position = @rest.trailing_zeros()
    @rest &= @rest - 1
    (@page, position)
  }
}

// Those of a set of lines that pass a test, which is given each one's page and its position in
// that.
pub inline fn lines_where(wanted: Bitmaps, test: pure fn(Position, Position) -> Bool) -> Bitmaps {
  claim every page in 0..64 {
    every position in 0..64 {
      if is_set(wanted[page], position) {
        is_set(result[page], position) == test(page, position)
      } else {
        not is_set(result[page], position)
      }
    }
  }

  var found = [u64(0); pages_per_group]
  pages = pages_of(wanted)
  for page in positions(pages) {
    invariant _rest.is_part_of(pages)
    invariant every other in 0..64 {
      every position in 0..64 {
        if is_set(wanted[other], position) and not _rest.has(other) {
          is_set(found[other], position) == test(other, position)
        } else {
          not is_set(found[other], position)
        }
      }
    }

    found[page] = positions_where(wanted[page], position => test(page, position))
  }

  found
}

// A line's number in the whole table.
pub inline fn line_number(group: Size, page: Position, position: Position) -> Size {
  claim result == number_of(group, page, position)
  claim result / 4096 == group and result / 64 % 64 == page and result % 64 == position

  group * lines_per_group + page * lines_per_page + position
}

// The same for claims, whose numbers have no limit.
pub spec fn number_of(group: Int, page: Int, position: Int) -> Int {
  group * 4096 + page * 64 + position
}

// The reverse of `line_number`: a line's group, its page in that, and its position in the page.
pub inline fn place_of(number: Size) -> (Size, Position, Position) {
  claim number == number_of(result.0, result.1, result.2)

  (number / lines_per_group, number / lines_per_page % pages_per_group, number % lines_per_page)
}

pub spec fn is_ascending(numbers: [Int]) -> Bool {
  every later in 0..numbers.size {
    every i in 0..later { numbers[i] < numbers[later] }
  }
}

// How many of some numbers, which are in order, are less than a limit.
pub fn count_below(numbers: [Int], limit: Int) -> Size {
  claim result <= numbers.size
  claim if is_ascending(numbers) {
    every i in 0..numbers.size { (i < result) == (numbers[i] < limit) }
  }

  numbers.partition_point(number => number < limit)
}

// Makes a whole line, with zeros for any part that's past the table's end.
pub inline fn padded(bytes: [u8]) -> Line {
  require bytes.size <= line_size
  claim result == line_in(bytes, 0)

  var line = [u8(0); line_size]

  // A copy of a known size takes a few vector moves, where any other takes a call.
  if bytes.size == line_size {
    line.copy_from(bytes[..line_size])
  } else {
    line[..bytes.size].copy_from(bytes)
  }

  line
}

// The line with this number in a run of bytes, with zeros for any part that's past their end.
pub spec fn line_in(bytes: [u8], number: Int) -> Line {
  opaque

  claim every i in 0..64 { result[i] == (bytes.get(number * 64 + i) else 0) }

  var line = [u8(0); 64]
  for i in 0..64 { line[i] = bytes.get(number * 64 + i) else 0 }
  line
}

// Whether a line has zeros for any part that's past the end of a table of this size.
pub spec fn is_padded(line: Line, number: Int, table_size: Int) -> Bool {
  every i in 0..64 { number * 64 + i < table_size or line[i] == 0 }
}

// Writes bytes at an offset in a line.
pub inline fn patch(edit line: Line, offset: Size, bytes: [u8]) {
  claim line == patched(old line, offset, bytes)

  line[offset..offset + bytes.size].copy_from(bytes)
}

// The same for a write that may begin before the line or end after it.
pub inline fn patch_overlap(edit line: Line, offset: Int, bytes: [u8]) {
  claim line == patched(old line, offset, bytes)

  (low, high) = (max(offset, 0), min(offset + bytes.size, line_size))
  line[low..high].copy_from(bytes[low - offset..high - offset])
}

// A line after a write that begins `offset` bytes into it. The write may reach past either end.
pub spec fn patched(line: Line, offset: Int, bytes: [u8]) -> Line {
  opaque

  claim every i in 0..64 { result[i] == (bytes.get(i - offset) else line[i]) }

  var after = line
  for i in 0..64 { after[i] = bytes.get(i - offset) else line[i] }
  after
}

// Copies as much of a line as belongs in `out`, which stands for a run of lines from `offset` on.
pub inline fn copy_line(line: Line, number: Size, offset: Size, edit out: [u8]) {
  claim every i in 0..out.size {
    out[i] == if (offset + i) / 64 == number { line[(offset + i) % 64] } else { (old out)[i] }
  }

  start = number * line_size - offset
  if 0 <= start and start + line_size <= out.size {
    out[start..start + line_size].copy_from(line)
  } else {
    (low, high) = (max(start, 0), min(start + line_size, out.size))
    out[low..high].copy_from(line[low - start..high - start])
  }
}

// Whether the eight bytes at an offset are this number, with its low byte first.
pub spec fn has_number(bytes: [u8], at: Int, value: u64) -> Bool {
  0 <= at <= bytes.size - 8 and every i in 0..8 { bytes[at + i] == value.le_bytes()[i] }
}

// The little-endian number at an offset.
pub inline fn number_at(bytes: [u8], at: Size) -> u64 {
  claim has_number(bytes, at, result)

  bytes.load_le64(at)
}

// This is `a != b`, without the call or the branches.
pub inline fn differ(a: Line, b: Line) -> Bool {
  claim result == (a != b)

  var bits: u64 = 0
  for word in 0..8 { bits |= a.load_le64(8 * word) ^ b.load_le64(8 * word) }
  bits != 0
}

// A bitmap of the lines that `size` bytes touch, from an offset in their page.
pub fn lines_touched(offset: Size, size: Size) -> u64 {
  require size > 0, offset + size <= page_size
  claim every line in 0..64 {
    is_set(result, line) == (line * 64 < offset + size and offset < (line + 1) * 64)
  }

  first = offset / line_size
  last = (offset + size - 1) / line_size
  (u64.max_value() <<% first) & (u64.max_value() >> (63 - last))
}

// The part of a run of bytes that lies in one line or page. That unit has the given `number`, and
// from its `offset` on it holds `size` bytes of the run, which come after the run's first `start`.
pub data Piece { number: Size, offset: Size, start: Size, size: Size }

pub fn Piece.end(self) -> Int { @start + @size }

pub type Pieces {
  pub readonly at: Size,
  pub readonly size: Size,
  pub readonly unit: Size,
  pub readonly done: Size,
}

// Cuts the `size` bytes that begin at `at` wherever they cross a multiple of `unit`.
pub inline fn pieces(at: Size, size: Size, unit: Size) -> Pieces {
  Pieces { at, size, unit, done: 0 }
}

pub Pieces is Iterator {
  inline fn next(edit self) -> Piece? {
    if @done >= @size { return none }
    start = @done
    offset = (@at + start) % @unit
    size = min(@unit - offset, @size - start)
    @done += size
    Piece { number: (@at + start) / @unit, offset, start, size }
  }
}

expect pieces(64, 0, 64).list() == []
expect pieces(64, 64, 64).list() == [Piece { number: 1, offset: 0, start: 0, size: 64 }]

expect pieces(126, 67, 64).list() == [
  Piece { number: 1, offset: 62, start: 0, size: 2 },
  Piece { number: 2, offset: 0, start: 2, size: 64 },
  Piece { number: 3, offset: 0, start: 66, size: 1 },
]

expect lines_touched(0, 4096) == u64.max_value() and lines_touched(127, 66) == 0b1110

test "lines differ if any one bit does" {
  var line = [u8(0); line_size]
  expect not differ(line, line)
  line[each(0..64)] = u8(1) << each(0..8)
  expect differ(line, [u8(0); line_size])
}
