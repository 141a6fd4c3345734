// Lines, pages and groups of pages, and how a run of bytes falls across them.
import masks
import ./packed { Position, bit, positions }

pub const line_size = 64
pub const lines_per_page = 64
pub const page_size = line_size * lines_per_page
pub const pages_per_group = 64
pub const lines_per_group = lines_per_page * pages_per_group
pub const group_size = page_size * pages_per_group

pub type Line = [u8; line_size]

pub const blank_line = [u8(0); line_size]

// A set of a group's lines, as a bitmap for each page.
pub type Bitmaps = [u64; pages_per_group]

pub const no_lines = [u64(0); pages_per_group]

pub inline fn count_lines(bitmaps: Bitmaps) -> Size { bitmaps.sum(bitmap => bitmap.count_ones()) }

pub inline fn is_empty(bitmaps: Bitmaps) -> Bool {
  var joined: u64 = 0
  for page in 0..pages_per_group { joined |= bitmaps[page] }
  joined == 0
}

// The pages that have any of the lines.
pub inline fn pages_of(bitmaps: Bitmaps) -> u64 { masks.bitmask_x64(page => bitmaps[page] != 0) }

// Makes a set of lines from each page's bitmap.
pub inline fn bitmaps_by(bitmap: pure fn(Position) -> u64) -> Bitmaps {
  var bitmaps = [u64(0); pages_per_group]
  for page in 0..pages_per_group { bitmaps[page] = bitmap(page) }
  bitmaps
}

// Visits a set of lines in order, each by its page and its position in that.
pub inline fn each_place(bitmaps: Bitmaps, visit: fn(Position, Position)) {
  for page in positions(pages_of(bitmaps)) {
    for position in positions(bitmaps[page]) { visit(page, position) }
  }
}

// A line's number in the whole table.
pub inline fn line_number(group: Size, page: Position, position: Position) -> Size {
  group * lines_per_group + page * lines_per_page + position
}

// The reverse: the group, the page in that and the position in that of a line.
pub inline fn place_of(number: Size) -> (Size, Position, Position) {
  (number / lines_per_group, number / lines_per_page % pages_per_group, number % lines_per_page)
}

// Makes a whole line, with zeros for any part that's past the table's end.
pub inline fn padded(bytes: [u8]) -> Line {
  require bytes.size <= line_size

  var line = [u8(0); line_size]

  // A copy of a known size takes a few vector moves, where any other takes a call.
  if bytes.size == line_size {
    line.copy_from(bytes[..line_size])
  } else {
    line[..bytes.size].copy_from(bytes)
  }

  line
}

// This is `a != b`, without the call or the branches.
pub inline fn differ(a: Line, b: Line) -> Bool {
  claim result == (a != b)

  var bits: u64 = 0
  for word in 0..8 { bits |= a.load_le64(8 * word) ^ b.load_le64(8 * word) }
  bits != 0
}

// A bitmap of the lines that `size` bytes touch, from an offset in their page.
pub fn lines_touched(offset: Size, size: Size) -> u64 {
  require size > 0, offset + size <= page_size
  claim every line in 0..64 {
    (((result >> line) & 1) == 1) == (line * 64 < offset + size and offset < (line + 1) * 64)
  }

  first = offset / line_size
  last = (offset + size - 1) / line_size
  (u64.max_value() <<% first) & (u64.max_value() >> (63 - last))
}

// The part of a run of bytes that lies in one line or page. That unit has the given `number`, and
// from its `offset` on it holds `size` bytes of the run, which come after the run's first `start`.
pub data Piece { number: Size, offset: Size, start: Size, size: Size }

pub fn Piece.end(self) -> Int { @start + @size }

pub type Pieces { at: Size, size: Size, unit: Size, done: Size }

// Cuts the `size` bytes that begin at `at` wherever they cross a multiple of `unit`.
pub inline fn pieces(at: Size, size: Size, unit: Size) -> Pieces {
  Pieces { at, size, unit, done: 0 }
}

pub Pieces is Iterator {
  inline fn next(edit self) -> Piece? {
    if @done >= @size { return none }
    start = @done
    offset = (@at + start) % @unit
    size = min(@unit - offset, @size - start)
    @done += size
    Piece { number: (@at + start) / @unit, offset, start, size }
  }
}

expect pieces(64, 0, 64).list() == []
expect pieces(64, 64, 64).list() == [Piece { number: 1, offset: 0, start: 0, size: 64 }]

expect pieces(126, 67, 64).list() == [
  Piece { number: 1, offset: 62, start: 0, size: 2 },
  Piece { number: 2, offset: 0, start: 2, size: 64 },
  Piece { number: 3, offset: 0, start: 66, size: 1 },
]

expect lines_touched(0, 4096) == u64.max_value() and lines_touched(127, 66) == 0b1110

test "lines differ if any one bit does" {
  var line = [u8(0); line_size]
  expect not differ(line, line)
  line[each(0..64)] = u8(1) << each(0..8)
  expect differ(line, [u8(0); line_size])
}
