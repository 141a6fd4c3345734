// The overlays of a group of pages, with their packed lists laid end to end in one allocation.
// That's quick to make, read and free, but slow to change anywhere except at its end.
import ./packed { Packed, Position, bit, is_set, positions, rank }
import ./units { Bitmaps, Line, blank_line, count_lines, no_lines, padded, pages_per_group }

// The least room that a sheet makes when a line is appended and doesn't fit.
const min_growth = 16

// Room for more lines is kept as items and not as capacity, so that the memory account can see it.
pub type Sheet {
  pub readonly pages: u64,  // The pages that have any lines.
  pub readonly size: Size,  // The number of lines. Any items of `lines` after those are room.
  lines: List<Line>,
  pub readonly bitmaps: Bitmaps,
  starts: [u16; pages_per_group],  // Where each page that has any begins in `lines`.
}

pub fn Sheet.new() -> Sheet { Sheet.of(no_lines, (_, _) => blank_line) }

// Makes the lines that the bitmaps ask for, by their page and their position in it.
pub inline fn Sheet.of(bitmaps: Bitmaps, make: pure fn(Position, Position) -> Line) -> Sheet {
  var pages: u64 = 0, starts = [u16(0); pages_per_group], lines = List<Line>()
  lines.reserve_exact(count_lines(bitmaps))
  for page in 0..pages_per_group {
    pages |= u64(bitmaps[page] != 0) << page
    starts[page] = u16(lines.size)
    for position in positions(bitmaps[page]) { lines.push(make(page, position)) }
  }

  Sheet { pages, size: lines.size, lines, bitmaps, starts }
}

// How many more lines fit without allocating.
pub fn Sheet.room(self) -> Size { @lines.size - @size }

pub fn Sheet.has(self, page: Position, position: Position) -> Bool {
  is_set(@bitmaps[page], position)
}

pub inline fn Sheet.line(self, page: Position, position: Position) -> edit Line {
  require @has(page, position)

  @lines[@index(page, position)]
}

// Where a line is among `all_lines`.
pub inline fn Sheet.index(self, page: Position, position: Position) -> Size {
  Int(@starts[page]) + rank(@bitmaps[page], position)
}

pub inline fn Sheet.all_lines(self) -> edit [Line] { @lines[..@size] }

// A page's bitmap, and its packed list.
pub inline fn Sheet.page(self, page: Position) -> (u64, [Line]) {
  (bitmap, start) = (@bitmaps[page], Int(@starts[page]))
  (bitmap, @lines[start..start + bitmap.count_ones()])
}

// Starts loading all but the lines.
pub inline fn Sheet.prefetch(self) {
  for page in 0..pages_per_group by 8 { @bitmaps.prefetch(page) }
  for page in [0, 32, 63] { @starts.prefetch(page) }
}

// A copy of one page's overlay.
pub fn Sheet.overlay(self, page: Position) -> Packed<Line> {
  Packed.of(@bitmaps[page], position => @line(page, position))
}

// Whether no later page has any lines.
pub fn Sheet.ends_by(self, page: Position) -> Bool { (@pages >> page) <= 1 }

// Adds a line near the end, where at most one page's lines have to move.
pub inline fn Sheet.append(edit self, page: Position, position: Position, line: [u8]) -> edit Line {
  require @ends_by(page), not @has(page, position), @room() > 0

  bitmap = @bitmaps[page]
  start = @size - bitmap.count_ones()
  index = start + rank(bitmap, position)
  for later in reverse index..@size { @lines[later + 1] = @lines[later] }
  @lines[index] = padded(line)
  @starts[page] = u16(start)
  @bitmaps[page] = bitmap | bit(position)
  @pages |= bit(page)
  @size += 1
  @lines[index]
}

// Makes room for more lines, and returns how many.
pub fn Sheet.grow(edit self) -> Size {
  more = max(min_growth, @size / 8)
  @lines.reserve_exact(more)
  @lines.grow_by(more, blank_line)
  more
}

// Gives up the room for more lines.
pub fn Sheet.trim(edit self) {
  @lines.truncate(@size)
  @lines.shrink_to_fit()
}
