// The overlays of a group of pages, with their packed lists laid end to end in one allocation.
// That's quick to make, read and free, but slow to change anywhere except at its end.
import ./packed { Packed, Position, bit, is_set, positions, rank }
import ./units { Bitmaps, Line, count_lines, pages_per_group }

// `lines` never has spare capacity, which is what makes the memory account exact.
pub type Sheet {
  pub readonly pages: u64,  // The pages that have any lines.
  pub readonly bitmaps: Bitmaps,
  starts: [u16; pages_per_group],  // Where each of those pages begins in `lines`.
  lines: List<Line>,
}

// Makes the lines that the bitmaps ask for, by their page and their position in it.
pub inline fn Sheet.of(bitmaps: Bitmaps, make: pure fn(Position, Position) -> Line) -> Sheet {
  var pages: u64 = 0, starts = [u16(0); pages_per_group], lines = List<Line>()
  lines.reserve_exact(count_lines(bitmaps))
  for page in 0..pages_per_group {
    pages |= u64(bitmaps[page] != 0) << page
    starts[page] = u16(lines.size)
    for position in positions(bitmaps[page]) { lines.push(make(page, position)) }
  }

  Sheet { pages, bitmaps, starts, lines }
}

// The number of lines.
pub fn Sheet.size(self) -> Size { @lines.size }

pub fn Sheet.has(self, page: Position, position: Position) -> Bool {
  is_set(@bitmaps[page], position)
}

pub inline fn Sheet.line(self, page: Position, position: Position) -> edit Line {
  require @has(page, position)

  @lines[Int(@starts[page]) + rank(@bitmaps[page], position)]
}

// A copy of one page's overlay.
pub fn Sheet.overlay(self, page: Position) -> Packed<Line> {
  Packed.of(@bitmaps[page], position => @line(page, position))
}
