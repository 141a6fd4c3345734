// Lines and pages, and how a run of bytes falls across them.

pub const line_size = 64
pub const lines_per_page = 64
pub const page_size = line_size * lines_per_page

pub type Line = [u8; line_size]

// Makes a whole line, with zeros for any part that's past the table's end.
pub fn padded(bytes: [u8]) -> Line {
  require bytes.size <= line_size

  var line = [u8(0); line_size]
  line[..bytes.size].copy_from(bytes)
  line
}

// The part of a run of bytes that lies in one line or page. That unit has the given `number`, and
// from its `offset` on it holds `size` bytes of the run, which come after the run's first `start`.
pub data Piece { number: Size, offset: Size, start: Size, size: Size }

pub fn Piece.end(self) -> Int { @start + @size }

pub type Pieces { at: Size, size: Size, unit: Size, done: Size }

// Cuts the `size` bytes that begin at `at` wherever they cross a multiple of `unit`.
pub inline fn pieces(at: Size, size: Size, unit: Size) -> Pieces {
  Pieces { at, size, unit, done: 0 }
}

pub Pieces is Iterator {
  inline fn next(edit self) -> Piece? {
    if @done >= @size { return none }
    start = @done
    offset = (@at + start) % @unit
    size = min(@unit - offset, @size - start)
    @done += size
    Piece { number: (@at + start) / @unit, offset, start, size }
  }
}

expect pieces(64, 0, 64).list() == []
expect pieces(64, 64, 64).list() == [Piece { number: 1, offset: 0, start: 0, size: 64 }]

expect pieces(126, 67, 64).list() == [
  Piece { number: 1, offset: 62, start: 0, size: 2 },
  Piece { number: 2, offset: 0, start: 2, size: 64 },
  Piece { number: 3, offset: 0, start: 66, size: 1 },
]
