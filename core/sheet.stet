// The overlays of a group of pages, with their packed lists laid end to end in one allocation.
// That's quick to make, read and free, but slow to change anywhere except at its end.
part proofs/sheet

import ./packed {
  Packed, Position, adding_counts_one, bit, is_set, push_items, rank, rank_rises, rank_shifts,
  ranks_rise,
}
import ./units {
  Bitmaps, Line, bitmaps_by, blank_line, count_lines, line_in, no_lines, padded, pages_per_group,
  patch, patched, places,
}

// The least room that a sheet makes when a line is appended and doesn't fit.
const min_growth = 16

// Room for more lines is kept as items and not as capacity, so that the memory account can see it.
pub type Sheet {
  pub readonly pages: u64,  // The pages that have any lines.
  pub readonly size: Size,  // The number of lines. Any items of `lines` after those are room.
  lines: List<Line>,
  pub readonly bitmaps: Bitmaps,
  starts: [u16; pages_per_group],  // Where each page that has any begins in `lines`.
}
  claim @size <= @lines.size
  claim every page in 0..64 { is_set(@pages, page) == (@bitmaps[page] != 0) }

  // The pages' lists are in order, and don't overlap each other or the room.
  claim every page in 0..64 { @starts[page] + @bitmaps[page].count_ones() <= @size }
  claim every later in 0..64 {
    every page in 0..later {
      if @bitmaps[page] != 0 and @bitmaps[later] != 0 {
        @starts[page] + @bitmaps[page].count_ones() <= @starts[later]
      }
    }
  }

  // The last one ends where the room begins, so a line can be appended to it.
  claim every page in 0..64 {
    if is_last(@bitmaps, page, 64) { @starts[page] + @bitmaps[page].count_ones() == @size }
  }

// Whether a page is the last before `end` that has any lines.
spec fn is_last(bitmaps: Bitmaps, page: Position, end: Int) -> Bool {
  bitmaps[page] != 0 and every later in page + 1..min(end, 64) { bitmaps[later] == 0 }
}

// The line that counting bits finds, if the sheet has one there.
pub spec fn Sheet.stored(self, page: Position, position: Position) -> Line? {
  opaque

  claim (result is not none) == is_set(@bitmaps[page], position)

  if is_set(@bitmaps[page], position) {
    @lines[@starts[page] + rank(@bitmaps[page], position)]
  } else {
    none
  }
}

// Whether two sheets have the same lines, except perhaps for one.
pub spec fn Sheet.agrees_except(
  self,
  other: Sheet,
  changed_page: Position,
  changed: Position,
) -> Bool {
  every page in 0..64 {
    every position in 0..64 {
      (page == changed_page and position == changed)
        or @stored(page, position) == other.stored(page, position)
    }
  }
}

pub spec fn Sheet.agrees(self, other: Sheet) -> Bool {
  @bitmaps == other.bitmaps and @pages == other.pages and every page in 0..64 {
    every position in 0..64 { @stored(page, position) == other.stored(page, position) }
  }
}

pub fn Sheet.new() -> Sheet {
  claim result.pages == 0

  Sheet.of(no_lines, (_, _) => blank_line)
}

// Makes the lines that the bitmaps ask for, by their page and their position in it.
pub inline fn Sheet.of(bitmaps: Bitmaps, make: pure fn(Position, Position) -> Line) -> Sheet {
  claim result.bitmaps == bitmaps
  claim every page in 0..64 {
    every position in 0..64 {
      if is_set(bitmaps[page], position) { result.stored(page, position) == make(page, position) }
    }
  }

  var pages: u64 = 0, starts = [u16(0); pages_per_group], lines = List<Line>()
  lines.reserve_exact(count_lines(bitmaps))
  for page in 0..pages_per_group {
    invariant every other in 0..64 {
      is_set(pages, other) == (other < page and bitmaps[other] != 0)
    }

    invariant every done in 0..page { starts[done] + bitmaps[done].count_ones() <= lines.size }
    invariant every later in 0..page {
      every done in 0..later { starts[done] + bitmaps[done].count_ones() <= starts[later] }
    }

    invariant every done in 0..page {
      if is_last(bitmaps, done, page) { starts[done] + bitmaps[done].count_ones() == lines.size }
    }

    invariant every done in 0..page {
      every position in 0..64 {
        if is_set(bitmaps[done], position) {
          lines[starts[done] + rank(bitmaps[done], position)] == make(done, position)
        }
      }
    }

    pages |= u64(bitmaps[page] != 0) << page
    starts[page] = u16(lines.size)
    push_items(edit lines, bitmaps[page], position => make(page, position))
  }

  Sheet { pages, size: lines.size, lines, bitmaps, starts }
}

// A copy with more lines, which `make` supplies unless the sheet has them.
pub inline fn Sheet.with_lines(
  self,
  added: Bitmaps,
  make: pure fn(Position, Position) -> Line,
) -> Sheet {
  claim every page in 0..64 { result.bitmaps[page] == (@bitmaps[page] | added[page]) }
  claim every page in 0..64 {
    every position in 0..64 {
      result.stored(page, position)
        == if is_set(added[page], position) and not @has(page, position) {
          some(make(page, position))
        } else {
          @stored(page, position)
        }
    }
  }

  Sheet.of(bitmaps_by(page => @bitmaps[page] | added[page]), (page, position) => {
    if @has(page, position) { @line(page, position) } else { make(page, position) }
  })
}

// How many more lines fit without allocating.
pub fn Sheet.room(self) -> Size { @lines.size - @size }

pub fn Sheet.has(self, page: Position, position: Position) -> Bool {
  is_set(@bitmaps[page], position)
}

pub inline fn Sheet.line(self, page: Position, position: Position) -> read Line {
  require @has(page, position)
  claim @stored(page, position) == result

  @lines[@index(page, position)]
}

// Writes bytes at an offset in a line that the sheet has.
pub inline fn Sheet.write(
  edit self,
  page: Position,
  position: Position,
  offset: Size,
  bytes: [u8],
) {
  require @has(page, position)
  claim @bitmaps == old @bitmaps and @agrees_except(old self, page, position)
  claim (old self).stored(page, position) is some(line)
    and @stored(page, position) == patched(line, offset, bytes)

  proof ranks_rise(@bitmaps[page], position)
  patch(edit @lines[@index(page, position)], offset, bytes)
}

// Replaces a line that the sheet has.
inline fn Sheet.put(edit self, page: Position, position: Position, line: Line) {
  require @has(page, position)
  claim @bitmaps == old @bitmaps and @agrees_except(old self, page, position)
  claim @stored(page, position) == line

  proof ranks_rise(@bitmaps[page], position)
  @lines[@index(page, position)] = line
}

// The same for a set of lines.
pub inline fn Sheet.put_lines(
  edit self,
  wanted: Bitmaps,
  make: pure fn(Position, Position) -> Line,
) {
  claim @bitmaps == old @bitmaps
  claim every page in 0..64 {
    every position in 0..64 {
      if is_set(wanted[page], position) {
        is_set(@bitmaps[page], position) and @stored(page, position) == make(page, position)
      } else {
        @stored(page, position) == (old self).stored(page, position)
      }
    }
  }

  for (page, position) in places(wanted) {
    invariant _rest.is_part_of(wanted) and @bitmaps == old @bitmaps
    invariant every other in 0..64 {
      every at in 0..64 {
        if is_set(wanted[other], at) and not _rest.has(other, at) {
          is_set(@bitmaps[other], at) and @stored(other, at) == make(other, at)
        } else {
          @stored(other, at) == (old self).stored(other, at)
        }
      }
    }

    @put(page, position, make(page, position))
  }
}

// Where a line is among all of the sheet's.
pub inline fn Sheet.index(self, page: Position, position: Position) -> Size {
  Int(@starts[page]) + rank(@bitmaps[page], position)
}

// A page's bitmap, and its packed list.
pub inline fn Sheet.page(self, page: Position) -> (u64, [Line]) {
  claim result.0 == @bitmaps[page] and result.1.size == result.0.count_ones()
  claim every position in 0..64 {
    if is_set(result.0, position) {
      @stored(page, position) == result.1[rank(result.0, position)]
    }
  }

  (bitmap, start) = (@bitmaps[page], Int(@starts[page]))
  (bitmap, @lines[start..start + bitmap.count_ones()])
}

// Starts loading all but the lines.
pub inline fn Sheet.prefetch(self) {
  for page in 0..pages_per_group by 8 { @bitmaps.prefetch(page) }
  for page in [0, 32, 63] { @starts.prefetch(page) }
}

// A copy of one page's overlay.
pub fn Sheet.overlay(self, page: Position) -> Packed<Line> {
  claim result.bitmap == @bitmaps[page]
  claim every position in 0..64 { result.get(position) == @stored(page, position) }

  Packed.of(@bitmaps[page], position => @line(page, position))
}

// Whether no later page has any lines.
pub fn Sheet.ends_by(self, page: Position) -> Bool {
  claim if result {
    every later in page + 1..64 { @bitmaps[later] == 0 }
  }

  (@pages >> page) <= 1
}

// Adds a line near the end, where at most one page's lines have to move.
pub inline fn Sheet.append(edit self, page: Position, position: Position, line: [u8]) {
  require @ends_by(page), not @has(page, position), @room() > 0
  claim @bitmaps == (old @bitmaps).with_item_at(page, old @bitmaps[page] | bit(position))
  claim @stored(page, position) == line_in(line, 0) and @agrees_except(old self, page, position)

  bitmap = @bitmaps[page]
  start = @size - bitmap.count_ones()
  index = start + rank(bitmap, position)
  prove every later in page + 1..64 { @bitmaps[later] == 0 }
  prove bitmap == 0 or start == @starts[page]
  prove every earlier in 0..page {
    @bitmaps[earlier] == 0 or @starts[earlier] + @bitmaps[earlier].count_ones() <= start
  }

  proof adding_counts_one(bitmap, position)
  proof rank_shifts(bitmap, position, position)
  for later in reverse index..@size {
    invariant every i in 0..later + 1 { @lines[i] == (old @lines)[i] }
    invariant every i in later + 1..@size + 1 { @lines[i] == (old @lines)[i - 1] }

    @lines[later + 1] = @lines[later]
  }

  @lines[index] = padded(line)
  @starts[page] = u16(start)
  @bitmaps[page] = bitmap | bit(position)
  @pages |= bit(page)
  @size += 1
  prove every other in 0..64 {
    every at in 0..64 {
      (other == page and at == position) or @stored(other, at) == (old self).stored(other, at)
    }
  } by {
    appending_keeps(old self, self, page, position, other, at)
  }
}

// Makes room for more lines, and returns how many.
pub fn Sheet.grow(edit self) -> Size {
  claim @agrees(old self)

  more = max(min_growth, @size / 8)
  @lines.reserve_exact(more)
  @lines.grow_by(more, blank_line)
  more
}

// Gives up the room for more lines.
pub fn Sheet.trim(edit self) {
  claim @agrees(old self)

  @lines.truncate(@size)
  @lines.shrink_to_fit()
}
