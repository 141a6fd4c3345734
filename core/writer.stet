// Writes to a scenario's changes.
part proofs/writer

import ./base { Base, Version }
import ./layer { Layer }
import ./overlay { Density, Overlay }
import ./packed { Position, all_positions }
import ./units {
  Line, group_size, line_size, number_of, page_size, pages_per_group, patched, pieces, place_of,
}
import ./view { View, same_lines_count_the_same }

// What a write has to know besides the changes: the base that they lie over, and the density.
pub data Writer { base: read Base, version: Version, max_lines: Density }

// What the scenario sees.
pub inline fn Writer.view(self, changes: Layer) -> View {
  View { base: @base, version: @version, changes }
}

// Whether a page is full, or else holds just its changed lines, and no more than the density
// allows.
pub spec fn Writer.is_tidy(self, changes: Layer, group: Size, page: Position) -> Bool {
  @view(changes).is_minimal(group, page)
    and (@view(changes).is_full(group, page)
      or changes.bitmap(group, page).count_ones() <= @max_lines)
}

// What a write does to a page that it touches. The page reads as it did with the bytes put in, and
// stays tidy. It stays full if it was, and only becomes full if it now has too many changed lines.
pub spec fn Writer.has_written_page(
  self,
  before: Layer,
  after: Layer,
  group: Size,
  page: Position,
  at: Int,
  bytes: [u8],
) -> Bool {
  opaque

  (was, now) = (@view(before), @view(after))
  (every position in 0..64 {
    now.seen(group, page, position)
      == patched(was.seen(group, page, position), at - number_of(group, page, position) * 64, bytes)
  })
    and if @is_tidy(before, group, page) {
      @is_tidy(after, group, page)
        and if was.is_full(group, page) {
          now.is_full(group, page)
        } else {
          not now.is_full(group, page) or now.changed_count(group, page) > @max_lines
        }
    } else {
      true
    }
}

// Whether a page has any of the `size` bytes from offset `at` on.
pub spec fn is_touched(group: Int, page: Int, at: Int, size: Int) -> Bool {
  start = number_of(group, page, 0) * 64
  size > 0 and start < at + size and at < start + page_size
}

pub spec fn Writer.has_written(self, before: Layer, after: Layer, at: Int, bytes: [u8]) -> Bool {
  after.groups.size == before.groups.size and every group: Size {
    every page in 0..64 {
      if is_touched(group, page, at, bytes.size) {
        @has_written_page(before, after, group, page, at, bytes)
      } else {
        after.agrees_on(before, group, page)
      }
    }
  }
}

pub inline fn Writer.write(self, edit changes: Layer, at: Size, bytes: [u8]) {
  claim @has_written(old changes, changes, at, bytes)

  if 0 < bytes.size <= line_size - at % line_size and @write_in_place(edit changes, at, bytes) {
    return
  }

  spec tried = changes
  @write_loose(edit changes, at, bytes)
  proof written_after_nothing(self, old changes, tried, changes, at, bytes)
}

// Makes a write within one line and returns true, if that needn't move its page's other lines.
inline fn Writer.write_in_place(self, edit changes: Layer, at: Size, bytes: [u8]) -> Bool {
  proved require 0 < bytes.size <= line_size - at % line_size
  claim if result {
    @has_written(old changes, changes, at, bytes)
  } else {
    changes.agrees(old changes)
  }

  (group, page, position) = place_of(at / line_size)
  offset = at % line_size
  is_done = if changes.is_loose(group, page) {
    changes.write_in_full_page(group, page, position, offset, bytes)
  } else {
    @write_or_append(edit changes, group, page, position, offset, bytes)
  }

  prove if is_done { @has_written(old changes, changes, at, bytes) } by {
    line_written(self, old changes, changes, group, page, position, offset, bytes)
  }

  is_done
}

inline fn Writer.write_or_append(
  self,
  edit changes: Layer,
  group: Size,
  page: Position,
  position: Position,
  offset: Size,
  bytes: [u8],
) -> Bool {
  claim if result {
    @has_written_line(old changes, changes, group, page, position, offset, bytes)
  } else {
    changes.agrees(old changes)
  }

  // Only bytes that match the original can restore a line, which a sheet couldn't let go of.
  number = units.line_number(group, page, position)
  original = @base.line(@version, number)
  if original[offset..offset + bytes.size] == bytes { return changes.lacks(number) }

  changes.write_or_append(group, page, position, offset, bytes, original, @max_lines)
}

// Makes any write, and leaves the pages that it touches loose.
pub fn Writer.write_loose(self, edit changes: Layer, at: Size, bytes: [u8]) {
  claim @has_written(old changes, changes, at, bytes)

  spec var done = 0
  for piece in pieces(at, bytes.size, page_size) {
    invariant _rest.at == at
      and _rest.size == bytes.size
      and _rest.unit == page_size
      and _rest.done == done
    invariant 0 <= done <= bytes.size
      and (done == 0 or done == bytes.size or (at + done) % page_size == 0)

    // The pages so far have had the whole write, and the rest are as they were.
    invariant @has_written_up_to(old changes, changes, at, bytes, done)

    part = bytes[piece.start..piece.end()]
    for offset in line_size..part.size by line_size {
      @base.bytes.prefetch(at + piece.start + offset)
    }

    spec before = changes
    (group, page) = (piece.number / 64, piece.number % 64)
    @write_in_page(edit changes, group, page, piece.offset, part)
    proof page_written(
      self,
      old changes,
      before,
      changes,
      group,
      page,
      at,
      bytes,
      piece.start,
      piece.end(),
    )
    spec done = piece.end()
  }
}

inline fn Writer.write_in_page(
  self,
  edit changes: Layer,
  group: Size,
  page: Position,
  offset: Size,
  bytes: [u8],
) {
  require group * group_size < @base.bytes.size
  claim changes.agrees_except(old changes, group, page)
  claim @has_written_page(
    old changes,
    changes,
    group,
    page,
    number_of(group, page, 0) * 64 + offset,
    bytes,
  )

  var lines = changes.take_page(group, page)
  spec before = lines
  overlay.write(
    edit lines,
    offset,
    bytes,
    @max_lines,
    proof_only(@under(group, page)),
    position => { @base.whole_line(@version, group, page, position) },
  )

  spec after = lines
  changes.put_page(group, page, lines)
  proof overlay_written(self, old changes, changes, group, page, before, after, offset, bytes)
}

// Whether putting a layer's lines over what a view sees is the same as writing `bytes` over it all.
pub spec fn makes_write(lines: Layer, view: View, bytes: [u8]) -> Bool {
  every group: Size {
    every page in 0..64 { makes_page(lines, view, bytes, group, page) }
  }
}

pub spec fn makes_page(lines: Layer, view: View, bytes: [u8], group: Size, page: Position) -> Bool {
  opaque

  (lines.bitmap(group, page) == 0 or is_touched(group, page, 0, bytes.size))
    and every position in 0..64 {
      spec line = view.seen(group, page, position)
      (lines.stored(group, page, position) else line)
        == patched(line, 0 - number_of(group, page, position) * 64, bytes)
    }
}

// Writes all of a layer's lines as one write, and leaves their pages loose. `bytes` is the whole
// table as it then reads.
pub simd fn Writer.write_lines(
  self,
  edit changes: Layer,
  lines: Layer,
  bytes: ProofOnly<List<u8>>,
) {
  proved require makes_write(lines, @view(changes), bytes)
  claim @has_written(old changes, changes, 0, bytes)

  for group, pages in lines.groups {
    // The pages so far have had their lines, and the rest are as they were.
    invariant @has_put_pages(old changes, changes, lines, bytes, group * 64)

    if pages.pages() == 0 {
      prove every page in 0..64 { lines.bitmap(group, page) == 0 }
      continue
    }

    for page in 0..pages_per_group {
      invariant @has_put_pages(old changes, changes, lines, bytes, group * 64 + page)

      if lines.held(group, page) == 0 { continue }
      spec before = changes
      proof same_page_is_made(self, old changes, changes, lines, bytes, group, page)
      @write_page_lines(edit changes, lines, group, page, bytes)
      proof page_put(self, old changes, before, changes, lines, bytes, group, page)
    }
  }

  proof all_pages_put(self, old changes, changes, lines, bytes)
}

inline fn Writer.write_page_lines(
  self,
  edit changes: Layer,
  lines: Layer,
  group: Size,
  page: Position,
  bytes: ProofOnly<List<u8>>,
) {
  require group * group_size < @base.bytes.size
  proved require makes_page(lines, @view(changes), bytes, group, page)
  claim changes.agrees_except(old changes, group, page)
  claim @has_written_page(old changes, changes, group, page, 0, bytes)

  pages = lines.groups[group]
  var held = changes.take_page(group, page)
  spec before = held
  overlay.write_lines(
    edit held,
    lines.held(group, page),
    @max_lines,
    proof_only(@under(group, page)),
    position => @base.whole_line(@version, group, page, position),
    position => pages.held_line(page, position),
  )

  spec after = held
  changes.put_page(group, page, held)
  proof overlay_lines_written(self, old changes, changes, lines, bytes, group, page, before, after)
}
