// Writes to a scenario's changes.
import ./base { Base, Version }
import ./layer { Layer }
import ./overlay { Density }
import ./units { Line, line_size, lines_per_page, padded, page_size, pieces }
import ./view { View }

// What a write has to know besides the changes: the base that they lie over, and the density.
pub data Writer { base: read Base, version: Version, max_lines: Density }

// A line of the base that the scenario started from.
pub inline fn Writer.original(self, number: Size) -> Line { padded(@base.line(@version, number)) }

// What the scenario sees.
pub inline fn Writer.view(self, changes: Layer) -> View {
  View { base: @base, version: @version, changes }
}

pub inline fn Writer.write(self, edit changes: Layer, at: Size, bytes: [u8]) {
  offset = at % line_size
  (group, page, position) = units.place_of(at / line_size)
  if 0 < bytes.size <= line_size - offset {
    if changes.is_loose(group, page) {
      if changes.write_in_full_page(group, page, position, offset, bytes) { return }
    } else {
      // Only bytes that match the original can restore a line, which a sheet couldn't let go of.
      original = @base.line(@version, at / line_size)
      if original[offset..offset + bytes.size] == bytes {
        if changes.lacks(at / line_size) { return }
      } else if changes.write_on_sheet(group, page, position, offset, bytes, original, @max_lines) {
        return
      }
    }
  }

  @write_loose(edit changes, at, bytes)
}

// Makes any write, and leaves the pages that it touches loose.
pub fn Writer.write_loose(self, edit changes: Layer, at: Size, bytes: [u8]) {
  for piece in pieces(at, bytes.size, page_size) {
    first_line = piece.number * lines_per_page
    part = bytes[piece.start..piece.end()]
    for offset in line_size..part.size by line_size {
      @base.bytes.prefetch(at + piece.start + offset)
    }

    var lines = changes.take_page(piece.number / 64, piece.number % 64)
    overlay.write(
      edit lines,
      piece.offset,
      part,
      @max_lines,
      proof_only([]),
      it => @original(first_line + it),
    )
    changes.put_page(piece.number / 64, piece.number % 64, lines)
  }
}
