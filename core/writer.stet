// Writes to a scenario's changes.
import ./base { Base, Version }
import ./layer { Layer }
import ./overlay { Density }
import ./units { Line, lines_per_page, padded, page_size, pieces }

// What a write has to know besides the changes: the base that they lie over, and the density.
pub data Writer { base: read Base, version: Version, max_lines: Density }

// A line of the base that the scenario started from.
pub inline fn Writer.original(self, number: Size) -> Line { padded(@base.line(@version, number)) }

pub fn Writer.write(self, edit changes: Layer, at: Size, bytes: [u8]) {
  for piece in pieces(at, bytes.size, page_size) {
    first_line = piece.number * lines_per_page
    part = bytes[piece.start..piece.end()]
    changes.edit_page(piece.number, (edit lines) => {
      overlay.write(
        edit lines,
        piece.offset,
        part,
        @max_lines,
        position => @original(first_line + position),
      )
    })
  }
}
