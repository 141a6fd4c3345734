// What a scenario sees: its changes over one version of the base.
import ./base { Base, Version }
import ./layer { Layer }
import ./packed { all_positions }
import ./units { differ, line_size, lines_touched, padded, page_size, pieces, place_of }

pub data View { base: read Base, version: Version, changes: read Layer }

// Past the table's end, a line's bytes are either missing or zero.
pub inline fn View.line(self, number: Size) -> [u8] {
  @changes.line(number) else @base.line(@version, number)
}

// Random reads wait for memory, and the fewer instructions each takes, the more can wait at once.
pub inline fn View.read_u64(self, at: Size) -> u64 {
  (number, offset) = (at / line_size, at % line_size)
  if offset <= line_size - 8 {
    if @changes.lacks(number) and @base.is_current(@version, number) {
      return @base.bytes.load_le64(at)
    }

    return @line(number).load_le64(offset)
  }

  var bytes = [u8(0); 8]
  @read_into(at, edit bytes)
  bytes.load_le64(0)
}

pub simd fn View.read_into(self, at: Size, edit out: [u8]) {
  for piece in pieces(at, out.size, page_size) {
    @read_in_page(at + piece.start, edit out[piece.start..piece.end()])
  }
}

// Copies from the newest base in one go, and then replaces the lines that the layers have.
inline fn View.read_in_page(self, at: Size, edit out: [u8]) {
  (group, page, _) = place_of(at / line_size)
  offset = at % page_size
  if @changes.held(group, page) != all_positions { @base.read_newest(at, edit out) }

  var wanted = lines_touched(offset, out.size)
  @changes.read_lines(group, page, offset, edit out, edit wanted)
  @base.read_replaced(@version, group, page, offset, edit out, wanted)
}

// Whether the newest base has changed a line to something that this view doesn't have.
pub fn View.conflicts_at(self, number: Size) -> Bool {
  if @version == @base.newest { return false }
  newest = padded(@base.line(@base.newest, number))
  differ(newest, padded(@base.line(@version, number))) and differ(newest, padded(@line(number)))
}
