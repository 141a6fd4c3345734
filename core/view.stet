// What a scenario sees: its changes over one version of the base.
import ./base { Base, Version }
import ./layer { Layer }
import ./packed { all_positions, positions, rank }
import ./units { differ, line_size, lines_touched, padded, page_size, pieces }

pub data View { base: read Base, version: Version, changes: read Layer }

// Past the table's end, a line's bytes are either missing or zero.
pub inline fn View.line(self, number: Size) -> [u8] {
  @changes.line(number) else @base.line(@version, number)
}

// Random reads wait for memory, and the fewer instructions each takes, the more can wait at once.
pub inline fn View.read_u64(self, at: Size) -> u64 {
  (number, offset) = (at / line_size, at % line_size)
  if offset <= line_size - 8 {
    if @changes.lacks(number) and @base.is_current(@version, number) {
      return @base.bytes.load_le64(at)
    }

    return @line(number).load_le64(offset)
  }

  var bytes = [u8(0); 8]
  @read_into(at, edit bytes)
  bytes.load_le64(0)
}

pub simd fn View.read_into(self, at: Size, edit out: [u8]) {
  for piece in pieces(at, out.size, page_size) {
    @read_in_page(at + piece.start, edit out[piece.start..piece.end()])
  }
}

// Copies from the newest base in one go, and then replaces the lines that the layers have.
inline fn View.read_in_page(self, at: Size, edit out: [u8]) {
  if @changes.page(at / page_size).0 != all_positions { @base.read_newest(at, edit out) }

  var wanted = lines_touched(at % page_size, out.size)
  copy_lines(@changes, at, edit out, edit wanted)
  if @version == @base.newest { return }
  wanted &= @base.replaced_in_page(at / page_size)
  for past in @base.since(@version) {
    if wanted == 0 { break }
    copy_lines(past.replaced, at, edit out, edit wanted)
  }
}

// Copies the wanted lines that a layer has, and takes them out of `wanted`. `out` stands for the
// table's bytes from `at` on, within one page.
inline fn copy_lines(source: Layer, at: Size, edit out: [u8], edit wanted: u64) {
  (held, lines) = source.page(at / page_size)
  for position in positions(held & wanted) {
    line = lines[rank(held, position)]
    start = position * line_size - at % page_size
    if 0 <= start and start + line_size <= out.size {
      out[start..start + line_size].copy_from(line)
    } else {
      (low, high) = (max(start, 0), min(start + line_size, out.size))
      out[low..high].copy_from(line[low - start..high - start])
    }
  }

  wanted &= ~held
}

// Whether the newest base has changed a line to something that this view doesn't have.
pub fn View.conflicts_at(self, number: Size) -> Bool {
  if @version == @base.newest { return false }
  newest = padded(@base.line(@base.newest, number))
  differ(newest, padded(@base.line(@version, number))) and differ(newest, padded(@line(number)))
}
