// One page's replacement lines, and the rule for when they become a full page.
import ./packed { Packed, Position, all_positions, bit, is_set, positions }
import ./units { Line, differ, line_size, lines_per_page, lines_touched, page_size, pieces }

// A full page is an overlay that has all 64 lines, so readers needn't tell the two apart. Any other
// overlay that `write` makes holds exactly the lines that differ from the original page.
pub type Overlay = Packed<Line>

// The most lines that an overlay may hold. With one more it becomes a full page.
pub type Density = Int where 0 <= it < lines_per_page

pub fn is_full(overlay: Overlay) -> Bool { overlay.size() == lines_per_page }

// Writes bytes at an offset in the page. `original` gives the lines that lie under the overlay.
pub fn write(
  edit overlay: Overlay,
  offset: Size,
  bytes: [u8],
  max_lines: Density,
  original: pure fn(Position) -> Line,
) {
  require bytes.size > 0, offset + bytes.size <= page_size

  // No overlay is left past the density, and a full page stays full.
  claim is_full(overlay) or overlay.size() <= max_lines
  claim if is_full(old overlay) { is_full(overlay) }

  if offset % line_size + bytes.size <= line_size {
    write_in_line(edit overlay, offset, bytes, max_lines, original)
  } else {
    write_across_lines(edit overlay, offset, bytes, max_lines, original)
  }
}

// The usual write, of a number or two.
fn write_in_line(
  edit overlay: Overlay,
  offset: Size,
  bytes: [u8],
  max_lines: Density,
  original: pure fn(Position) -> Line,
) {
  position: Position = offset / line_size
  if is_full(overlay) {
    patch(edit overlay.item(position), offset % line_size, bytes)
    return
  }

  before = original(position)
  var line = overlay.get(position) else before
  patch(edit line, offset % line_size, bytes)
  if differ(line, before) { overlay.put(position, line) } else { overlay.remove(position) }

  held = lines_to_hold(overlay.bitmap, max_lines)
  if held != overlay.bitmap {
    overlay = Packed.of(held, it => overlay.get(it) else original(it))
  }
}

// Works out all the new lines first, so that it allocates once. That also keeps a write that adds
// one line and restores another from passing the density on its way.
fn write_across_lines(
  edit overlay: Overlay,
  offset: Size,
  bytes: [u8],
  max_lines: Density,
  original: pure fn(Position) -> Line,
) {
  claim is_full(overlay) or overlay.size() <= max_lines
  claim if is_full(old overlay) { is_full(overlay) }

  var written = [[u8(0); line_size]; lines_per_page], changed: u64 = 0
  for piece in pieces(offset, bytes.size, line_size) {
    position: Position = piece.number
    before = original(position)
    written[position] = overlay.get(position) else before
    patch(edit written[position], piece.offset, bytes[piece.start..piece.end()])
    if differ(written[position], before) { changed |= bit(position) }
  }

  touched = lines_touched(offset, bytes.size)
  changed |= overlay.bitmap & ~touched
  held = if is_full(overlay) { all_positions } else { lines_to_hold(changed, max_lines) }
  if held == overlay.bitmap {
    for position in positions(held & touched) {
      invariant overlay.bitmap == held and (_rest.rest & ~held) == 0

      overlay.put(position, written[position])
    }
  } else {
    overlay = Packed.of(held, position => {
      if is_set(touched, position) { return written[position] }
      overlay.get(position) else original(position)
    })
  }
}

// The density rule, on bitmaps: a page holds its changed lines, or all of them if too many changed.
fn lines_to_hold(changed: u64, max_lines: Density) -> u64 {
  claim (result.count_ones() == 64) == (changed.count_ones() > max_lines)
  claim (result & changed) == changed

  if changed.count_ones() > max_lines { all_positions } else { changed }
}

fn patch(edit line: Line, offset: Size, bytes: [u8]) {
  line[offset..offset + bytes.size].copy_from(bytes)
}
