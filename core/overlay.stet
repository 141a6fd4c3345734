// One page's replacement lines, and the rule for when they become a full page.
import ./packed { Packed, Position }
import ./units { Line, line_size, lines_per_page, pieces }

// A full page is an overlay that has all 64 lines, so readers needn't tell the two apart. Any other
// overlay that `write` makes holds exactly the lines that differ from the original page.
pub type Overlay = Packed<Line>

// The most lines that an overlay may hold. With one more it becomes a full page.
pub type Density = Int where 0 <= it < lines_per_page

pub fn is_full(overlay: Overlay) -> Bool { overlay.size() == lines_per_page }

// Writes bytes at an offset in the page. `original` gives the lines that lie under the overlay.
pub fn write(
  edit overlay: Overlay,
  offset: Size,
  bytes: [u8],
  max_lines: Density,
  original: pure fn(Position) -> Line,
) {
  require offset + bytes.size <= units.page_size

  was_full = is_full(overlay)
  for piece in pieces(offset, bytes.size, line_size) {
    position: Position = piece.number
    part = bytes[piece.start..piece.end()]
    if edit overlay.get(position) is some(line) {
      patch(edit line, piece.offset, part)
      if not was_full and line == original(position) { overlay.remove(position) }
    } else {
      before = original(position)
      var line = before
      patch(edit line, piece.offset, part)
      if line != before { overlay.put(position, line) }
    }
  }

  // This comes after the loop, since one write may add a line and then restore another.
  if not was_full and overlay.size() > max_lines { overlay.fill_gaps(original) }
}

fn patch(edit line: Line, offset: Size, bytes: [u8]) {
  line[offset..offset + bytes.size].copy_from(bytes)
}
