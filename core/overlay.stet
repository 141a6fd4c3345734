// One page's replacement lines, and the rule for when they become a full page.
part proofs/overlay

import ./packed {
  Packed, Position, all_positions, counts_positions, is_set, positions, positions_where, ranks_rise,
}
import ./units {
  Line, blank_line, differ, line_size, lines_per_page, lines_touched, page_size, patch,
  patch_overlap, patched,
}

// A full page is an overlay that has all 64 lines, so readers needn't tell the two apart. Any other
// overlay that `write` makes holds exactly the lines that differ from the original page.
pub type Overlay = Packed<Line>

// The most lines that an overlay may hold. With one more it becomes a full page.
pub type Density = Int where 0 <= it < lines_per_page

pub fn is_full(overlay: Overlay) -> Bool { overlay.size() == lines_per_page }

// A line as it reads through an overlay. `under` has the 64 lines of the original page.
pub spec fn seen(overlay: Overlay, under: [Line], position: Position) -> Line {
  overlay.get(position) else (under.get(position) else blank_line)
}

// Whether it's a full page, or has only lines that differ from the original.
pub spec fn is_minimal(overlay: Overlay, under: [Line]) -> Bool {
  is_full(overlay) or every position in 0..64 {
    if overlay.get(position) is some(line) { line != (under.get(position) else blank_line) }
  }
}

pub spec fn changed_count(overlay: Overlay, under: [Line]) -> Int {
  range_list(0, 64).count(
    position => 0 <= position < 64
      and seen(overlay, under, position) != (under.get(position) else blank_line)
  )
}

pub spec fn has_written(
  after: Overlay,
  before: Overlay,
  under: [Line],
  offset: Int,
  bytes: [u8],
) -> Bool {
  every position in 0..64 {
    seen(after, under, position)
      == patched(seen(before, under, position), offset - position * 64, bytes)
  }
}

// No overlay is left past the density, and a full page stays full. No line that's unchanged is
// kept, and no page is made full early.
pub spec fn follows_density(
  after: Overlay,
  before: Overlay,
  under: [Line],
  max_lines: Int,
) -> Bool {
  (is_full(after) or (not is_full(before) and after.size() <= max_lines))
    and if is_minimal(before, under) {
      is_minimal(after, under)
        and (is_full(before) or not is_full(after) or changed_count(after, under) > max_lines)
    } else {
      true
    }
}

// Writes bytes at an offset in the page. `original` gives the lines that lie under the overlay, and
// `under` lists them for the claims.
pub fn write(
  edit overlay: Overlay,
  offset: Size,
  bytes: [u8],
  max_lines: Density,
  under: ProofOnly<List<Line>>,
  original: pure fn(Position) -> Line,
) {
  require bytes.size > 0, offset + bytes.size <= page_size
  proved require under.size == 64
  proved require every position in 0..64 { original(position) == under[position] }

  claim has_written(overlay, old overlay, under, offset, bytes)
  claim follows_density(overlay, old overlay, under, max_lines)

  if offset % line_size + bytes.size <= line_size {
    write_in_line(edit overlay, offset, bytes, max_lines, under, original)
  } else {
    write_across_lines(edit overlay, offset, bytes, max_lines, under, original)
  }
}

// The usual write, of a number or two.
fn write_in_line(
  edit overlay: Overlay,
  offset: Size,
  bytes: [u8],
  max_lines: Density,
  under: ProofOnly<List<Line>>,
  original: pure fn(Position) -> Line,
) {
  proved require under.size == 64
  proved require every position in 0..64 { original(position) == under[position] }

  proved require offset % line_size + bytes.size <= line_size
  claim has_written(overlay, old overlay, under, offset, bytes)
  claim follows_density(overlay, old overlay, under, max_lines)

  position: Position = offset / line_size
  if is_full(overlay) {
    patch_held(edit overlay, position, offset % line_size, bytes)
    return
  }

  before = original(position)
  var line = overlay.get(position) else before
  patch(edit line, offset % line_size, bytes)
  if differ(line, before) { overlay.put(position, line) } else { overlay.remove(position) }

  prove has_written(overlay, old overlay, under, offset, bytes)
  spec changed = overlay.bitmap
  held = lines_to_hold(overlay.bitmap, max_lines)
  if held != overlay.bitmap {
    overlay = Packed.of(held, it => overlay.get(it) else original(it))
  }

  prove if is_minimal(old overlay, under) {
    changed_count(overlay, under) == changed.count_ones()
  } by {
    changes_counted(changed, overlay, under)
  }
}

// Works out all the new lines first, so that it allocates once. That also keeps a write that adds
// one line and restores another from passing the density on its way.
fn write_across_lines(
  edit overlay: Overlay,
  offset: Size,
  bytes: [u8],
  max_lines: Density,
  under: ProofOnly<List<Line>>,
  original: pure fn(Position) -> Line,
) {
  proved require under.size == 64
  proved require every position in 0..64 { original(position) == under[position] }

  claim has_written(overlay, old overlay, under, offset, bytes)
  claim follows_density(overlay, old overlay, under, max_lines)

  touched = lines_touched(offset, bytes.size)
  var written = [[u8(0); line_size]; lines_per_page], changed = overlay.bitmap & ~touched
  for position in positions(touched) {
    invariant (_rest.rest & ~touched) == 0
    invariant every other in 0..64 {
      if is_set(touched, other) and not is_set(_rest.rest, other) {
        written[other] == patched(seen(overlay, under, other), offset - other * 64, bytes)
          and is_set(changed, other) == (written[other] != under[other])
      } else {
        is_set(changed, other) == (overlay.has(other) and not is_set(touched, other))
      }
    }

    before = original(position)
    written[position] = overlay.get(position) else before
    patch_overlap(edit written[position], offset - position * line_size, bytes)
    changed |= u64(differ(written[position], before)) << position
  }

  held = if is_full(overlay) { all_positions } else { lines_to_hold(changed, max_lines) }
  prove every position in 0..64 {
    if is_set(changed, position) { is_set(held, position) }
  }

  if held == overlay.bitmap {
    overlay.put_all(held & touched, position => written[position])
  } else {
    overlay = Packed.of(held, position => {
      if is_set(touched, position) { return written[position] }
      overlay.get(position) else original(position)
    })
  }

  prove every position in 0..64 {
    seen(overlay, under, position)
      == if is_set(touched, position) {
        written[position]
      } else {
        seen(old overlay, under, position)
      }
  }

  prove if is_minimal(old overlay, under) and not is_full(old overlay) {
    marks_changes(changed, overlay, under)
  }

  prove if is_minimal(old overlay, under) and not is_full(old overlay) {
    changed_count(overlay, under) == changed.count_ones()
  } by {
    changes_counted(changed, overlay, under)
  }
}

// Replaces a set of whole lines as one write, so the density is judged only on the result.
pub inline fn write_lines(
  edit overlay: Overlay,
  wanted: u64,
  max_lines: Density,
  under: ProofOnly<List<Line>>,
  original: pure fn(Position) -> Line,
  make: pure fn(Position) -> Line,
) {
  proved require under.size == 64
  proved require every position in 0..64 { original(position) == under[position] }

  claim follows_density(overlay, old overlay, under, max_lines)
  claim every position in 0..64 {
    seen(overlay, under, position)
      == if is_set(wanted, position) { make(position) } else { seen(old overlay, under, position) }
  }

  if is_full(overlay) { return overlay.put_all(wanted, make) }
  changed = (overlay.bitmap & ~wanted)
    | positions_where(wanted, position => differ(make(position), original(position)))
  overlay = Packed.of(lines_to_hold(changed, max_lines), position => {
    if is_set(wanted, position) { return make(position) }
    overlay.get(position) else original(position)
  })

  prove every position in 0..64 {
    seen(overlay, under, position)
      == if is_set(wanted, position) { make(position) } else { seen(old overlay, under, position) }
  }

  prove if is_minimal(old overlay, under) { marks_changes(changed, overlay, under) }
  prove if is_minimal(old overlay, under) {
    changed_count(overlay, under) == changed.count_ones()
  } by {
    changes_counted(changed, overlay, under)
  }
}

// The density rule, on bitmaps: a page holds its changed lines, or all of them if too many changed.
fn lines_to_hold(changed: u64, max_lines: Density) -> u64 {
  claim (result.count_ones() == 64) == (changed.count_ones() > max_lines)
  claim (result & changed) == changed

  if changed.count_ones() > max_lines { all_positions } else { changed }
}

// Writes bytes at an offset in a line that the overlay has.
pub inline fn patch_held(edit overlay: Overlay, position: Position, offset: Size, bytes: [u8]) {
  claim overlay.bitmap == old overlay.bitmap
  claim (old overlay).get(position) is some(line)
    and overlay.get(position) == patched(line, offset, bytes)
  claim every other in 0..64 {
    other == position or overlay.get(other) == (old overlay).get(other)
  }

  proof ranks_rise(overlay.bitmap, position)
  patch(edit overlay.item(position), offset, bytes)
}
