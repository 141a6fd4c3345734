// What a scenario sees: its changes over one version of the base.
import ./base { Base, Version }
import ./layer { Layer, pages_per_group }
import ./packed { is_set, positions }
import ./units { line_size, lines_per_page, padded, pieces }

pub data View { base: read Base, version: Version, changes: read Layer }

// Past the table's end, a line's bytes are either missing or zero.
pub fn View.line(self, number: Size) -> [u8] {
  @changes.line(number) else @base.line(@version, number)
}

pub fn View.read_into(self, at: Size, edit out: [u8]) {
  for piece in pieces(at, out.size, line_size) {
    line = @line(piece.number)
    out[piece.start..piece.end()].copy_from(line[piece.offset..piece.offset + piece.size])
  }
}

// Whether the newest base has changed a line to something that this view doesn't have.
pub fn View.conflicts_at(self, number: Size) -> Bool {
  newest = padded(@base.line(@base.newest, number))
  newest != padded(@base.line(@version, number)) and newest != padded(@line(number))
}

// The numbers of the lines whose bytes differ between two views of one Base, in order.
pub fn differences(a: View, b: View) -> List<Int> {
  between = a.base.between(a.version, b.version)
  var found = List<Int>()
  for group in 0..a.changes.group_count() {
    var pages = a.changes.page_bitmap(group) | b.changes.page_bitmap(group)
    for past in between { pages |= past.replaced.page_bitmap(group) }

    for position in positions(pages) {
      page = group * pages_per_group + position
      var replaced: u64 = 0
      for past in between { replaced |= past.replaced.line_bitmap(page) }
      compare_page(a, b, page, replaced, edit found)
    }
  }

  found
}

// `replaced` marks the lines in which the two views' versions of the base may differ.
fn compare_page(a: View, b: View, page: Size, replaced: u64, edit found: List<Int>) {
  in_a = a.changes.line_bitmap(page)
  in_b = b.changes.line_bitmap(page)

  // If one view changed a line and the other still has the original, there's no need to read it.
  known = ((surely_changed(in_a) & ~in_b) | (surely_changed(in_b) & ~in_a)) & ~replaced
  for position in positions(in_a | in_b | replaced) {
    number = page * lines_per_page + position
    if is_set(known, position) or padded(a.line(number)) != padded(b.line(number)) {
      found.push(number)
    }
  }
}

// Each line of an overlay differs from the original, but a full page has unchanged lines too.
fn surely_changed(held: u64) -> u64 {
  if held == u64.max_value() { 0 } else { held }
}
