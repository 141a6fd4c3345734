// What a scenario sees: its changes over one version of the base.
import hint
import ./base { Base, Version }
import ./layer { Layer }
import ./packed { all_positions, is_set, positions }
import ./units {
  differ, line_size, lines_per_page, lines_touched, padded, page_size, pages_per_group, pieces,
}

pub data View { base: read Base, version: Version, changes: read Layer }

// Past the table's end, a line's bytes are either missing or zero.
pub inline fn View.line(self, number: Size) -> [u8] {
  @changes.line(number) else @base.line(@version, number)
}

// Random reads wait for memory, and the fewer instructions each takes, the more can wait at once.
pub inline fn View.read_u64(self, at: Size) -> u64 {
  number = at / line_size
  if at % line_size <= line_size - 8
      and @changes.lacks(number)
      and @base.is_current(@version, number) {
    return @base.bytes.load_le64(at)
  }

  find_u64(@base, @version, @changes, at)
}

fn find_u64(base: Base, version: Version, changes: Layer, at: Size) -> u64 {
  hint.no_inline()
  hint.cold_path()
  view = View { base, version, changes }
  offset = at % line_size
  if offset + 8 <= line_size { return view.line(at / line_size).load_le64(offset) }
  var bytes = [u8(0); 8]
  view.read_into(at, edit bytes)
  bytes.load_le64(0)
}

pub fn View.read_into(self, at: Size, edit out: [u8]) {
  for piece in pieces(at, out.size, page_size) {
    @read_in_page(at + piece.start, edit out[piece.start..piece.end()])
  }
}

// Copies from the newest base in one go, and then replaces the lines that the layers have.
fn View.read_in_page(self, at: Size, edit out: [u8]) {
  if @changes.line_bitmap(at / page_size) != all_positions {
    out.copy_from(@base.bytes[at..at + out.size])
  }

  var wanted = lines_touched(at % page_size, out.size)
  copy_lines(@changes, at, edit out, edit wanted)
  for past in @base.since(@version) {
    if wanted == 0 { break }
    copy_lines(past.replaced, at, edit out, edit wanted)
  }
}

// Copies the wanted lines that a layer has, and takes them out of `wanted`. `out` stands for the
// table's bytes from `at` on, within one page.
fn copy_lines(source: Layer, at: Size, edit out: [u8], edit wanted: u64) {
  page = at / page_size
  held = source.line_bitmap(page)
  for position in positions(held & wanted) {
    line = source.line(page * lines_per_page + position) else panic("its bit is set")
    start = position * line_size - at % page_size
    (low, high) = (max(start, 0), min(start + line_size, out.size))
    out[low..high].copy_from(line[low - start..high - start])
  }

  wanted &= ~held
}

// Whether the newest base has changed a line to something that this view doesn't have.
pub fn View.conflicts_at(self, number: Size) -> Bool {
  if @version == @base.newest { return false }
  newest = padded(@base.line(@base.newest, number))
  differ(newest, padded(@base.line(@version, number))) and differ(newest, padded(@line(number)))
}

// The numbers of the lines whose bytes differ between two views of one Base, in order.
pub fn differences(a: View, b: View) -> List<Int> {
  between = a.base.between(a.version, b.version)
  var found = List<Int>()
  for group in 0..a.changes.group_count() {
    var pages = a.changes.page_bitmap(group) | b.changes.page_bitmap(group)
    for past in between { pages |= past.replaced.page_bitmap(group) }

    for position in positions(pages) {
      page = group * pages_per_group + position
      var replaced: u64 = 0
      for past in between { replaced |= past.replaced.line_bitmap(page) }
      compare_page(a, b, page, replaced, edit found)
    }
  }

  found
}

// `replaced` marks the lines in which the two views' versions of the base may differ.
fn compare_page(a: View, b: View, page: Size, replaced: u64, edit found: List<Int>) {
  in_a = a.changes.line_bitmap(page)
  in_b = b.changes.line_bitmap(page)

  // If one view changed a line and the other still has the original, there's no need to read it.
  known = ((surely_changed(in_a) & ~in_b) | (surely_changed(in_b) & ~in_a)) & ~replaced
  for position in positions(in_a | in_b | replaced) {
    number = page * lines_per_page + position
    if is_set(known, position) or differ(padded(a.line(number)), padded(b.line(number))) {
      found.push(number)
    }
  }
}

// Each line of an overlay differs from the original, but a full page has unchanged lines too.
fn surely_changed(held: u64) -> u64 {
  if held == all_positions { 0 } else { held }
}
