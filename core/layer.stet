// The overlays of a whole table, and an account of their memory.
import ./overlay { Overlay }
import ./packed { Packed }
import ./units { Line, line_size, lines_per_page, page_size }

pub const pages_per_group = 64

// A Packed is a bitmap of 8 bytes and a list's header of 24.
const packed_size = 32

// Only a page with at least one line has an overlay.
pub type Layer { groups: List<Packed<Overlay>>, pub readonly usage: Usage }

// The memory that one scenario's changes take.
pub data Usage {
  overlay_pages: Size = 0,  // Pages that hold just their changed lines.
  overlay_lines: Size = 0,  // The lines in those pages.
  full_pages: Size = 0,
  index_bytes: Size = 0,  // The bitmaps and list headers that lead to a line.
}

pub fn Usage.bytes(self) -> Int {
  @overlay_lines * line_size + @full_pages * page_size + @index_bytes
}

// Counts a page that holds so many lines in (+1) or out (-1).
fn Usage.count_page(edit self, lines: Size, sign: Int) {
  if lines == 0 { return }
  @index_bytes += sign * packed_size
  if lines == lines_per_page {
    @full_pages += sign
  } else {
    @overlay_pages += sign
    @overlay_lines += sign * lines
  }
}

// An empty layer, for a table of so many bytes.
pub fn Layer.new(table_size: Size) -> Layer {
  group_count = table_size.ceil_div(page_size * pages_per_group)
  Layer {
    groups: List.filled(group_count, Packed<Overlay>.new()),
    usage: Usage { index_bytes: group_count * packed_size },
  }
}

pub fn Layer.page(self, page: Size) -> read Overlay? {
  @groups[page / pages_per_group].get(page % pages_per_group)
}

pub fn Layer.group_count(self) -> Size { @groups.size }

// Which pages of a group have an overlay.
pub fn Layer.page_bitmap(self, group: Size) -> u64 { @groups[group].bitmap }

// Which lines of a page are in its overlay.
pub fn Layer.line_bitmap(self, page: Size) -> u64 { @page(page)?.bitmap else 0 }

// Finds a line by its number in the whole table.
pub fn Layer.line(self, number: Size) -> [u8]? {
  lines = try @page(number / lines_per_page)
  (try lines.get(number % lines_per_page))[..]
}

// Every change to a layer goes through here, so that the account stays right.
pub fn Layer.edit_page(edit self, page: Size, change: fn(edit Overlay)) {
  edit group = @groups[page / pages_per_group]
  position = page % pages_per_group
  if edit group.get(position) is some(lines) {
    @usage.count_page(lines.size(), -1)
    change(edit lines)
    @usage.count_page(lines.size(), 1)
    if lines.size() == 0 { group.remove(position) }
  } else {
    var lines = Overlay.new()
    change(edit lines)
    @usage.count_page(lines.size(), 1)
    if lines.size() > 0 { group.put(position, lines) }
  }
}

pub fn Layer.add_if_missing(edit self, number: Size, line: Line) {
  position = number % lines_per_page
  @edit_page(number / lines_per_page, (edit lines) => {
    if not lines.has(position) { lines.put(position, line) }
  })
}

// Takes each line of `other` that this layer doesn't have.
pub fn Layer.add_missing(edit self, take other: Layer) {
  // Moving the smaller layer into the larger keeps a run of merges from taking quadratic time.
  is_swapped = other.usage.bytes() > @usage.bytes()
  if is_swapped { swap(edit self, edit other) }

  for group_number, group in other.groups {
    group.each((page_position, theirs) => {
      @edit_page(group_number * pages_per_group + page_position, (edit ours) => {
        theirs.each((position, line) => {
          if is_swapped or not ours.has(position) { ours.put(position, line) }
        })
      })
    })
  }
}
