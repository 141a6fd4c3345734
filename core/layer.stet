// The overlays of a whole table, and an account of their memory.
//
// Each group of pages may have a sheet, which holds many pages' overlays together. Any other page
// with lines is loose, which means that its overlay has an allocation of its own. A page leaves its
// sheet for any change that the sheet can't make cheaply.
import hint
import masks
import ./overlay { Density, Overlay }
import ./packed { Packed, Position, bit, is_set, positions }
import ./sheet { Sheet }
import ./units {
  Bitmaps, Line, bitmaps_by, line_number, padded, pages_of, group_size, line_size, lines_per_group,
  lines_per_page, no_lines, page_size, pages_per_group,
}

// The sizes of an Overlay, a Group and a Sheet, without their lists' items. layer.tests checks them
// against the heap.
const overlay_header_size = 32
const group_header_size = 48
const sheet_header_size = 680

// With fewer pages, a sheet takes more memory than loose pages and the allocator's overhead on
// them.
pub const min_sheet_pages = 16

// A sheet is copied to add lines only if that copies at most so many old lines for each new one.
const max_copies_per_line = 16

// A sheet is copied for each page that leaves it, so once so many are loose, the rest go together.
const max_loose_pages = 4

pub type Layer { groups: List<Group>, pub readonly usage: Usage }

// No page is both loose and on the sheet, and neither an overlay nor a sheet is ever empty.
type Group { loose: Packed<Overlay>, sheet: Box<Sheet>? }

// The memory that one scenario's changes take.
pub data Usage {
  overlay_pages: Size = 0,  // Pages that hold just their changed lines.
  overlay_lines: Size = 0,  // The lines in those pages.
  full_pages: Size = 0,
  index_bytes: Size = 0,  // The bitmaps and headers that lead to a line, and any room for more.
}

pub fn Usage.bytes(self) -> Int {
  @overlay_lines * line_size + @full_pages * page_size + @index_bytes
}

// Counts a loose page that holds so many lines in (+1) or out (-1).
fn Usage.count_page(edit self, lines: Size, sign: Int) {
  if lines == 0 { return }
  @index_bytes += sign * overlay_header_size
  if lines == lines_per_page {
    @full_pages += sign
  } else {
    @overlay_pages += sign
    @overlay_lines += sign * lines
  }
}

// The same for a sheet, which never has a full page.
fn Usage.count_sheet(edit self, sheet: Sheet, sign: Int) {
  @index_bytes += sign * (sheet_header_size + sheet.room() * line_size)
  @overlay_pages += sign * sheet.pages.count_ones()
  @overlay_lines += sign * sheet.size
}

// An empty layer, for a table of so many bytes.
pub fn Layer.new(table_size: Size) -> Layer {
  group_count = table_size.ceil_div(group_size)
  Layer {
    groups: List.filled_by(group_count, _ => Group { loose: Packed.new(), sheet: none }),
    usage: Usage { index_bytes: group_count * group_header_size },
  }
}

pub fn Layer.group_count(self) -> Size { @groups.size }

// Which pages of a group have an overlay.
pub fn Layer.page_bitmap(self, group: Size) -> u64 {
  @groups[group].loose.bitmap | @groups[group].sheet_pages()
}

// Which lines of a page are in its overlay.
pub inline fn Layer.line_bitmap(self, page: Size) -> u64 {
  group = @groups[page / pages_per_group]
  if group.loose.get(page % pages_per_group) is some(lines) { return lines.bitmap }
  if group.sheet is some(sheet) { sheet.bitmaps[page % pages_per_group] } else { 0 }
}

// The same bitmap, with the packed list of those lines.
pub inline fn Layer.page(self, page: Size) -> (u64, [Line]) {
  group = @groups[page / pages_per_group]
  if group.loose.get(page % pages_per_group) is some(lines) { return (lines.bitmap, lines.items) }
  if group.sheet is some(sheet) { sheet.page(page % pages_per_group) } else { (0, []) }
}

// Which lines of a group are here.
pub inline fn Layer.bitmaps(self, group: Size) -> Bitmaps {
  var bitmaps = copy no_lines
  @add_bitmaps(group, edit bitmaps)
  bitmaps
}

// Adds those to a set.
pub inline fn Layer.add_bitmaps(self, group: Size, edit bitmaps: Bitmaps) {
  if @groups[group].sheet is some(sheet) {
    for page in 0..pages_per_group { bitmaps[page] |= sheet.bitmaps[page] }
  }

  loose = @groups[group].loose
  for page in positions(loose.bitmap) { bitmaps[page] |= loose.item(page).bitmap }
}

// Starts loading a group's index, if there is such a group.
pub inline fn Layer.prefetch(self, group: Size) {
  if @groups.get(group)?.sheet is some(sheet) { sheet.prefetch() }
}

// Visits the wanted lines of a group that are here, by page and position, in no particular order.
pub inline fn Layer.each_line(
  self,
  group: Size,
  wanted: Bitmaps,
  visit: fn(Position, Position, Line),
) {
  if @groups[group].sheet is some(sheet) {
    for page in positions(masks.bitmask_x64(page => (wanted[page] & sheet.bitmaps[page]) != 0)) {
      for position in positions(wanted[page] & sheet.bitmaps[page]) {
        visit(page, position, sheet.line(page, position))
      }
    }
  }

  loose = @groups[group].loose
  for page in positions(loose.bitmap) {
    lines = loose.item(page)
    for position in positions(wanted[page] & lines.bitmap) {
      visit(page, position, lines.item(position))
    }
  }
}

// Finds a line by its number in the whole table.
pub inline fn Layer.line(self, number: Size) -> [u8]? {
  @groups[number / lines_per_group].line(
    number / lines_per_page % pages_per_group,
    number % lines_per_page,
  )
}

// A line that's known to be on a sheet.
pub inline fn Layer.sheet_line(self, number: Size) -> edit Line {
  edit sheet = @groups[number / lines_per_group].sheet else panic("the line is on a sheet")
  sheet.line(number / lines_per_page % pages_per_group, number % lines_per_page)
}

fn Group.sheet_pages(self) -> u64 { @sheet?.pages else 0 }

inline fn Group.line(self, page: Position, position: Position) -> [u8]? {
  if @sheet is some(sheet) and sheet.has(page, position) { return sheet.line(page, position)[..] }
  (try (try @loose.get(page)).get(position))[..]
}

// This is `line(number) is none`, in fewer instructions.
pub inline fn Layer.lacks(self, number: Size) -> Bool {
  (page, position) = (number / lines_per_page % pages_per_group, number % lines_per_page)
  group = @groups[number / lines_per_group]
  if group.sheet is some(sheet) and sheet.has(page, position) { return false }
  not group.loose.has(page) or not group.loose.item(page).has(position)
}

// Writes bytes in a line and returns true, if the line is on a sheet or can go at the end of one.
// It then starts as `original`, and its page is left with at most `max_lines`.
pub inline fn Layer.write_on_sheet(
  edit self,
  at: Size,
  bytes: [u8],
  original: [u8],
  max_lines: Density,
) -> Bool {
  (page, position, offset) =
    (at / page_size % pages_per_group, at / line_size % lines_per_page, at % line_size)
  if @groups[at / group_size].sheet is none
      and (max_lines == 0 or not @open_sheet(at / group_size)) {
    return false
  }

  edit group = @groups[at / group_size]
  edit sheet = group.sheet else panic("it was opened above")
  if sheet.has(page, position) {
    sheet.line(page, position)[offset..offset + bytes.size].copy_from(bytes)
    return true
  }

  count = sheet.bitmaps[page].count_ones()
  if count >= max_lines or not sheet.ends_by(page) or group.loose.has(page) { return false }
  room = sheet.room()
  sheet.append(page, position, original)[offset..offset + bytes.size].copy_from(bytes)
  @usage.overlay_pages += Int(count == 0)
  @usage.overlay_lines += 1
  @usage.index_bytes += (sheet.room() - room) * line_size
  true
}

// Gives an untouched group an empty sheet and returns true, if the group before it has enough pages
// for one. Writes that go through the table in order will fill it, and are done with that group.
fn Layer.open_sheet(edit self, group: Size) -> Bool {
  hint.no_inline()
  if group == 0 or @page_bitmap(group) != 0 { return false }
  if @page_bitmap(group - 1).count_ones() < min_sheet_pages { return false }
  if edit @groups[group - 1].sheet is some(finished) and finished.room() > 0 {
    @usage.index_bytes -= finished.room() * line_size
    finished.trim()
  }

  @groups[group].sheet = Box.of(Sheet.new())
  @usage.index_bytes += sheet_header_size
  true
}

// Makes any change to a page, which is loose afterward.
pub fn Layer.edit_page(edit self, page: Size, change: fn(edit Overlay)) {
  position = page % pages_per_group
  if is_set(@groups[page / pages_per_group].sheet_pages(), position) { @loosen(page) }
  edit loose = @groups[page / pages_per_group].loose
  if edit loose.get(position) is some(lines) {
    @usage.count_page(lines.size(), -1)
    change(edit lines)
    @usage.count_page(lines.size(), 1)
    if lines.size() == 0 { loose.remove(position) }
  } else {
    var lines = Overlay.new()
    change(edit lines)
    @usage.count_page(lines.size(), 1)
    if lines.size() > 0 { loose.put(position, lines) }
  }
}

// Takes a page off its sheet.
fn Layer.loosen(edit self, page: Size) {
  edit group = @groups[page / pages_per_group]
  sheet = group.sheet else panic("the page is on a sheet")
  leaving = if group.loose.size() < max_loose_pages {
    bit(page % pages_per_group)
  } else {
    sheet.pages
  }

  var dropped = no_lines
  for position in positions(leaving) {
    dropped[position] = sheet.bitmaps[position]
    group.loose.put(position, sheet.overlay(position))
    @usage.count_page(dropped[position].count_ones(), 1)
  }

  @narrow_sheet(page / pages_per_group, dropped)
}

// Puts the wanted lines on a group's sheet where that's worthwhile, and has `make` supply those
// that are new by their numbers. Returns the pages that it did this for, which are left with at
// most `max_lines` lines. If there are any, none of the other wanted pages is on the sheet.
pub inline fn Layer.widen_sheet(
  edit self,
  number: Size,
  wanted: Bitmaps,
  max_lines: Density,
  make: pure fn(Size) -> Line,
) -> u64 {
  group = @groups[number]
  held = group.sheet?.bitmaps else no_lines
  var bitmaps = copy held, pages: u64 = 0, added = 0
  for page in 0..pages_per_group {
    joined = held[page] | wanted[page]
    if joined.count_ones() > max_lines or group.loose.has(page) {
      if held[page] != 0 { return 0 }
    } else {
      bitmaps[page] = joined
      pages |= u64(wanted[page] != 0) << page
      added += (joined ^ held[page]).count_ones()
    }
  }

  if added == 0 { return pages }
  if (pages | group.sheet_pages()).count_ones() < min_sheet_pages { return 0 }
  first = number * lines_per_group
  widened = if group.sheet is some(sheet) {
    if sheet.size > max_copies_per_line * added { return 0 }
    Sheet.of(bitmaps, (page, position) => {
      if sheet.has(page, position) { return sheet.line(page, position) }
      make(first + page * lines_per_page + position)
    })
  } else {
    Sheet.of(bitmaps, (page, position) => make(first + page * lines_per_page + position))
  }

  @replace_sheet(number, widened)
  pages
}

// Takes lines off a group's sheet.
pub fn Layer.narrow_sheet(edit self, number: Size, dropped: Bitmaps) {
  sheet = @groups[number].sheet else panic("the lines are on a sheet")
  var kept = copy sheet.bitmaps
  for page in 0..pages_per_group { kept[page] &= ~dropped[page] }
  narrowed = Sheet.of(kept, (page, position) => sheet.line(page, position))
  @replace_sheet(number, narrowed)
}

fn Layer.replace_sheet(edit self, number: Size, take sheet: Sheet) {
  edit group = @groups[number]
  if group.sheet.take() is some(replaced) { @usage.count_sheet(replaced, -1) }
  if sheet.size == 0 { return }
  @usage.count_sheet(sheet, 1)
  group.sheet = Box.of(sheet)
}

// Puts a set of a group's lines in the layer, in place of any that it has. `make` supplies them by
// their numbers.
pub fn Layer.put_lines(edit self, group: Size, wanted: Bitmaps, make: pure fn(Size) -> Line) {
  held = @bitmaps(group)
  widened = @widen_sheet(group, wanted, lines_per_page - 1, make)
  for page in positions(pages_of(wanted)) {
    first = line_number(group, page, 0)
    if is_set(widened, page) {
      for position in positions(wanted[page] & held[page]) {
        @sheet_line(first + position) = make(first + position)
      }
    } else {
      @edit_page(group * pages_per_group + page, (edit lines) => {
        for position in positions(wanted[page]) { lines.put(position, make(first + position)) }
      })
    }
  }
}

// Takes each line of `other` that this layer doesn't have.
pub fn Layer.add_missing(edit self, take other: Layer) {
  // Moving the smaller layer into the larger keeps a run of merges from taking quadratic time.
  is_swapped = other.usage.bytes() > @usage.bytes()
  if is_swapped { swap(edit self, edit other) }

  for group in 0..other.group_count() {
    if other.page_bitmap(group) == 0 { continue }
    (ours, theirs) = (@bitmaps(group), other.bitmaps(group))
    wanted = if is_swapped { theirs } else { bitmaps_by(page => theirs[page] & ~ours[page]) }
    @put_lines(group, wanted, number => padded(other.line(number) else panic("its bit is set")))
  }
}
