// The overlays of a group of 64 pages.
//
// A group may have a sheet, which holds many pages' overlays together. Any other page with lines is
// loose, which means that its overlay has an allocation of its own. A page leaves the sheet for any
// change that the sheet can't make cheaply. Each change is counted in the account that it's given.
import masks
import ./overlay { Density, Overlay }
import ./packed { Packed, Position, bit, is_set, positions }
import ./sheet { Sheet }
import ./units {
  Bitmaps, Line, bitmaps_by, count_lines, line_size, lines_per_page, no_lines, pages_of,
  pages_per_group,
}
import ./usage { Usage, count_page, count_sheet }

// With fewer pages, a sheet takes more memory than loose pages and the allocator's overhead on
// them.
pub const min_sheet_pages = 16

// A sheet is copied to add lines only if that copies at most so many old lines for each new one.
const max_copies_per_line = 16

// A sheet is copied for each page that leaves it, so once so many are loose, the rest go together.
const max_loose_pages = 4

// No page is both loose and on the sheet, and no overlay or sheet is left empty.
pub type Group { loose: Packed<Overlay>, sheet: Box<Sheet>? }

pub fn Group.new() -> Group { Group { loose: Packed.new(), sheet: none } }

// The pages that have an overlay.
pub fn Group.pages(self) -> u64 { @loose.bitmap | @sheet_pages() }

fn Group.sheet_pages(self) -> u64 { @sheet?.pages else 0 }

pub fn Group.is_loose(self, page: Position) -> Bool { @loose.has(page) }

pub fn Group.has_sheet(self) -> Bool { @sheet is not none }

// A page's bitmap, and its packed list of lines.
pub inline fn Group.page(self, page: Position) -> (u64, [Line]) {
  if @loose.get(page) is some(lines) { return (lines.bitmap, lines.items) }
  if @sheet is some(sheet) { sheet.page(page) } else { (0, []) }
}

pub inline fn Group.line(self, page: Position, position: Position) -> [u8]? {
  if @sheet is some(sheet) and sheet.has(page, position) { return sheet.line(page, position)[..] }
  (try (try @loose.get(page)).get(position))[..]
}

// This is `line(page, position) is none`, in fewer instructions.
pub inline fn Group.lacks(self, page: Position, position: Position) -> Bool {
  if @sheet is some(sheet) and sheet.has(page, position) { return false }
  not @loose.has(page) or not @loose.item(page).has(position)
}

// Finds a line if its page is full.
pub inline fn Group.full_page_line(self, page: Position, position: Position) -> edit Line? {
  if edit @loose.get(page) is some(lines) and overlay.is_full(lines) {
    lines.item(position)
  } else {
    none
  }
}

// A line that's known to be on the sheet.
pub inline fn Group.sheet_line(self, page: Position, position: Position) -> edit Line {
  edit sheet = @sheet else panic("the line is on the sheet")
  sheet.line(page, position)
}

// The sheet, which has to exist.
pub inline fn Group.sheet(self) -> read Sheet { (@sheet else panic("the group has a sheet")).value }

// The bytes of all its lines.
pub inline fn Group.sheet_lines(self) -> edit [Line] {
  edit sheet = @sheet else panic("the group has a sheet")
  sheet.all_lines()
}

// Which lines are here.
pub inline fn Group.bitmaps(self) -> Bitmaps {
  var bitmaps = copy no_lines
  @add_bitmaps(edit bitmaps)
  bitmaps
}

// Adds those to a set.
pub inline fn Group.add_bitmaps(self, edit bitmaps: Bitmaps) {
  if @sheet is some(sheet) {
    for page in 0..pages_per_group { bitmaps[page] |= sheet.bitmaps[page] }
  }

  for page in positions(@loose.bitmap) { bitmaps[page] |= @loose.item(page).bitmap }
}

// Visits the wanted lines that are here, by page and position, in no particular order.
pub inline fn Group.each_line(self, wanted: Bitmaps, visit: fn(Position, Position, Line)) {
  if @sheet is some(sheet) {
    for page in positions(masks.bitmask_x64(page => (wanted[page] & sheet.bitmaps[page]) != 0)) {
      for position in positions(wanted[page] & sheet.bitmaps[page]) {
        visit(page, position, sheet.line(page, position))
      }
    }
  }

  for page in positions(@loose.bitmap) {
    lines = @loose.item(page)
    for position in positions(wanted[page] & lines.bitmap) {
      visit(page, position, lines.item(position))
    }
  }
}

// Starts loading the sheet's index.
pub inline fn Group.prefetch(self) {
  if @sheet is some(sheet) { sheet.prefetch() }
}

// Makes any change to a page, which is loose afterward.
pub fn Group.edit_page(edit self, edit account: Usage, page: Position, change: fn(edit Overlay)) {
  if is_set(@sheet_pages(), page) { @loosen(edit account, page) }
  if edit @loose.get(page) is some(lines) {
    count_page(edit account, lines.size(), -1)
    change(edit lines)
    count_page(edit account, lines.size(), 1)
    if lines.size() == 0 { @loose.remove(page) }
  } else {
    var lines = Overlay.new()
    change(edit lines)
    count_page(edit account, lines.size(), 1)
    if lines.size() > 0 { @loose.put(page, lines) }
  }
}

// Takes a page off the sheet.
fn Group.loosen(edit self, edit account: Usage, page: Position) {
  sheet = @sheet else panic("the page is on the sheet")
  leaving = if @loose.size() < max_loose_pages { bit(page) } else { sheet.pages }
  var dropped = copy no_lines
  for other in positions(leaving) {
    dropped[other] = sheet.bitmaps[other]
    @loose.put(other, sheet.overlay(other))
    count_page(edit account, dropped[other].count_ones(), 1)
  }

  @narrow_sheet(edit account, dropped)
}

// Puts a set of lines here, in place of any that are.
pub fn Group.put_lines(
  edit self,
  edit account: Usage,
  wanted: Bitmaps,
  make: pure fn(Position, Position) -> Line,
) {
  held = @bitmaps()
  widened = @widen_sheet(edit account, wanted, lines_per_page - 1, make)
  for page in positions(pages_of(wanted)) {
    if is_set(widened, page) {
      for position in positions(wanted[page] & held[page]) {
        @sheet_line(page, position) = make(page, position)
      }
    } else {
      @edit_page(edit account, page, (edit lines) => {
        for position in positions(wanted[page]) { lines.put(position, make(page, position)) }
      })
    }
  }
}

// Puts the wanted lines on the sheet where that's worthwhile, and has `make` supply those that are
// new. Returns the pages that it did this for, which are left with at most `max_lines` lines. If
// there are any, none of the other wanted pages is on the sheet.
pub inline fn Group.widen_sheet(
  edit self,
  edit account: Usage,
  wanted: Bitmaps,
  max_lines: Density,
  make: pure fn(Position, Position) -> Line,
) -> u64 {
  if not @has_sheet() and pages_of(wanted).count_ones() < min_sheet_pages { return 0 }
  held = @sheet?.bitmaps else no_lines
  crowded = masks.bitmask_x64(page => (held[page] | wanted[page]).count_ones() > max_lines)
  if (crowded & @sheet_pages()) != 0 { return 0 }
  pages = pages_of(wanted) & ~crowded & ~@loose.bitmap
  bitmaps = bitmaps_by(page => held[page] | if is_set(pages, page) { wanted[page] } else { 0 })
  (before, after) = (@sheet?.size else 0, count_lines(bitmaps))
  if after == before { return pages }
  if (pages | @sheet_pages()).count_ones() < min_sheet_pages
      or before > max_copies_per_line * (after - before) {
    return 0
  }

  widened = if @sheet is some(sheet) {
    Sheet.of(bitmaps, (page, position) => if sheet.has(page, position) {
      sheet.line(page, position)
    } else {
      make(page, position)
    })
  } else {
    Sheet.of(bitmaps, make)
  }

  @replace_sheet(edit account, widened)
  pages
}

// Takes lines off the sheet.
pub fn Group.narrow_sheet(edit self, edit account: Usage, dropped: Bitmaps) {
  sheet = @sheet else panic("the lines are on the sheet")
  kept = bitmaps_by(page => sheet.bitmaps[page] & ~dropped[page])
  narrowed = Sheet.of(kept, (page, position) => sheet.line(page, position))
  @replace_sheet(edit account, narrowed)
}

fn Group.replace_sheet(edit self, edit account: Usage, take sheet: Sheet) {
  if @sheet.take() is some(replaced) { count_sheet(edit account, replaced, -1) }
  if sheet.size == 0 { return }
  count_sheet(edit account, sheet, 1)
  @sheet = Box.of(sheet)
}

// Makes an empty sheet, for a line that's about to be appended.
pub fn Group.open_sheet(edit self, edit account: Usage) {
  require not @has_sheet()

  sheet = Sheet.new()
  count_sheet(edit account, sheet, 1)
  @sheet = Box.of(sheet)
}

// Gives up any room for more lines.
pub fn Group.trim_sheet(edit self, edit account: Usage) {
  if edit @sheet is some(sheet) and sheet.room() > 0 {
    account.index_bytes -= sheet.room() * line_size
    sheet.trim()
  }
}

// Changes a line on the sheet and returns true. A new line is first appended as `original`, if it
// belongs at the sheet's end and its page would have at most `max_lines`.
pub inline fn Group.edit_or_append(
  edit self,
  edit account: Usage,
  page: Position,
  position: Position,
  original: [u8],
  max_lines: Density,
  change: fn(edit Line),
) -> Bool {
  edit sheet = @sheet else return false
  if sheet.has(page, position) {
    change(edit sheet.line(page, position))
    return true
  }

  count = sheet.bitmaps[page].count_ones()
  if count >= max_lines or not sheet.ends_by(page) or @loose.has(page) { return false }
  if sheet.room() == 0 { account.index_bytes += sheet.grow() * line_size }
  change(edit sheet.append(page, position, original))
  account.overlay_pages += Int(count == 0)
  account.overlay_lines += 1
  account.index_bytes -= line_size
  true
}
