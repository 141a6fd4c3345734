// The overlays of a group of 64 pages.
//
// A group may have a sheet, which holds many pages' overlays together. Any other page with lines is
// loose, which means that its overlay has an allocation of its own. A page leaves the sheet for any
// change that the sheet can't make cheaply. Each change is counted in the account that it's given.
part proofs/group

import ./overlay { Density, Overlay }
import ./packed {
  Packed, Position, adding_counts_one, all_positions, bit, is_set, positions, positions_by, rank,
  ranks_rise,
}
import ./sheet { Sheet }
import ./units {
  Bitmaps, Line, bitmaps_by, count_missing, differ, has_number, is_empty, line_in, line_size,
  lines_per_page, lines_where, no_lines, number_at, pages_of, pages_per_group, patched,
}
import ./usage { Usage, count_page, count_sheet }

// With fewer pages, a sheet takes more memory than loose pages and the allocator's overhead on
// them.
pub const min_sheet_pages = 16

// A sheet is copied to add lines only if that copies at most so many old lines for each new one.
const max_copies_per_line = 16

// A sheet is copied for each page that leaves it, so once so many are loose, the rest go together.
const max_loose_pages = 4

// No overlay or sheet is left empty.
pub type Group { loose: Packed<Overlay>, sheet: Box<Sheet>? }
  // No page is both loose and on the sheet, and a full page is always loose.
  claim every page in 0..64 { bitmap_on(@sheet, page) == 0 or not @loose.has(page) }
  claim every page in 0..64 { bitmap_on(@sheet, page) != all_positions }

spec fn bitmap_on(sheet: Box<Sheet>?, page: Position) -> u64 {
  if sheet is some(it) { it.bitmaps[page] } else { 0 }
}

spec fn stored_on(sheet: Box<Sheet>?, page: Position, position: Position) -> Line? {
  if sheet is some(it) { it.stored(page, position) } else { none }
}

// The lines that a page holds. The claims use this and `stored`, so they cover a page whether it's
// loose or on the sheet.
pub spec fn Group.bitmap(self, page: Position) -> u64 {
  opaque

  if @loose.get(page) is some(lines) { lines.bitmap } else { bitmap_on(@sheet, page) }
}

pub spec fn Group.stored(self, page: Position, position: Position) -> Line? {
  opaque

  claim (result is not none) == is_set(@bitmap(page), position)

  if @loose.get(page) is some(lines) {
    lines.get(position)
  } else {
    stored_on(@sheet, page, position)
  }
}

pub spec fn Group.is_on_sheet(self, page: Position) -> Bool { bitmap_on(@sheet, page) != 0 }

// Whether a page has the same lines in both groups.
pub spec fn Group.agrees_on(self, other: Group, page: Position) -> Bool {
  @bitmap(page) == other.bitmap(page)
    and every position in 0..64 { @stored(page, position) == other.stored(page, position) }
}

pub spec fn Group.agrees(self, other: Group) -> Bool {
  every page in 0..64 { @agrees_on(other, page) }
}

pub spec fn Group.agrees_except(self, other: Group, changed: Position) -> Bool {
  every page in 0..64 { page == changed or @agrees_on(other, page) }
}

// Whether one line has become `line`, and nothing else has changed.
pub spec fn Group.has_put(
  self,
  before: Group,
  page: Position,
  position: Position,
  line: Line,
) -> Bool {
  @agrees_except(before, page)
    and @bitmap(page) == (before.bitmap(page) | bit(position))
    and @stored(page, position) == line
    and every other in 0..64 {
      other == position or @stored(page, other) == before.stored(page, other)
    }
}

pub fn Group.new() -> Group {
  claim every page in 0..64 { result.bitmap(page) == 0 }

  Group { loose: Packed.new(), sheet: none }
}

// The pages that have an overlay.
pub fn Group.pages(self) -> u64 {
  claim every page in 0..64 { is_set(result, page) or @bitmap(page) == 0 }

  @loose.bitmap | @sheet_pages()
}

fn Group.sheet_pages(self) -> u64 { @sheet?.pages else 0 }

pub fn Group.is_loose(self, page: Position) -> Bool { @loose.has(page) }

pub fn Group.has_sheet(self) -> Bool { @sheet is not none }

// A page's bitmap, and its packed list of lines.
pub inline fn Group.page(self, page: Position) -> (u64, [Line]) {
  claim result.0 == @bitmap(page) and result.1.size == result.0.count_ones()
  claim every position in 0..64 {
    if is_set(result.0, position) {
      @stored(page, position) == result.1[rank(result.0, position)]
    }
  }

  if @loose.get(page) is some(lines) { return (lines.bitmap, lines.items) }
  if @sheet is some(sheet) { sheet.page(page) } else { (0, []) }
}

pub inline fn Group.line(self, page: Position, position: Position) -> [u8]? {
  claim if result is some(line) {
    @stored(page, position) is some(held) and held == line
  } else {
    @stored(page, position) is none
  }

  if @sheet is some(sheet) and sheet.has(page, position) { return sheet.line(page, position)[..] }
  (try (try @loose.get(page)).get(position))[..]
}

// The same as a whole line, which is quicker to compare.
pub inline fn Group.whole_line(self, page: Position, position: Position) -> read Line? {
  claim never panics
  claim result == @stored(page, position)

  if @sheet is some(sheet) and sheet.has(page, position) { return sheet.line(page, position) }
  try (try @loose.get(page)).get(position)
}

// A line that's known to be here.
pub inline fn Group.held_line(self, page: Position, position: Position) -> read Line {
  claim @stored(page, position) == result

  if @sheet is some(sheet) and sheet.has(page, position) { return sheet.line(page, position) }
  @loose.item(page).item(position)
}

// This is `line(page, position) is none`, in fewer instructions.
pub inline fn Group.lacks(self, page: Position, position: Position) -> Bool {
  claim result == (@stored(page, position) is none)

  if @sheet is some(sheet) and sheet.has(page, position) { return false }
  not @loose.has(page) or not @loose.item(page).has(position)
}

// Writes bytes at an offset in a line and returns true, if its page is full.
pub inline fn Group.write_in_full_page(
  edit self,
  page: Position,
  position: Position,
  offset: Size,
  bytes: [u8],
) -> Bool {
  claim result == ((old self).bitmap(page) == all_positions)
  claim if result {
    (old self).stored(page, position) is some(line)
      and @has_put(old self, page, position, patched(line, offset, bytes))
  } else {
    identical(self, old self)
  }

  proof ranks_rise(@loose.bitmap, page)
  edit lines = @loose.get(page) else return false
  if not overlay.is_full(lines) { return false }
  overlay.patch_held(edit lines, position, offset, bytes)
  true
}

// Writes bytes at an offset in a line that's known to be on the sheet.
pub inline fn Group.write_on_sheet(
  edit self,
  page: Position,
  position: Position,
  offset: Size,
  bytes: [u8],
) {
  claim (old self).stored(page, position) is some(line)
    and @has_put(old self, page, position, patched(line, offset, bytes))

  edit sheet = @sheet else panic("the line is on the sheet")
  sheet.write(page, position, offset, bytes)
  proof sheet_line_changed(old self, self, page, position)
}

// Does the same with a number, and returns the one that was there.
pub inline fn Group.swap_number(
  edit self,
  page: Position,
  position: Position,
  offset: Size,
  value: u64,
) -> u64 {
  claim (old self).stored(page, position) is some(line)
    and has_number(line, offset, result)
    and @has_put(old self, page, position, patched(line, offset, value.le_bytes()))

  before = number_at(@sheet().line(page, position), offset)
  @write_on_sheet(page, position, offset, value.le_bytes())
  before
}

// Replaces a set of lines that are known to be on the sheet.
pub inline fn Group.put_on_sheet(
  edit self,
  wanted: Bitmaps,
  make: pure fn(Position, Position) -> Line,
) {
  claim every page in 0..64 {
    @bitmap(page) == (old self).bitmap(page) and @is_on_sheet(page) == (old self).is_on_sheet(page)
  }

  claim every page in 0..64 {
    every position in 0..64 {
      @stored(page, position)
        == if is_set(wanted[page], position) {
          some(make(page, position))
        } else {
          (old self).stored(page, position)
        }
    }
  }

  if is_empty(wanted) { return }
  edit sheet = @sheet else panic("the lines are on the sheet")
  sheet.put_lines(wanted, make)
}

// The sheet, which has to exist.
pub inline fn Group.sheet(self) -> read Sheet {
  claim every page in 0..64 {
    every position in 0..64 {
      if result.has(page, position) { @stored(page, position) == result.stored(page, position) }
    }
  }

  (@sheet else panic("the group has a sheet")).value
}

// Which lines are here.
pub inline fn Group.bitmaps(self) -> Bitmaps {
  claim every page in 0..64 { result[page] == @bitmap(page) }

  var bitmaps = copy no_lines
  @add_bitmaps(edit bitmaps)
  bitmaps
}

// Adds those to a set.
pub inline fn Group.add_bitmaps(self, edit bitmaps: Bitmaps) {
  claim every page in 0..64 { bitmaps[page] == ((old bitmaps)[page] | @bitmap(page)) }

  if @sheet is some(sheet) {
    for page in 0..pages_per_group { bitmaps[page] |= sheet.bitmaps[page] }
  }

  for page in positions(@loose.bitmap) {
    invariant every other in 0..64 {
      bitmaps[other]
        == if is_set(_rest.rest, other) {
          (old bitmaps)[other]
        } else {
          (old bitmaps)[other] | @bitmap(other)
        }
    }

    bitmaps[page] |= @loose.item(page).bitmap
  }
}

// Those of the wanted lines that are here, and in `other` with the same bytes.
pub inline fn Group.same_lines(self, other: Group, wanted: Bitmaps) -> Bitmaps {
  claim every page in 0..64 {
    every position in 0..64 {
      is_set(result[page], position)
        == (is_set(wanted[page], position)
          and @stored(page, position) is some(line)
          and other.stored(page, position) == line)
    }
  }

  lines_where(wanted, (page, position) => {
    @whole_line(page, position) is some(ours)
      and other.whole_line(page, position) is some(theirs)
      and not differ(ours, theirs)
  })
}

// Starts loading the sheet's index.
pub inline fn Group.prefetch(self) {
  if @sheet is some(sheet) { sheet.prefetch() }
}

// Takes a page's overlay out, to be changed and given to `put_page`.
pub fn Group.take_page(edit self, edit account: Usage, page: Position) -> Overlay {
  claim result.bitmap == (old self).bitmap(page)
  claim every position in 0..64 { result.get(position) == (old self).stored(page, position) }
  claim @agrees_except(old self, page) and not @is_on_sheet(page)

  if is_set(@sheet_pages(), page) { @loosen(edit account, page) }
  if not @loose.has(page) { return Overlay.new() }
  spec loosened = self
  prove loosened.agrees(old self)

  // The page keeps its place in the list, so that putting it back doesn't allocate.
  lines = @loose.exchange(page, Overlay.new())
  prove every position in 0..64 { lines.get(position) == loosened.stored(page, position) }
  proof loose_page_changed(loosened, self, page)
  count_page(edit account, lines.size(), -1)
  lines
}

// Puts back the overlay that `take_page` returned. The page is loose afterward.
pub fn Group.put_page(edit self, edit account: Usage, page: Position, take lines: Overlay) {
  proved require not @is_on_sheet(page)
  claim @bitmap(page) == lines.bitmap
  claim every position in 0..64 { @stored(page, position) == lines.get(position) }
  claim @agrees_except(old self, page)

  count_page(edit account, lines.size(), 1)
  if lines.size() > 0 { @loose.put(page, lines) } else { @loose.remove(page) }
}

// Takes a page off the sheet.
fn Group.loosen(edit self, edit account: Usage, page: Position) {
  require is_set(@sheet_pages(), page)
  claim @agrees(old self) and not @is_on_sheet(page)

  sheet = @sheet else panic("the page is on the sheet")
  leaving = if @loose.size() < max_loose_pages { bit(page) } else { sheet.pages }
  dropped = bitmaps_by(other => if is_set(leaving, other) { sheet.bitmaps[other] } else { 0 })
  copy_overlays(edit @loose, edit account, sheet, leaving)
  narrow(edit @sheet, edit account, dropped)
  prove every other in 0..64 {
    bitmap_on(@sheet, other)
      == if is_set(leaving, other) { 0 } else { bitmap_on(old @sheet, other) }
  }

  prove every other in 0..64 {
    @loose.has(other) == (is_set(leaving, other) or (old @loose).has(other))
  }

  prove every other in 0..64 {
    if is_set(leaving, other) {
      (old self).is_on_sheet(other) and not @is_on_sheet(other) and @loose.has(other)
    }
  }

  prove every other in 0..64 {
    if is_set(leaving, other) { @agrees_on(old self, other) }
  } by {
    page_loosened(old self, self, other)
  }

  prove every other in 0..64 {
    if not is_set(leaving, other) { @agrees_on(old self, other) }
  } by {
    page_left_alone(old self, self, other)
  }
}

// Gives some of a sheet's pages their own overlays.
fn copy_overlays(edit loose: Packed<Overlay>, edit account: Usage, sheet: Sheet, pages: u64) {
  claim every page in 0..64 {
    if is_set(pages, page) {
      has_copy(loose.get(page), sheet, page)
    } else {
      identical(loose.get(page), (old loose).get(page))
    }
  }

  for page in positions(pages) {
    invariant _rest.is_part_of(pages)
    invariant every other in 0..64 {
      if is_set(pages, other) and not _rest.has(other) {
        has_copy(loose.get(other), sheet, other)
      } else {
        identical(loose.get(other), (old loose).get(other))
      }
    }

    lines = sheet.overlay(page)
    prove has_copy(lines, sheet, page)
    count_page(edit account, lines.size(), 1)
    loose.put(page, lines)
    prove every other in 0..64 {
      if loose.has(other) { 0 <= rank(loose.bitmap, other) < loose.items.size }
    }
  }
}

// Puts a set of lines here, in place of any that are.
pub fn Group.put_lines(
  edit self,
  edit account: Usage,
  wanted: Bitmaps,
  make: pure fn(Position, Position) -> Line,
) {
  claim every page in 0..64 {
    every position in 0..64 {
      @stored(page, position)
        == if is_set(wanted[page], position) {
          some(make(page, position))
        } else {
          (old self).stored(page, position)
        }
    }
  }

  held = @bitmaps()
  widened = @widen_sheet(edit account, wanted, lines_per_page - 1, make)
  again = bitmaps_by(page => if is_set(widened, page) { wanted[page] & held[page] } else { 0 })
  prove every page in 0..64 {
    every position in 0..64 {
      is_set(again[page], position)
        == (is_set(widened, page)
          and is_set(wanted[page], position)
          and (old self).stored(page, position) is not none)
    }
  }

  @put_on_sheet(again, make)

  left = pages_of(wanted) & ~widened
  prove every page in 0..64 {
    is_set(left, page) == (wanted[page] != 0 and not is_set(widened, page))
  }

  for page in positions(left) {
    invariant every other in 0..64 {
      every position in 0..64 {
        @stored(other, position)
          == if is_set(wanted[other], position) and not _rest.has(other) {
            some(make(other, position))
          } else {
            (old self).stored(other, position)
          }
      }
    }

    @put_loose(edit account, page, wanted[page], position => make(page, position))
  }
}

// Puts some of one page's lines here, and leaves it loose.
fn Group.put_loose(
  edit self,
  edit account: Usage,
  page: Position,
  wanted: u64,
  make: pure fn(Position) -> Line,
) {
  claim @agrees_except(old self, page)
  claim every position in 0..64 {
    @stored(page, position)
      == if is_set(wanted, position) {
        some(make(position))
      } else {
        (old self).stored(page, position)
      }
  }

  var lines = @take_page(edit account, page)
  lines.put_all(wanted, make)
  @put_page(edit account, page, lines)
}

// Puts the wanted lines on the sheet where that's worthwhile, and has `make` supply those that are
// new. Returns the pages that it did this for, which are left with at most `max_lines` lines. If
// there are any, none of the other wanted pages is on the sheet.
pub inline fn Group.widen_sheet(
  edit self,
  edit account: Usage,
  wanted: Bitmaps,
  max_lines: Density,
  make: pure fn(Position, Position) -> Line,
) -> u64 {
  claim every page in 0..64 {
    if is_set(result, page) {
      @bitmap(page) == ((old self).bitmap(page) | wanted[page])
        and @bitmap(page).count_ones() <= max_lines
        and every position in 0..64 {
          @stored(page, position)
            == if is_set(wanted[page], position) and (old self).stored(page, position) is none {
              some(make(page, position))
            } else {
              (old self).stored(page, position)
            }
        }
    } else {
      @agrees_on(old self, page)
    }
  }

  if not @has_sheet() and pages_of(wanted).count_ones() < min_sheet_pages { return 0 }
  pages = @pages_that_fit(wanted, max_lines)
  held = @sheet?.bitmaps else no_lines
  added = bitmaps_by(page => if is_set(pages, page) { wanted[page] } else { 0 })
  new_lines = count_missing(added, held)
  prove every page in 0..64 { held[page] == bitmap_on(@sheet, page) }
  prove every page in 0..64 {
    if is_set(pages, page) {
      held[page] == @bitmap(page) and (held[page] | added[page]).count_ones() <= max_lines
    }
  }

  if new_lines == 0 { return pages }
  if (pages | @sheet_pages()).count_ones() < min_sheet_pages
      or (@sheet?.size else 0) > max_copies_per_line * new_lines {
    return 0
  }

  @add_to_sheet(edit account, added, make)
  prove every page in 0..64 {
    if not is_set(pages, page) { @agrees_on(old self, page) }
  }

  prove every page in 0..64 {
    if is_set(pages, page) { @bitmap(page) == (held[page] | added[page]) }
  }

  pages
}

// The wanted pages that aren't loose, and would have at most `max_lines` lines. There are none if a
// page that's on the sheet would have more.
inline fn Group.pages_that_fit(self, wanted: Bitmaps, max_lines: Density) -> u64 {
  claim every page in 0..64 {
    if is_set(result, page) {
      not @loose.has(page) and (bitmap_on(@sheet, page) | wanted[page]).count_ones() <= max_lines
    }
  }

  held = @sheet?.bitmaps else no_lines
  crowded = positions_by(page => (held[page] | wanted[page]).count_ones() > max_lines)
  if (crowded & @sheet_pages()) != 0 { return 0 }
  pages_of(wanted) & ~crowded & ~@loose.bitmap
}

// Copies the sheet, or makes one, with some new lines.
inline fn Group.add_to_sheet(
  edit self,
  edit account: Usage,
  added: Bitmaps,
  make: pure fn(Position, Position) -> Line,
) {
  proved require every page in 0..64 {
    added[page] == 0
      or (not @loose.has(page) and (bitmap_on(@sheet, page) | added[page]) != all_positions)
  }

  claim every page in 0..64 { @bitmap(page) == ((old self).bitmap(page) | added[page]) }
  claim every page in 0..64 {
    every position in 0..64 {
      @stored(page, position)
        == if is_set(added[page], position) and (old self).stored(page, position) is none {
          some(make(page, position))
        } else {
          (old self).stored(page, position)
        }
    }
  }

  widened = if @sheet is some(sheet) {
    sheet.with_lines(added, make)
  } else {
    Sheet.of(added, make)
  }

  prove every page in 0..64 {
    widened.bitmaps[page] == (bitmap_on(@sheet, page) | added[page])
  }

  prove every page in 0..64 {
    every position in 0..64 {
      widened.stored(page, position)
        == if is_set(added[page], position) and stored_on(@sheet, page, position) is none {
          some(make(page, position))
        } else {
          stored_on(@sheet, page, position)
        }
    }
  }

  replace_sheet(edit @sheet, edit account, widened)
}

// Takes lines off the sheet.
pub fn Group.narrow_sheet(edit self, edit account: Usage, dropped: Bitmaps) {
  require (pages_of(dropped) & ~@sheet_pages()) == 0
  claim every page in 0..64 { @bitmap(page) == ((old self).bitmap(page) & ~dropped[page]) }
  claim every page in 0..64 {
    every position in 0..64 {
      is_set(dropped[page], position)
        or @stored(page, position) == (old self).stored(page, position)
    }
  }

  prove every page in 0..64 { dropped[page] == 0 or @is_on_sheet(page) }
  narrow(edit @sheet, edit account, dropped)
}

fn narrow(edit held: Box<Sheet>?, edit account: Usage, dropped: Bitmaps) {
  claim every page in 0..64 {
    bitmap_on(held, page) == (bitmap_on(old held, page) & ~dropped[page])
  }

  claim every page in 0..64 {
    every position in 0..64 {
      is_set(dropped[page], position)
        or stored_on(held, page, position) == stored_on(old held, page, position)
    }
  }

  sheet = held else panic("the lines are on the sheet")
  kept = bitmaps_by(page => sheet.bitmaps[page] & ~dropped[page])
  narrowed = Sheet.of(kept, (page, position) => sheet.line(page, position))
  replace_sheet(edit held, edit account, narrowed)
}

fn replace_sheet(edit held: Box<Sheet>?, edit account: Usage, take sheet: Sheet) {
  claim every page in 0..64 { bitmap_on(held, page) == sheet.bitmaps[page] }
  claim every page in 0..64 {
    every position in 0..64 {
      stored_on(held, page, position) == sheet.stored(page, position)
    }
  }

  if held.take() is some(replaced) { count_sheet(edit account, replaced, -1) }
  if sheet.size == 0 { return }
  count_sheet(edit account, sheet, 1)
  held = Box.of(sheet)
}

// Makes an empty sheet, for a line that's about to be appended.
pub fn Group.open_sheet(edit self, edit account: Usage) {
  require not @has_sheet()
  claim @agrees(old self)

  sheet = Sheet.new()
  count_sheet(edit account, sheet, 1)
  @sheet = Box.of(sheet)
}

// Gives up any room for more lines.
pub fn Group.trim_sheet(edit self, edit account: Usage) {
  claim @agrees(old self)

  if edit @sheet is some(sheet) and sheet.room() > 0 {
    account.index_bytes -= sheet.room() * line_size
    sheet.trim()
  }
}

// Writes bytes at an offset in a line on the sheet and returns true. A new line is first appended
// as `original`, if it belongs at the sheet's end and its page would have at most `max_lines`.
pub inline fn Group.write_or_append(
  edit self,
  edit account: Usage,
  page: Position,
  position: Position,
  offset: Size,
  bytes: [u8],
  original: [u8],
  max_lines: Density,
) -> Bool {
  spec before = (old self).stored(page, position)

  claim if result {
    @has_put(old self, page, position, patched(before else line_in(original, 0), offset, bytes))
      and @bitmap(page) != all_positions
      and (before is not none or @bitmap(page).count_ones() <= max_lines)
  } else {
    identical(self, old self)
  }

  sheet = @sheet else return false
  if not sheet.has(page, position) {
    count = sheet.bitmaps[page].count_ones()
    if count >= max_lines or not sheet.ends_by(page) or @loose.has(page) { return false }
    prove @bitmap(page) == sheet.bitmaps[page]
    proof adding_counts_one(@bitmap(page), position)
    @append(edit account, page, position, original)
  }

  prove @bitmap(page) != all_positions
  @write_on_sheet(page, position, offset, bytes)
  true
}

inline fn Group.append(
  edit self,
  edit account: Usage,
  page: Position,
  position: Position,
  line: [u8],
) {
  proved require not @loose.has(page) and (@bitmap(page) | bit(position)) != all_positions
  claim @has_put(old self, page, position, line_in(line, 0))

  edit sheet = @sheet else panic("the line belongs at the sheet's end")
  if sheet.room() == 0 { account.index_bytes += sheet.grow() * line_size }
  account.overlay_pages += Int(sheet.bitmaps[page] == 0)
  account.overlay_lines += 1
  account.index_bytes -= line_size
  sheet.append(page, position, line)
  proof sheet_line_changed(old self, self, page, position)
}
