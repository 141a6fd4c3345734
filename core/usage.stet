// The account of a layer's memory.
import ./prices
import ./sheet { Sheet }
import ./units { line_size, lines_per_page, page_size }

// The memory that one scenario's changes take.
pub data Usage {
  overlay_pages: Size = 0,  // Pages that hold just their changed lines.
  overlay_lines: Size = 0,  // The lines in those pages.
  full_pages: Size = 0,

  // All the rest: the bitmaps and headers that lead to a line, any room for more, and the copy of a
  // scenario's changes that an apply keeps.
  index_bytes: Size = 0,
}

pub fn Usage.bytes(self) -> Int {
  @overlay_lines * line_size + @full_pages * page_size + @index_bytes
}

// Counts a loose page that holds so many lines in (+1) or out (-1).
pub fn count_page(edit usage: Usage, lines: Size, sign: Int) {
  if lines == 0 { return }
  usage.index_bytes += sign * prices.loose_page
  if lines == lines_per_page {
    usage.full_pages += sign
  } else {
    usage.overlay_pages += sign
    usage.overlay_lines += sign * lines
  }
}

// The same for a sheet, which never has a full page.
pub fn count_sheet(edit usage: Usage, sheet: Sheet, sign: Int) {
  usage.index_bytes += sign * (prices.sheet + sheet.room() * line_size)
  usage.overlay_pages += sign * sheet.pages.count_ones()
  usage.overlay_lines += sign * sheet.size
}

// Adds a change that was counted in another copy of the account.
pub fn count_change(edit usage: Usage, before: Usage, after: Usage) {
  usage.overlay_pages += after.overlay_pages - before.overlay_pages
  usage.overlay_lines += after.overlay_lines - before.overlay_lines
  usage.full_pages += after.full_pages - before.full_pages
  usage.index_bytes += after.index_bytes - before.index_bytes
}
