// How a change to the sheet or a loose page shows in its group. None of this is compiled.
part of group

spec fn has_copy(held: Overlay?, sheet: Sheet, page: Position) -> Bool {
  opaque

  claim if result { held is not none }

  held is some(lines)
    and lines.bitmap == sheet.bitmaps[page]
    and every position in 0..64 { lines.get(position) == sheet.stored(page, position) }
}

proof fn sheet_line_changed(before: Group, after: Group, page: Position, position: Position) {
  require identical(after.loose, before.loose)
  require before.sheet is some(was)
    and after.sheet is some(now)
    and now.agrees_except(was, page, position)
  require every other in 0..64 {
    other == page or bitmap_on(after.sheet, other) == bitmap_on(before.sheet, other)
  }

  require bitmap_on(after.sheet, page) == (bitmap_on(before.sheet, page) | bit(position))
  claim not before.loose.has(page)
    and before.stored(page, position) == stored_on(before.sheet, page, position)
  claim stored_on(after.sheet, page, position) is some(line)
    and after.has_put(before, page, position, line)
}

proof fn loose_page_changed(before: Group, after: Group, page: Position) {
  require identical(after.sheet, before.sheet)
  require every other in 0..64 {
    other == page or identical(after.loose.get(other), before.loose.get(other))
  }

  claim after.agrees_except(before, page)
}

proof fn page_loosened(before: Group, after: Group, page: Position) {
  require not before.loose.has(page)
  require before.sheet is some(sheet) and has_copy(after.loose.get(page), sheet, page)
  claim after.agrees_on(before, page)
}

proof fn page_left_alone(before: Group, after: Group, page: Position) {
  require identical(after.loose.get(page), before.loose.get(page))
  require bitmap_on(after.sheet, page) == bitmap_on(before.sheet, page)
  require every position in 0..64 {
    stored_on(after.sheet, page, position) == stored_on(before.sheet, page, position)
  }

  claim after.agrees_on(before, page)
}
