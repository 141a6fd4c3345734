pub fn unaccounted_lists(edit sheet: Sheet) -> Int {
  Int(packed.has_spare_capacity(edit sheet.lines))
}
