pub fn unaccounted_lists(edit pages: Group) -> Int {
  on_sheet = if edit pages.sheet is some(it) { sheet.unaccounted_lists(edit it) } else { 0 }
  on_sheet + packed.unaccounted_lists(edit pages.loose, (edit lines) => {
    packed.unaccounted_lists(edit lines, (edit _) => 0)
  })
}
