pub fn unaccounted_lists(edit layer: Layer) -> Int {
  var count = Int(packed.has_spare_capacity(edit layer.groups))
  for edit pages in layer.groups { count += group.unaccounted_lists(edit pages) }
  count
}

// Where a layer's lines are, which the order of its writes decides. It ignores the account.
pub data Layout { loose_pages: Set<Int> = Set(), sheets: List<SheetLayout> = [] }
pub data SheetLayout { group: Int, lines: Int, room: Int }

pub fn layout(layer: Layer) -> Layout {
  var found = Layout {}
  for index, pages in layer.groups {
    for page in 0..64 {
      if pages.is_loose(page) { found.loose_pages.add(index * 64 + page) }
    }

    if pages.has_sheet() {
      sheet = pages.sheet()
      found.sheets.push(SheetLayout { group: index, lines: sheet.size, room: sheet.room() })
    }
  }

  found
}

// How much more a layer takes than its account says, in the development build that runs the tests.
pub fn development_excess(layer: Layer) -> Int {
  prices.development_group_excess * layer.groups.size
    + prices.development_sheet_excess * layer.groups.count(pages => pages.has_sheet())
}
