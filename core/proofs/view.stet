// How many lines a page has changed. None of this is compiled.
part of view

// A page that isn't full holds as many lines as it has changed.
pub proof fn overlay_counts_changes(view: View, group: Size, page: Position) {
  require view.is_minimal(group, page), not view.is_full(group, page)
  claim view.changed_count(group, page) == view.changes.bitmap(group, page).count_ones()

  counts_positions(
    view.changes.bitmap(group, page),
    position => 0 <= position < 64
      and view.seen(group, page, position) != view.original(group, page, position),
  )
}

pub proof fn same_lines_count_the_same(a: View, b: View, group: Size, page: Position) {
  require every position in 0..64 {
    a.seen(group, page, position) == b.seen(group, page, position)
      and a.original(group, page, position) == b.original(group, page, position)
  }

  claim a.changed_count(group, page) == b.changed_count(group, page)
}
