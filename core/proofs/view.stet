// How a view's bytes, lines and counts are related. None of this is compiled.
part of view

pub proof fn byte_is_in_line(view: View, at: Size, number: Size) {
  require number * 64 <= at < number * 64 + 64
  claim view.byte(at) == view.seen(number / 4096, number / 64 % 64, number % 64)[at - number * 64]

  prove at / 64 == number and at / 4096 == number / 64 and at / 262_144 == number / 4096
}

pub proof fn byte_is_in_page(view: View, at: Size, group: Size, page: Position, offset: Int) {
  require 0 <= offset < page_size, at == number_of(group, page, 0) * 64 + offset
  claim view.byte(at) == view.seen(group, page, offset / 64)[offset % 64]

  prove at / 262_144 == group
    and at / 4096 % 64 == page
    and at / 64 % 64 == offset / 64
    and at % 64 == offset % 64
}

// A page that isn't full holds as many lines as it has changed.
pub proof fn overlay_counts_changes(view: View, group: Size, page: Position) {
  require view.is_minimal(group, page), not view.is_full(group, page)
  claim view.changed_count(group, page) == view.changes.bitmap(group, page).count_ones()

  unfold view.changed_count(group, page)
  counts_positions(
    view.changes.bitmap(group, page),
    position => 0 <= position < 64
      and view.seen(group, page, position) != view.original(group, page, position),
  )
}

pub proof fn same_lines_count_the_same(a: View, b: View, group: Size, page: Position) {
  require every position in 0..64 {
    a.seen(group, page, position) == b.seen(group, page, position)
      and a.original(group, page, position) == b.original(group, page, position)
  }

  claim a.changed_count(group, page) == b.changed_count(group, page)

  unfold a.changed_count(group, page)
  unfold b.changed_count(group, page)
}
