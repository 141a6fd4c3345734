// Why a sheet's lines keep their places. None of this is compiled.
part of sheet

proof fn appending_keeps(
  before: Sheet,
  after: Sheet,
  page: Position,
  position: Position,
  other: Position,
  at: Position,
) {
  spec bitmap = before.bitmaps[page]
  spec start = before.size - bitmap.count_ones()
  spec index = start + rank(bitmap, position)

  require not is_set(bitmap, position), bitmap == 0 or start == before.starts[page]
  require after.bitmaps[page] == (bitmap | bit(position)), after.starts[page] == start
  require other == page
    or (after.bitmaps[other] == before.bitmaps[other]
      and after.starts[other] == before.starts[other])
  require other == page
    or before.bitmaps[other] == 0
    or before.starts[other] + before.bitmaps[other].count_ones() <= start
  require after.lines.size == before.lines.size, before.size < before.lines.size
  require every i in 0..index { after.lines[i] == before.lines[i] }
  require every i in index + 1..before.size + 1 { after.lines[i] == before.lines[i - 1] }

  claim (other == page and at == position) or after.stored(other, at) == before.stored(other, at)

  if other == page {
    rank_shifts(bitmap, position, at)
    rank_rises(bitmap, at, position)
    rank_rises(bitmap, position, at)
  }
}

// No two of a sheet's lines share an index.
pub proof fn indexes_differ(
  sheet: Sheet,
  page: Position,
  position: Position,
  other_page: Position,
  other: Position,
) {
  require sheet.has(page, position), sheet.has(other_page, other)
  claim sheet.index(page, position) != sheet.index(other_page, other)
    or (page == other_page and position == other)

  rank_rises(sheet.bitmaps[page], position, other)
  rank_rises(sheet.bitmaps[page], other, position)
}
