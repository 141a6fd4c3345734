// Why a bitmap of changed lines counts them. None of this is compiled.
part of overlay

// Whether a bitmap has just the lines that differ from the original.
spec fn marks_changes(bitmap: u64, overlay: Overlay, under: [Line]) -> Bool {
  every position in 0..64 {
    is_set(bitmap, position)
      == (seen(overlay, under, position) != (under.get(position) else blank_line))
  }
}

proof fn changes_counted(bitmap: u64, overlay: Overlay, under: [Line]) {
  require marks_changes(bitmap, overlay, under)
  claim changed_count(overlay, under) == bitmap.count_ones()

  counts_positions(
    bitmap,
    position => 0 <= position < 64
      and seen(overlay, under, position) != (under.get(position) else blank_line),
  )
}
