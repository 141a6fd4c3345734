// A rule is claimed only of calls that succeed, so this shows that they can.
test "each rule is put to work by a real table" {
  var table = Table.new(List.filled(20 * 4096 + 3, u8(0)), each(0, 48))
  (ours, theirs, other) = (table.start(), table.start(), table.start())
  table.write(other, 70, "o")
  offsets = List.filled_by(20, page => page * 4096)
  expect others_are_never_seen(edit table, ours, theirs, 4090, "crosses a page", offsets)
  expect discarded_is_never_mistaken(edit table)
  expect write_changes_just_its_bytes(edit table, ours, 20 * 4096 - 1, "last")
  expect untouched_float_is_kept(edit table, ours, 60)
  expect no_difference_is_missed(table, ours, other, 70)
  expect applied_change_is_never_undone(edit table, other, 70, 200, "x")
  expect reset_restores_the_start(edit table, ours, 0, "y")
}
