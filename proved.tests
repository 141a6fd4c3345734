// A rule is claimed only of calls that succeed, so these show that they can.
test "a real table meets the rules for writing, comparing, resetting, discarding and applying" {
  var table = Table.new(List.filled(20 * 4096 + 3, u8(0)), each(0, 48))
  (ours, theirs, other) = (table.start(), table.start(), table.start())
  table.write(other, 70, "o")
  offsets = List.filled_by(20, page => page * 4096)
  expect others_are_never_seen(edit table, ours, theirs, 4090, "crosses a page", offsets)
  expect discarded_is_never_mistaken(edit table)
  expect write_changes_just_its_bytes(edit table, ours, 20 * 4096 - 1, "last")
  expect untouched_float_is_kept(edit table, ours, 60)
  expect no_difference_is_missed(table, ours, other, 70)
  expect applied_change_is_never_undone(edit table, other, 70, 200, "x")
  expect reset_restores_the_start(edit table, ours, 0, "y")
}

test "a real table meets the rules for applying again" {
  var table = Table.new(List.filled(200, u8(0)), each(0, 48))
  (ours, theirs) = (table.start(), table.start())
  table.write(ours, 0, [1])
  table.write(theirs, 70, [2])
  expect correction_is_never_lost(edit table, ours, theirs, 0, 0, [0], each(:refuse, :overwrite))
  expect correction_is_never_undone(edit table, ours, theirs, 70, 0, [3])
  expect own_apply_is_no_conflict(edit table, 130, [4], [5])
}

test "a real table meets the rules for applying a list" {
  var table = Table.new(List.filled(200, u8(0)), each(0, 48))
  (ours, other) = (table.start(), table.start())
  table.write(ours, 63, [1, 1])
  table.write(other, 130, [2])
  expect unlisted_line_is_never_applied(edit table, ours, [0], each(:refuse, :overwrite), 64)
  expect applied_list_is_never_seen(edit table, ours, each(ours, other), [1], :refuse)
  expect waiting_change_is_never_lost(edit table, ours, 64, 63, [0, 0], [0], [1])
  expect sections_never_undo_a_correction(edit table, other, 130, 191, [3, 3], [3], [0])
  table.write(ours, 0, [5])
  expect correction_is_never_left_off_the_list(edit table, ours, 0, 0, [0], :refuse)
  table.write(ours, 70, [6])
  expect applied_list_leaves_none_waiting(edit table, ours, :refuse)
}

test "a real table meets the rule for a scenario from a table with another id" {
  var ours = Table.new([0], id: 1), theirs = Table.new([0], id: 2)
  _ = theirs.start()
  expect other_table_is_never_reached(edit ours, edit theirs, 0, [9])
}

test "a real table meets the rules for catching up and combining" {
  var table = Table.new(List.filled(204, u8(0)), each(0, 48))
  (ours, other) = (table.start(), table.start())
  (at, on_clash) = (each(0, 8, 200), each(OnClash.keep_mine, :take_theirs))
  table.write(other, 8, [1])
  table.write(other, 200, [1])
  expect catching_up_loses_nothing(edit table, ours, other, at, 203, [2], on_clash)
  expect combining_loses_nothing(edit table, ours, at, 201, [3], on_clash)
  expect combining_with_itself_is_harmless(edit table, ours, :refuse)
  expect merging_alters_nothing_else(edit table, ours, other, other, on_clash)
  expect caught_up_scenario_applies(edit table, other, on_clash)
}

test "a real table meets the rule for merging, where a newer scenario sets a number back" {
  var table = Table.new(List.filled(204, u8(0)), each(0, 48))
  (ours, earlier, at) = (table.start(), table.start(), each(0, 200))
  table.write(earlier, at, [5])
  table.apply(earlier)
  other = table.start()
  table.write(other, at, [0])
  expect merged_change_reaches_the_base(edit table, ours, other, at)
}
