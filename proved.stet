// Harm that must never come to a modeler, stated through the public calls alone, so that a mistake
// in Replica couldn't hide it. Each function returns whether its rule held.
import ./core/units { line_in }
import ./line_overlays { Conflict, OnConflict, Scenario, Table }

// Nothing that's done to another scenario shows in this one, not even applying it.
pub fn others_are_never_seen(
  edit table: Table,
  ours: Scenario,
  theirs: Scenario,
  at: Int,
  bytes: [u8],
  offsets: [Int],
) -> Bool {
  require ours != theirs
  claim if succeeds { result }

  before = table.read(ours, 0, table.size())
  table.write(theirs, at, bytes)
  table.update_u64s(theirs, offsets, (_, value) => ~value)
  table.apply(theirs, :overwrite)
  table.reset(theirs)
  table.discard(theirs)
  _ = table.start()
  table.read(ours, 0, table.size()) == before
}

// A discarded scenario never leads to the one that takes its place.
pub fn discarded_is_never_mistaken(edit table: Table) -> Bool {
  claim if succeeds { result }

  discarded = table.start()
  table.discard(discarded)
  table.start() != discarded
}

// A write is never lost, and never spills onto the bytes beside it.
pub fn write_changes_just_its_bytes(
  edit table: Table,
  scenario: Scenario,
  at: Int,
  bytes: [u8],
) -> Bool {
  claim if succeeds { result }

  var expected = table.read(scenario, 0, table.size())
  table.write(scenario, at, bytes)
  expected[at..at + bytes.size].copy_from(bytes)
  table.read(scenario, 0, table.size()) == expected
}

// A float that's written back as it was read keeps its bytes, whatever they are.
pub fn untouched_float_is_kept(edit table: Table, scenario: Scenario, at: Int) -> Bool {
  claim if succeeds { result }

  before = table.read(scenario, at, 8)
  table.write_f64(scenario, at, table.read_f64(scenario, at))
  table.read(scenario, at, 8) == before
}

// A reset goes back to the base that the scenario started from, and not to a newer one.
pub fn reset_restores_the_start(edit table: Table, other: Scenario, at: Int, bytes: [u8]) -> Bool {
  claim if succeeds { result }

  start = copy table.base_bytes()
  scenario = table.start()
  table.write(scenario, at, bytes)
  table.apply(other, :overwrite)
  table.reset(scenario)
  table.read(scenario, 0, table.size()) == start
}

// A comparison never misses a byte that differs.
pub fn no_difference_is_missed(table: Table, a: Scenario, b: Scenario, at: Size) -> Bool {
  claim if succeeds { result }

  (ours, theirs) = (table.read(a, at, 1), table.read(b, at, 1))
  lines = table.compare(a, b)
  ours[0] == theirs[0] or lines.has(at / 64)
}

// Unless it's told to overwrite, a first apply never replaces a byte of the base that's now
// different from when its scenario started.
pub fn applied_change_is_never_undone(
  edit table: Table,
  other: Scenario,
  at: Size,
  write_at: Int,
  bytes: [u8],
) -> Bool {
  claim if succeeds { result }

  spec first = table.base_bytes()
  start = table.base_bytes()[at]
  scenario = table.start()
  table.write(scenario, write_at, bytes)
  table.apply(other, :overwrite)
  spec second = table.base_bytes()
  applied = table.base_bytes()[at]
  table.apply(scenario)
  prove line_in(first, at / 64)[at % 64] == start and line_in(second, at / 64)[at % 64] == applied
  applied == start or table.base_bytes()[at] == applied
}

// Whatever a scenario alters after one apply reaches the base with the next, even a byte that it
// puts back, and whatever another scenario applies in between.
pub fn correction_is_never_lost(
  edit table: Table,
  ours: Scenario,
  theirs: Scenario,
  at: Size,
  write_at: Int,
  bytes: [u8],
  on_conflict: OnConflict,
) -> Bool {
  require ours != theirs
  claim if succeeds { result }

  table.apply(ours, on_conflict)
  applied = table.read(ours, at, 1)[0]
  table.write(ours, write_at, bytes)
  corrected = table.read(ours, at, 1)[0]
  table.apply(theirs, :overwrite)
  prove table.replica(ours) is some(it)
    and line_in(it.last_applied, at / 64)[at % 64] == applied
    and it.line(at / 64)[at % 64] == corrected
  table.apply(ours, on_conflict)
  corrected == applied or table.base_bytes()[at] == corrected
}

// Unless it's told to overwrite, a later apply never replaces a byte of the base that's different
// from what its scenario last applied.
pub fn correction_is_never_undone(
  edit table: Table,
  ours: Scenario,
  theirs: Scenario,
  at: Size,
  write_at: Int,
  bytes: [u8],
) -> Bool {
  require ours != theirs
  claim if succeeds { result }

  table.apply(ours, :overwrite)
  applied = table.read(ours, at, 1)[0]
  table.write(ours, write_at, bytes)
  table.apply(theirs, :overwrite)
  corrected = table.base_bytes()[at]
  prove table.replica(ours) is some(it)
    and line_in(it.last_applied, at / 64)[at % 64] == applied
    and line_in(table.base_bytes(), at / 64)[at % 64] == corrected
  table.apply(ours)
  corrected == applied or table.base_bytes()[at] == corrected
}

// A scenario never conflicts with its own apply.
pub fn own_apply_is_no_conflict(edit table: Table, at: Int, first: [u8], second: [u8]) -> Bool {
  claim if succeeds { result }

  scenario = table.start()
  table.write(scenario, at, first)
  table.apply(scenario)
  table.write(scenario, at, second)
  table.apply(scenario) catch Conflict(_) { return false }
  true
}

// A scenario never reads or alters a table with a different id, whatever scenarios that one has.
pub fn other_table_is_never_reached(
  edit ours: Table,
  edit theirs: Table,
  at: Int,
  bytes: [u8],
) -> Bool {
  claim if ours.id() != theirs.id() { result and identical(theirs, old theirs) }

  scenario = ours.start()
  var refusals = 0
  _ = theirs.read(scenario, at, bytes.size) catch _ { refusals += 1 }
  theirs.write(scenario, at, bytes) catch _ { refusals += 1 }
  theirs.apply(scenario, :overwrite) catch _ { refusals += 1 }
  theirs.reset(scenario) catch _ { refusals += 1 }
  theirs.discard(scenario) catch _ { refusals += 1 }
  refusals == 5
}
