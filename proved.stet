// Harm that must never come to a modeler, stated through the public calls alone, so that a mistake
// in Replica couldn't hide it. Each function returns whether its rule held.
import ./core/replica { has_same_field }
import ./core/units { line_in }
import ./line_overlays {
  Conflict, OnClash, OnConflict, Replica, Scenario, Sides, Table, replica_has_table_size,
}

// Nothing that's done to another scenario shows in this one, not even applying it.
pub fn others_are_never_seen(
  edit table: Table,
  ours: Scenario,
  theirs: Scenario,
  at: Int,
  bytes: [u8],
  offsets: [Int],
) -> Bool {
  require ours != theirs
  claim if succeeds { result }

  before = table.read(ours, 0, table.size())
  table.write(theirs, at, bytes)
  table.update_u64s(theirs, offsets, (_, value) => ~value)
  table.apply(theirs, :overwrite)
  table.reset(theirs)
  table.discard(theirs)
  _ = table.start()
  table.read(ours, 0, table.size()) == before
}

// A discarded scenario never leads to the one that takes its place.
pub fn discarded_is_never_mistaken(edit table: Table) -> Bool {
  claim if succeeds { result }

  discarded = table.start()
  table.discard(discarded)
  table.start() != discarded
}

// A write is never lost, and never spills onto the bytes beside it.
pub fn write_changes_just_its_bytes(
  edit table: Table,
  scenario: Scenario,
  at: Int,
  bytes: [u8],
) -> Bool {
  claim if succeeds { result }

  var expected = table.read(scenario, 0, table.size())
  table.write(scenario, at, bytes)
  expected[at..at + bytes.size].copy_from(bytes)
  table.read(scenario, 0, table.size()) == expected
}

// A float that's written back as it was read keeps its bytes, whatever they are.
pub fn untouched_float_is_kept(edit table: Table, scenario: Scenario, at: Int) -> Bool {
  claim if succeeds { result }

  before = table.read(scenario, at, 8)
  table.write_f64(scenario, at, table.read_f64(scenario, at))
  table.read(scenario, at, 8) == before
}

// A reset goes back to the base that the scenario started from, and not to a newer one.
pub fn reset_restores_the_start(edit table: Table, other: Scenario, at: Int, bytes: [u8]) -> Bool {
  claim if succeeds { result }

  start = copy table.base_bytes()
  scenario = table.start()
  table.write(scenario, at, bytes)
  table.apply(other, :overwrite)
  table.reset(scenario)
  table.read(scenario, 0, table.size()) == start
}

// A comparison never misses a byte that differs.
pub fn no_difference_is_missed(table: Table, a: Scenario, b: Scenario, at: Size) -> Bool {
  claim if succeeds { result }

  (ours, theirs) = (table.read(a, at, 1), table.read(b, at, 1))
  lines = table.compare(a, b)
  ours[0] == theirs[0] or lines.has(at / 64)
}

// Unless it's told to overwrite, a first apply never replaces a byte of the base that's now
// different from when its scenario started.
pub fn applied_change_is_never_undone(
  edit table: Table,
  other: Scenario,
  at: Size,
  write_at: Int,
  bytes: [u8],
) -> Bool {
  claim if succeeds { result }

  spec first = table.base_bytes()
  start = table.base_bytes()[at]
  scenario = table.start()
  table.write(scenario, write_at, bytes)
  table.apply(other, :overwrite)
  spec second = table.base_bytes()
  applied = table.base_bytes()[at]
  table.apply(scenario)
  prove line_in(first, at / 64)[at % 64] == start and line_in(second, at / 64)[at % 64] == applied
  applied == start or table.base_bytes()[at] == applied
}

// Whatever a scenario alters after one apply reaches the base with the next, even a byte that it
// puts back, and whatever another scenario applies in between.
pub fn correction_is_never_lost(
  edit table: Table,
  ours: Scenario,
  theirs: Scenario,
  at: Size,
  write_at: Int,
  bytes: [u8],
  on_conflict: OnConflict,
) -> Bool {
  require ours != theirs
  claim if succeeds { result }

  table.apply(ours, on_conflict)
  applied = table.read(ours, at, 1)[0]
  table.write(ours, write_at, bytes)
  corrected = table.read(ours, at, 1)[0]
  table.apply(theirs, :overwrite)
  prove table.replica(ours) is some(it)
    and line_in(it.last_applied, at / 64)[at % 64] == applied
    and it.line(at / 64)[at % 64] == corrected
  table.apply(ours, on_conflict)
  corrected == applied or table.base_bytes()[at] == corrected
}

// Unless it's told to overwrite, a later apply never replaces a byte of the base that's different
// from what its scenario last applied.
pub fn correction_is_never_undone(
  edit table: Table,
  ours: Scenario,
  theirs: Scenario,
  at: Size,
  write_at: Int,
  bytes: [u8],
) -> Bool {
  require ours != theirs
  claim if succeeds { result }

  table.apply(ours, :overwrite)
  applied = table.read(ours, at, 1)[0]
  table.write(ours, write_at, bytes)
  table.apply(theirs, :overwrite)
  corrected = table.base_bytes()[at]
  prove table.replica(ours) is some(it)
    and line_in(it.last_applied, at / 64)[at % 64] == applied
    and line_in(table.base_bytes(), at / 64)[at % 64] == corrected
  table.apply(ours)
  corrected == applied or table.base_bytes()[at] == corrected
}

// A scenario never conflicts with its own apply.
pub fn own_apply_is_no_conflict(edit table: Table, at: Int, first: [u8], second: [u8]) -> Bool {
  claim if succeeds { result }

  scenario = table.start()
  table.write(scenario, at, first)
  table.apply(scenario)
  table.write(scenario, at, second)
  table.apply(scenario) catch Conflict(_) { return false }
  true
}

// A line that wasn't signed off never reaches the base, even if the call is told to overwrite.
pub fn unlisted_line_is_never_applied(
  edit table: Table,
  scenario: Scenario,
  lines: [Int],
  on_conflict: OnConflict,
  at: Size,
) -> Bool {
  require at < table.size()
  claim result

  before = table.base_bytes()[at]
  table.apply_lines(scenario, lines, on_conflict) catch _ {}
  lines.has(at / 64) or table.base_bytes()[at] == before
}

// Applying a list shows in no scenario, not even the one that's applied.
pub fn applied_list_is_never_seen(
  edit table: Table,
  applied: Scenario,
  reader: Scenario,
  lines: [Int],
  on_conflict: OnConflict,
) -> Bool {
  claim if succeeds { result }

  before = table.read(reader, 0, table.size())
  table.apply_lines(applied, lines, on_conflict) catch _ {}
  table.read(reader, 0, table.size()) == before
}

// Signing off one section and then another never wipes out a correction that another scenario
// applied.
pub fn sections_never_undo_a_correction(
  edit table: Table,
  other: Scenario,
  at: Size,
  write_at: Int,
  bytes: [u8],
  first: [Int],
  second: [Int],
) -> Bool {
  claim if succeeds { result }

  start = table.base_bytes()[at]
  prove line_in(table.base_bytes(), at / 64)[at % 64] == start
  scenario = table.start()
  table.write(scenario, write_at, bytes)
  table.apply(other, :overwrite)
  corrected = table.base_bytes()[at]
  prove line_in(table.base_bytes(), at / 64)[at % 64] == corrected
  table.apply_lines(scenario, first)
  table.apply_lines(scenario, second)
  prove line_in(table.base_bytes(), at / 64)[at % 64] == table.base_bytes()[at]
  corrected == start or table.base_bytes()[at] == corrected
}

// What a scenario alters after an apply reaches the base once either of two lists has its line,
// even a byte that it puts back.
pub fn waiting_change_is_never_lost(
  edit table: Table,
  scenario: Scenario,
  at: Size,
  write_at: Int,
  bytes: [u8],
  first: [Int],
  second: [Int],
) -> Bool {
  require first.has(at / 64) or second.has(at / 64)
  claim if succeeds { result }

  table.apply(scenario, :overwrite)
  applied = table.read(scenario, at, 1)[0]
  table.write(scenario, write_at, bytes)
  altered = table.read(scenario, at, 1)[0]
  prove table.replica(scenario) is some(it)
    and line_in(it.last_applied, at / 64)[at % 64] == applied
    and it.line(at / 64)[at % 64] == altered
  table.apply_lines(scenario, first)
  table.apply_lines(scenario, second)
  altered == applied or table.base_bytes()[at] == altered
}

// Whatever a scenario alters after a line was signed off reaches the base with the list that
// README.md's steps use, even a byte that it puts back.
pub fn correction_is_never_left_off_the_list(
  edit table: Table,
  scenario: Scenario,
  at: Size,
  write_at: Int,
  bytes: [u8],
  on_conflict: OnConflict,
) -> Bool {
  claim if succeeds { result }

  table.apply_lines(scenario, [at / 64], on_conflict)
  applied = table.read(scenario, at, 1)[0]
  table.write(scenario, write_at, bytes)
  corrected = table.read(scenario, at, 1)[0]
  prove table.replica(scenario) is some(it)
    and line_in(it.last_applied, at / 64)[at % 64] == applied
    and it.line(at / 64)[at % 64] == corrected
  lines = table.waiting_lines(scenario)
  table.apply_lines(scenario, lines, on_conflict)
  corrected == applied or table.base_bytes()[at] == corrected
}

// No line is left waiting once a scenario has applied all those that were.
pub fn applied_list_leaves_none_waiting(
  edit table: Table,
  scenario: Scenario,
  on_conflict: OnConflict,
) -> Bool {
  claim if succeeds { result }

  lines = table.waiting_lines(scenario)
  spec was = replica_of(table, scenario)
  proof replica_has_table_size(table, scenario)
  table.apply_lines(scenario, lines, on_conflict)
  prove every at in 0..table.size() {
    line_in(was.bytes, at / 64)[at % 64] == was.bytes[at]
      and line_in(was.last_applied, at / 64)[at % 64] == was.last_applied[at]
  }

  prove replica_of(table, scenario).last_applied == was.bytes
  left = table.waiting_lines(scenario)
  prove left.is_empty() or left.has(left[0])
  left.is_empty()
}

// A scenario never reads or alters a table with a different id, whatever scenarios that one has.
pub fn other_table_is_never_reached(
  edit ours: Table,
  edit theirs: Table,
  at: Int,
  bytes: [u8],
) -> Bool {
  claim if ours.id() != theirs.id() { result and identical(theirs, old theirs) }

  scenario = ours.start()
  var refusals = 0
  _ = theirs.read(scenario, at, bytes.size) catch _ { refusals += 1 }
  theirs.write(scenario, at, bytes) catch _ { refusals += 1 }
  theirs.apply(scenario, :overwrite) catch _ { refusals += 1 }
  theirs.apply_lines(scenario, [], :overwrite) catch _ { refusals += 1 }
  theirs.catch_up(scenario, :keep_mine) catch _ { refusals += 1 }
  theirs.combine(scenario, scenario) catch _ { refusals += 1 }
  theirs.reset(scenario) catch _ { refusals += 1 }
  theirs.discard(scenario) catch _ { refusals += 1 }
  refusals == 8
}

// A whole field, as each side had it and as it was earlier.
data Field { mine: List<u8>, theirs: List<u8>, earlier: List<u8> }

// Whether a field has lost no change, has no invented value, and went to a winner only by choice.
fn Field.is_fair(self, now: [u8], on_clash: OnClash) -> Bool {
  if @mine == @earlier { return now == @theirs }
  if @theirs == @earlier or @theirs == @mine { return now == @mine }
  (on_clash is :keep_mine and now == @mine) or (on_clash is :take_theirs and now == @theirs)
}

// Catching up loses neither what a scenario has altered since its apply, nor what another has.
pub fn catching_up_loses_nothing(
  edit table: Table,
  ours: Scenario,
  other: Scenario,
  at: Size,
  write_at: Int,
  bytes: [u8],
  on_clash: OnClash,
) -> Bool {
  require ours != other, at % 8 == 0, at < table.size()
  claim if succeeds { result }

  size = min(8, table.size() - at)
  table.apply(ours, :overwrite)
  earlier = table.read(ours, at, size)
  table.write(ours, write_at, bytes)
  table.apply(other, :overwrite)
  field = Field {
    mine: table.read(ours, at, size),
    theirs: table.base_bytes()[at..at + size],
    earlier,
  }

  proof replica_has_table_size(table, ours)
  spec sides = replica_of(table, ours).against_base(table.base_bytes())
  proof field_is_merged(field, sides, at, on_clash is :take_theirs)
  table.catch_up(ours, on_clash)
  field.is_fair(table.read(ours, at, size), on_clash)
}

// Combining loses neither side's change, whichever base the first one started from.
pub fn combining_loses_nothing(
  edit table: Table,
  ours: Scenario,
  at: Size,
  write_at: Int,
  bytes: [u8],
  on_clash: OnClash,
) -> Bool {
  require at % 8 == 0, at < table.size()
  claim if succeeds { result }

  size = min(8, table.size() - at)
  mine = table.read(ours, at, size)
  other = table.start()
  earlier = table.read(other, at, size)
  table.write(other, write_at, bytes)
  table.apply(other, :overwrite)
  field = Field { mine, theirs: table.read(other, at, size), earlier }
  proof replica_has_table_size(table, ours)
  spec sides = replica_of(table, ours).against(replica_of(table, other))
  proof field_is_merged(field, sides, at, on_clash is :take_theirs)
  table.combine(ours, other, on_clash)
  field.is_fair(table.read(ours, at, size), on_clash)
}

// An apply straight after catching up never conflicts, and leaves the base equal to the scenario.
pub fn caught_up_scenario_applies(
  edit table: Table,
  scenario: Scenario,
  on_clash: OnClash,
) -> Bool {
  claim if succeeds { result }

  table.catch_up(scenario, on_clash)
  table.apply(scenario) catch _ { return false }
  prove table.replica(scenario) is some(it) and every at in 0..table.size() {
    line_in(table.base_bytes(), at / 64)[at % 64] == it.line(at / 64)[at % 64]
  }

  table.read(scenario, 0, table.size()) == table.base_bytes()
}

// With no clash, README.md's steps for merging end in an apply that succeeds. The base then has the
// other scenario's bytes in each field that it changed, whichever bases the two started from.
pub fn merged_change_reaches_the_base(
  edit table: Table,
  ours: Scenario,
  other: Scenario,
  at: Size,
) -> Bool {
  require ours != other, at % 8 == 0, at < table.size()
  claim if succeeds { result }

  size = min(8, table.size() - at)
  spec source = replica_of(table, other)
  theirs = table.read(other, at, size)
  table.catch_up(ours)
  proof replica_has_table_size(table, ours)
  proof replica_has_table_size(table, other)
  proof change_is_taken(replica_of(table, ours).against(source), at)
  table.combine(ours, other)
  spec merged = replica_of(table, ours)
  prove theirs == source.start[at..at + size] or merged.bytes[at..at + size] == theirs
  prove merged.start == table.base_bytes() == merged.last_applied
  table.apply(ours) catch _ { return false }
  prove every i in 0..table.size() {
    line_in(table.base_bytes(), i / 64)[i % 64] == merged.line(i / 64)[i % 64]
  }

  prove table.base_bytes() == merged.bytes

  // After a reset it reads as the base that it started from.
  table.reset(other)
  theirs == table.read(other, at, size) or table.base_bytes()[at..at + size] == theirs
}

// Neither call alters the base or another scenario, not even the one whose changes are taken.
pub fn merging_alters_nothing_else(
  edit table: Table,
  ours: Scenario,
  source: Scenario,
  other: Scenario,
  on_clash: OnClash,
) -> Bool {
  require ours != other
  claim if succeeds { result }

  (base, before) = (copy table.base_bytes(), table.read(other, 0, table.size()))
  table.combine(ours, source, on_clash) catch _ {}
  table.catch_up(ours, on_clash) catch _ {}
  table.base_bytes() == base and table.read(other, 0, table.size()) == before
}

// Combining a scenario into itself is never refused, and leaves its bytes alone.
pub fn combining_with_itself_is_harmless(
  edit table: Table,
  scenario: Scenario,
  on_clash: OnClash,
) -> Bool {
  claim if succeeds { result }

  before = table.read(scenario, 0, table.size())
  table.combine(scenario, scenario, on_clash) catch _ { return false }
  table.read(scenario, 0, table.size()) == before
}

spec fn replica_of(table: Table, scenario: Scenario) -> Replica {
  table.replica(scenario) else Replica.of([], 0)
}

// The rule, which goes by single bytes, takes a field whole.
proof fn field_is_merged(field: Field, sides: Sides, at: Int, theirs_win: Bool) {
  spec end = min(at + 8, sides.mine.size)
  spec is_settled = field.theirs == field.earlier or field.theirs == field.mine

  require 0 <= at < sides.mine.size, at % 8 == 0
  require sides.mine.size == sides.theirs.size == sides.earlier.size
  require field.mine == sides.mine[at..end],
    field.theirs == sides.theirs[at..end],
    field.earlier == sides.earlier[at..end]

  claim sides.clashes_at(at) == (not is_settled and field.mine != field.earlier)
  claim sides.merged(theirs_win)[at..end]
    == if not is_settled and (theirs_win or field.mine == field.earlier) {
      field.theirs
    } else {
      field.mine
    }

  // Each of the rule's three comparisons is one of whole fields.
  same_field_is_same_slice(sides.theirs, sides.earlier, at)
  same_field_is_same_slice(sides.theirs, sides.mine, at)
  same_field_is_same_slice(sides.mine, sides.earlier, at)
}

// A field that the other side changed ends with its bytes, unless it clashes.
proof fn change_is_taken(sides: Sides, at: Int) {
  spec end = min(at + 8, sides.mine.size)
  spec field = Field {
    mine: sides.mine[at..end],
    theirs: sides.theirs[at..end],
    earlier: sides.earlier[at..end],
  }

  require 0 <= at < sides.mine.size, at % 8 == 0
  require sides.mine.size == sides.theirs.size == sides.earlier.size

  claim sides.clashes_at(at)
    or field.theirs == field.earlier
    or sides.merged(false)[at..end] == field.theirs

  // This is one case of the rule for a whole field.
  field_is_merged(field, sides, at, false)
}

proof fn same_field_is_same_slice(a: [u8], b: [u8], at: Int) {
  spec end = min(at + 8, a.size)

  require 0 <= at < a.size == b.size, at % 8 == 0

  claim every i in at..end { has_same_field(a, b, i) == (a[at..end] == b[at..end]) }
}
