// Many scenarios over one large table of bytes. Each records its changes a 64-byte line at a time,
// and gets its own copy of a 4,096-byte page only once it has changed enough of that page's lines.
//
// This file has every call, with its claims. The terms that those use are in table/specs.stet.

pub module

part table/applying, table/merging, table/specs, table/state
part proofs/applying, proofs/applying_lines, proofs/merging, proofs/table

import ./core/base { Base, Version }
import ./core/batch
import ./core/comparison { are_comparable, differences, lists_differences }
import ./core/layer { Layer }
import ./core/merge { Merge, difference_makes_write, is_difference, sees }
import ./core/overlay
import ./core/packed { Position, all_positions }
import ./core/picking { has_picked, has_recorded }
import ./core/prices
import ./core/replica { are_differing_lines, with_lines }
import ./core/roster { Roster, count_follows }
import ./core/showing {
  is_start_of, original_is_start, reads_as, same_page_is_shown, same_lines_have_same_count,
  shown_byte_reads_right, shown_page_reads_right, shows, shows_page, written_groups_are_shown,
}
import ./core/units { group_size, has_number, is_ascending, line_in, number_of }
import ./core/usage
import ./core/view { View, overlay_counts_changes }
import ./core/writer { Writer }

pub const line_size = units.line_size
pub const page_size = units.page_size

// The most changed lines, from 0 to 63, that a page may have before it becomes a full page.
pub type Density = overlay.Density

// Names a scenario. Use it only with the Table that started it. A table with another id refuses it.
pub type Scenario = roster.Ticket

pub type Usage = usage.Usage

// All the bytes that a Table has asked the heap for and still holds, in a built or released
// program. README.md says how a development build differs.
pub data Memory {
  base_bytes: Int,      // The table's size, without any spare capacity that its list came with.
  scenario_bytes: Int,  // The sum of each scenario's `usage`.
  history_bytes: Int,   // Replaced lines of the base that older scenarios started from.
  roster_bytes: Int,    // The list of scenarios, which doubles when it's full and never shrinks.
}

pub fn Memory.bytes(self) -> Int {
  @base_bytes + @scenario_bytes + @history_bytes + @roster_bytes
}

// How a scenario holds a page. An overlay comes with its number of lines.
pub type PageState = unchanged | overlay(Int) | full

// What an apply does about a line that it would copy, if the base's now differs both from the
// scenario's and from the one that the scenario last applied.
pub type OnConflict = refuse | overwrite

// What `catch_up` and `combine` do about a field that both sides have changed, to different bytes.
// A field is the 8 bytes at a multiple of 8, or the shorter remainder at the table's end.
pub type OnClash = refuse | keep_mine | take_theirs

// A base, and the scenarios that were started from it.
pub type Table {
  base: Base,
  scenarios: Roster<State>,
  pub readonly max_overlay_lines: Density,
  replicas: ProofOnly<SpecMap<Scenario, Replica>>,
}
  // Each scenario's overlays, over its version of the base, stand for its replica.
  claim are_shown(@base, @scenarios, @max_overlay_lines, @replicas)

  // A version of the base is kept for just the scenarios that started from it.
  claim every version: Version { @base.users_of(version) == started_from(@scenarios, version) }

  // No call forgets that a scenario was started, so `start` never returns the same one twice.
  claim every pub method {
    every earlier: Scenario {
      if (old self).has_started(earlier) { @has_started(earlier) }
    }
  }

  // A table keeps its id, so it goes on refusing the scenarios of a table with another.
  claim every pub method { @id() == (old self).id() }

pub data UnknownScenario {}
pub data OutOfRange { at: Int, size: Int, table_size: Int }
pub data Conflict { lines: List<Int> }
pub data Clash { offsets: List<Int> }

UnknownScenario is Shown {
  fn text(self) -> Text { "the scenario was discarded, or belongs to another table" }
}

OutOfRange is Shown {
  fn text(self) -> Text {
    "a table of {@table_size} bytes doesn't have {@size} at offset {@at}"
  }
}

Conflict is Shown {
  fn text(self) -> Text {
    "the base has its own changes to {@lines.size} of the lines that the scenario changed"
  }
}

Clash is Shown {
  fn text(self) -> Text {
    "the two sides have made different changes to {@offsets.size.with_noun("field", "fields")}"
  }
}

// Makes `bytes` the base, without copying them. There may be any number of them. If you have
// several tables, give each its own `id`, so that none takes another's scenario for its own.
pub fn Table.new(take bytes: List<u8>, max_overlay_lines: Density = 48, id: Int = 0) -> Table {
  claim result.base_bytes() == bytes and result.max_overlay_lines == max_overlay_lines
  claim result.id() == id
  claim every scenario: Scenario { result.replica(scenario) is none }

  Table {
    base: Base.new(bytes),
    scenarios: Roster.new(id),
    max_overlay_lines,
    replicas: proof_only(SpecMap<Scenario, Replica>()),
  }
}

// The number of bytes in the base, and in every scenario.
pub fn Table.size(self) -> Size { @base.bytes.size }

// The base as it is now.
pub fn Table.base_bytes(self) -> [u8] { @base.bytes }

// Starts a scenario with no changes, from the base as it is now.
pub fn Table.start(edit self) -> Scenario {
  claim (old self).replica(result) is none and @has_changed_only(old self, result)
  claim identical(@replica(result), some(Replica.of(@base_bytes(), @max_overlay_lines)))
  claim @has_started(result) and not (old self).has_started(result)

  version = @base.hold()
  state = State { version, changes: Layer.new(@base.bytes.size) }
  proof empty_layer_is_shown(@base, state, @base.bytes, @max_overlay_lines)
  scenario = @scenarios.add(state)
  @replicas =
    proof_only(@replicas.with_entry(scenario, Replica.of(@base.bytes, @max_overlay_lines)))
  proof users_follow(old @scenarios, @scenarios, scenario)
  proof all_are_shown(old self, @base, @scenarios, @replicas, scenario)
  scenario
}

// Drops a scenario's changes, so that it reads as the base that it started from. It also forgets
// what it has applied, so its next apply takes none of that back out of the base.
pub fn Table.reset(edit self, scenario: Scenario) fails UnknownScenario {
  claim if (old self).replica(scenario) is some(was) {
    succeeds
      and @has_changed_only(old self, scenario)
      and identical(@replica(scenario), some(Replica.of(was.start, @max_overlay_lines)))
  } else {
    fails and identical(self, old self)
  }

  spec start = @model(scenario).start
  edit state = @scenarios.get(scenario) else fail UnknownScenario {}
  state = State { version: state.version, changes: Layer.new(@base.bytes.size) }
  proof empty_layer_is_shown(@base, state, start, @max_overlay_lines)
  @replicas = proof_only(@replicas.with_entry(scenario, Replica.of(start, @max_overlay_lines)))
}

// Ends a scenario and frees its memory.
pub fn Table.discard(edit self, scenario: Scenario) fails UnknownScenario {
  claim fails == ((old self).replica(scenario) is none)
  claim if succeeds {
    @replica(scenario) is none and @has_changed_only(old self, scenario)
  } else {
    identical(self, old self)
  }

  version = @state(scenario).version
  @base.release(version)
  @scenarios.remove(scenario)
  @replicas = proof_only(@replicas.without(scenario))
  proof all_are_shown(old self, @base, @scenarios, @replicas, scenario)
}

// Returns the `size` bytes that a scenario sees from offset `at` on.
pub fn Table.read(self, scenario: Scenario, at: Int, size: Int) -> List<u8>
    fails UnknownScenario | OutOfRange {
  claim succeeds == @covers(scenario, at, size)
  claim if succeeds {
    @replica(scenario) is some(it)
      and at + size <= it.bytes.size
      and result == it.bytes[at..at + size]
  }

  @check_range(at, size)
  var bytes = List.filled(size, u8(0))
  @read_into(scenario, at, edit bytes)
  bytes
}

// Does what `read` does, into the caller's buffer.
pub fn Table.read_into(self, scenario: Scenario, at: Int, edit out: [u8])
    fails UnknownScenario | OutOfRange {
  claim succeeds == @covers(scenario, at, out.size)
  claim if succeeds {
    @replica(scenario) is some(it)
      and at + out.size <= it.bytes.size
      and out == it.bytes[at..at + out.size]
  } else {
    out == old out
  }

  proof scenario_reads_right(self, scenario)
  @check_range(at, out.size)
  @view(scenario).read_into(at, edit out)
}

// Changes what one scenario sees from offset `at` on.
pub inline fn Table.write(edit self, scenario: Scenario, at: Int, bytes: [u8])
    fails UnknownScenario | OutOfRange {
  claim succeeds == (old self).covers(scenario, at, bytes.size)
  claim if succeeds {
    @has_written(old self, scenario, at, bytes)
  } else {
    identical(self, old self)
  }

  proof scenario_is_shown(self, scenario)
  spec was = @model(scenario)
  @check_range(at, bytes.size)
  edit state = @scenarios.get(scenario) else fail UnknownScenario {}
  writer = state.writer(@base, @max_overlay_lines)
  spec before = state.changes
  writer.write(edit state.changes, at, bytes)
  proof written_groups_are_shown(
    writer,
    before,
    state.changes,
    was,
    0,
    before.groups.size,
    at,
    bytes,
  )
  @replicas = proof_only(@replicas.with_entry(scenario, was.write(at, bytes)))
}

// Numbers are 8 bytes in little-endian order, and may begin at any offset.
pub inline fn Table.read_u64(self, scenario: Scenario, at: Int) -> u64
    fails UnknownScenario | OutOfRange {
  claim succeeds == @covers(scenario, at, 8)
  claim if succeeds {
    @replica(scenario) is some(it) and has_number(it.bytes, at, result)
  }

  proof scenario_reads_right(self, scenario)
  @check_range(at, 8)
  @view(scenario).read_u64(at)
}

pub fn Table.write_u64(edit self, scenario: Scenario, at: Int, value: u64)
    fails UnknownScenario | OutOfRange {
  claim succeeds == (old self).covers(scenario, at, 8)
  claim if succeeds {
    @has_written(old self, scenario, at, value.le_bytes())
  } else {
    identical(self, old self)
  }

  @write(scenario, at, value.le_bytes())
}

pub inline fn Table.read_f64(self, scenario: Scenario, at: Int) -> F64
    fails UnknownScenario | OutOfRange {
  claim succeeds == @covers(scenario, at, 8)
  claim if succeeds { identical(result, F64.from_bits(@read_u64(scenario, at))) }

  F64.from_bits(@read_u64(scenario, at))
}

// A NaN that's written over another leaves that one's bytes. They may mark a missing number, and an
// F64 can't carry them from a read to a write.
pub fn Table.write_f64(edit self, scenario: Scenario, at: Int, value: F64)
    fails UnknownScenario | OutOfRange {
  claim succeeds == (old self).covers(scenario, at, 8)
  claim if succeeds and not (value.is_nan() and (old self).read_f64(scenario, at).is_nan()) {
    @has_written(old self, scenario, at, value.bits().le_bytes())
  } else {
    identical(self, old self)
  }

  if value.is_nan() and @read_f64(scenario, at).is_nan() { return }
  @write_u64(scenario, at, value.bits())
}

// Replaces the number at each offset in turn with `change(index in offsets, its value)`. On a large
// table that's faster than separate calls, since it loads lines before they're needed.
pub fn Table.update_u64s(edit self, scenario: Scenario, offsets: [Int], change: fn(Int, u64) -> u64)
    fails UnknownScenario | OutOfRange {
  claim succeeds
    == ((old self).replica(scenario) is not none
      and every at in offsets { (old self).covers(scenario, at, 8) })
  claim if succeeds { @has_updated(old self, scenario, offsets) } else { identical(self, old self) }

  spec was = @model(scenario)
  for at in offsets { @check_range(at, 8) }
  edit state = @scenarios.get(scenario) else fail UnknownScenario {}
  writer = state.writer(@base, @max_overlay_lines)
  values = batch.update(writer, edit state.changes, offsets, change, proof_only(was))
  @replicas = proof_only(@replicas.with_entry(scenario, was.write_numbers(offsets, values)))
  proof users_follow(old @scenarios, @scenarios, scenario)
}

// The same for floats. As with `write_f64`, a NaN that stays a NaN keeps its bytes.
pub fn Table.update_f64s(edit self, scenario: Scenario, offsets: [Int], change: fn(Int, F64) -> F64)
    fails UnknownScenario | OutOfRange {
  claim succeeds
    == ((old self).replica(scenario) is not none
      and every at in offsets { (old self).covers(scenario, at, 8) })
  claim if succeeds { @has_updated(old self, scenario, offsets) } else { identical(self, old self) }

  @update_u64s(scenario, offsets, (i, bits) => {
    before = F64.from_bits(bits)
    after = change(i, before)
    if after.is_nan() and before.is_nan() { bits } else { after.bits() }
  })
}

// The numbers of the lines whose bytes differ between two scenarios, in order. Line n begins at
// offset n * line_size.
pub fn Table.compare(self, a: Scenario, b: Scenario) -> List<Int> fails UnknownScenario {
  claim if @replica(a) is some(ours) and @replica(b) is some(theirs) {
    succeeds and are_differing_lines(result, ours.bytes, theirs.bytes)
  } else {
    fails
  }

  (ours, theirs) = (@view(a), @view(b))
  lines = differences(ours, theirs)
  proof shown_views_compare(ours, theirs, @model(a), @model(b), lines)
  lines
}

// The lines in which a scenario differs from the base as it is now.
pub fn Table.compare_with_base(self, scenario: Scenario) -> List<Int> fails UnknownScenario {
  claim if @replica(scenario) is some(it) {
    succeeds and are_differing_lines(result, it.bytes, @base_bytes())
  } else {
    fails
  }

  @compare_with_version(scenario, @base.newest, proof_only(@base.bytes))
}

// The lines in which a scenario differs from the base that it started from.
pub fn Table.changed_lines(self, scenario: Scenario) -> List<Int> fails UnknownScenario {
  claim if @replica(scenario) is some(it) {
    succeeds and are_differing_lines(result, it.bytes, it.start)
  } else {
    fails
  }

  @compare_with_version(scenario, @state(scenario).version, proof_only(@model(scenario).start))
}

// The lines in which a scenario differs from its last applied bytes, in order. That's what it has
// yet to apply, including what it has put back. What others have applied makes no difference.
pub fn Table.waiting_lines(self, scenario: Scenario) -> List<Int> fails UnknownScenario {
  claim if @replica(scenario) is some(it) {
    succeeds and are_differing_lines(result, it.bytes, it.last_applied)
  } else {
    fails
  }

  proof scenario_is_shown(self, scenario)
  state = @state(scenario)

  // Making an empty layer can take as long as the comparison, so it has groups only if it's read.
  unchanged = Layer.new(if state.applied is none { @size() } else { 0 })
  (seen, last) = (state.view(@base), state.last_applied(@base, unchanged))
  lines = differences(seen, last)
  proof waiting_lines_are_listed(seen, last, @model(scenario), lines)
  lines
}

// Copies a scenario's changed lines into the base, where scenarios that start later will see them.
// It also copies the lines that the scenario has put back since it was last applied.
// No existing scenario reads any differently afterward, and that includes this one.
pub fn Table.apply(edit self, scenario: Scenario, on_conflict: OnConflict = :refuse)
    fails UnknownScenario | Conflict {
  spec base = (old self).base_bytes()

  claim if (old self).replica(scenario) is some(it) {
    if on_conflict is :refuse and any number: Int { it.conflicts_with(base, number) } {
      fails Conflict(refusal)
        and is_ascending(refusal.lines)
        and every number: Int { refusal.lines.has(number) == it.conflicts_with(base, number) }
    } else {
      succeeds
        and it.is_applied(base, @base_bytes())
        and identical(@replica(scenario), some(it.applied()))
    }
  } else {
    fails UnknownScenario
  }

  claim if fails { identical(self, old self) }
  claim @max_overlay_lines == old @max_overlay_lines
  claim every other: Scenario {
    other == scenario or identical(@replica(other), (old self).replica(other))
  }

  spec was = @model(scenario)
  covered = @covered_lines(scenario)
  if on_conflict is :refuse {
    refuse_conflicts(@base, @state(scenario), covered, proof_only(was))
  }

  edit state = @scenarios.get(scenario) else fail UnknownScenario {}
  state.apply(edit @base, covered, proof_only(was))
  @replicas = proof_only(@replicas.with_entry(scenario, was.applied()))
  proof users_follow(old @scenarios, @scenarios, scenario)
  proof all_are_shown(old self, @base, @scenarios, @replicas, scenario)
}

// Does what `apply` does, in just the lines with these numbers. They may be in any order, and may
// repeat. Every other line stays as it was in the base, and in the scenario's last applied bytes.
pub fn Table.apply_lines(
  edit self,
  scenario: Scenario,
  lines: [Int],
  on_conflict: OnConflict = :refuse,
) fails UnknownScenario | OutOfRange | Conflict {
  spec base = (old self).base_bytes()

  claim if (old self).replica(scenario) is some(it) {
    if not (old self).has_lines(lines) {
      fails OutOfRange
    } else if on_conflict is :refuse and any number in lines { it.conflicts_with(base, number) } {
      fails Conflict(refusal) and is_ascending(refusal.lines) and every number: Int {
        refusal.lines.has(number) == (lines.has(number) and it.conflicts_with(base, number))
      }
    } else {
      succeeds
        and it.is_applied_in(lines, base, @base_bytes())
        and identical(@replica(scenario), some(it.applied_in(lines)))
    }
  } else {
    fails UnknownScenario
  }

  claim if fails or lines.is_empty() { identical(self, old self) }
  claim @max_overlay_lines == old @max_overlay_lines
  claim every other: Scenario {
    other == scenario or identical(@replica(other), (old self).replica(other))
  }

  spec was = @model(scenario)
  covered = @covered_among(scenario, lines)
  if covered.is_empty() {
    // Each listed line already has its last applied bytes, so there's nothing to record either.
    proof uncovered_lines_are_applied(was, lines)
    return
  }

  prove lines.has(covered[0])
  if on_conflict is :refuse {
    refuse_conflicts(@base, @state(scenario), covered, proof_only(was))
  }

  edit state = @scenarios.get(scenario) else fail UnknownScenario {}
  state.apply_lines(edit @base, covered, proof_only(lines), proof_only(was))
  @replicas = proof_only(@replicas.with_entry(scenario, was.applied_in(lines)))
  proof users_follow(old @scenarios, @scenarios, scenario)
  proof all_are_shown(old self, @base, @scenarios, @replicas, scenario)
}

// Moves a scenario onto the newest base, field by field. It keeps what it has altered since its
// last apply, and takes the rest from the base. Afterward it's like a scenario that was started now
// and given the result in one write.
pub fn Table.catch_up(edit self, scenario: Scenario, on_clash: OnClash = :refuse)
    fails UnknownScenario | Clash {
  spec base = (old self).base_bytes()

  claim if (old self).replica(scenario) is some(it) {
    if on_clash is :refuse and it.against_base(base).has_clash() {
      fails Clash(refusal) and it.against_base(base).are_clashes(refusal.offsets)
    } else {
      succeeds
        and @has_changed_only(old self, scenario)
        and identical(@replica(scenario), some(it.caught_up(base, on_clash is :take_theirs)))
    }
  } else {
    fails UnknownScenario
  }

  claim if fails { identical(self, old self) }

  proof scenario_is_shown(self, scenario)
  spec was = @model(scenario)
  spec merged = was.against_base(base).merged(on_clash is :take_theirs)
  lines = @lines_over_base(scenario, on_clash)

  edit state = @scenarios.get(scenario) else fail UnknownScenario {}
  @base.release(state.version)
  state = State { version: @base.hold(), changes: Layer.new(@base.bytes.size) }
  spec fresh = Replica.of(base, @max_overlay_lines)
  proof empty_layer_is_shown(@base, state, base, @max_overlay_lines)
  state.write_merged(@base, @max_overlay_lines, lines, proof_only(fresh), proof_only(merged))
  @replicas = proof_only(@replicas.with_entry(scenario, fresh.write(0, merged)))
  proof users_follow(old @scenarios, @scenarios, scenario)
  proof all_are_shown(old self, @base, @scenarios, @replicas, scenario)
}

// Brings the changes that `other` has made to the base that it started from into a scenario, field
// by field, as one write. No link is kept, so combining them again after a revision may clash.
pub fn Table.combine(edit self, scenario: Scenario, other: Scenario, on_clash: OnClash = :refuse)
    fails UnknownScenario | Clash {
  claim if (old self).replica(scenario) is some(it) and (old self).replica(other) is some(source) {
    if on_clash is :refuse and it.against(source).has_clash() {
      fails Clash(refusal) and it.against(source).are_clashes(refusal.offsets)
    } else {
      succeeds
        and @has_changed_only(old self, scenario)
        and identical(@replica(scenario), some(it.combined(source, on_clash is :take_theirs)))
    }
  } else {
    fails UnknownScenario
  }

  claim if fails { identical(self, old self) }

  spec was = @model(scenario)
  spec merged = was.against(@model(other)).merged(on_clash is :take_theirs)
  lines = @lines_from_other(scenario, other, on_clash)

  edit state = @scenarios.get(scenario) else fail UnknownScenario {}
  state.write_merged(@base, @max_overlay_lines, lines, proof_only(was), proof_only(merged))
  @replicas = proof_only(@replicas.with_entry(scenario, was.write(0, merged)))
  proof users_follow(old @scenarios, @scenarios, scenario)
}

// Says how a scenario holds the page that the byte at offset `at` is in.
pub fn Table.page_state(self, scenario: Scenario, at: Int) -> PageState
    fails UnknownScenario | OutOfRange {
  spec page = at / page_size

  claim succeeds == @covers(scenario, at, 1)
  claim if succeeds and @replica(scenario) is some(it) {
    match result {
      :full => it.is_full(page)
      :unchanged => not it.is_full(page) and it.changed_count(page) == 0
      :overlay(lines) =>
        not it.is_full(page) and it.changed_count(page) == lines and 0 < lines <= @max_overlay_lines
    }
  }

  @check_range(at, 1)
  seen = @view(scenario)
  proof shown_page_is_counted(seen, @model(scenario), at / group_size, at / page_size % 64)
  match seen.changes.held(at / group_size, at / page_size % 64).count_ones() {
    0 => :unchanged
    units.lines_per_page => :full
    lines => :overlay(lines)
  }
}

// The memory that a scenario's own changes take, with the copy of them that an apply keeps.
pub fn Table.usage(self, scenario: Scenario) -> Usage fails UnknownScenario {
  claim fails == (@replica(scenario) is none)

  @state(scenario).usage()
}

// Takes time in proportion to the number of scenarios, and not to their changes.
pub fn Table.memory(self) -> Memory {
  Memory {
    base_bytes: @size(),
    scenario_bytes: @scenarios.sum(state => state.usage().bytes()),
    history_bytes: @base.history_bytes(),
    roster_bytes: @scenarios.capacity() * prices.slot,
  }
}
