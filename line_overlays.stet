// Many scenarios over one large table of bytes. Each records its changes a 64-byte line at a time,
// and gets its own copy of a 4,096-byte page only once it has changed enough of that page's lines.

pub module

import ./core/base { Base, Version }
import ./core/batch
import ./core/comparison { differences }
import ./core/layer { Layer }
import ./core/overlay
import ./core/replica { Replica }
import ./core/roster { Roster }
import ./core/units { group_size, lines_per_page }
import ./core/usage
import ./core/view { View }
import ./core/writer { Writer }

pub const line_size = units.line_size
pub const page_size = units.page_size

// The most changed lines, from 0 to 63, that a page may have before it becomes a full page.
pub type Density = overlay.Density

// Names a scenario. Use it only with the Table that started it.
pub type Scenario = roster.Ticket

pub type Usage = usage.Usage

// All the bytes that a Table has asked the heap for and still holds.
pub data Memory {
  base_bytes: Int,      // The table's size, without any spare capacity that its list came with.
  scenario_bytes: Int,  // The sum of each scenario's `usage`.
  history_bytes: Int,   // Replaced lines of the base that older scenarios started from.
  roster_bytes: Int,    // The list of scenarios, which doubles when it's full and never shrinks.
}

pub fn Memory.bytes(self) -> Int {
  @base_bytes + @scenario_bytes + @history_bytes + @roster_bytes
}

// How a scenario holds a page. An overlay comes with its number of lines.
pub type PageState = unchanged | overlay(Int) | full

// What `apply` does about a line that both the scenario and the base have changed since the
// scenario started, and that now differs between them.
pub type OnConflict = refuse | overwrite

// A base, and the scenarios that were started from it.
pub type Table { base: Base, scenarios: Roster<State>, pub readonly max_overlay_lines: Density }

type State { version: Version, changes: Layer }

// The size of a Roster's slot for a State. tests/memory.tests checks it against the heap.
const slot_size = 80

pub data UnknownScenario {}
pub data OutOfRange { at: Int, size: Int, table_size: Int }
pub data Conflict { lines: List<Int> }

UnknownScenario is Shown {
  fn text(self) -> Text { "the scenario was discarded, or belongs to another table" }
}

OutOfRange is Shown {
  fn text(self) -> Text {
    "a table of {@table_size} bytes doesn't have {@size} at offset {@at}"
  }
}

Conflict is Shown {
  fn text(self) -> Text {
    "the base has its own changes to {@lines.size} of the lines that the scenario changed"
  }
}

// Makes `bytes` the base, without copying them. There may be any number of them.
pub fn Table.new(take bytes: List<u8>, max_overlay_lines: Density = 48) -> Table {
  Table { base: Base.new(bytes), scenarios: Roster.new(), max_overlay_lines }
}

// The number of bytes in the base, and in every scenario.
pub fn Table.size(self) -> Size { @base.bytes.size }

// The base as it is now.
pub fn Table.base_bytes(self) -> [u8] { @base.bytes }

// Starts a scenario with no changes, from the base as it is now.
pub fn Table.start(edit self) -> Scenario {
  version = @base.hold()
  @scenarios.add(State { version, changes: Layer.new(@size()) })
}

// Drops a scenario's changes, so that it reads as the base that it started from.
pub fn Table.reset(edit self, scenario: Scenario) fails UnknownScenario {
  edit state = @scenarios.get(scenario) else fail UnknownScenario {}
  state.changes = Layer.new(@base.bytes.size)
}

// Ends a scenario and frees its memory.
pub fn Table.discard(edit self, scenario: Scenario) fails UnknownScenario {
  version = @state(scenario).version
  @base.release(version)
  @scenarios.remove(scenario)
}

// Returns the `size` bytes that a scenario sees from offset `at` on.
pub fn Table.read(self, scenario: Scenario, at: Int, size: Int) -> List<u8>
    fails UnknownScenario | OutOfRange {
  @check_range(at, size)
  var bytes = List.filled(size, u8(0))
  @read_into(scenario, at, edit bytes)
  bytes
}

// Does what `read` does, into the caller's buffer.
pub fn Table.read_into(self, scenario: Scenario, at: Int, edit out: [u8])
    fails UnknownScenario | OutOfRange {
  @check_range(at, out.size)
  @view(scenario).read_into(at, edit out)
}

// Changes what one scenario sees from offset `at` on.
pub inline fn Table.write(edit self, scenario: Scenario, at: Int, bytes: [u8])
    fails UnknownScenario | OutOfRange {
  @check_range(at, bytes.size)
  edit state = @scenarios.get(scenario) else fail UnknownScenario {}
  writer = Writer { base: @base, version: state.version, max_lines: @max_overlay_lines }
  writer.write(edit state.changes, at, bytes)
}

// Numbers are 8 bytes in little-endian order, and may begin at any offset.
pub inline fn Table.read_u64(self, scenario: Scenario, at: Int) -> u64
    fails UnknownScenario | OutOfRange {
  @check_range(at, 8)
  @view(scenario).read_u64(at)
}

pub fn Table.write_u64(edit self, scenario: Scenario, at: Int, value: u64)
    fails UnknownScenario | OutOfRange {
  @write(scenario, at, value.le_bytes())
}

pub inline fn Table.read_f64(self, scenario: Scenario, at: Int) -> F64
    fails UnknownScenario | OutOfRange {
  F64.from_bits(@read_u64(scenario, at))
}

pub fn Table.write_f64(edit self, scenario: Scenario, at: Int, value: F64)
    fails UnknownScenario | OutOfRange {
  @write_u64(scenario, at, value.bits())
}

// Replaces the number at each offset in turn with `change(index in offsets, its value)`. On a large
// table that's faster than separate calls, since it loads lines before they're needed.
pub fn Table.update_u64s(edit self, scenario: Scenario, offsets: [Int], change: fn(Int, u64) -> u64)
    fails UnknownScenario | OutOfRange {
  for at in offsets { @check_range(at, 8) }
  edit state = @scenarios.get(scenario) else fail UnknownScenario {}
  writer = Writer { base: @base, version: state.version, max_lines: @max_overlay_lines }
  _ = batch.update(writer, edit state.changes, offsets, change, proof_only(Replica.of([], 0)))
}

pub fn Table.update_f64s(edit self, scenario: Scenario, offsets: [Int], change: fn(Int, F64) -> F64)
    fails UnknownScenario | OutOfRange {
  @update_u64s(scenario, offsets, (i, bits) => change(i, F64.from_bits(bits)).bits())
}

// The numbers of the lines whose bytes differ between two scenarios, in order. Line n begins at
// offset n * line_size.
pub fn Table.compare(self, a: Scenario, b: Scenario) -> List<Int> fails UnknownScenario {
  differences(@view(a), @view(b))
}

// The lines in which a scenario differs from the base as it is now.
pub fn Table.compare_with_base(self, scenario: Scenario) -> List<Int> fails UnknownScenario {
  @compare_with_version(scenario, @base.newest)
}

// The lines in which a scenario differs from the base that it started from.
pub fn Table.changed_lines(self, scenario: Scenario) -> List<Int> fails UnknownScenario {
  @compare_with_version(scenario, @state(scenario).version)
}

fn Table.compare_with_version(self, scenario: Scenario, version: Version) -> List<Int> {
  no_changes = Layer.new(@size())
  differences(@view(scenario), View { base: @base, version, changes: no_changes })
}

// Copies a scenario's changed lines into the base, where scenarios that start later will see them.
// No existing scenario reads any differently afterward, and that includes this one.
pub fn Table.apply(edit self, scenario: Scenario, on_conflict: OnConflict = :refuse)
    fails UnknownScenario | Conflict {
  changed = @changed_lines(scenario)
  if on_conflict is :refuse {
    seen = @view(scenario)
    lines = changed.filter(number => seen.conflicts_at(number))
    if not lines.is_empty() { fail Conflict { lines } }
  }

  state = @scenarios.get(scenario) else fail UnknownScenario {}
  @base.advance(state.changes, changed)
}

// Says how a scenario holds the page that the byte at offset `at` is in.
pub fn Table.page_state(self, scenario: Scenario, at: Int) -> PageState
    fails UnknownScenario | OutOfRange {
  @check_range(at, 1)
  match @state(scenario).changes.held(at / group_size, at / page_size % 64).count_ones() {
    0 => :unchanged
    units.lines_per_page => :full
    lines => :overlay(lines)
  }
}

// The memory that a scenario's own changes take.
pub fn Table.usage(self, scenario: Scenario) -> Usage fails UnknownScenario {
  @state(scenario).changes.usage
}

// Takes time in proportion to the number of scenarios, and not to their changes.
pub fn Table.memory(self) -> Memory {
  Memory {
    base_bytes: @size(),
    scenario_bytes: @scenarios.sum(state => state.changes.usage.bytes()),
    history_bytes: @base.history_bytes(),
    roster_bytes: @scenarios.capacity() * slot_size,
  }
}

inline fn Table.state(self, scenario: Scenario) -> read State {
  @scenarios.get(scenario) else fail UnknownScenario {}
}

inline fn Table.view(self, scenario: Scenario) -> View {
  state = @state(scenario)
  View { base: @base, version: state.version, changes: state.changes }
}

inline fn Table.check_range(self, at: Int, size: Int) {
  if at < 0 or size < 0 or at > @size() - size { fail OutOfRange { at, size, table_size: @size() } }
}
