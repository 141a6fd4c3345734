// The claims say when a call is refused, and these say with which failure.
import line_overlays { OutOfRange, Scenario, Table, UnknownScenario }

// The calls that take an offset. Each is given eight bytes.
type Access =
  | read
  | read_into
  | read_u64
  | read_f64
  | write
  | write_u64
  | write_f64
  | write_nan
  | update_u64s
  | update_f64s

fn Access.call(self, edit table: Table, scenario: Scenario, at: Int) {
  var bytes = [u8(1); 8]
  match self {
    :read => _ = table.read(scenario, at, 8)
    :read_into => table.read_into(scenario, at, edit bytes)
    :read_u64 => _ = table.read_u64(scenario, at)
    :read_f64 => _ = table.read_f64(scenario, at)
    :write => table.write(scenario, at, bytes)
    :write_u64 => table.write_u64(scenario, at, 1)
    :write_f64 => table.write_f64(scenario, at, 1.0)
    :write_nan => table.write_f64(scenario, at, 0.0 / 0.0)
    :update_u64s => table.update_u64s(scenario, [0, at], (_, _) => 1)
    :update_f64s => table.update_f64s(scenario, [0, at], (_, _) => 1.0)
  }
}

test "each call says which bytes were outside the table" {
  var table = Table.new(List.filled(100, u8(0)))
  scenario = table.start()
  (access, at) = (each(Access.all), each(Int.min_value(), -1, 93, 100, Int.max_value()))
  expect access.call(edit table, scenario, 92) succeeds
  expect access.call(edit table, scenario, at) fails OutOfRange(refusal)
    and refusal == OutOfRange { at, size: 8, table_size: 100 }
}

test "an apply names the first listed line that's outside the table, even beside a conflict" {
  var table = Table.new(List.filled(128, u8(0)))
  (scenario, other) = (table.start(), table.start())
  table.write(scenario, 0, "s")
  table.write(other, 0, "o")
  table.apply(other)
  (lowest, highest) = (Int.min_value(), Int.max_value())
  (line, at) = each((-1, -64), (2, 128), (1 << 58, highest), (highest, highest), (lowest, lowest))
  expect table.apply_lines(scenario, [0, line, 9], each(:refuse, :overwrite)) fails OutOfRange(
    refusal
  ) and refusal == OutOfRange { at, size: 1, table_size: 128 }
  expect table.base_bytes()[0] == 'o'
}

fn expect_unknown(edit table: Table, unknown: Scenario, known: Scenario) {
  expect each(Access.all).call(edit table, unknown, 0) fails UnknownScenario {}
  expect table.compare(unknown, known) fails UnknownScenario {}
  expect table.compare(known, unknown) fails UnknownScenario {}
  expect table.compare_with_base(unknown) fails UnknownScenario {}
  expect table.changed_lines(unknown) fails UnknownScenario {}
  expect table.waiting_lines(unknown) fails UnknownScenario {}
  expect table.apply(unknown) fails UnknownScenario {}
  for lines in [List<Int>(), [0], [-1]] {
    expect table.apply_lines(unknown, lines) fails UnknownScenario {}
  }

  expect table.catch_up(unknown) fails UnknownScenario {}
  expect table.combine(unknown, known) fails UnknownScenario {}
  expect table.combine(known, unknown) fails UnknownScenario {}
  expect table.combine(unknown, unknown) fails UnknownScenario {}
  expect table.page_state(unknown, 0) fails UnknownScenario {}
  expect table.usage(unknown) fails UnknownScenario {}
  expect table.reset(unknown) fails UnknownScenario {}
  expect table.discard(unknown) fails UnknownScenario {}
}

test "each call says that a discarded scenario is unknown" {
  var table = Table.new(List.filled(100, u8(0)))
  gone = table.start()
  table.discard(gone)
  next = table.start()
  expect_unknown(edit table, gone, next)
}

test "each call says that a scenario from a table with another id is unknown, and alters neither" {
  (our_id, their_id) = each((0, Int.min_value()), (0, -1), (0, 1), (0, 1 << 32), (2, 1))
  var table = Table.new(List.filled(100, u8(0)), id: our_id)
  var other = Table.new(List.filled(100, u8(0)), id: their_id)
  (ours, theirs) = (table.start(), other.start())
  expect_unknown(edit table, theirs, ours)
  expect table.read_u64(ours, 0) == 0 and other.read_u64(theirs, 0) == 0
}
