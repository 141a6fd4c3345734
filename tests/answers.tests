// Exact answers that a caller may rely on, down to the memory account and the failures' texts.
import line_overlays { Clash, OutOfRange, Table, UnknownScenario }
import ./numbers { in_base, write_all, zeros }

test "at the default density, a page is an overlay up to 48 lines and is full at 49" {
  var table = zeros()
  a = table.start()
  for line in 0..48 { table.write_u64(a, line * 64, 1) }
  expect table.page_state(a, 0) == :overlay(48) and table.usage(a).bytes() == 3144
  table.write_u64(a, 48 * 64, 1)
  expect table.page_state(a, 0) == :full and table.usage(a).bytes() == 4168
}

test "the list of scenarios keeps its size when they're discarded" {
  var table = zeros()
  scenarios = List.filled_by(5, _ => table.start())
  expect table.memory().roster_bytes == 640 and table.memory().bytes() == 9032
  for scenario in scenarios { table.discard(scenario) }
  expect table.memory().roster_bytes == 640 and table.memory().bytes() == 8832
}

test "a copy of a table has the same scenarios, and goes its own way" {
  var table = zeros()
  a = table.start()
  table.write_u64(a, 0, 5)
  var twin = copy table
  twin.write_u64(a, 0, 6)
  twin.apply(a)
  expect in_base(twin, [0]) == [6] and twin.waiting_lines(a) == []
  expect table.read_u64(a, 0) == 5 and in_base(table, [0]) == [0] and table.waiting_lines(a) == [0]
}

test "catching up makes the waiting lines the changed ones" {
  var table = zeros()
  a = table.start()
  write_all(edit table, a, [(0, 5), (64, 6)])
  table.apply(a)
  write_all(edit table, a, [(0, 0), (128, 7)])
  expect table.changed_lines(a) == [1, 2] and table.waiting_lines(a) == [0, 2]
  table.catch_up(a)
  expect table.changed_lines(a) == [0, 2] and table.waiting_lines(a) == [0, 2]
}

test "combining before catching up loses a number that a newer scenario set back" {
  var table = zeros()
  (flood, p) = (table.start(), table.start())
  table.write_u64(p, 0, 5)
  table.apply(p)
  inflation = table.start()
  table.write_u64(inflation, 0, 0)
  table.combine(flood, inflation)
  table.catch_up(flood)
  table.apply(flood)
  expect in_base(table, [0]) == [5]
}

test "in combining, a number across two fields takes a part from each scenario" {
  var table = zeros()
  (a, b) = (table.start(), table.start())
  table.write_u64(a, 4, 1)
  table.write_u64(b, 4, 4_294_967_296)
  table.combine(a, b)
  expect table.read_u64(a, 4) == 4_294_967_297
}

test "a marked NaN that's copied as a float becomes the standard NaN" {
  var table = zeros()
  a = table.start()
  table.write_u64(a, 0, 0x7ff0_0000_0000_07a2)
  table.write_f64(a, 8, table.read_f64(a, 0))
  expect table.read_u64(a, 0) == 0x7ff0_0000_0000_07a2
  expect table.read_u64(a, 8) == 0x7ff8_0000_0000_0000
}

test "each failure says what went wrong" {
  var table = Table.new(List.filled(100, u8(0)))
  (a, b) = (table.start(), table.start())
  expect table.read_u64(a, 93) fails OutOfRange(refusal)
    and "{refusal}" == "a table of 100 bytes doesn't have 8 at offset 93"
  table.write_u64(a, 0, 1)
  table.write_u64(b, 0, 2)
  expect table.combine(a, b) fails Clash(refusal)
    and "{refusal}" == "the two sides have made different changes to 1 field"
  table.discard(a)
  expect table.reset(a) fails UnknownScenario(refusal)
    and "{refusal}" == "the scenario was discarded, or belongs to another table"
}
