import line_overlays { OutOfRange, Table, UnknownScenario }

fn dots(size: Int) -> List<u8> { List.filled(size, u8('.')) }

test "a write is seen by its own scenario alone" {
  var table = Table.new(dots(6))
  (ours, theirs) = (table.start(), table.start())
  table.write(ours, 2, "ab")
  expect table.read(ours, 0, 6) == "..ab..".bytes
  expect table.read(theirs, 0, 6) == dots(6) and table.base_bytes() == dots(6)
}

test "a write may cross a line, a page or a group of pages" {
  edge = each(64, 4096, 64 * 4096)
  var table = Table.new(dots(edge + 3), each(0, 1, 63))
  scenario = table.start()
  table.write(scenario, edge - 2, "abcd")
  expect table.read(scenario, edge - 3, 6) == ".abcd.".bytes
}

test "a page becomes full with the line that passes the density, and a reset undoes that" {
  var table = Table.new(dots(8192), max_overlay_lines: 2)
  scenario = table.start()
  empty = table.usage(scenario)
  for at in [4096, 4097, 8191] { table.write(scenario, at, "x") }
  expect table.page_state(scenario, 4096) == :overlay(2)
  table.write(scenario, 5000, "x")
  expect table.page_state(scenario, 4096) == :full
  expect table.page_state(scenario, 4095) == :unchanged

  table.reset(scenario)
  expect table.read(scenario, 0, 8192) == dots(8192) and table.usage(scenario) == empty
}

test "a range that's outside the table is refused, and nothing is written" {
  var table = Table.new(dots(100))
  scenario = table.start()
  at = each(Int.min_value(), -1, 99, 100, Int.max_value())
  expect table.write(scenario, at, "ab") fails OutOfRange { size: 2, table_size: 100, .. }
  expect table.read(scenario, at, each(2, -1, Int.max_value())) fails OutOfRange { .. }
  expect table.page_state(scenario, 100) fails OutOfRange { .. }
  expect table.read(scenario, 0, 100) == dots(100)
}

test "a table may be empty" {
  var table = Table.new([])
  scenario = table.start()
  table.write(scenario, 0, "")
  expect table.read(scenario, 0, 0) == [] and table.usage(scenario).bytes() == 0
}

test "a discarded scenario isn't mistaken for the one that takes its place" {
  var table = Table.new(dots(1))
  gone = table.start()
  table.discard(gone)
  next = table.start()
  table.write(next, 0, "a")
  expect table.read(gone, 0, 1) fails UnknownScenario {}
  expect table.write(gone, 0, "b") fails UnknownScenario {}
  expect table.update_u64s(gone, [], (_, value) => value) fails UnknownScenario {}
  expect table.reset(gone) fails UnknownScenario {}
  expect table.discard(gone) fails UnknownScenario {}
  expect table.read(next, 0, 1) == "a".bytes
}

test "a number reads back from any offset, and is stored with its low byte first" {
  var table = Table.new(dots(4104))
  scenario = table.start()
  at = each(4088..=4096)
  table.write_u64(scenario, at, 0x0807_0605_0403_0201)
  expect table.read(scenario, at, 8) == [1, 2, 3, 4, 5, 6, 7, 8]
  expect table.read_u64(scenario, at) == 0x0807_0605_0403_0201
  table.write_f64(scenario, at, -1.5)
  expect table.read_f64(scenario, at) == -1.5
  expect table.read_u64(scenario, 4097) fails OutOfRange { .. }
}

test "a batch updates its numbers in turn, so a repeated offset sees the earlier update" {
  var table = Table.new(List.filled(8192, u8(0)))
  scenario = table.start()
  offsets = List.filled_by(40, i => 8184 - i % 20 * 404)
  table.update_f64s(scenario, offsets, (i, value) => value + F64(i))
  for i, at in offsets[..20] { expect table.read_f64(scenario, at) == F64(i + i + 20) }
}

test "a batch with one bad offset changes nothing" {
  var table = Table.new(dots(100))
  scenario = table.start()
  expect table.update_u64s(scenario, [0, 93], (_, _) => 1) fails OutOfRange { at: 93, .. }
  expect table.changed_lines(scenario) == []
}

test "a batch that restores or doesn't alter its numbers records nothing" {
  var table = Table.new(dots(100 * 4096))
  scenario = table.start()
  empty = table.usage(scenario)
  offsets = List.filled_by(100, page => page * 4096)
  table.update_u64s(scenario, offsets, (_, value) => value)
  expect table.usage(scenario) == empty
  table.update_u64s(scenario, offsets + offsets, (_, value) => ~value)
  expect table.usage(scenario) == empty
  for _ in 0..2 { table.update_u64s(scenario, offsets, (_, value) => ~value) }
  expect table.usage(scenario) == empty
}

test "a batch judges the density after each number" {
  var table = Table.new(dots(64 * 4096), max_overlay_lines: 1)
  scenario = table.start()
  others = List.filled_by(62, page => (page + 2) * 4096)
  table.update_u64s(scenario, [0, 0, 64, 4096, 4160, 4096] + others, (_, value) => ~value)
  expect table.page_state(scenario, 0) == :overlay(1) and table.page_state(scenario, 4096) == :full
}
