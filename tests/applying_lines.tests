import line_overlays { Conflict, OutOfRange, Table, UnknownScenario }
import ./numbers { in_base, read_all, write_all, zeros }

const all_zeros: List<u8> = List.filled(8192, u8(0))

test "just the listed lines reach the base, whatever their order, and no scenario sees that" {
  var table = zeros()
  (a, b) = (table.start(), table.start())
  write_all(edit table, a, [(0, 1), (64, 2), (4096, 3)])
  table.apply_lines(a, [64, 0, 0])
  offsets = [0, 64, 4096]
  expect in_base(table, offsets) == [1, 0, 3]
  expect read_all(table, a, offsets) == [1, 2, 3] and read_all(table, b, offsets) == [0, 0, 0]
  expect table.changed_lines(a) == [0, 1, 64] and table.compare_with_base(a) == [1]
}

test "only a listed line can be a conflict" {
  var table = zeros()
  (a, b) = (table.start(), table.start())
  table.write_u64(b, 64, 7)
  table.apply(b)
  write_all(edit table, a, [(0, 1), (64, 2)])
  expect table.apply_lines(a, [0, 1]) fails Conflict { lines: [1] }
  expect in_base(table, [0, 64]) == [0, 7]
  table.apply_lines(a, [0])
  expect in_base(table, [0, 64]) == [1, 7]

  // The line that was left out is still in conflict.
  expect table.apply_lines(a, [1, 0, 1]) fails Conflict { lines: [1] }
  expect table.apply(a) fails Conflict { lines: [1] }
}

test "overwriting leaves alone a listed line that isn't covered" {
  var table = zeros(each(48, 0))
  (a, b) = (table.start(), table.start())
  write_all(edit table, b, [(64, 7), (128, 7)])
  table.apply(b)
  write_all(edit table, a, [(0, 1), (64, 2)])
  table.apply_lines(a, [1, 2], :overwrite)
  expect in_base(table, [0, 64, 128]) == [0, 2, 7]
}

test "a listed line can be revised, and then taken back" {
  var table = zeros(each(48, 0))
  a = table.start()
  for value in [u64(5), 6, 0] {
    table.write_u64(a, 0, value)
    table.apply_lines(a, [0])
    expect in_base(table, [0]) == [value]
  }

  expect table.base_bytes() == all_zeros
}

test "one line of a full page is applied, and the page stays full" {
  var table = zeros(1)
  a = table.start()
  write_all(edit table, a, [(0, 5), (64, 5)])
  expect table.page_state(a, 0) == :full
  table.apply_lines(a, [1])
  expect in_base(table, [0, 64]) == [0, 5] and table.page_state(a, 0) == :full
}

test "a short last line is applied like any other, and none past it" {
  var table = Table.new(List.filled(100, u8(0)))
  a = table.start()
  table.write(a, 99, [9])
  expect table.apply_lines(a, [1, 2]) fails OutOfRange { .. }
  expect table.apply_lines(a, [-1]) fails OutOfRange { .. }
  expect table.base_bytes() == all_zeros[..100]
  table.apply_lines(a, [1])
  expect table.base_bytes()[99] == 9
}

test "an empty list applies nothing, but still needs a scenario" {
  var table = zeros()
  a = table.start()
  table.write_u64(a, 0, 1)
  table.apply_lines(a, [])
  expect table.base_bytes() == all_zeros
  table.discard(a)
  expect table.apply_lines(a, [0]) fails UnknownScenario {}
  expect table.apply_lines(a, []) fails UnknownScenario {}
}

test "a line that's put back and left out is still taken back by a later apply" {
  var table = zeros(each(48, 0))
  a = table.start()
  write_all(edit table, a, [(0, 5), (64, 5), (128, 5)])
  table.apply(a)
  write_all(edit table, a, [(0, 0), (64, 0), (128, 6)])
  table.apply_lines(a, [0])
  expect in_base(table, [0, 64, 128]) == [0, 5, 5]
  if each(false, true) { table.apply(a) } else { table.apply_lines(a, [1, 2]) }
  expect in_base(table, [0, 64, 128]) == [0, 0, 6]
}

test "catching up takes a correction to an applied line, and keeps a line that was left out" {
  var table = zeros(each(48, 0))
  a = table.start()
  write_all(edit table, a, [(0, 1), (64, 2)])
  table.apply_lines(a, [0])
  b = table.start()
  table.write_u64(b, 0, 7)
  table.apply(b)
  expect table.apply_lines(a, [0]) fails Conflict { lines: [0] }

  table.catch_up(a)
  expect read_all(table, a, [0, 64]) == [7, 2] and table.changed_lines(a) == [1]
}

test "a list with one of a number's two lines applies just that part of it" {
  var table = zeros()
  a = table.start()
  table.write_u64(a, 60, 4_294_967_297)
  table.apply_lines(a, [0])
  expect in_base(table, [60]) == [1]
  table.apply_lines(a, [1])
  expect in_base(table, [60]) == [4_294_967_297]
}

test "in either kind of apply, a number across two lines takes a part from each scenario" {
  var table = zeros()
  (a, b, is_whole) = (table.start(), table.start(), each(false, true))
  for (scenario, value) in [(a, u64(1)), (b, u64(4_294_967_296))] {
    table.write_u64(scenario, 60, value)
    if is_whole { table.apply(scenario) } else { table.apply_lines(scenario, [0, 1]) }
  }

  expect in_base(table, [60]) == [4_294_967_297]
}
