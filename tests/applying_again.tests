import line_overlays { Conflict, Scenario, Table }
import ./numbers { in_base, zeros }

fn write_and_apply(edit table: Table, scenario: Scenario, value: u64, at: Int = 0) {
  table.write_u64(scenario, at, value)
  table.apply(scenario)
}

test "a scenario revises its own apply and then takes it back, and no other sees that" {
  var table = zeros(each(48, 0))
  is_full = table.max_overlay_lines == 0
  (a, b) = (table.start(), table.start())
  write_and_apply(edit table, a, 5)
  c = table.start()
  expect table.page_state(a, 0) == if is_full { :full } else { :overlay(1) }
  expect table.read_u64(b, 0) == 0 and table.read_u64(c, 0) == 5

  write_and_apply(edit table, a, 6)
  expect in_base(table, [0]) == [6] and table.changed_lines(a) == [0]
  expect table.page_state(a, 0) == if is_full { :full } else { :overlay(1) }
  expect table.read_u64(b, 0) == 0 and table.read_u64(c, 0) == 5

  write_and_apply(edit table, a, 0)
  expect in_base(table, [0]) == [0] and table.changed_lines(a) == []
  expect table.page_state(a, 0) == if is_full { :full } else { :unchanged }
  expect table.read_u64(b, 0) == 0 and table.read_u64(c, 0) == 5
}

test "a line that's put back conflicts with another's change, and a refusal forgets nothing" {
  var table = zeros()
  a = table.start()
  table.write_u64(a, 0, 5)
  write_and_apply(edit table, a, 5, at: 64)
  c = table.start()
  write_and_apply(edit table, c, 7, at: 64)

  table.write_u64(a, 0, 6)
  table.write_u64(a, 64, 0)
  expect table.apply(a) fails Conflict { lines: [1] }
  expect in_base(table, [0, 64]) == [5, 7]
  write_and_apply(edit table, a, 7, at: 64)
  expect in_base(table, [0, 64]) == [6, 7]
}

test "a reset forgets an apply, and takes nothing back out of the base" {
  var table = zeros()
  a = table.start()
  fresh = table.usage(a)
  write_and_apply(edit table, a, 5)
  table.reset(a)
  expect table.usage(a) == fresh
  table.apply(a)
  expect in_base(table, [0]) == [5]
  table.write_u64(a, 0, 6)
  expect table.apply(a) fails Conflict { lines: [0] }
}

test "a line that was put back and applied is left alone from then on" {
  var table = zeros()
  (a, b) = (table.start(), table.start())
  write_and_apply(edit table, a, 5)
  write_and_apply(edit table, a, 0)
  write_and_apply(edit table, b, 9)
  table.apply(a, each(:refuse, :overwrite))
  expect in_base(table, [0]) == [9]
}

test "a repeated apply conflicts with another's correction, unless it's told to overwrite" {
  var table = zeros()
  a = table.start()
  write_and_apply(edit table, a, 5)
  c = table.start()
  write_and_apply(edit table, c, 0)
  expect table.apply(a) fails Conflict { lines: [0] }
  expect in_base(table, [0]) == [0]
  table.apply(a, :overwrite)
  expect in_base(table, [0]) == [5]
}
