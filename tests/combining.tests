import line_overlays { Clash, OnClash, Table, UnknownScenario }
import ./numbers { in_base, read_all, write_all, zeros }

test "combining brings in the other's numbers, and clashes with its revision" {
  var table = zeros()
  (a, b) = (table.start(), table.start())
  table.write_u64(a, 0, 1)
  write_all(edit table, b, [(8, 2), (4096, 3)])
  for other in [b, b, a] {
    table.combine(a, other)
    expect read_all(table, a, [0, 8, 4096]) == [1, 2, 3]
    expect read_all(table, b, [0, 8, 4096]) == [0, 2, 3]
    expect table.base_bytes().all(byte => byte == 0)
  }

  table.write_u64(b, 8, 4)
  expect table.combine(a, b) fails Clash { offsets: [8] }
  table.combine(a, b, :keep_mine)
  expect read_all(table, a, [0, 8, 4096]) == [1, 2, 3]
  table.combine(a, b, :take_theirs)
  expect read_all(table, a, [0, 8, 4096]) == [1, 4, 3]
}

test "the other's changes are those to its own base, whether or not it has been applied" {
  var table = zeros()
  (a, p) = (table.start(), table.start())
  write_all(edit table, p, [(0, 5), (128, 5)])
  table.apply(p)
  b = table.start()
  table.write_u64(b, 64, 6)
  table.combine(a, b)
  expect read_all(table, a, [0, 64, 128]) == [0, 6, 0]

  table.write_u64(b, 0, 7)
  expect table.combine(a, b) fails Clash { offsets: [0] }
  table.combine(a, p)
  expect read_all(table, a, [0, 64, 128]) == [5, 6, 5]
}

test "an applied number that was corrected comes back, unless its scenario has caught up" {
  var table = zeros()
  p = table.start()
  table.write_u64(p, 0, 5)
  table.apply(p)
  fix = table.start()
  table.write_u64(fix, 0, 0)
  table.apply(fix)
  table.write_u64(p, 64, 8)
  is_caught_up = each(false, true)
  if is_caught_up { table.catch_up(p) }

  late = table.start()
  table.combine(late, p)
  expected: List<u64> = if is_caught_up { [0, 8] } else { [5, 8] }
  expect read_all(table, late, [0, 64]) == expected
  table.apply(late)
  expect in_base(table, [0, 64]) == expected
}

test "combining is one write, and the next apply takes back what it restores" {
  var table = zeros(1)
  a = table.start()
  table.write_u64(a, 64, 5)
  table.apply(a)
  b = table.start()
  write_all(edit table, b, [(0, 9), (64, 0)])
  table.combine(a, b)
  expect read_all(table, a, [0, 64]) == [9, 0] and table.page_state(a, 0) == :overlay(1)
  table.apply(a)
  expect in_base(table, [0, 64]) == [9, 0]
}

test "a full page stays full, even if combining restores all its lines" {
  var table = zeros(0)
  a = table.start()
  table.write_u64(a, 0, 5)
  table.apply(a)
  b = table.start()
  table.write_u64(b, 0, 0)
  table.combine(a, b)
  expect table.changed_lines(a) == [] and table.page_state(a, 0) == :full
}

test "combining takes the short field at the table's end whole" {
  var table = Table.new(List.filled(12, u8(0)))
  (a, b) = (table.start(), table.start())
  table.write(a, 8, [1])
  table.apply(a)
  table.write(b, 11, [1])
  expect table.combine(b, a) fails Clash { offsets: [8] }
  table.combine(b, a, :take_theirs)
  expect table.read(b, 8, 4) == [1, 0, 0, 0]

  table.discard(a)
  expect table.combine(b, a) fails UnknownScenario {}
  expect table.combine(a, b) fails UnknownScenario {}
}

test "combining that brings nothing new leaves a sheet as it was" {
  var table = Table.new(List.filled(64 * 4096, u8(0)))
  (a, b) = (table.start(), table.start())
  offsets = List.filled_by(64, page => page * 4096)
  for scenario in [a, b] { table.update_u64s(scenario, offsets, (_, _) => 1) }
  before = table.memory()
  table.combine(a, each(a, b), each(OnClash.all))
  expect table.memory() == before
}

expect "{Clash { offsets: [0, 8] }}" == "the two sides have made different changes to 2 fields"
