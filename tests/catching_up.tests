import line_overlays { Clash, Conflict, OnClash, Table, UnknownScenario }
import ./numbers { in_base, read_all, write_all, zeros }

test "catching up settles a conflict over different numbers in one line" {
  var table = zeros()
  (a, b) = (table.start(), table.start())
  table.write_u64(a, 0, 1)
  table.apply(a)
  table.write_u64(b, 8, 2)
  expect table.apply(b) fails Conflict { lines: [0] }

  table.catch_up(b)
  expect read_all(table, b, [0, 8]) == [1, 2] and table.changed_lines(b) == [0]
  table.apply(b)
  expect in_base(table, [0, 8]) == [1, 2] and read_all(table, a, [0, 8]) == [1, 0]
  table.reset(b)
  expect read_all(table, b, [0, 8]) == [1, 0]
}

test "clashes refuse the whole call, and the caller's choice settles just those" {
  var table = zeros()
  (a, b) = (table.start(), table.start())
  write_all(edit table, a, [(0, 1), (8, 1), (16, 1), (4096, 1)])
  table.apply(a)
  write_all(edit table, b, [(0, 2), (8, 1), (24, 2), (4096, 256)])
  offsets = [0, 8, 16, 24, 4096]
  expect table.catch_up(b) fails Clash { offsets: [0, 4096] }
  expect read_all(table, b, offsets) == [2, 1, 0, 2, 256]

  if each(false, true) {
    table.catch_up(b, :keep_mine)
    expect read_all(table, b, offsets) == [2, 1, 1, 2, 256] and table.changed_lines(b) == [0, 64]
  } else {
    table.catch_up(b, :take_theirs)
    expect read_all(table, b, offsets) == [1, 1, 1, 2, 1] and table.changed_lines(b) == [0]
  }
}

test "catching up picks up a correction of what it applied, and keeps what it has put back" {
  var table = zeros()
  a = table.start()
  write_all(edit table, a, [(0, 5), (64, 5)])
  table.apply(a)
  c = table.start()
  table.write_u64(c, 64, 7)
  table.apply(c)

  table.write_u64(a, 0, 0)
  table.catch_up(a)
  expect read_all(table, a, [0, 64]) == [0, 7] and table.changed_lines(a) == [0]
  table.apply(a)
  expect in_base(table, [0, 64]) == [0, 7]
}

test "catching up judges the pages afresh, and frees the applied copy and the old base" {
  var table = zeros(1)
  a = table.start()
  write_all(edit table, a, [(0, 5), (64, 5)])
  expect table.page_state(a, 0) == :full
  table.apply(a)
  table.write_u64(a, 0, 6)
  table.catch_up(a)
  expect table.page_state(a, 0) == :overlay(1) and table.memory().history_bytes == 0

  fresh = table.start()
  table.write_u64(fresh, 0, 6)
  expect table.usage(a) == table.usage(fresh)
}

test "catching up judges the pages afresh even if the base hasn't moved" {
  var table = zeros(1)
  a = table.start()
  write_all(edit table, a, [(0, 5), (64, 5), (0, 0), (64, 0)])
  expect table.page_state(a, 0) == :full
  table.catch_up(a)
  expect table.page_state(a, 0) == :unchanged
}

test "a caught-up scenario takes just the memory of a new one that's given the result in one write" {
  var table = Table.new(List.filled(130 * 4096 + 5, u8(0)), each(0, 2, 48))
  (a, b) = (table.start(), table.start())
  table.update_u64s(a, List.filled_by(130, page => page * 4096), (_, _) => 1)
  table.update_u64s(b, List.filled_by(300, i => i * 1600), (_, _) => 2)
  table.apply(a)
  table.catch_up(b, each(OnClash.keep_mine, :take_theirs))

  fresh = table.start()
  table.write(fresh, 0, table.read(b, 0, table.size()))
  expect table.usage(b) == table.usage(fresh)
}

test "catching up takes the short field at the table's end whole" {
  var table = Table.new(List.filled(12, u8(0)))
  (a, b) = (table.start(), table.start())
  table.write(a, 8, [1])
  table.apply(a)
  table.write(b, 11, [1])
  expect table.catch_up(b) fails Clash { offsets: [8] }
  table.catch_up(b, :keep_mine)
  expect table.read(b, 8, 4) == [0, 0, 0, 1]

  table.discard(a)
  expect table.catch_up(a) fails UnknownScenario {}
}

test "catching up and combining work on a table of no bytes" {
  var table = Table.new([])
  (a, b) = (table.start(), table.start())
  table.apply(a)
  table.combine(a, b)
  table.catch_up(a)
  table.catch_up(b)
  expect table.memory().history_bytes == 0
}
