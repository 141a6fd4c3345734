import line_overlays { Conflict, UnknownScenario, Table }
import ./numbers { in_base, write_all, zeros }

test "a line waits until it's applied, and waits again when it's put back" {
  var table = zeros(each(48, 0))
  a = table.start()
  expect table.waiting_lines(a) == []
  write_all(edit table, a, [(0, 5), (64, 6), (4096, 7)])
  expect table.waiting_lines(a) == [0, 1, 64]
  table.apply_lines(a, [0, 1])
  expect table.waiting_lines(a) == [64]

  table.write_u64(a, 0, 0)
  expect table.changed_lines(a) == [1, 64] and table.waiting_lines(a) == [0, 64]
  table.apply_lines(a, table.waiting_lines(a))
  expect in_base(table, [0, 64, 4096]) == [0, 6, 7] and table.waiting_lines(a) == []
}

test "what others have applied makes no difference to which lines are waiting" {
  var table = zeros(each(48, 0))
  a = table.start()
  table.write_u64(a, 0, 5)
  table.apply(a)
  c = table.start()
  write_all(edit table, c, [(0, 7), (64, 7)])
  table.apply(c)
  expect table.waiting_lines(a) == []

  table.write_u64(a, 64, 7)
  expect table.waiting_lines(a) == [1]
  table.apply_lines(a, [1])
  expect table.waiting_lines(a) == []

  table.write_u64(a, 0, 6)
  expect table.apply_lines(a, [0]) fails Conflict { lines: [0] }
  expect table.waiting_lines(a) == [0]
  table.reset(a)
  expect table.waiting_lines(a) == []
}

test "only the lines that differ are waiting in a full page, even a short one" {
  var table = Table.new(List.filled(100, u8(0)), 0)
  (a, b) = (table.start(), table.start())
  table.write(a, 99, [9])
  expect table.waiting_lines(a) == [1]
  table.write(a, 99, [0])
  expect table.waiting_lines(a) == [] and table.page_state(a, 0) == :full

  table.write_u64(b, 0, 4)
  table.combine(a, b)
  expect table.waiting_lines(a) == [0]
  table.discard(a)
  expect table.waiting_lines(a) fails UnknownScenario {}
}
