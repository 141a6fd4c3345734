import line_overlays { Table }

test "a comparison goes by the bytes, however the pages are held" {
  var table = Table.new(List.filled(64 * 4096 + 10, u8('.')), each(0, 2, 63))
  (a, b) = (table.start(), table.start())
  for scenario in [a, b] { table.write(scenario, 0, "same") }
  table.write(a, 64, "x")
  table.write(b, 64, "y")
  table.write(a, 3 * 64 - 1, "x")
  table.write(b, 5 * 64, "restored")
  table.write(b, 5 * 64, "........")
  table.write(b, 64 * 4096 + 9, "z")

  expect table.compare(a, b) == [1, 2, 4096] and table.compare(b, a) == [1, 2, 4096]
  expect table.compare(a, a) == []
  expect table.changed_lines(a) == [0, 1, 2]
  expect table.compare_with_base(b) == [0, 1, 4096]
}

test "a full page and an overlay with the same bytes don't differ" {
  var table = Table.new(List.filled(4096, u8('.')), max_overlay_lines: 1)
  (full, sparse) = (table.start(), table.start())
  table.write(full, 63, "xy")
  table.write(full, 64, ".")
  table.write(sparse, 63, "x")
  expect table.page_state(full, 0) == :full and table.page_state(sparse, 0) == :overlay(1)
  expect table.compare(full, sparse) == []
}

test "a line that an apply put back doesn't differ, however many bases are in use" {
  var table = Table.new(List.filled(128, u8(0)))
  first = table.start()
  rounds = each(1, 2, 63, 64, 70)
  for round in 1..=rounds + 1 {
    scenario = table.start()
    table.write(scenario, 63, [u8(round % (rounds + 1)), u8(round)])
    table.apply(scenario)
  }

  last = table.start()
  expect table.compare_with_base(first) == [1] and table.compare(last, first) == [1]
}
