import line_overlays { Conflict, Table }

// Three lines of dots, at a density where every changed page is full or one where none is.
fn small_table() -> Table { Table.new(List.filled(192, u8('.')), each(0, 63)) }

test "an apply shows in the base and in later scenarios, but not in earlier ones" {
  var table = small_table()
  (applied, earlier) = (table.start(), table.start())
  table.write(applied, 0, "a")
  table.apply(applied)
  later = table.start()

  // This line is first copied after the apply, and must still come from the old base.
  table.write(earlier, 1, "e")
  expect table.base_bytes()[..2] == "a.".bytes and table.read(later, 0, 2) == "a.".bytes
  expect table.read(applied, 0, 2) == "a.".bytes and table.read(earlier, 0, 2) == ".e".bytes

  table.reset(earlier)
  expect table.read(earlier, 0, 2) == "..".bytes and table.compare(earlier, later) == [0]
  expect table.changed_lines(earlier) == [] and table.compare_with_base(earlier) == [0]
}

test "applying an older scenario doesn't undo newer lines on the same page" {
  var table = small_table()
  (first, second) = (table.start(), table.start())
  table.write(first, 63, "1")
  table.write(second, 64, "2")
  table.apply(first)
  table.apply(second)
  expect table.base_bytes()[63..65] == "12".bytes
}

test "two changes to one line conflict, unless the second is told to overwrite" {
  var table = small_table()
  (first, second) = (table.start(), table.start())
  table.write(first, 65, "1")
  table.write(second, 63, "22")
  table.apply(first)
  expect table.apply(second) fails Conflict { lines: [1] }
  expect table.base_bytes()[63..66] == "..1".bytes
  table.apply(second, on_conflict: :overwrite)
  expect table.base_bytes()[63..66] == "22.".bytes
}

test "the same change twice is no conflict" {
  var table = small_table()
  (first, second) = (table.start(), table.start())
  for scenario in [first, second] { table.write(scenario, 191, "x") }
  for scenario in [first, second, first] { expect table.apply(scenario) succeeds }
}

test "a batch on a middle base reads a line that only an earlier base had replaced" {
  var table = Table.new(List.filled(64 * 4096, u8(0)))
  offsets = List.filled_by(64, page => page * 4096)
  oldest = table.start()
  table.update_u64s(oldest, offsets, (i, _) => u64(i))
  table.apply(oldest)
  middle = table.start()
  table.apply(oldest)
  table.update_u64s(middle, offsets, (_, value) => value + 1)
  for i, at in offsets { expect table.read_u64(middle, at) == u64(i + 1) }
}

test "a line that others changed and then put back is no conflict" {
  var table = small_table()
  (waiting, first) = (table.start(), table.start())
  table.write(waiting, 0, "w")
  table.write(first, 0, "1")
  table.apply(first)
  correction = table.start()
  table.write(correction, 0, ".")
  table.apply(correction)
  table.apply(waiting)
  expect table.base_bytes()[0] == 'w'
}
