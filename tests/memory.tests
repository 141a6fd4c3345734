import line_overlays { Memory, Table, Usage, development_bytes }
import sim
import ./account { expect_exact_account }

const size = 100 * 4096

// The heap only reports what's asked of it, so `step` mustn't free anything.
fn expect_exact_growth(
  edit table: Table,
  step: fn(edit Table) fails line_overlays.UnknownScenario | line_overlays.OutOfRange,
) {
  before = development_bytes(table)
  allocated = sim.bytes_allocated(() => step(edit table))
  expect development_bytes(table) - before == allocated
}

test "the account grows by just what each start and write takes from the heap" {
  var table = Table.new(List.filled(size, u8(0)))
  for _ in 0..9 {
    expect_exact_growth(edit table, (edit it) => { _ = it.start() })
  }

  scenario = table.start()
  for at in 0..size by 1000 {
    expect_exact_growth(edit table, (edit it) => it.write(scenario, at, "x"))
  }
}

test "a copy of a table with full pages and history takes just what the account says" {
  var table = Table.new(List.filled(size, u8(0)), max_overlay_lines: 4)
  for byte in 1..=3 {
    scenario = table.start()
    for at in 0..size by 1000 { table.write(scenario, at, [u8(byte)]) }
    table.apply(scenario)
    expect table.usage(scenario).full_pages > 0 and table.usage(scenario).overlay_pages > 0
  }

  expect_exact_account(edit table)
}

// From 32 whole pages on, an apply is shared among the cores, and each keeps its own account.
test "the history's full pages are counted, however large the apply" {
  pages = each(1, 31, 32, 40, 70)
  groups = pages.ceil_div(64)
  var table = Table.new(List.filled(groups * 64 * 4096, u8(0)))
  scenario = table.start()
  table.write(scenario, 0, List.filled(pages * 4096, u8(1)))
  table.apply(scenario)
  expect table.memory().history_bytes == pages * (4096 + 32) + groups * (40 + 1024) + 72
  expect_exact_account(edit table)
}

test "a sheet's room goes back to the heap when writes move on to the next group" {
  var table = Table.new(List.filled(3 * 64 * 4096, u8(0)))
  scenario = table.start()
  for page in (List.filled_by(84, page => page) + [128]) { table.write(scenario, page * 4096, "x") }
  expect table.usage(scenario).index_bytes == 3 * 40 + 64 * 32 + 2 * 704 + 15 * 64
  expect_exact_account(edit table)
}

test "an old base goes back to the heap with its last scenario, in whatever order they end" {
  var table = Table.new(List.filled(size, u8(0)))
  var scenarios = List<line_overlays.Scenario>()
  for round in 0..3 {
    scenario = table.start()
    offsets = List.filled_by(30 * (round + 1), page => page * 4096 + round % 2 * 64)
    table.update_u64s(scenario, offsets, (_, value) => value + 1)
    table.apply(scenario)
    scenarios.push(scenario)
  }

  for index in [each(0..3), each(0..2), 0] {
    table.discard(scenarios.remove(index))
    expect_exact_account(edit table)
  }

  expect table.memory().history_bytes == 0
}

test "an apply keeps old lines and not old pages, and only while a scenario started from them" {
  var table = Table.new(List.filled(size, u8(0)))
  (applied, other) = (table.start(), table.start())
  for page in 0..100 { table.write(applied, page * 4096, "x") }

  // The first group's pages are loose, and the second's are on a sheet with room for 12 more lines.
  index_bytes = 2 * 40 + 64 * 32 + 704 + 12 * 64
  expect table.usage(applied) == Usage { overlay_pages: 100, overlay_lines: 100, index_bytes }

  table.apply(applied)
  table.discard(applied)
  expect table.memory().history_bytes == 100 * 64 + 2 * (40 + 704 + 1024) + 72
  table.discard(other)
  expect table.memory()
    == Memory { base_bytes: size, scenario_bytes: 0, history_bytes: 0, roster_bytes: 160 }
}

test "a table takes over its base without copying it" {
  allocated = sim.bytes_allocated(() => { _ = Table.new(List.filled(size, u8(0))) })
  expect allocated == size
}

test "2,000 scenarios that each alter every page take a fortieth of what page copies would" {
  var table = Table.new(List.filled(size, u8(0)))
  offsets = List.filled_by(100, page => page * 4096 + page * 8)
  scenarios = List.filled_by(2000, _ => table.start())
  for n, scenario in scenarios { table.update_u64s(scenario, offsets, (_, _) => u64(n + 1)) }
  table.apply(scenarios[0])
  for n, scenario in scenarios {
    expect table.read_u64(scenario, offsets[n % 100]) == u64(n + 1)
  }

  expect table.memory().bytes() < 2000 * size / 40
}

test "an apply keeps one copy of the scenario's changes, until a reset or a discard" {
  var table = Table.new(List.filled(size, u8(0)))
  scenario = table.start()
  fresh = table.usage(scenario)
  for page in 0..3 { table.write(scenario, page * 4096, "x") }
  table.apply(scenario)
  three_pages = fresh.bytes() + 3 * (64 + 32)
  expect table.usage(scenario).bytes() == 2 * three_pages + 56

  for page in 1..3 { table.write(scenario, page * 4096, [0]) }
  one_page = fresh.bytes() + 64 + 32
  expect table.usage(scenario).bytes() == one_page + three_pages + 56
  table.apply(scenario)
  expect table.usage(scenario).bytes() == 2 * one_page + 56
  expect_exact_account(edit table)

  is_reset = each(false, true)
  if is_reset { table.reset(scenario) } else { table.discard(scenario) }
  expect table.memory().scenario_bytes == if is_reset { fresh.bytes() } else { 0 }
  expect_exact_account(edit table)
}

test "catching up and combining a few lines take little from the heap, however large the table" {
  var table = Table.new(List.filled(4 << 20, u8(0)))
  (mine, other, applied) = (table.start(), table.start(), table.start())
  table.write(mine, 0, "m")
  table.write(other, 3 << 20, "o")
  table.update_u64s(applied, List.filled_by(1024, page => page * 4096 + 8), (_, _) => 1)
  table.apply(applied)

  expect sim.bytes_allocated(() => table.combine(mine, other)) < 16 << 10
  expect sim.bytes_allocated(() => table.catch_up(mine)) < 16 << 10
  expect table.changed_lines(mine) == [0, (3 << 20) / 64]
  expect_exact_account(edit table)
}

test "applying a list keeps just the lines that it has applied and not yet taken back" {
  var table = Table.new(List.filled(size, u8(0)), each(0, 48))
  scenario = table.start()
  for page in 0..3 { table.write(scenario, page * 4096, "x") }
  copy_bytes = 56 + 2 * 40
  for (lines, pages) in [([0, 1], 1), ([64, 0], 2)] {
    table.apply_lines(scenario, lines)
    own_bytes = line_overlays.holding(table, scenario).usage.bytes()
    expect table.usage(scenario).bytes() == own_bytes + copy_bytes + pages * (64 + 32)
  }

  table.write(scenario, 0, [0])
  before = table.usage(scenario).bytes()
  table.apply_lines(scenario, [0])
  expect table.usage(scenario).bytes() == before - (64 + 32)
  expect_exact_account(edit table)
}

test "a list with no covered line leaves the account as it was" {
  var table = Table.new(List.filled(size, u8(0)))
  scenario = table.start()
  table.write(scenario, 0, "x")
  before = table.memory()
  table.apply_lines(scenario, each(List<Int>(), [1, 64]))
  expect table.memory() == before
}

test "applying a few lines takes little from the heap, however many others have changed" {
  var table = Table.new(List.filled(4 << 20, u8(0)))
  scenario = table.start()
  offsets = List.filled_by(1024, page => page * 4096)
  table.update_u64s(scenario, offsets, (_, _) => 1)
  table.apply(scenario)
  table.update_u64s(scenario, offsets, (i, _) => u64(i % 2 * 2))
  expect sim.bytes_allocated(() => table.apply_lines(scenario, [0, 64])) < 24 << 10
  expect table.compare_with_base(scenario).size == 1022
  expect_exact_account(edit table)
}

test "listing a few waiting lines takes little from the heap, whatever others have applied" {
  var table = Table.new(List.filled(4 << 20, u8(0)))
  (scenario, other) = (table.start(), table.start())
  table.write(other, 4096, List.filled(3 << 20, u8(1)))
  table.apply(other)
  table.write(scenario, 0, "s")
  if each(false, true) { table.apply(scenario) }
  table.write(scenario, 0, "t")
  expect sim.bytes_allocated(() => { expect table.waiting_lines(scenario) == [0] }) < 4 << 10
}
