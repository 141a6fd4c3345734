// Takes the same steps in a Table and in the plain version, and compares all that they show.
import line_overlays {
  Clash, Conflict, Density, Holding, OnClash, OutOfRange, Scenario, Table, Usage,
}
import random
import ./account { expect_exact_account }
import ./plain { Model, differing_lines }

// `scenarios` is in the same order as the plain version's. `kept_bytes` has README.md's price for
// each one's last applied bytes, and `kept_full_pages` the pages that are whole in that copy.
data Pair {
  table: Table,
  scenarios: List<Scenario>,
  kept_bytes: Map<Scenario, Int> = Map(),
  kept_full_pages: Map<Scenario, Set<Int>> = Map(),
  plain: Model,
  rng: random.Rng,
}

fn Pair.new(size: Int, max_lines: Density, seed: u32) -> Pair {
  base = List.filled_by(size, at => u8(at % 251))
  Pair {
    table: Table.new(base, max_lines),
    scenarios: [],
    plain: Model { base, max_lines },
    rng: random.new(seed),
  }
}

fn Pair.start(edit self) {
  @scenarios.push(@table.start())
  @plain.start()
}

fn Pair.step(edit self) {
  if @rng.below(6) >= @scenarios.size and @rng.below(3) == 0 or @scenarios.is_empty() {
    @start()
    return
  }

  index = @rng.below(@scenarios.size)
  match @rng.below(22) {
    0 => {
      @table.reset(@scenarios[index])
      @plain.reset(index)
      @forget_applies(@scenarios[index])
    }
    1 | 2 => {
      @table.discard(@scenarios.remove(index))
      @plain.scenarios.remove(index)
    }
    3..=5 => @apply(index)
    6..=8 => {
      offsets = @many_offsets()
      is_singly = @rng.below(3) == 0
      @update(index, offsets, is_singly)
    }
    9 | 10 => {
      (other, on_clash) = (@rng.below(@scenarios.size), OnClash.all[@rng.below(3)])
      @combine(index, other, on_clash)
    }
    11 => {
      on_clash = OnClash.all[@rng.below(3)]
      @catch_up(index, on_clash)
    }
    12..=14 => {
      listed = @some_lines(index)
      @apply_lines(index, listed)
    }
    else => @write(index)
  }
}

fn Pair.apply(edit self, index: Int) {
  conflicts = @plain.conflicts(index)
  if @rng.below(2) == 0 {
    @table.apply(@scenarios[index], :overwrite)
  } else {
    @table.apply(@scenarios[index]) catch Conflict(refusal) {
      expect refusal.lines == conflicts and not conflicts.is_empty()
      return
    }

    expect conflicts == []
  }

  @record_apply(index)
}

fn Pair.record_apply(edit self, index: Int) {
  @plain.apply(index)
  scenario = @scenarios[index]
  @kept_bytes[scenario] = 56 + line_overlays.holding(@table, scenario).usage.bytes()
  @kept_full_pages[scenario] = @plain.scenarios[index].full_pages
}

fn Pair.forget_applies(edit self, scenario: Scenario) {
  @kept_bytes[scenario] = 0
  @kept_full_pages[scenario] = Set()
}

// Some of the covered lines and a few others, in any order. Now and then one is past the end.
fn Pair.some_lines(edit self, index: Int) -> List<Int> {
  count = @plain.base.size.ceil_div(64)
  one_in = [1, 2, 2, 20][@rng.below(4)]
  var listed = @plain.scenarios[index].covered_lines().filter(_ => @rng.below(one_in) == 0)
  for _ in 0..@rng.below(4) {
    listed.push([0, count - 1, @rng.below(count + 1)][@rng.below(3)])
  }

  if @rng.below(3) == 0 { listed += listed.reversed() }
  if @rng.below(2) == 0 { @rng.shuffle(edit listed) }
  listed
}

fn Pair.apply_lines(edit self, index: Int, listed: [Int]) {
  (scenario, conflicts) = (@scenarios[index], @plain.conflicts_among(index, listed))
  is_overwriting = @rng.below(2) == 0
  if listed.any(line => line * 64 >= @plain.base.size) {
    expect @table.apply_lines(scenario, listed) fails OutOfRange { .. }
  } else if not is_overwriting and not conflicts.is_empty() {
    expect @table.apply_lines(scenario, listed) fails Conflict(refusal)
      and refusal.lines == conflicts
  } else {
    @table.apply_lines(scenario, listed, if is_overwriting { :overwrite } else { :refuse })
    @record_apply_lines(index, listed)
  }
}

// In each page that has a line applied, the copy is left with just the lines that differ from the
// base that the scenario started from.
fn Pair.record_apply_lines(edit self, index: Int, listed: [Int]) {
  scenario = @scenarios[index]
  applied = Set.of(@plain.scenarios[index].covered_lines()).intersection(Set.of(listed))
  @plain.apply_lines(index, listed)
  if applied.is_empty() { return }

  var held =
    Set.of(differing_lines(@plain.scenarios[index].original, @plain.scenarios[index].last_applied))
  edit full_pages = @kept_full_pages.get_or_insert(scenario, Set())
  for line in applied { _ = full_pages.swap_remove(line / 64) }
  for page in full_pages {
    for line in page * 64..page * 64 + 64 { held.add(line) }
  }

  holding = line_overlays.applied_holding(@table, scenario) else panic("an apply keeps a copy")
  @expect_account_of(held, holding)
  @kept_bytes[scenario] = 56 + holding.usage.bytes()
}

fn Pair.catch_up(edit self, index: Int, on_clash: OnClash) {
  scenario = @scenarios[index]
  merged = @plain.caught_up(index, theirs_win: on_clash is :take_theirs)
  if on_clash is :refuse and not merged.clashes.is_empty() {
    expect @table.catch_up(scenario) fails Clash(refusal) and refusal.offsets == merged.clashes
    return
  }

  @table.catch_up(scenario, on_clash)
  @plain.restart(index)
  @plain.write(index, 0, merged.bytes)
  @forget_applies(scenario)
}

fn Pair.combine(edit self, index: Int, other: Int, on_clash: OnClash) {
  merged = @plain.combined(index, other, theirs_win: on_clash is :take_theirs)
  if on_clash is :refuse and not merged.clashes.is_empty() {
    expect @table.combine(@scenarios[index], @scenarios[other]) fails Clash(refusal)
      and refusal.offsets == merged.clashes
    return
  }

  @table.combine(@scenarios[index], @scenarios[other], on_clash)
  @plain.write(index, 0, merged.bytes)
}

// Writes crowd around a few edges and use few values, so that they often meet or undo each other.
fn Pair.write(edit self, index: Int) {
  size = @plain.base.size
  edge = [0, size / 4096 * 4096, size / 8192 * 4096, size, @rng.below(size + 1)][@rng.below(5)]
  at = (edge + @rng.below(260) - 130).clamp(0, size)
  length = min([0, 1, 8, 8, 64, 200, 3000, 4096][@rng.below(8)], size - at)
  bytes = match @rng.below(5) {
    0 => copy @plain.scenarios[index].original[at..at + length]
    1 => copy @plain.base[at..at + length]
    2 => copy @plain.scenarios[index].last_applied[at..at + length]
    else => List.filled(length, u8(@rng.below(2)))
  }

  if length == 8 {
    @table.write_u64(@scenarios[index], at, bytes.load_le64(0))
  } else {
    @table.write(@scenarios[index], at, bytes)
  }

  @plain.write(index, at, bytes)
}

// Alters many numbers, in a batch or singly. Each is left alone, restored, or given one of a few
// values.
fn Pair.update(edit self, index: Int, offsets: [Int], is_singly: Bool) {
  var before = List<u64>(), after = List<u64>()
  for at in offsets {
    expected = @plain.scenarios[index]
    before.push(expected.bytes.load_le64(at))
    value = match @rng.below(8) {
      0 => expected.bytes.load_le64(at)
      1 | 2 => expected.original.load_le64(at)
      else => u64(@rng.below(3))
    }

    after.push(value)
    @plain.write(index, at, value.le_bytes())
  }

  if is_singly {
    for i, at in offsets {
      expect @table.read_u64(@scenarios[index], at) == before[i]
      @table.write_u64(@scenarios[index], at, after[i])
    }

    return
  }

  var calls = 0
  @table.update_u64s(@scenarios[index], offsets, (i, value) => {
    expect i == calls and value == before[i]
    calls += 1
    after[i]
  })

  expect calls == offsets.size
}

// Picks from the first few lines of each page in a range, so that offsets repeat and batches meet.
fn Pair.many_offsets(edit self) -> List<Int> {
  pages = @plain.base.size.ceil_div(4096)
  first = @rng.below(2) * @rng.below(pages)
  (per_page, lines) = [(1, 1), (1, 64), (3, 2), (3, 64), (6, 4)][@rng.below(5)]
  in_line = [8, 56, 56, 53, 3][@rng.below(5)]
  var offsets = List<Int>()
  for page in first..min(first + 80, pages) {
    for _ in 0..@rng.below(per_page + 2) {
      at = page * 4096 + @rng.below(lines) * 64 + @rng.below(2) * in_line
      if at + 8 <= @plain.base.size { offsets.push(at) }
    }
  }

  match @rng.below(6) {
    0 => @rng.shuffle(edit offsets)
    1 => offsets += offsets.reversed()
    // This number lies across two lines.
    2 if @plain.base.size >= 68 => offsets.insert(@rng.below(offsets.size + 1), 60)
    else => {}
  }

  offsets
}

fn Pair.expect_agreement(edit self) {
  expect @table.base_bytes() == @plain.base
  for index in 0..@scenarios.size {
    @expect_same_bytes(index)
    @expect_same_pages(index)
  }

  memory = @table.memory()
  (history, kept) = (line_overlays.history(@table), @plain.history())
  expect history.size == kept.size
  for i, holding in history { @expect_account_of(kept[i], holding) }
  expect memory.history_bytes == history.sum(it => it.usage.bytes()) + @plain.history_overhead()
  expect memory.scenario_bytes == @scenarios.sum(scenario => @table.usage(scenario).bytes())
  expect_exact_account(edit @table)
}

// The table chooses which pages are loose. Given that, README.md's prices say what its lines cost.
fn Pair.expect_account_of(self, lines: Set<Int>, holding: Holding) {
  (loose, sheets) = (holding.layout.loose_pages, holding.layout.sheets)
  var in_page = Map<Int, Int>(), on_sheet = Map<Int, Int>()
  for line in lines {
    in_page.increment(line / 64)
    if not loose.has(line / 64) { on_sheet.increment(line / 4096) }
  }

  expect loose.all(page => in_page.has(page))
  expect in_page.all((page, count) => count < 64 or loose.has(page))
  expect Map.of(sheets, sheet => (sheet.group, sheet.lines)) == on_sheet
  expect sheets.all(sheet => sheet.room <= max(16, sheet.lines / 8))
  if @plain.base.size <= 15 * 4096 { expect sheets.is_empty() }

  full_pages = in_page.count((_, count) => count == 64)
  index_bytes = 40 * @plain.base.size.ceil_div(256 * 1024)
    + 32 * loose.size
    + sheets.sum(sheet => 704 + 64 * sheet.room)
  expect holding.usage == Usage {
    overlay_pages: in_page.size - full_pages,
    overlay_lines: lines.size - 64 * full_pages,
    full_pages,
    index_bytes,
  }

  expect holding.usage.bytes() == 64 * lines.size + index_bytes
}

fn Pair.expect_same_bytes(self, index: Int) {
  scenario = @scenarios[index]
  expected = @plain.scenarios[index]
  expect @table.read(scenario, 0, @table.size()) == expected.bytes
  for at in 0..@table.size() - 7 by 1021 {
    expect @table.read_u64(scenario, at) == expected.bytes.load_le64(at)
    part = expected.bytes[at..].first_items(200)
    expect @table.read(scenario, at, part.size) == part
  }

  expect @table.changed_lines(scenario) == expected.changed_lines()
  expect @table.waiting_lines(scenario) == expected.waiting_lines()
  expect @table.compare_with_base(scenario) == differing_lines(expected.bytes, @plain.base)
  for i, other in @scenarios {
    expect @table.compare(scenario, other)
      == differing_lines(expected.bytes, @plain.scenarios[i].bytes)
  }
}

fn Pair.expect_same_pages(self, index: Int) {
  expected = @plain.scenarios[index]
  changed = expected.changed_lines()
  var held = Set.of(changed), overlay_pages = 0
  for page in 0..@table.size().ceil_div(4096) {
    count = changed.count(line => line / 64 == page)
    state = @table.page_state(@scenarios[index], page * 4096)
    if expected.full_pages.has(page) {
      expect state == :full
      for line in page * 64..page * 64 + 64 { held.add(line) }
    } else {
      expect state == if count == 0 { :unchanged } else { :overlay(count) }
      overlay_pages += Int(count > 0)
    }
  }

  usage = @table.usage(@scenarios[index])
  expect usage.full_pages == expected.full_pages.size and usage.overlay_pages == overlay_pages
  holding = line_overlays.holding(@table, @scenarios[index])
  @expect_account_of(held, holding)
  kept = @kept_bytes.get(@scenarios[index]) else 0
  expect usage == Usage { ..holding.usage, index_bytes: holding.usage.index_bytes + kept }
}

test "a small table agrees with the plain version after every step" (
  seed: u32,
  max_lines: Density,
  tail: u8,
) {
  var pair = Pair.new(2 * 4096 + Int(tail), max_lines, seed)
  for _ in 0..60 {
    pair.step()
    pair.expect_agreement()
  }
}

// The proofs only cover calls that return, so this looks for a panic at the table's end.
test "a table that ends at the edge of a line, a page or a group agrees with the plain version" {
  size = each(64, 4096, 64 * 4096) + each(-1, 0, 1)
  var pair = Pair.new(size, each(0, 5), u32(size))
  for _ in 0..3 {
    for _ in 0..30 { pair.step() }
    pair.expect_agreement()
  }
}

test "a table of several groups of pages agrees through a long run" {
  max_lines = each(0, 2, 48, 63)
  var pair = Pair.new(128 * 4096 + 70, max_lines, u32(max_lines))
  for _ in 0..10 {
    for _ in 0..100 { pair.step() }
    pair.expect_agreement()
  }
}

test "a table that's large enough for sheets agrees with the plain version" (seed: u32, tail: u8) {
  var pair = Pair.new(90 * 4096 + Int(tail), [1, 3, 5, 48][seed % 4], seed)
  for _ in 0..2 {
    for _ in 0..15 { pair.step() }
    pair.expect_agreement()
  }
}

test "batches and comparisons that are large enough for several cores agree with the plain version" {
  is_shuffled = each(false, true)
  var pair = Pair.new(1100 * 4096 + 8, 11, 1)
  for round in 0..4 {
    if round < 3 { pair.start() }
    var offsets = List.filled_by(9000, i => i / 9 * 4096 + 8 * pair.rng.below(512))
    if is_shuffled { pair.rng.shuffle(edit offsets) }
    pair.update(round % 3, offsets + [1100 * 4096], is_singly: false)
    pair.table.apply(pair.scenarios[round % 3], :overwrite)
    pair.record_apply(round % 3)
  }

  pair.expect_agreement()
}

// Two scenarios on a table of three groups, and enough of its lines for several cores.
fn pair_with_many_lines() -> (Pair, List<Int>) {
  var pair = Pair.new(130 * 4096 + 8, each(3, 48), 1)
  for _ in 0..2 { pair.start() }
  (pair, List.filled_by(130 * 40, i => i / 40 * 64 + i % 40) + [130 * 64])
}

// Inverts the first number in each of these lines, so doing it again puts them back.
fn Pair.flip(edit self, index: Int, lines: [Int]) {
  for line in lines {
    flipped = ~@table.read_u64(@scenarios[index], line * 64)
    @table.write_u64(@scenarios[index], line * 64, flipped)
    @plain.write(index, line * 64, flipped.le_bytes())
  }
}

test "an apply that puts back enough lines for several cores agrees with the plain version" {
  var (pair, lines) = pair_with_many_lines()
  for chosen in [lines, lines.filter(line => line % 5 != 1)] {
    pair.flip(0, chosen)
    pair.table.apply(pair.scenarios[0])
    pair.record_apply(0)
  }

  pair.expect_agreement()
}

test "lists that are long enough for several cores agree with the plain version" {
  var (pair, lines) = pair_with_many_lines()

  // The lines are changed and put back in turn, and a different part is applied each time.
  for left_out in 1..=3 {
    pair.flip(0, lines)
    pair.apply_lines(0, lines.filter(line => line % 5 != left_out).reversed())
    pair.expect_agreement()
  }
}
