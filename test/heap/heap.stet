// Compares the account with the heap in built code, whose records aren't laid out as in
// `stet test`. A program can't ask its allocator what it holds, so this is a library, and host.c
// counts for it.
import line_overlays { OnClash, Scenario, Table, line_size, page_size }
import parallel
import random

const mib = 1 << 20
const group_size = 64 * page_size
const max_scenarios = 9

pub port Host {
  // The bytes that this library has asked the heap for, and hasn't freed.
  held() -> Int
}

type Mismatch { step: Text, account: Int, held: Int }

Mismatch is Shown {
  fn text(self) -> Text {
    "after {@step}, the account is {@account} but the heap holds {@held}"
  }
}

// `others` is what the heap held before there was a table.
type Run { table: Table, scenarios: List<Scenario>, rng: random.Rng, others: Int }

export fn is_account_exact() -> Bool {
  // Stet's runtime keeps 16 KiB from its first parallel loop on, and that's no table's.
  _ = parallel.filled_by(64, i => i)

  {
    start_many(1024 * mib, 2000)
    start_many(64 * mib, 100_000)
    hold_one_of_everything()
    for size in [0, 100, group_size + 1, 4 * mib + 70] {
      for density in [0, 2, 48, 63] { take_random_steps(size, density) }
    }
  } catch e {
    Log.line("{e}")
    return false
  }

  true
}

fn Run.new(size: Int, density: Int = 48) -> Run {
  var scenarios = List<Scenario>()
  scenarios.reserve(max_scenarios)
  others = Host.held()

  // The account leaves out any spare capacity that the base's list comes with, as README.md says.
  var bytes = List.filled(size, u8(1))
  bytes.shrink_to_fit()
  Run { table: Table.new(bytes, density), scenarios, rng: random.new(size + density), others }
}

fn Run.expect_exact(self, step: Str) {
  (account, held) = (@table.memory().bytes(), Host.held() - @others)
  if account != held { fail Mismatch { step, account, held } }
}

fn start_many(size: Int, count: Int) {
  var run = Run.new(size)
  for _ in 0..count { _ = run.table.start() }
  run.expect_exact("starting many scenarios")
}

fn hold_one_of_everything() {
  var run = Run.new(4 * mib)
  for _ in 0..4 { run.scenarios.push(run.table.start()) }
  [loose, on_sheets, full, applied] = run.scenarios[..] else panic("four were started")
  for at in 0..4 * mib by group_size { run.table.write_u64(loose, at, 2) }
  run.expect_exact("making loose pages")
  run.table.update_u64s(on_sheets, List.filled_by(1024, page => page * page_size), (_, _) => 3)
  run.expect_exact("making sheets")
  run.table.write(full, page_size, List.filled(3 * page_size, u8(4)))
  run.expect_exact("making full pages")
  for at in 0..mib by page_size { run.table.write_u64(applied, at, 5) }
  run.table.apply(applied)
  run.expect_exact("keeping last applied bytes and an old base")

  for scenario in [loose, on_sheets, full, applied] {
    run.table.reset(scenario)
    run.expect_exact("a reset")
  }

  for scenario in [loose, on_sheets, full, applied] {
    run.table.discard(scenario)
    run.expect_exact("a discard")
  }
}

type Step =
  | write
  | write_in_order
  | update
  | apply
  | apply_lines
  | catch_up
  | combine
  | reset
  | discard

fn take_random_steps(size: Int, density: Int) {
  var run = Run.new(size, density)
  for _ in 0..2000 {
    if run.rng.below(max_scenarios) >= run.scenarios.size {
      run.scenarios.push(run.table.start())
      run.expect_exact("start")
    }

    step = Step.all[run.rng.below(Step.all.size)]
    index = run.rng.below(run.scenarios.size)
    run.take_step(step, index)
    run.expect_exact(step.name)
  }
}

// Bytes are 1 or 2, so a write often puts a line back as it was.
fn Run.take_step(edit self, step: Step, index: Int) {
  (scenario, other) = (@scenarios[index], @scenarios[@rng.below(@scenarios.size)])
  byte = u8(1 + @rng.below(2))
  number = u64(byte) * 0x0101_0101_0101_0101
  winner = if @rng.below(2) == 0 { OnClash.keep_mine } else { :take_theirs }
  offsets = @some_offsets()
  match step {
    :write => {
      at = @rng.below(@table.size() + 1)
      size = min([8, 200, 9000, 200_000][@rng.below(4)], @table.size() - at)
      @table.write(scenario, at, List.filled(size, byte))
    }
    :write_in_order => for at in offsets { @table.write_u64(scenario, at, number) }
    :update => @table.update_u64s(scenario, offsets, (_, _) => number)
    :apply => @table.apply(scenario, :overwrite)
    :apply_lines => @table.apply_lines(scenario, offsets.map(at => at / line_size), :overwrite)
    :catch_up => @table.catch_up(scenario, winner)
    :combine => @table.combine(scenario, other, winner)
    :reset => @table.reset(scenario)
    :discard => @table.discard(@scenarios.swap_remove(index))
  }
}

// The first few lines of each page in a range. The most are enough for several cores.
fn Run.some_offsets(edit self) -> List<Int> {
  first = @rng.below(@table.size() / page_size + 1)
  (pages, lines) = ([1, 20, 200, 1000][@rng.below(4)], [1, 3, 12][@rng.below(3)])
  offsets =
    List.filled_by(pages * lines, i => (first + i / lines) * page_size + i % lines * line_size)
  offsets.filter(at => at + 8 <= @table.size())
}
