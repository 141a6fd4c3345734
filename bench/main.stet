// Times a modeler's workload, in which every scenario alters three numbers on every page.
// Its arguments are the table's size in MiB and the number of scenarios.
import line_overlays { Scenario, Table, page_size }
import random

const mib = 1 << 20
const numbers_per_page = 3
const random_calls = 2_000_000

type Bench { table: Table, scenarios: List<Scenario>, rng: random.Rng }

fn main() -> u8 {
  (size, count) = arguments() else {
    Log.line("usage: bench MIB SCENARIOS, with at least 1 MiB and 2 scenarios")
    return 2
  }

  var table = Table.new(List.filled_by(size * mib, at => u8(at % 251)))
  scenarios = List.filled_by(count, _ => table.start())
  var bench = Bench { table, scenarios, rng: random.new(1) }
  bench.run()
  0
}

fn arguments() -> (Int, Int)? {
  [first, second] = Env.args() else return none
  (size, count) = (try first.to_int(), try second.to_int())
  if 1 <= size <= Int.max_value() / mib and count >= 2 { (size, count) } else { none }
}

fn Bench.run(edit self) {
  pages = @table.size() / page_size
  count = @scenarios.size
  few = min(count - 1, 20)
  time("update a number, in a batch", count * pages * numbers_per_page, () => @alter_every_page())
  @print_memory()
  time("read a number at random", random_calls, () => @read_at_random())
  time("read a page, in order", few * pages, () => @scan(few))
  time("compare two scenarios", few, () => {
    @scenarios[1..=few].sum(other => @table.compare(@scenarios[0], other).size)
  })

  time("apply a scenario", few, () => {
    for i in 0..few { @table.apply(@scenarios[i], :overwrite) }
    @table.memory().history_bytes
  })

  time("read a number from an old base", random_calls, () => @read_at_random())
  time("read a page from an old base", few * pages, () => @scan(few))
  time("write a number at random", random_calls, () => @write_at_random())
  time("write a whole page", pages, () => @write_whole_pages())
  @print_memory()
  time("reset a scenario", count, () => {
    for scenario in @scenarios { @table.reset(scenario) }
    @table.memory().scenario_bytes
  })

  @run_with_many_bases()
}

// The hard case for history: each scenario is applied before the next starts, and all are kept.
fn Bench.run_with_many_bases(edit self) {
  count = @scenarios.size
  for scenario in @scenarios.take() { @table.discard(scenario) }
  time("start, update and apply", count, () => {
    for round in 0..count {
      scenario = @table.start()
      offsets =
        List.filled_by(@table.size() / page_size, page => page * page_size + round % 16 * 64)
      @table.update_u64s(scenario, offsets, (_, _) => u64(round))
      @table.apply(scenario)
      @scenarios.push(scenario)
    }

    @table.memory().history_bytes
  })

  time("read from the oldest of them", random_calls, () => @read_at_random())
  time("discard them, newest first", count, () => {
    for scenario in reverse @scenarios { @table.discard(scenario) }
    @table.memory().history_bytes
  })
}

fn Bench.alter_every_page(edit self) -> Int {
  for scenario in @scenarios {
    offsets = List.filled_by(@table.size() / page_size * numbers_per_page, i => {
      i / numbers_per_page * page_size + 8 * @rng.below(page_size / 8)
    })

    @table.update_u64s(scenario, offsets, (_, value) => value ^ 1)
  }

  @table.memory().scenario_bytes
}

fn Bench.random_offset(edit self) -> Int { 8 * @rng.below(@table.size() / 8) }

fn Bench.read_at_random(edit self) -> Int {
  var total = 0
  for _ in 0..random_calls {
    at = @random_offset()
    total += Int(@table.read_u64(@scenarios[0], at) & 255)
  }

  total
}

fn Bench.scan(self, count: Int) -> Int {
  var total = 0, page = [u8(0); page_size]
  for scenario in @scenarios[..count] {
    for number in 0..@table.size() / page_size {
      @table.read_into(scenario, number * page_size, edit page)
      total += page[number % page_size]
    }
  }

  total
}

fn Bench.write_at_random(edit self) -> Int {
  scenario = @table.start()
  for n in 0..random_calls {
    at = @random_offset()
    @table.write_u64(scenario, at, u64(n))
  }

  @weigh_and_discard(scenario)
}

fn Bench.write_whole_pages(edit self) -> Int {
  scenario = @table.start()
  page = [u8(255); page_size]
  for at in 0..@table.size() by page_size { @table.write(scenario, at, page) }
  @weigh_and_discard(scenario)
}

fn Bench.weigh_and_discard(edit self, scenario: Scenario) -> Int {
  bytes = @table.usage(scenario).bytes()
  @table.discard(scenario)
  bytes
}

fn Bench.print_memory(self) {
  copied = (@scenarios.size + 1) * @table.size()
  Console.print(
    "memory: {@table.memory().bytes() / mib} MiB, where page copies take {copied / mib}"
  )
}

// The work's result is printed, so that it isn't optimized away and two builds can be compared.
fn time<E>(name: Str, calls: Int, work: fn() -> Int fails E) fails E {
  start = Clock.monotonic()
  result = work()
  nanos = (Clock.monotonic() - start).micros() * 1000 / calls
  Console.print("{name.pad_end(32)}{nanos.with_commas().pad_start(12)} ns  ({result})")
}
