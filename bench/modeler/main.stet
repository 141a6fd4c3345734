// Times a modeler's run, which fills, reads, compares, applies and resets many scenarios that each
// alter three numbers on most pages. Each phase prints a checksum of its answers to standard
// output, so that two builds can be compared, and its time to standard error.
import io
import line_overlays { Scenario, Table, page_size }
import random

const mib = 1 << 20
const numbers_per_page = page_size / 8
const altered_per_page = 3
const random_reads = 20_000

// The order in which a scenario alters its numbers.
type Order = by_page | shuffled

type Options { table_mib: Int, scenarios: Int, order: Order }
type Run { table: Table, scenarios: List<Scenario>, order: Order, rng: random.Rng }

fn main() -> u8 {
  options = read_options() else {
    Log.line(
      "usage: modeler [MIB SCENARIOS by_page|shuffled], with at least 1 MiB and 50 scenarios"
    )
    return 2
  }

  var bytes = List.filled(options.table_mib * mib, u8(0))
  for at in 0..bytes.size by 8 { bytes.store_le64(at, F64(100 + at % 9973).bits()) }
  var run = Run { table: Table.new(bytes), scenarios: [], order: options.order, rng: random.new(1) }
  run.all_phases(options.scenarios)
  0
}

fn read_options() -> Options? {
  arguments = Env.args()
  if arguments.is_empty() {
    return Options { table_mib: 64, scenarios: 1000, order: :by_page }
  }

  [size, count, order_name] = arguments else return none
  (table_mib, scenarios) = (try size.to_int(), try count.to_int())
  if table_mib < 1 or table_mib > Int.max_value() / mib or scenarios < 50 { return none }
  Options { table_mib, scenarios, order: try Order.from_name("{order_name}") }
}

fn Run.all_phases(edit self, count: Int) {
  time("start and fill", count, _ => @start_and_fill())
  time("read at random", count, i => @read_at_random(i))
  time("compare", count, i => @compare(i, (i + 1) % count))
  time("total", count / 10, i => @total(10 * i))
  time("apply, start and fill", count / 50, i => @apply_and_start(49 * i))
  Log.line("{@table.memory().bytes() / mib} MiB are in use")

  // The scenarios that were started after an apply are spread among four times as many old ones.
  chosen = List.filled_by(count / 50 * 5, i => if i % 5 == 0 { count + i / 5 } else { 10 * i + 3 })
  time("read old and new", chosen.size, i => @read_at_random(chosen[i]))
  time("compare old and new", chosen.size, i => {
    with_base = @table.compare_with_base(@scenarios[chosen[i]])
    checksum(with_base) + @compare(chosen[i], chosen[(i + 1) % chosen.size])
  })

  time("reset and fill", count / 5, i => @reset_and_fill(5 * i + 4))
  time("discard", @scenarios.size, i => {
    @table.discard(@scenarios[i])
    1
  })
}

fn Run.start_and_fill(edit self) -> Int {
  @scenarios.push(@table.start())
  @fill(@scenarios.size - 1, in_batch: @scenarios.size % 10 != 0)
}

fn Run.apply_and_start(edit self, index: Int) -> Int {
  @table.apply(@scenarios[index], :overwrite)
  @start_and_fill()
}

fn Run.reset_and_fill(edit self, index: Int) -> Int {
  @table.reset(@scenarios[index])
  @fill(index, in_batch: index % 50 != 4)
}

fn Run.fill(edit self, index: Int, in_batch: Bool) -> Int {
  scenario = @scenarios[index]
  var offsets = List<Int>(), whole_pages = List<Int>()
  for page in 0..@table.size() by page_size {
    luck = @rng.below(500)
    if luck == 0 {
      whole_pages.push(page)
    } else if luck <= 475 {
      for _ in 0..altered_per_page { offsets.push(page + 8 * @rng.below(numbers_per_page)) }
    }
  }

  if @order is :shuffled { @rng.shuffle(edit offsets) }
  factor = 1.01 + @rng.float()
  if in_batch {
    @table.update_f64s(scenario, offsets, (_, value) => value * factor)
  } else {
    for at in offsets {
      @table.write_f64(scenario, at, @table.read_f64(scenario, at) * factor)
    }
  }

  var bytes = [u8(0); page_size]
  for at in 0..page_size by 8 { bytes.store_le64(at, (factor * F64(at)).bits()) }
  for page in whole_pages { @table.write(scenario, page, bytes) }
  usage = @table.usage(scenario)
  usage.overlay_pages + usage.overlay_lines + usage.full_pages
}

fn Run.read_at_random(edit self, index: Int) -> Int {
  scenario = @scenarios[index]
  numbers = @table.size() / 8
  var total = 0.0
  for _ in 0..random_reads { total += @table.read_f64(scenario, 8 * @rng.below(numbers)) }
  Int(total.bits() & 0xffff_ffff)
}

fn Run.compare(self, index: Int, other: Int) -> Int {
  lines = @table.compare(@scenarios[index], @scenarios[other])
  checksum(lines) + @table.usage(@scenarios[index]).overlay_lines
}

fn Run.total(self, index: Int) -> Int {
  var total = 0.0, page = [u8(0); page_size]
  for start in 0..@table.size() by page_size {
    @table.read_into(@scenarios[index], start, edit page)
    for at in 0..page_size by 8 { total += F64.from_bits(page.load_le64(at)) }
  }

  Int(total.bits() & 0xffff_ffff)
}

fn checksum(lines: [Int]) -> Int { lines.size + (lines.get(lines.size / 2) else 0) }

fn time<E>(name: Str, count: Int, step: fn(Int) -> Int fails E) fails E {
  start = Clock.monotonic()
  var answers = 0
  for i in 0..count { answers += step(i) }
  milliseconds = (Clock.monotonic() - start).ms()
  Console.print("{name}: {answers}")
  io.print_error("{name.pad_end(24)}{milliseconds.with_commas().pad_start(7)} ms")
}
