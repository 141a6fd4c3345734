// Times applying a scenario a section at a time, and then taking it back the same way. Its
// arguments are the table's size in MiB, the numbers that are altered on each page and the number
// of sections. The answer goes to standard output, and the mean times to standard error.
import line_overlays { Scenario, Table, line_size, page_size }
import random
import ../support { print_time, read_counts }

const mib = 1 << 20

// `expected` is what the base should hold. `onlooker` started first, and should see none of it.
type Run {
  table: Table,
  scenario: Scenario,
  onlooker: Scenario,
  expected: List<u8>,
  wrong: Int = 0,
}

fn main() -> u8 {
  (table_mib, per_page, sections) = read_counts() else {
    Log.line("usage: sections MIB NUMBERS_PER_PAGE SECTIONS, each from 1 to 65,536")
    return 2
  }

  var rng = random.new(1)
  offsets = List.filled_by(table_mib * mib / page_size * per_page, i => {
    i / per_page * page_size + 8 * rng.below(page_size / 8)
  })

  var run = Run.new(table_mib * mib)
  run.table.update_u64s(run.scenario, offsets, (_, _) => 1)
  lines = run.table.changed_lines(run.scenario)
  print_time("apply a section", run.apply_by_sections(lines, sections))
  run.table.update_u64s(run.scenario, offsets, (_, _) => 0)
  print_time("take a section back", run.apply_by_sections(lines, sections))
  Console.print("{lines.size} lines, {run.wrong} wrong answers")
  0
}

fn Run.new(size: Int) -> Run {
  var table = Table.new(List.filled(size, u8(0)))
  (onlooker, scenario) = (table.start(), table.start())
  Run { table, scenario, onlooker, expected: List.filled(size, u8(0)) }
}

// Each section has lines from all over the table. It returns the mean time for one.
fn Run.apply_by_sections(edit self, lines: [Int], sections: Int) -> Duration {
  @expect_waiting(lines)
  var total = 0s
  for section in 0..sections {
    listed = lines.filter(line => line % sections == section)
    start = Clock.monotonic()
    @table.apply_lines(@scenario, listed)
    total += Clock.monotonic() - start
    for line in listed {
      at = line * line_size
      @table.read_into(@scenario, at, edit @expected[at..at + line_size])
    }

    @wrong += Int(@table.base_bytes() != @expected)
  }

  @expect_waiting([])
  @wrong += @table.compare_with_base(@scenario).size
  @wrong += @table.read(@onlooker, 0, @table.size()).count(byte => byte != 0)
  total / sections
}

fn Run.expect_waiting(edit self, lines: [Int]) {
  start = Clock.monotonic()
  waiting = @table.waiting_lines(@scenario)
  print_time("list {waiting.size} waiting lines", Clock.monotonic() - start)
  @wrong += Int(waiting != lines)
}
