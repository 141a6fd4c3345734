// Times catching up and combining, where two scenarios each alter some random numbers on every
// page. Its arguments are the table's size in MiB, the numbers on each page and the number of
// rounds. The answers go to standard output, and the mean times to standard error.
import line_overlays { Clash, OnClash, Scenario, Table, page_size }
import random
import ../support { print_time, read_counts }

const mib = 1 << 20

type Call = combine | catch_up

// Each side sets its own bit in its numbers, so those that both alter are the clashes.
type Side { scenario: Scenario, offsets: List<Int>, bit: u64 }

type Totals { refusing: Duration = 0s, settling: Duration = 0s, clashes: Int = 0, wrong: Int = 0 }

fn main() -> u8 {
  (table_mib, per_page, rounds) = read_counts() else {
    Log.line("usage: merging MIB NUMBERS_PER_PAGE ROUNDS, each from 1 to 65,536")
    return 2
  }

  for call in Call.all {
    var totals = Totals {}, rng = random.new(1)
    for _ in 0..rounds { run_round(call, table_mib, per_page, edit rng, edit totals) }
    Console.print("{call}: {totals.clashes} clashes, {totals.wrong} wrong answers")
    print_time("{call}, refused", totals.refusing / rounds)
    print_time("{call}, with a winner", totals.settling / rounds)
  }

  0
}

fn run_round(call: Call, table_mib: Int, per_page: Int, edit rng: random.Rng, edit totals: Totals) {
  var bytes = List.filled(table_mib * mib, u8(0))
  for at in 0..bytes.size by 8 { bytes.store_le64(at, u64(at)) }
  var table = Table.new(bytes)
  mine = start_side(edit table, per_page, 1, edit rng)
  theirs = start_side(edit table, per_page, 2, edit rng)
  if call is :catch_up { table.apply(theirs.scenario) }

  var clashes = List<Int>()
  start = Clock.monotonic()
  call.make(edit table, mine, theirs, :refuse) catch Clash(clash) { clashes = take clash.offsets }
  refused = Clock.monotonic()
  call.make(edit table, mine, theirs, :keep_mine)
  totals.settling += Clock.monotonic() - refused
  totals.refusing += refused - start
  totals.clashes += clashes.size
  totals.wrong += count_wrong(table, mine, theirs, clashes)
}

fn Call.make(self, edit table: Table, mine: Side, theirs: Side, on_clash: OnClash) {
  match self {
    :combine => table.combine(mine.scenario, theirs.scenario, on_clash)
    :catch_up => table.catch_up(mine.scenario, on_clash)
  }
}

fn start_side(edit table: Table, per_page: Int, bit: u64, edit rng: random.Rng) -> Side {
  offsets = List.filled_by(table.size() / page_size * per_page, i => {
    i / per_page * page_size + 8 * rng.below(page_size / 8)
  })

  scenario = table.start()
  table.update_u64s(scenario, offsets, (_, value) => value | bit)
  Side { scenario, offsets, bit }
}

// Checks every number in the table, and the list of clashes.
fn count_wrong(table: Table, mine: Side, theirs: Side, clashes: [Int]) -> Int {
  var bits = List.filled(table.size() / 8, u64(0))
  for side in [mine, theirs] {
    for at in side.offsets { bits[at / 8] |= side.bit }
  }

  var wrong = 0, in_both = List<Int>()
  for i, set in bits {
    is_clash = set == (mine.bit | theirs.bit)
    if is_clash { in_both.push(8 * i) }
    expected = u64(8 * i) | if is_clash { mine.bit } else { set }
    wrong += Int(table.read_u64(mine.scenario, 8 * i) != expected)
  }

  wrong + Int(clashes != in_both)
}
