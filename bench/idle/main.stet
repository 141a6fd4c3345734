// Starts scenarios that change nothing on a table of ones, and prints the memory account. Its
// arguments are the table's size in MiB and the number of scenarios.
import line_overlays { Table }

fn main() -> u8 {
  (table_mib, scenarios) = read_options() else {
    Log.line("usage: idle MIB SCENARIOS, each from 1 to 1,000,000")
    return 2
  }

  var table = Table.new(List.filled(table_mib << 20, u8(1)))
  for _ in 0..scenarios { _ = table.start() }
  Console.print("{table.memory().bytes()}")
  0
}

fn read_options() -> (Int, Int)? {
  [first, second] = Env.args() else return none
  (table_mib, scenarios) = (try first.to_int(), try second.to_int())
  if not [table_mib, scenarios].all(number => 1 <= number <= 1_000_000) { return none }
  (table_mib, scenarios)
}
