// An insurer tries three scenarios on a table of 1,000 policies. Each policy has a page of 512
// numbers, and the first of them is its reserve.
import line_overlays { Conflict, Scenario, Table, page_size }

const policies = 1000

fn main() {
  reserves = List.filled_by(policies, policy => policy * page_size)
  var bytes = List.filled(policies * page_size, u8(0))
  for at in reserves { bytes.store_le64(at, F64(200).bits()) }
  var table = Table.new(bytes)

  inflation = table.start()
  table.update_f64s(inflation, reserves, (_, reserve) => reserve * 1.25)
  flood = table.start()
  table.update_f64s(flood, reserves[..3], (_, reserve) => reserve + 5000.0)
  calm = table.start()

  report(table, "inflation", inflation, reserves)
  report(table, "flood", flood, reserves)
  report(table, "calm", calm, reserves)
  Console.print("flood and calm differ in lines {table.compare(flood, calm)}")

  table.apply(inflation)
  table.discard(inflation)
  Console.print("\nAfter inflation is applied:")
  later = table.start()
  report(table, "a new scenario", later, reserves)
  report(table, "flood", flood, reserves)
  table.apply(flood) catch Conflict(conflict) { Console.print("flood is refused: {conflict}") }
  table.reset(flood)
  report(table, "flood, once reset", flood, reserves)

  memory = table.memory()
  Console.print(
    "\n{memory.bytes().with_commas()} bytes in all, for a base of {memory.base_bytes.with_commas()}"
  )
}

fn report(table: Table, name: Str, scenario: Scenario, reserves: [Int]) {
  var total = 0.0
  for at in reserves { total += table.read_f64(scenario, at) }
  Console.print(
    "{name}: reserves of {total}, in {table.usage(scenario).bytes().with_commas()} bytes"
  )
}
