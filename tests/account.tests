// A helper for the tests of the memory account.
import line_overlays { Table, development_bytes, unaccounted_lists }
import sim

// A copy takes just what its lists use, so it shows what the table holds if they have no more.
pub fn expect_exact_account(edit table: Table) {
  var twin = Table.new([])
  expect sim.bytes_allocated(() => { twin = copy table }) == development_bytes(table)
  expect twin.memory() == table.memory()
  expect unaccounted_lists(edit table) == 0
}
