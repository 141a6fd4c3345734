// For tests: the account of each old base that's still in use, oldest first.
pub fn history_usage(table: Table) -> List<Usage> {
  table.base.since(0).map(past => past.replaced.usage)
}

// How many of a table's lists hold memory that a copy of it wouldn't, and so isn't in the account.
pub fn unaccounted_lists(edit table: Table) -> Int {
  base.unaccounted_lists(edit table.base)
    + roster.unaccounted_lists(edit table.scenarios, (edit state) => {
      layer.unaccounted_lists(edit state.changes)
    })
}
