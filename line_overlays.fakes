// For tests: the account of each old base that's still in use, oldest first.
pub fn history_usage(table: Table) -> List<Usage> {
  table.base.since(0).map(past => past.replaced.usage)
}
