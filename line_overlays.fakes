// For tests: the account of one scenario or old base, and where its lines really are.
pub data Holding { usage: Usage, layout: layer.Layout }

pub fn holding(table: Table, scenario: Scenario) -> Holding fails UnknownScenario {
  Holding { usage: table.usage(scenario), layout: layer.layout(table.state(scenario).changes) }
}

// One for each old base that's still in use, oldest first.
pub fn history(table: Table) -> List<Holding> {
  table.base.between(0, table.base.newest)
    .map(past => Holding { usage: past.replaced.usage, layout: layer.layout(past.replaced) })
}

// How many of a table's lists hold memory that a copy of it wouldn't, and so isn't in the account.
pub fn unaccounted_lists(edit table: Table) -> Int {
  base.unaccounted_lists(edit table.base)
    + roster.unaccounted_lists(edit table.scenarios, (edit state) => {
      layer.unaccounted_lists(edit state.changes)
    })
}
