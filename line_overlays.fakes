// For tests: the account of one scenario or old base, and where its lines really are.
pub data Holding { usage: Usage, layout: layer.Layout }

fn holding_of(lines: Layer) -> Holding {
  Holding { usage: lines.usage, layout: layer.layout(lines) }
}

// This leaves out the copy that an apply keeps.
pub fn holding(table: Table, scenario: Scenario) -> Holding fails UnknownScenario {
  holding_of(table.state(scenario).changes)
}

// That copy, if there is one.
pub fn applied_holding(table: Table, scenario: Scenario) -> Holding? fails UnknownScenario {
  holding_of(try table.state(scenario).applied)
}

// One for each old base that's still in use, oldest first.
pub fn history(table: Table) -> List<Holding> {
  table.base.between(0, table.base.newest).map(past => holding_of(past.replaced))
}

// How many of a table's lists hold memory that a copy of it wouldn't, and so isn't in the account.
pub fn unaccounted_lists(edit table: Table) -> Int {
  base.unaccounted_lists(edit table.base)
    + roster.unaccounted_lists(edit table.scenarios, (edit state) => {
      in_copy = if edit state.applied is some(it) { layer.unaccounted_lists(edit it) } else { 0 }
      in_copy + layer.unaccounted_lists(edit state.changes)
    })
}

// What the account says that a table holds in the development build that runs the tests.
pub fn development_bytes(table: Table) -> Int {
  in_scenarios = table.scenarios.sum(state => {
    in_copy = if state.applied is some(it) { layer.development_excess(it) } else { 0 }
    in_copy + layer.development_excess(state.changes)
  })

  old_bases = table.base.between(0, table.base.newest)
  in_history = old_bases.sum(past => layer.development_excess(past.replaced))
  in_roster = prices.development_slot_excess * table.scenarios.capacity()
  table.memory().bytes() + in_roster + in_scenarios + in_history
}
