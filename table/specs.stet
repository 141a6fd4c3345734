// The terms that Table's claims are written in, which a caller's own claims may use too. None of
// this is compiled.
part of line_overlays

// A scenario as whole copies of the table, which is what it has to behave like.
pub type Replica = replica.Replica

// The three tables that catching up or combining goes by, and what becomes of a field.
pub type Sides = replica.Sides
pub type Outcome = replica.Outcome

// The `id` that the table was made with.
pub spec fn Table.id(self) -> Int { @scenarios.id }

// Whether a scenario has been started, even if it has since been discarded.
pub spec fn Table.has_started(self, scenario: Scenario) -> Bool { @scenarios.has_issued(scenario) }

// What a scenario has to behave like, or none if the table doesn't have it.
pub spec fn Table.replica(self, scenario: Scenario) -> Replica? { @replicas.get(scenario) }

// Each of a replica's copies is as long as the table.
pub proof fn replica_has_table_size(table: Table, scenario: Scenario) {
  claim if table.replica(scenario) is some(it) {
    it.start.size == it.bytes.size == it.last_applied.size == table.size()
  }
}

// Whether the base and all other scenarios are as they were.
pub spec fn Table.has_changed_only(self, before: Table, scenario: Scenario) -> Bool {
  @base_bytes() == before.base_bytes()
    and @max_overlay_lines == before.max_overlay_lines
    and every other: Scenario {
      other == scenario or identical(@replica(other), before.replica(other))
    }
}

// Whether one scenario has had these bytes written to it, and nothing else has changed.
pub spec fn Table.has_written(
  self,
  before: Table,
  scenario: Scenario,
  at: Int,
  bytes: [u8],
) -> Bool {
  @has_changed_only(before, scenario)
    and before.replica(scenario) is some(was)
    and identical(@replica(scenario), some(was.write(at, bytes)))
}

// The same for a number at each offset in turn.
pub spec fn Table.has_updated(self, before: Table, scenario: Scenario, offsets: [Int]) -> Bool {
  @has_changed_only(before, scenario)
    and before.replica(scenario) is some(was)
    and any values: List<u64> {
      values.size == offsets.size
        and identical(@replica(scenario), some(was.write_numbers(offsets, values)))
    }
}

// Whether the table has this scenario, and these bytes.
pub spec fn Table.covers(self, scenario: Scenario, at: Int, size: Int) -> Bool {
  @replica(scenario) is not none and 0 <= at and 0 <= size and at + size <= @size()
}

// Whether each of these lines begins inside the table.
pub spec fn Table.has_lines(self, numbers: [Int]) -> Bool {
  every number in numbers { 0 <= number and number * line_size < @size() }
}
