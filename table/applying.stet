// The workings of `apply` and `apply_lines`.
part of line_overlays

// The lines that an apply copies, in order.
fn Table.covered_lines(self, scenario: Scenario) -> List<Int> {
  claim if @replica(scenario) is some(it) {
    succeeds
      and is_ascending(result)
      and every number: Int { result.has(number) == it.is_covered(number) }
  } else {
    fails
  }

  proof scenario_is_shown(self, scenario)
  var lines = @changed_lines(scenario)
  if @state(scenario).applied is none { return lines }
  lines += @waiting_lines(scenario)
  lines.sort()
  lines.dedup()
  lines
}

// Those of the listed lines that an apply copies, in order. It reads no other line.
fn Table.covered_among(self, scenario: Scenario, lines: [Int]) -> List<Int>
    fails UnknownScenario | OutOfRange {
  claim if @replica(scenario) is some(it) {
    if @has_lines(lines) {
      succeeds and is_ascending(result) and every number: Int {
        result.has(number) == (lines.has(number) and it.is_covered(number))
      }
    } else {
      fails OutOfRange
    }
  } else {
    fails UnknownScenario
  }

  proof scenario_is_shown(self, scenario)
  spec model = @model(scenario)
  seen = @view(scenario)
  for number in lines { @check_line(number) }
  unchanged = Layer.new(@size())
  last = @state(scenario).last_applied(@base, unchanged)
  var covered = List<Int>()
  for i, number in lines {
    invariant every it: Int {
      covered.has(it) == (lines[..i].has(it) and model.is_covered(it))
    }

    proof numbered_line_reads_right(seen, model, number)
    proof overlay_line_reads_right(last, model.start, model.last_applied, number)
    if seen.is_covered(last, number) { covered.push(number) }
  }

  covered.sort()
  covered.dedup()
  covered
}

// Fails with those of some covered lines that are in conflict, if there are any.
fn refuse_conflicts(base: Base, state: State, covered: [Int], model: ProofOnly<Replica>)
    fails Conflict {
  proved require is_shown(base, state, model.max_lines, model) and is_ascending(covered)
  proved require every number in covered { model.is_covered(number) }
  claim if any number in covered { model.conflicts_with(base.bytes, number) } {
    fails Conflict(refusal) and is_ascending(refusal.lines) and every number: Int {
      refusal.lines.has(number)
        == (covered.has(number) and model.conflicts_with(base.bytes, number))
    }
  } else {
    succeeds
  }

  unchanged = Layer.new(base.bytes.size)
  (seen, last) = (state.view(base), state.last_applied(base, unchanged))
  var lines = List<Int>()
  for i, number in covered {
    invariant every it: Int {
      lines.has(it) == (covered[..i].has(it) and model.conflicts_with(base.bytes, it))
    }

    proof numbered_line_reads_right(seen, model, number)
    proof overlay_line_reads_right(last, model.start, model.last_applied, number)
    if seen.conflicts_at(last, number) { lines.push(number) }
  }

  prove lines.is_empty() or (covered.has(lines[0]) and model.conflicts_with(base.bytes, lines[0]))
  if not lines.is_empty() { fail Conflict { lines } }
}
