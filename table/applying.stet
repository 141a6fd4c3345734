// The workings of `apply` and `apply_lines`.
part of line_overlays

// The lines that an apply copies, in order.
fn Table.covered_lines(self, scenario: Scenario) -> List<Int> {
  claim if @replica(scenario) is some(it) {
    succeeds
      and is_ascending(result)
      and every number: Int { result.has(number) == it.is_covered(number) }
  } else {
    fails
  }

  proof scenario_is_shown(self, scenario)
  var lines = @changed_lines(scenario)
  if @state(scenario).applied is none { return lines }
  lines += @waiting_lines(scenario)
  lines.sort()
  lines.dedup()
  lines
}

// Those of the listed lines that an apply copies, in order. It reads no other line.
fn Table.covered_among(self, scenario: Scenario, lines: [Int]) -> List<Int>
    fails UnknownScenario | OutOfRange {
  claim if @replica(scenario) is some(it) {
    if @has_lines(lines) {
      succeeds and is_ascending(result) and every number: Int {
        result.has(number) == (lines.has(number) and it.is_covered(number))
      }
    } else {
      fails OutOfRange
    }
  } else {
    fails UnknownScenario
  }

  proof scenario_is_shown(self, scenario)
  spec model = @model(scenario)
  seen = @view(scenario)
  for number in lines { @check_line(number) }
  unchanged = Layer.new(@size())
  last = @state(scenario).last_applied(@base, unchanged)
  var covered = List<Int>()
  for i, number in lines {
    invariant every it: Int {
      covered.has(it) == (lines[..i].has(it) and model.is_covered(it))
    }

    proof numbered_line_reads_right(seen, model, number)
    proof overlay_line_reads_right(last, model.start, model.last_applied, number)
    if seen.is_covered(last, number) { covered.push(number) }
  }

  covered.sort()
  covered.dedup()
  covered
}

// Fails with those of some covered lines that are in conflict, if there are any.
fn refuse_conflicts(base: Base, state: State, covered: [Int], model: ProofOnly<Replica>)
    fails Conflict {
  proved require is_shown(base, state, model.max_lines, model) and is_ascending(covered)
  proved require every number in covered { model.is_covered(number) }
  claim if any number in covered { model.conflicts_with(base.bytes, number) } {
    fails Conflict(refusal) and is_ascending(refusal.lines) and every number: Int {
      refusal.lines.has(number)
        == (covered.has(number) and model.conflicts_with(base.bytes, number))
    }
  } else {
    succeeds
  }

  unchanged = Layer.new(base.bytes.size)
  (seen, last) = (state.view(base), state.last_applied(base, unchanged))
  var lines = List<Int>()
  for i, number in covered {
    invariant every it: Int {
      lines.has(it) == (covered[..i].has(it) and model.conflicts_with(base.bytes, it))
    }

    proof numbered_line_reads_right(seen, model, number)
    proof overlay_line_reads_right(last, model.start, model.last_applied, number)
    if seen.conflicts_at(last, number) { lines.push(number) }
  }

  prove lines.is_empty() or (covered.has(lines[0]) and model.conflicts_with(base.bytes, lines[0]))
  if not lines.is_empty() { fail Conflict { lines } }
}

// Copies all of a scenario's covered lines into the base, and keeps a copy of its changes.
fn State.apply(edit self, edit base: Base, covered: [Int], was: ProofOnly<Replica>) {
  proved require is_shown(base, self, was.max_lines, was) and base.users_of(@version) > 0
  proved require is_ascending(covered)
    and every number: Int { covered.has(number) == was.is_covered(number) }
  claim was.is_applied(old base.bytes, base.bytes) and has_same_versions(old base, base)
  claim @version == old @version and is_shown(base, self, was.max_lines, was.applied())

  spec first = base.bytes
  proof shown_layer_is_overlay(@changes, was)

  // A line that's been put back has left its overlay, so its bytes come from the old base.
  if @applied.take() is some(applied) {
    seen = @view(base)
    restored = seen.restored_lines(applied)
    proof restored_lines_remain(seen, applied, restored, was)
    base.advance(restored, covered)
  } else {
    proof nothing_needs_restoring(first, @changes, was)
  }

  spec between = base.bytes
  base.advance(@changes, covered)
  proof changes_are_applied(@changes, was, covered, first, between, base.bytes)
  @applied = Box.of(@changes)
  proof applied_state_is_shown(old base, base, self, was, was.bytes)
}

// Copies just the covered lines of a list into the base, and into the copy that the scenario keeps.
fn State.apply_lines(
  edit self,
  edit base: Base,
  covered: [Int],
  listed: ProofOnly<List<Int>>,
  was: ProofOnly<Replica>,
) {
  proved require is_shown(base, self, was.max_lines, was) and base.users_of(@version) > 0
  proved require every number in listed { 0 <= number and number * line_size < base.bytes.size }
  proved require is_ascending(covered) and every number: Int {
    covered.has(number) == (listed.has(number) and was.is_covered(number))
  }

  claim was.is_applied_in(listed, old base.bytes, base.bytes) and has_same_versions(old base, base)
  claim @version == old @version and is_shown(base, self, was.max_lines, was.applied_in(listed))

  picked = picking.pick(@view(base), covered)
  proof picked_lines_are_listed(@view(base), was, picked, listed, covered)
  var applied = @applied.take() else Box.of(Layer.new(base.bytes.size))
  spec before = View { base, version: @version, changes: applied.value }
  picking.record(edit applied, picked, base, @version)
  proof recorded_lines_are_applied(before, applied, picked, was, listed)
  @applied = applied
  base.advance(picked, covered)
  proof picked_lines_are_applied(picked, was, listed, covered, old base.bytes, base.bytes)
  proof applied_state_is_shown(old base, base, self, was, was.applied_in(listed).last_applied)
}
