// Why each call keeps every scenario standing for its replica. None of this is compiled.
part of line_overlays

spec fn is_shown(base: Base, state: State, max_lines: Int, model: Replica) -> Bool {
  is_start_of(base, state.version, model)
    and model.max_lines == max_lines
    and shows(state.changes, model)
    and shows_applied(state.applied, model.start, model.last_applied)
}

// Whether a scenario stands for its replica, or else there's neither.
spec fn is_pair(base: Base, state: State?, max_lines: Int, model: Replica?) -> Bool {
  opaque

  claim if result { (state is none) == (model is none) }

  if state is some(real) {
    model is some(plain) and is_shown(base, real, max_lines, plain)
  } else {
    model is none
  }
}

spec fn are_shown(
  base: Base,
  scenarios: Roster<State>,
  max_lines: Int,
  replicas: SpecMap<Scenario, Replica>,
) -> Bool {
  every scenario: Scenario {
    is_pair(base, scenarios.get(scenario), max_lines, replicas.get(scenario))
  }
}

spec fn started_from(scenarios: Roster<State>, version: Version) -> Int {
  opaque

  scenarios.count(state => state.version == version)
}

spec fn is_from(state: State?, version: Version) -> Bool {
  state is some(it) and it.version == version
}

// The replica of a scenario that's known to exist.
spec fn Table.model(self, scenario: Scenario) -> Replica {
  @replica(scenario) else Replica.of([], 0)
}

proof fn scenario_is_shown(table: Table, scenario: Scenario) {
  claim if table.scenarios.get(scenario) is some(state) {
    table.replica(scenario) is some(model)
      and is_shown(table.base, state, table.max_overlay_lines, model)
      and table.base.users_of(state.version) > 0
  } else {
    table.replica(scenario) is none
  }
}

proof fn scenario_is_counted(scenarios: Roster<State>, scenario: Scenario) {
  claim if scenarios.get(scenario) is some(state) { started_from(scenarios, state.version) > 0 }
}

proof fn users_follow(before: Roster<State>, after: Roster<State>, scenario: Scenario) {
  require after.agrees_except(before, scenario)
  claim every version: Version {
    started_from(after, version) - Int(is_from(after.get(scenario), version))
      == started_from(before, version) - Int(is_from(before.get(scenario), version))
  } by {
    count_follows(before, after, scenario, state => state.version == version)
  }
}

// Whether each version that's in use reads as it did.
spec fn keeps_used_versions(before: Base, after: Base) -> Bool {
  every version: Version {
    if after.users_of(version) > 0 { identical(after, before) or after.keeps(before, version) }
  }
}

// Whether each version has the users that it had, and reads as it did if it has any.
spec fn has_same_versions(before: Base, after: Base) -> Bool {
  (every version: Version { after.users_of(version) == before.users_of(version) })
    and keeps_used_versions(before, after)
}

// A change to one scenario leaves the others standing for their replicas.
proof fn all_are_shown(
  before: Table,
  base: Base,
  scenarios: Roster<State>,
  replicas: SpecMap<Scenario, Replica>,
  changed: Scenario,
) {
  require scenarios.agrees_except(before.scenarios, changed), keeps_used_versions(before.base, base)
  require every version: Version { base.users_of(version) == started_from(scenarios, version) }
  require every other: Scenario {
    other == changed or identical(replicas.get(other), before.replica(other))
  }

  require if scenarios.get(changed) is some(state) {
    replicas.get(changed) is some(model) and is_shown(base, state, before.max_overlay_lines, model)
  } else {
    replicas.get(changed) is none
  }

  claim are_shown(base, scenarios, before.max_overlay_lines, replicas)

  prove every scenario: Scenario {
    is_pair(base, scenarios.get(scenario), before.max_overlay_lines, replicas.get(scenario))
  } by {
    if scenario != changed { scenario_is_counted(scenarios, scenario) }
  }
}

proof fn empty_layer_is_shown(base: Base, state: State, bytes: [u8], max_lines: Density) {
  require bytes.size == base.bytes.size,
    reads_as(base, state.version, bytes),
    state.changes.groups.size == bytes.size.ceil_div(group_size)
  require every group: Size {
    every page in 0..64 { state.changes.bitmap(group, page) == 0 }
  }

  require state.applied is none
  claim is_shown(base, state, max_lines, Replica.of(bytes, max_lines))

  prove every group in 0..state.changes.groups.size {
    every page in 0..64 {
      shows_page(state.changes.groups[group], Replica.of(bytes, max_lines), group, page)
    }
  } by {
    prove state.changes.bitmap(group, page) == 0
    unfold shows_page(state.changes.groups[group], Replica.of(bytes, max_lines), group, page)
  }
}

proof fn scenario_reads_right(table: Table, scenario: Scenario) {
  claim if table.scenarios.get(scenario) is some(state) {
    table.model(scenario).bytes.size == table.size() and every at in 0..table.size() {
      View { base: table.base, version: state.version, changes: state.changes }.byte(at)
        == table.model(scenario).bytes[at]
    }
  }

  scenario_is_shown(table, scenario)
  if table.scenarios.get(scenario) is some(state) {
    view = View { base: table.base, version: state.version, changes: state.changes }
    prove every at in 0..table.size() { view.byte(at) == table.model(scenario).bytes[at] } by {
      shown_byte_reads_right(view, table.model(scenario), at)
    }
  }
}

spec fn is_view_of(view: View, model: Replica) -> Bool {
  is_start_of(view.base, view.version, model) and shows(view.changes, model)
}

proof fn shown_page_is_counted(view: View, model: Replica, group: Size, page: Position) {
  spec count = view.changes.bitmap(group, page).count_ones()

  require is_view_of(view, model), group < view.changes.groups.size

  claim model.is_full(group * 64 + page) == (count == 64)
  claim count == 64 or model.changed_count(group * 64 + page) == count <= model.max_lines

  shown_page_reads_right(view, model, group, page)
  same_lines_have_same_count(view, model, group, page)
  if not view.is_full(group, page) { overlay_counts_changes(view, group, page) }
}

proof fn numbered_line_reads_right(view: View, model: Replica, number: Int) {
  spec is_inside = 0 <= number < view.changes.groups.size * 4096

  require is_view_of(view, model)

  claim is_inside or not model.has_changed(number)
  claim if is_inside {
    view.seen(number / 4096, number / 64 % 64, number % 64) == model.line(number)
      and view.original(number / 4096, number / 64 % 64, number % 64) == model.original(number)
  }

  if is_inside {
    shown_page_reads_right(view, model, number / 4096, number / 64 % 64)
  }
}

proof fn shown_view_is_minimal(view: View, model: Replica) {
  require is_view_of(view, model)
  claim every group: Size {
    every page in 0..64 { view.is_minimal(group, page) }
  } by {
    if group < view.changes.groups.size { shown_page_reads_right(view, model, group, page) }
  }
}

proof fn shown_views_compare(a: View, b: View, ours: Replica, theirs: Replica, lines: [Int]) {
  require is_view_of(a, ours), is_view_of(b, theirs), identical(a.base, b.base)
  require if are_comparable(a, b) { lists_differences(lines, a, b, 0, a.changes.groups.size) }
  claim are_differing_lines(lines, ours.bytes, theirs.bytes)

  shown_view_is_minimal(a, ours)
  shown_view_is_minimal(b, theirs)
  prove every number: Int {
    lines.has(number) == (ours.line(number) != theirs.line(number))
  } by {
    numbered_line_reads_right(a, ours, number)
    numbered_line_reads_right(b, theirs, number)
  }
}
