// What a Table keeps for each scenario, and the lookups and checks that its calls share.
part of line_overlays

// `applied` is a copy of the changes, each line as it was last applied, unless there has been no
// apply since it was started, reset or caught up.
type State { version: Version, changes: Layer, applied: Box<Layer>? = none }

fn State.usage(self) -> Usage {
  kept = if @applied is some(applied) { prices.applied_layer + applied.usage.bytes() } else { 0 }
  Usage { ..@changes.usage, index_bytes: @changes.usage.index_bytes + kept }
}

// What the scenario sees.
inline fn State.view(self, base: Base) -> View {
  View { base, version: @version, changes: @changes }
}

// Its last applied bytes. `unchanged` is an empty layer, which is read only if it has kept no copy.
inline fn State.last_applied(self, base: Base, unchanged: Layer) -> View {
  View { base, version: @version, changes: @applied?.value else unchanged }
}

inline fn State.writer(self, base: Base, max_lines: Density) -> Writer {
  from base

  Writer { base, version: @version, max_lines }
}

inline fn Table.state(self, scenario: Scenario) -> read State {
  @scenarios.get(scenario) else fail UnknownScenario {}
}

inline fn Table.view(self, scenario: Scenario) -> View { @state(scenario).view(@base) }

// A line is in the table if its first byte is. An offset that's too far out to fit in an Int is
// reported as the nearest one that does.
inline fn Table.check_line(self, number: Int) { @check_range(number.saturating_mul(line_size), 1) }

inline fn Table.check_range(self, at: Int, size: Int) {
  if at < 0 or size < 0 or at > @size() - size { fail OutOfRange { at, size, table_size: @size() } }
}

// `bytes` are those of the version.
fn Table.compare_with_version(
  self,
  scenario: Scenario,
  version: Version,
  bytes: ProofOnly<List<u8>>,
) -> List<Int> {
  proved require bytes.size == @size() and reads_as(@base, version, bytes)
  claim if @replica(scenario) is some(it) {
    succeeds and are_differing_lines(result, it.bytes, bytes)
  } else {
    fails
  }

  unchanged = State { version, changes: Layer.new(@size()) }
  proof empty_layer_is_shown(@base, unchanged, bytes, @max_overlay_lines)
  (ours, theirs) = (@view(scenario), unchanged.view(@base))
  lines = differences(ours, theirs)
  proof shown_views_compare(
    ours,
    theirs,
    @model(scenario),
    Replica.of(bytes, @max_overlay_lines),
    lines,
  )
  lines
}
