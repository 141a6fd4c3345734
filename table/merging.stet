// The workings of `catch_up` and `combine`, which both merge field by field.
part of line_overlays

// The lines in which a scenario will differ from the newest base, once it has caught up.
fn Table.lines_over_base(self, scenario: Scenario, on_clash: OnClash) -> Layer
    fails UnknownScenario | Clash {
  claim if @replica(scenario) is some(it) {
    spec sides = it.against_base(@base_bytes())
    if on_clash is :refuse and sides.has_clash() {
      fails Clash(refusal) and sides.are_clashes(refusal.offsets)
    } else {
      succeeds and is_difference(result, sides.theirs, sides.merged(on_clash is :take_theirs))
    }
  } else {
    fails UnknownScenario
  }

  proof scenario_is_shown(self, scenario)
  spec was = @model(scenario)
  spec sides = was.against_base(@base.bytes)
  unchanged = Layer.new(@size())
  mine = @view(scenario)
  earlier = @state(scenario).last_applied(@base, unchanged)
  newest = View { base: @base, version: @base.newest, changes: unchanged }
  waiting = differences(mine, earlier)
  proof unchanged_view_sees(View { ..mine, changes: unchanged }, was.start)
  proof waiting_lines_are_listed(mine, earlier, was, waiting)
  proof shown_view_sees(mine, was)
  proof overlay_sees(earlier, was.start, was.last_applied)
  proof newest_reads_as_bytes(@base)

  // The rule treats both sides alike, so this brings the scenario's few changes into the base's
  // bytes, and never looks for the base's own.
  merge = Merge { target: newest, source: mine, earlier, changed: waiting }
  proof sides_can_swap(sides, on_clash is :take_theirs)
  if on_clash is :refuse { refuse_clashes(merge, proof_only(swapped(sides))) }
  merge.new_lines(source_wins: on_clash is not :take_theirs, sides: proof_only(swapped(sides)))
}

// The lines of a scenario that combining another into it alters, as they will then be.
fn Table.lines_from_other(self, scenario: Scenario, other: Scenario, on_clash: OnClash) -> Layer
    fails UnknownScenario | Clash {
  claim if @replica(scenario) is some(it) and @replica(other) is some(source) {
    spec sides = it.against(source)
    if on_clash is :refuse and sides.has_clash() {
      fails Clash(refusal) and sides.are_clashes(refusal.offsets)
    } else {
      succeeds and is_difference(result, sides.mine, sides.merged(on_clash is :take_theirs))
    }
  } else {
    fails UnknownScenario
  }

  spec (was, source) = (@model(scenario), @model(other))
  spec sides = was.against(source)
  unchanged = Layer.new(@size())
  (mine, theirs) = (@view(scenario), @view(other))
  earlier = View { ..theirs, changes: unchanged }
  proof shown_view_sees(mine, was)
  proof shown_view_sees(theirs, source)
  proof unchanged_view_sees(earlier, source.start)
  merge = Merge { target: mine, source: theirs, earlier, changed: @changed_lines(other) }
  if on_clash is :refuse { refuse_clashes(merge, proof_only(sides)) }
  merge.new_lines(source_wins: on_clash is :take_theirs, sides: proof_only(sides))
}

fn refuse_clashes(merge: Merge, sides: ProofOnly<Sides>) fails Clash {
  proved require merge.stands_for(sides)
  claim if sides.has_clash() {
    fails Clash(refusal) and sides.are_clashes(refusal.offsets)
  } else {
    succeeds
  }

  offsets = merge.clashes(sides)
  prove offsets.is_empty() or sides.clashes_at(offsets[0])
  if not offsets.is_empty() { fail Clash { offsets } }
}

// Gives a scenario the result of a merge, as one write. `lines` are those that it alters.
fn State.write_merged(
  edit self,
  base: Base,
  max_lines: Density,
  lines: Layer,
  was: ProofOnly<Replica>,
  merged: ProofOnly<List<u8>>,
) {
  proved require is_shown(base, self, max_lines, was)
  proved require merged.size == was.bytes.size and is_difference(lines, was.bytes, merged)
  claim @version == old @version and is_shown(base, self, max_lines, was.write(0, merged))

  writer = @writer(base, max_lines)
  proof shown_view_sees(@view(base), was)
  proof difference_makes_write(lines, @view(base), was.bytes, merged)
  writer.write_lines(edit @changes, lines, merged)
  proof rewritten_state_is_shown(writer, old @changes, self, was, merged)
}
