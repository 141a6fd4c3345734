// Why catching up and combining do what the replica says. None of this is compiled.
part of line_overlays

proof fn overlay_sees(view: View, start: [u8], bytes: [u8]) {
  require is_view_over(view, start, bytes)
  claim sees(view, bytes)

  prove every group: Size {
    every page in 0..64 {
      every position in 0..64 {
        view.seen(group, page, position) == line_in(bytes, number_of(group, page, position))
      }
    }
  } by {
    original_is_start(view.base, view.version, start, group)
    unfold has_right_line(view.changes, start, bytes, group, page, position)
  }
}

proof fn shown_view_sees(view: View, model: Replica) {
  require is_view_of(view, model)
  claim sees(view, model.bytes)

  shown_layer_is_overlay(view.changes, model)
  overlay_sees(view, model.start, model.bytes)
}

spec fn is_empty_layer(changes: Layer, table_size: Int) -> Bool {
  changes.groups.size == table_size.ceil_div(group_size) and every group: Size {
    every page in 0..64 { changes.bitmap(group, page) == 0 }
  }
}

proof fn unchanged_view_sees(view: View, start: [u8]) {
  require start.size == view.base.bytes.size, reads_as(view.base, view.version, start)
  require is_empty_layer(view.changes, start.size)
  claim is_view_over(view, start, start) and sees(view, start)

  overlay_sees(view, start, start)
}

proof fn newest_reads_as_bytes(base: Base) { claim reads_as(base, base.newest, base.bytes) }

spec fn swapped(sides: Sides) -> Sides { Sides { ..sides, mine: sides.theirs, theirs: sides.mine } }

// The rule treats both sides alike.
proof fn sides_can_swap(sides: Sides, theirs_win: Bool) {
  require sides.mine.size == sides.theirs.size
  claim every at: Int { swapped(sides).clashes_at(at) == sides.clashes_at(at) }
  claim swapped(sides).merged(not theirs_win) == sides.merged(theirs_win)
}

// A scenario that has had the whole table written to it stands for a replica that has too.
proof fn rewritten_state_is_shown(
  writer: Writer,
  before: Layer,
  state: State,
  was: Replica,
  bytes: [u8],
) {
  require writer.version == state.version, bytes.size == was.bytes.size
  require is_shown(writer.base, State { ..state, changes: before }, writer.max_lines, was)
  require writer.has_written(before, state.changes, 0, bytes)
  claim is_shown(writer.base, state, writer.max_lines, was.write(0, bytes))

  written_groups_are_shown(writer, before, state.changes, was, 0, before.groups.size, 0, bytes)
}
