// Why an apply does to the base what the replica says. None of this is compiled.
part of line_overlays

// Whether the copy that an apply kept, over `start`, reads as `bytes`.
spec fn shows_applied(applied: Box<Layer>?, start: [u8], bytes: [u8]) -> Bool {
  opaque

  if applied is some(changes) { is_overlay_of(changes, start, bytes) } else { bytes == start }
}

spec fn is_overlay_of(changes: Layer, start: [u8], bytes: [u8]) -> Bool {
  bytes.size == start.size
    and changes.groups.size == start.size.ceil_div(group_size)
    and every group: Size {
      every page in 0..64 {
        every position in 0..64 { has_right_line(changes, start, bytes, group, page, position) }
      }
    }
}

// A layer holds a line that has changed, and holds one that hasn't only in a full page.
spec fn has_right_line(
  changes: Layer,
  start: [u8],
  bytes: [u8],
  group: Size,
  page: Position,
  position: Position,
) -> Bool {
  opaque

  number = number_of(group, page, position)
  (original, now) = (line_in(start, number), line_in(bytes, number))
  if changes.stored(group, page, position) is some(line) {
    line == now and (now != original or changes.bitmap(group, page) == all_positions)
  } else {
    now == original
  }
}

proof fn shown_layer_is_overlay(changes: Layer, model: Replica) {
  require shows(changes, model), model.start.size == model.bytes.size
  claim is_overlay_of(changes, model.start, model.bytes)

  prove every group: Size {
    every page in 0..64 {
      every position in 0..64 {
        has_right_line(changes, model.start, model.bytes, group, page, position)
      }
    }
  } by {
    if group < changes.groups.size { prove shows_page(changes.groups[group], model, group, page) }
  }
}

// Whether a view reads as `bytes`, over a version that reads as `start`.
spec fn is_view_over(view: View, start: [u8], bytes: [u8]) -> Bool {
  start.size == view.base.bytes.size
    and reads_as(view.base, view.version, start)
    and is_overlay_of(view.changes, start, bytes)
}

proof fn overlay_line_reads_right(view: View, start: [u8], bytes: [u8], number: Int) {
  require is_view_over(view, start, bytes)
  claim if 0 <= number < view.changes.groups.size * 4096 {
    view.seen(number / 4096, number / 64 % 64, number % 64) == line_in(bytes, number)
  } else {
    line_in(bytes, number) == line_in(start, number)
  }

  if 0 <= number < view.changes.groups.size * 4096 {
    prove has_right_line(view.changes, start, bytes, number / 4096, number / 64 % 64, number % 64)
  }
}

proof fn overlay_is_minimal(view: View, start: [u8], bytes: [u8]) {
  require is_view_over(view, start, bytes)
  claim every group: Size {
    every page in 0..64 { view.is_minimal(group, page) }
  } by {
    prove every position in 0..64 {
      has_right_line(view.changes, start, bytes, group, page, position)
    }
  }
}

proof fn waiting_lines_are_listed(seen: View, last: View, model: Replica, lines: [Int]) {
  require is_view_of(seen, model), is_view_over(last, model.start, model.last_applied)
  require identical(seen.base, last.base)
  require if are_comparable(seen, last) {
    lists_differences(lines, seen, last, 0, seen.changes.groups.size)
  }

  claim are_differing_lines(lines, model.bytes, model.last_applied)

  shown_view_is_minimal(seen, model)
  overlay_is_minimal(last, model.start, model.last_applied)
  prove every number: Int {
    lines.has(number) == (model.line(number) != line_in(model.last_applied, number))
  } by {
    numbered_line_reads_right(seen, model, number)
    overlay_line_reads_right(last, model.start, model.last_applied, number)
  }
}

// Whether a base has gained those of the numbered lines that a layer holds, and kept every other.
spec fn has_advanced(before: [u8], after: [u8], changes: Layer, numbers: [Int]) -> Bool {
  after.size == before.size and every group: Size {
    every page in 0..64 {
      every position in 0..64 {
        spec number = number_of(group, page, position)
        line_in(after, number)
          == if numbers.has(number) and changes.stored(group, page, position) is some(line) {
            line
          } else {
            line_in(before, number)
          }
      }
    }
  }
}

// Whether all that's left of an apply is to copy the covered lines that `changes` holds.
spec fn has_restored(before: [u8], after: [u8], changes: Layer, model: Replica) -> Bool {
  after.size == before.size and every group: Size {
    every page in 0..64 {
      every position in 0..64 {
        spec number = number_of(group, page, position)
        line_in(after, number)
          == if model.is_covered(number) and changes.stored(group, page, position) is none {
            model.line(number)
          } else {
            line_in(before, number)
          }
      }
    }
  }
}

proof fn nothing_needs_restoring(base: [u8], changes: Layer, model: Replica) {
  require is_overlay_of(changes, model.start, model.bytes), model.last_applied == model.start
  claim has_restored(base, base, changes, model)

  prove every group: Size {
    every page in 0..64 {
      every position in 0..64 {
        not model.is_covered(number_of(group, page, position))
          or changes.stored(group, page, position) is not none
      }
    }
  }
}

// Whether a layer holds each covered line that `changes` lacks, and none that it has.
spec fn is_remainder(restored: Layer, changes: Layer, model: Replica) -> Bool {
  every group: Size {
    every page in 0..64 {
      every position in 0..64 {
        spec number = number_of(group, page, position)
        spec is_lacking = changes.stored(group, page, position) is none
        if restored.stored(group, page, position) is some(line) {
          is_lacking and line == model.line(number)
        } else {
          not (is_lacking and model.is_covered(number))
        }
      }
    }
  }
}

proof fn restored_lines_remain(seen: View, applied: Layer, restored: Layer, model: Replica) {
  require is_view_over(seen, model.start, model.bytes)
  require is_overlay_of(applied, model.start, model.last_applied)
  require every group: Size {
    every page in 0..64 {
      every position in 0..64 {
        restored.stored(group, page, position) == seen.restored(applied, group, page, position)
      }
    }
  }

  claim is_remainder(restored, seen.changes, model) and restored.is_padded(model.bytes.size)

  prove every group: Size {
    every page in 0..64 {
      every position in 0..64 {
        spec number = number_of(group, page, position)
        spec is_lacking = seen.changes.stored(group, page, position) is none
        if restored.stored(group, page, position) is some(line) {
          is_lacking and line == model.line(number)
        } else {
          not (is_lacking and model.is_covered(number))
        }
      }
    }
  } by {
    original_is_start(seen.base, seen.version, model.start, group)
    unfold has_right_line(seen.changes, model.start, model.bytes, group, page, position)
    unfold has_right_line(applied, model.start, model.last_applied, group, page, position)
  }
}

proof fn changes_are_applied(
  changes: Layer,
  model: Replica,
  covered: [Int],
  before: [u8],
  between: [u8],
  after: [u8],
) {
  require is_overlay_of(changes, model.start, model.bytes),
    model.last_applied.size == model.bytes.size,
    before.size == model.bytes.size <= 1 << 56
  require every number: Int { covered.has(number) == model.is_covered(number) }
  require has_restored(before, between, changes, model)
  require has_advanced(between, after, changes, covered)
  claim model.is_applied(before, after)

  prove every number: Int {
    line_in(after, number)
      == if model.is_covered(number) { model.line(number) } else { line_in(before, number) }
  } by {
    if number < 0 or number * 64 >= before.size {} else {
      prove has_right_line(
        changes,
        model.start,
        model.bytes,
        number / 4096,
        number / 64 % 64,
        number % 64,
      )
    }
  }
}

// A scenario whose copy reads as `last_applied` stands for a replica with those last applied bytes.
proof fn applied_state_is_shown(
  before: Base,
  after: Base,
  state: State,
  was: Replica,
  last_applied: [u8],
) {
  spec now = Replica { ..was, last_applied }

  require is_start_of(before, state.version, was), after.keeps(before, state.version)
  require shows(state.changes, was),
    state.applied is some(it) and is_overlay_of(it.value, was.start, last_applied)

  claim is_shown(after, state, was.max_lines, now)

  prove every group in 0..state.changes.groups.size {
    every page in 0..64 { shows_page(state.changes.groups[group], now, group, page) }
  } by {
    pages = state.changes.groups[group]
    same_page_is_shown(pages, pages, was, now, group, page)
  }
}
