// Why an apply with a list of lines does what the replica says. None of this is compiled.
part of line_overlays

proof fn listed_line_is_taken(bytes: [u8], source: [u8], listed: [Int], number: Int) {
  require bytes.size == source.size
  claim line_in(with_lines(bytes, source, listed), number)
    == if listed.has(number) { line_in(source, number) } else { line_in(bytes, number) }
}

// A line that isn't covered already has its last applied bytes.
proof fn uncovered_lines_are_applied(model: Replica, listed: [Int]) {
  require model.last_applied.size == model.bytes.size
  require every number in listed { not model.is_covered(number) }
  claim identical(model.applied_in(listed), model)
}

// Whether a layer holds just those of a replica's covered lines that are listed.
spec fn holds_listed(picked: Layer, model: Replica, listed: [Int]) -> Bool {
  every group: Size {
    every page in 0..64 {
      every position in 0..64 {
        spec number = number_of(group, page, position)
        picked.stored(group, page, position)
          == if listed.has(number) and model.is_covered(number) {
            some(model.line(number))
          } else {
            none
          }
      }
    }
  }
}

proof fn picked_lines_are_listed(
  seen: View,
  model: Replica,
  picked: Layer,
  listed: [Int],
  covered: [Int],
) {
  require is_view_of(seen, model), has_picked(picked, seen, covered, seen.changes.groups.size)
  require every number in listed { number * 64 < model.bytes.size }
  require every number: Int {
    covered.has(number) == (listed.has(number) and model.is_covered(number))
  }

  claim holds_listed(picked, model, listed) and picked.is_padded(model.bytes.size)

  shown_view_sees(seen, model)
}

proof fn recorded_lines_are_applied(
  before: View,
  after: Layer,
  picked: Layer,
  model: Replica,
  listed: [Int],
) {
  spec last_applied = with_lines(model.last_applied, model.bytes, listed)

  require is_view_over(before, model.start, model.last_applied),
    model.bytes.size == model.start.size
  require holds_listed(picked, model, listed),
    has_recorded(before, after, picked, picked.groups.size * 64)

  claim is_overlay_of(after, model.start, last_applied)

  prove every group: Size {
    every page in 0..64 {
      every position in 0..64 {
        has_right_line(after, model.start, last_applied, group, page, position)
      }
    }
  } by {
    listed_line_is_taken(model.last_applied, model.bytes, listed, number_of(group, page, position))
    original_is_start(before.base, before.version, model.start, group)
    unfold has_right_line(before.changes, model.start, model.last_applied, group, page, position)
    unfold has_right_line(after, model.start, last_applied, group, page, position)
  }
}

proof fn picked_lines_are_applied(
  picked: Layer,
  model: Replica,
  listed: [Int],
  covered: [Int],
  before: [u8],
  after: [u8],
) {
  require holds_listed(picked, model, listed), has_advanced(before, after, picked, covered)
  require before.size <= 1 << 56,
    every number in listed { 0 <= number and number * 64 < before.size }
  require every number: Int {
    covered.has(number) == (listed.has(number) and model.is_covered(number))
  }

  claim model.is_applied_in(listed, before, after)

  prove every number: Int {
    line_in(after, number)
      == if listed.has(number) and model.is_covered(number) {
        model.line(number)
      } else {
        line_in(before, number)
      }
  } by {
    if number < 0 or number * 64 >= before.size {} else {
      prove number == number_of(number / 4096, number / 64 % 64, number % 64)
    }
  }
}
