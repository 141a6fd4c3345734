import ./overlay { Density }
import ./packed { all_positions }
import ./units { line_size }
import ./usage { Usage }
import ./writer { Writer }

const two_groups = 128 * 4096

fn zeros() -> Base { Base.new(List.filled(two_groups, u8(0))) }

// Changes over a base of zeros, in which each of the numbered lines is filled with a byte.
fn changes_of(filled: [(Size, u8)], max_lines: Density = 48) -> Layer {
  var changes = Layer.new(two_groups)
  base = zeros()
  writer = Writer { base, version: base.newest, max_lines }
  for (number, byte) in filled {
    writer.write(edit changes, number * line_size, [byte; line_size])
  }

  changes
}

fn picked_from(changes: Layer, numbers: [Int]) -> Layer {
  base = zeros()
  pick(View { base, version: base.newest, changes }, numbers)
}

fn record_from(edit kept: Layer, changes: Layer, numbers: [Int]) {
  base = zeros()
  record(edit kept, picked_from(changes, numbers), base, base.newest)
}

test "just the numbered lines are picked, from the changes or else from the base" {
  changes = changes_of([(0, 1), (4095, 2), (4096, 3)], each(0, 48))
  picked = picked_from(changes, [1, 4095, 4096])
  for (number, byte) in [(1, 0), (4095, 2), (4096, 3)] {
    expect (try picked.line(number))[63] == byte
  }

  expect picked.line_count() == 3
}

test "recording adds, revises and drops the picked lines, and leaves the rest" {
  var kept = changes_of([(0, 1), (1, 1), (2, 1), (4096, 1)])
  record_from(edit kept, changes_of([(0, 2), (1, 2), (3, 2), (4, 2)]), [1, 2, 3, 4096])
  for (number, byte) in [(0, 1), (1, 2), (3, 2)] { expect (try kept.line(number))[63] == byte }
  expect kept.usage == Usage { overlay_pages: 1, overlay_lines: 3, index_bytes: 2 * 40 + 32 }
}

test "a full page that's recorded in keeps only its changed lines" {
  var kept = changes_of([(0, 1), (1, 1), (64, 1)], max_lines: 0)
  record_from(edit kept, changes_of([]), [1])
  expect kept.held(0, 0) == 1 and kept.held(0, 1) == all_positions
}
