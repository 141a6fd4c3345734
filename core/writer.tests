import ./units { add_line, no_lines }

const two_groups = 128 * 4096

// Fills each of the numbered lines with a byte, over a base of zeros.
fn fill_lines(edit changes: Layer, max_lines: Density, filled: [(Size, u8)]) {
  var lines = Layer.new(two_groups)
  for (number, byte) in filled {
    (group, page, position) = place_of(number)
    var wanted = copy no_lines
    add_line(edit wanted, page, position)
    lines.put_lines(group, wanted, (_, _) => [byte; line_size])
  }

  base = Base.new(List.filled(two_groups, u8(0)))
  writer = Writer { base, version: base.newest, max_lines }
  writer.write_lines(edit changes, lines, proof_only([]))
}

test "scattered lines reach their own pages, beside those that were there" {
  var changes = Layer.new(two_groups)
  fill_lines(edit changes, 48, [(1, 1), (4095, 2)])
  fill_lines(edit changes, 48, [(3, 3), (4095, 4), (4096, 5), (8191, 0)])
  for (number, byte) in [(1, 1), (3, 3), (4095, 4), (4096, 5)] {
    expect (try changes.line(number))[63] == byte
  }

  expect changes.usage.overlay_lines == 4 and changes.usage.overlay_pages == 3
}

test "the density is judged once, with the restored lines left out" {
  var changes = Layer.new(two_groups)
  fill_lines(edit changes, 1, [(5, 1)])
  fill_lines(edit changes, 1, [(0, 1), (5, 0)])
  expect changes.held(0, 0) == 1
  fill_lines(edit changes, 1, [(5, 1)])
  expect changes.held(0, 0) == all_positions and (try changes.line(0))[0] == 1
}

test "a page whose lines are all restored is dropped, unless it's full" {
  (max_lines, held) = each((1, u64(0)), (0, all_positions))
  var changes = Layer.new(two_groups)
  fill_lines(edit changes, max_lines, [(5, 1)])
  fill_lines(edit changes, max_lines, [(5, 0)])
  expect changes.held(0, 0) == held
  expect changes.line(5) is none or (try changes.line(5))[0] == 0
}
