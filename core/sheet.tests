import sim

fn marked(page: Position, position: Position) -> Line {
  var line = [u8(page); 64]
  line[63] = u8(position)
  line
}

test "a sheet has just the lines that it was made with" (lines: List<(Position, Position)>) {
  var bitmaps = [u64(0); pages_per_group]
  for (page, position) in lines { bitmaps[page] |= bit(position) }
  sheet = Sheet.of(bitmaps, marked)
  expect sheet.size == Set.of(lines).size
  for (page, position) in lines { expect sheet.line(page, position) == marked(page, position) }
  for page in 0..pages_per_group {
    expect is_set(sheet.pages, page) == lines.any(line => line.0 == page)
    expect sheet.overlay(page) == Packed.of(bitmaps[page], position => marked(page, position))
  }
}

test "a sheet may hold every line of its group, and has no spare capacity" {
  var sheet = Sheet.of(units.no_lines, marked)
  allocated =
    sim.bytes_allocated(() => { sheet = Sheet.of([u64.max_value(); pages_per_group], marked) })
  expect allocated == 64 * 4096 and sheet.line(63, 63) == marked(63, 63)
}

test "appending lines page by page makes the same sheet" (lines: List<(Position, Position)>) {
  var bitmaps = units.no_lines, sheet = Sheet.new()
  for (page, position) in lines.sorted_by(line => line.0) {
    if sheet.room() == 0 { _ = sheet.grow() }
    if not sheet.has(page, position) { _ = sheet.append(page, position, marked(page, position)) }
    bitmaps[page] |= bit(position)
  }

  whole = Sheet.of(bitmaps, marked)
  for page in 0..pages_per_group { expect sheet.overlay(page) == whole.overlay(page) }
  sheet.trim()
  expect sheet.pages == whole.pages and sheet.lines == whole.lines
}
