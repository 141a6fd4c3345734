// Each byte of the original page holds its line's position.
fn numbered(position: Position) -> Line { [u8(position); line_size] }

fn write_numbered(edit overlay: Overlay, offset: Size, bytes: [u8], max_lines: Density) {
  write(
    edit overlay,
    offset,
    bytes,
    max_lines,
    proof_only(range_list(0, 64).map(numbered)),
    numbered,
  )
}

test "at every density, the line that passes it makes a full page" {
  max_lines = each(0..64)
  var overlay = Overlay.new()
  for count in 1..=64 {
    write_numbered(edit overlay, count * 37 % 64 * 64 + 5, [200], max_lines)
    expect overlay.size() == if count > max_lines { 64 } else { count }
  }
}

test "a full page keeps the changed lines, and copies the others" {
  var overlay = Overlay.new()
  write_numbered(edit overlay, 127, [200, 201], 1)
  for at in 0..4096 {
    expected = if at == 127 { 200 } else if at == 128 { 201 } else { at / 64 }
    expect (try overlay.get(at / 64))[at % 64] == expected
  }
}

test "writing what's already there records nothing" {
  var overlay = Overlay.new()
  write_numbered(edit overlay, 127, [1, 2], 0)
  expect overlay.size() == 0
}

test "a restored line leaves an overlay, but a full page stays full" {
  (max_lines, size_after) = each((1, 0), (0, 64))
  var overlay = Overlay.new()
  write_numbered(edit overlay, 64, [200], max_lines)
  write_numbered(edit overlay, 64, [1], max_lines)
  expect overlay.size() == size_after
}

test "a write that adds one line and restores the next doesn't pass the density" {
  max_lines = each(1, 63)
  var overlay = Overlay.new()
  for position in 1..=max_lines {
    write_numbered(edit overlay, position * 64, [200], max_lines)
  }

  write_numbered(edit overlay, 63, [200, 1], max_lines)
  expect overlay.size() == max_lines and overlay.has(0) and not overlay.has(1)
}
