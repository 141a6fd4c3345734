fn line_with(field: Size, value: u64) -> Line {
  var line = [u8(9); line_size]
  line.store_le64(field * field_size, value)
  line
}

// Earlier, the field is 0. Each value alters a different byte, so a mix of two would show.
test "a field goes to the side that changed it, and to the winner if they clash" {
  (target, source, is_clash, if_target_wins, if_source_wins) = each(
    (0, 0, false, 0, 0),
    (1, 0, false, 1, 1),
    (0, 1 << 56, false, 1 << 56, 1 << 56),
    (1, 1, false, 1, 1),
    (1, 1 << 56, true, 1, 1 << 56),
  )

  field = each(0..8)
  triple = Triple {
    target: line_with(field, u64(target)),
    source: line_with(field, u64(source)),
    earlier: line_with(field, 0),
  }

  for other in 0..8 {
    expect triple.clashes(other) == (is_clash and other == field)
  }

  expect triple.merged(source_wins: false) == line_with(field, u64(if_target_wins))
  expect triple.merged(source_wins: true) == line_with(field, u64(if_source_wins))
}

test "changes to neighboring bytes of two fields are both kept" {
  earlier = [u8(0); line_size]
  var target = copy earlier, source = copy earlier, both = copy earlier
  target[7] = 1
  source[8] = 2
  both[7..9].copy_from([1, 2])
  triple = Triple { target, source, earlier }
  expect not triple.clashes(each(0..8))
  expect triple.merged(each(false, true)) == both
}
