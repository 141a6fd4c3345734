import line_overlays { Table }

// R marks a missing number with this NaN, and tells it from others by its bits.
const missing: u64 = 0x7ff0_0000_0000_07a2

test "a missing number that a cap leaves alone is still missing after the apply" {
  var table =
    Table.new(concat([missing.le_bytes(), List.filled(56, u8(0)), F64(250).bits().le_bytes()]))
  capped = table.start()
  table.update_f64s(capped, [0, 64], (_, value) => if value > 100.0 { 100.0 } else { value })
  expect table.changed_lines(capped) == [1]
  table.apply(capped)
  expect table.base_bytes().load_le64(0) == missing
}
