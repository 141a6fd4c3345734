import line_overlays { Scenario, Table }

// R marks a missing number with this NaN, and tells it from others by its bits.
const missing: u64 = 0x7ff0_0000_0000_07a2

test "a missing number that a cap leaves alone is still missing after the apply" {
  var table =
    Table.new(concat([missing.le_bytes(), List.filled(56, u8(0)), F64(250).bits().le_bytes()]))
  capped = table.start()
  table.update_f64s(capped, [0, 64], (_, value) => if value > 100.0 { 100.0 } else { value })
  expect table.changed_lines(capped) == [1]
  table.apply(capped)
  expect table.base_bytes().load_le64(0) == missing
}

// Any 64 bits, with zeros, subnormals, infinities and NaNs as likely as ordinary numbers.
type Pattern { bits: u64, exponent: Exponent, has_fraction: Bool }
type Exponent = lowest | drawn | highest

fn Pattern.number(self) -> u64 {
  exponent_bits = F64.infinity().bits()
  bits = if @has_fraction { @bits } else { @bits & 0xfff0_0000_0000_0000 }
  match @exponent {
    :lowest => bits & ~exponent_bits
    :drawn => bits
    :highest => bits | exponent_bits
  }
}

// From 16 pages on, a batch works on a sheet.
fn some_offsets() -> List<Int> { List.filled_by(each(1, 16), page => page * 4096) }

fn table_with(number: u64, offsets: [Int]) -> Table {
  var bytes = List.filled(offsets.size * 4096, u8(0))
  for at in offsets { bytes.store_le64(at, number) }
  Table.new(bytes)
}

fn update_either_way(
  edit table: Table,
  scenario: Scenario,
  offsets: [Int],
  change: fn(F64) -> F64,
) {
  if each(false, true) {
    table.update_f64s(scenario, offsets, (_, value) => change(value))
  } else {
    for at in offsets {
      table.write_f64(scenario, at, change(table.read_f64(scenario, at)))
    }
  }
}

test "a float that's written back as it was read changes nothing" (present: Pattern) {
  offsets = some_offsets()
  var table = table_with(present.number(), offsets)
  scenario = table.start()
  update_either_way(edit table, scenario, offsets, value => value)
  expect table.changed_lines(scenario) == []
}

test "a float reads as it was written, whatever it replaced" (present: Pattern, next: Pattern) {
  (before, after) = (F64.from_bits(present.number()), F64.from_bits(next.number()))
  offsets = some_offsets()
  var table = table_with(present.number(), offsets)
  scenario = table.start()
  update_either_way(edit table, scenario, offsets, value => {
    expect value.bits() == before.bits()
    after
  })

  for at in offsets { expect table.read_f64(scenario, at).bits() == after.bits() }
}
