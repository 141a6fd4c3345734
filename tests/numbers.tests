// Helpers for the tests that write and read a few numbers.
import line_overlays { Density, Scenario, Table }

pub fn zeros(max_overlay_lines: Density = 48) -> Table {
  Table.new(List.filled(8192, u8(0)), max_overlay_lines)
}

// Each pair is an offset and the number to write there.
pub fn write_all(edit table: Table, scenario: Scenario, numbers: [(Int, u64)]) {
  for (at, value) in numbers { table.write_u64(scenario, at, value) }
}

pub fn read_all(table: Table, scenario: Scenario, offsets: [Int]) -> List<u64> {
  offsets.map(at => table.read_u64(scenario, at))
}

pub fn in_base(table: Table, offsets: [Int]) -> List<u64> {
  offsets.map(at => table.base_bytes().load_le64(at))
}
