// The bytes that all scenarios share.
import ./units { line_size }

pub type Base { pub readonly bytes: List<u8> }

pub fn Base.new(take bytes: List<u8>) -> Base { Base { bytes } }

// A line is cut short where the table ends, and any after that is empty.
pub fn Base.line(self, number: Size) -> [u8] {
  @bytes[min(number * line_size, @bytes.size)..].first_items(line_size)
}
