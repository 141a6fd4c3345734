// Makes a version in which each of these lines is filled with one byte.
fn Base.fill(edit self, numbers: [Int], byte: u8) {
  var changes = Layer.new(@bytes.size), wanted = copy no_lines
  for number in numbers { wanted[0] |= packed.bit(number) }
  changes.put_lines(0, wanted, (_, _) => [byte; 64])
  @advance(changes, numbers)
}

fn Base.first_bytes(self, version: Version) -> List<u8> {
  List.filled_by(3, number => @line(version, number)[0])
}

test "a held version stays as it was, whichever others are released" {
  var base = Base.new(List.filled(130, u8(0)))
  first = base.hold()
  base.fill([0], 1)
  second = base.hold()
  base.fill([0, 1], 2)
  base.fill([1, 2], 3)
  third = base.hold()
  base.fill([2], 4)

  released = each(first, second, third)
  base.release(released)
  expect released == first or base.first_bytes(first) == [0, 0, 0]
  expect released == second or base.first_bytes(second) == [1, 0, 0]
  expect released == third or base.first_bytes(third) == [2, 3, 3]
  expect base.first_bytes(base.newest) == [2, 3, 4]
}

test "a version is kept until its last user releases it" {
  var base = Base.new(List.filled(130, u8(0)))
  (ours, theirs) = (base.hold(), base.hold())
  base.fill([2], 1)
  base.release(theirs)
  expect base.first_bytes(ours) == [0, 0, 0]
  base.release(ours)
  expect base.past.is_empty()
}

test "a line is marked as recurring only once it goes back to bytes that are still held" {
  var base = Base.new(List.filled(130, u8(0)))
  for byte in 1..=3 {
    _ = base.hold()
    base.fill([0, 1, 2], u8(byte))
  }

  expect base.recurring(0)[0] == 0
  base.fill([1], each(0, 1, 2))
  expect base.recurring(0)[0] == 0b10
}
