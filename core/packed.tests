import sim

type Step = put(Position, u8) | remove(Position)

test "a Packed agrees with a plain array of optional items" (steps: List<Step>) {
  var packed = Packed<u8>.new(), model = List<u8?>.filled(64, none)
  for step in steps {
    match step {
      :put(position, item) => {
        packed.put(position, item)
        model[position] = item
      }
      :remove(position) => {
        packed.remove(position)
        model[position] = none
      }
    }
  }

  for position in 0..64 { expect packed.get(position) == model[position] }
  expect packed.size() == model.count(item => item is not none)
}

test "each new item takes its own size from the heap, even after a removal" {
  var packed = Packed<[u8; 64]>.new()
  for position in reverse 0..64 {
    expect sim.bytes_allocated(() => packed.put(position, [u8(1); 64])) == 64
  }

  packed.remove(9)
  expect sim.bytes_allocated(() => packed.put(9, [u8(1); 64])) == 64
}

expect positions(0).list() == []
expect positions(0x8000_0000_0000_0005).list() == [0, 2, 63]

test "no spare capacity is left by making one whole, or by emptying it" (bitmap: u64) {
  var packed = Packed<[u8; 64]>.new()
  allocated = sim.bytes_allocated(() => { packed = Packed.of(bitmap, _ => [u8(1); 64]) })
  expect allocated == 64 * bitmap.count_ones()
  for position in 0..64 { packed.remove(position) }
  expect sim.bytes_allocated(() => packed.put(9, [u8(1); 64])) == 64
}

test "the probe for spare capacity finds it" {
  var lines = List.filled(3, [u8(1); 64])
  expect not has_spare_capacity(edit lines)
  lines.truncate(each(0, 2))
  expect has_spare_capacity(edit lines)
}
