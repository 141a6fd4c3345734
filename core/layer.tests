import sim
import ./packed

const two_groups = 128 * 4096

fn Layer.put(edit self, page: Size, position: packed.Position, byte: u8) {
  @edit_page(page, (edit lines) => lines.put(position, [byte; 64]))
}

test "a line is found by its number, on either side of a group's edge" {
  var layer = Layer.new(two_groups)
  layer.put(64, 0, 2)
  layer.put(63, 63, 1)
  expect (try layer.line(4095))[0] == 1 and (try layer.line(4096))[0] == 2
  expect layer.line(each(0, 4094, 4097, 8191)) is none
}

test "the account follows a page from nothing to an overlay to a full page" {
  var layer = Layer.new(two_groups)
  expect layer.usage == Usage { index_bytes: 64 }
  layer.put(70, 3, 1)
  layer.put(70, 9, 1)
  expect layer.usage == Usage { overlay_pages: 1, overlay_lines: 2, index_bytes: 96 }
  layer.edit_page(70, (edit lines) => { lines = Packed.of(packed.all_positions, _ => [u8(0); 64]) })
  expect layer.usage == Usage { full_pages: 1, index_bytes: 96 }
}

test "a page with no lines takes no memory" {
  var layer = Layer.new(two_groups)
  layer.edit_page(5, (edit _) => {})
  layer.put(70, 3, 1)
  layer.edit_page(70, (edit lines) => lines.remove(3))
  expect layer == Layer.new(two_groups)
}

test "the account agrees with the heap" (lines: List<(u8, packed.Position)>) {
  var layer = Layer.new(0)
  allocated = sim.bytes_allocated(() => {
    layer = Layer.new(two_groups)
    for (page, position) in lines { layer.put(page / 2, position, 1) }
  })

  expect layer.usage.bytes() == allocated
}
