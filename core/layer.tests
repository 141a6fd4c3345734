import sim
import ./packed { Packed }
import ./units { line_number, no_lines }

const two_groups = 128 * 4096

fn Layer.edit_page(edit self, page: Size, change: fn(edit Overlay)) {
  var lines = @take_page(page / 64, page % 64)
  change(edit lines)
  @put_page(page / 64, page % 64, lines)
}

fn Layer.put(edit self, page: Size, position: packed.Position, byte: u8) {
  @edit_page(page, (edit lines) => lines.put(position, [byte; 64]))
}

test "a line is found by its number, on either side of a group's edge" {
  var layer = Layer.new(two_groups)
  layer.put(64, 0, 2)
  layer.put(63, 63, 1)
  expect (try layer.line(4095))[0] == 1 and (try layer.line(4096))[0] == 2
  expect layer.line(each(0, 4094, 4097, 8191)) is none
}

test "the account follows a page from nothing to an overlay to a full page" {
  var layer = Layer.new(two_groups)
  expect layer.usage == Usage { index_bytes: 80 }
  layer.put(70, 3, 1)
  layer.put(70, 9, 1)
  expect layer.usage == Usage { overlay_pages: 1, overlay_lines: 2, index_bytes: 112 }
  layer.edit_page(70, (edit lines) => { lines = Packed.of(packed.all_positions, _ => [u8(0); 64]) })
  expect layer.usage == Usage { full_pages: 1, index_bytes: 112 }
}

test "a page with no lines takes no memory" {
  var layer = Layer.new(two_groups)
  layer.edit_page(5, (edit _) => {})
  layer.put(70, 3, 1)
  layer.edit_page(70, (edit lines) => lines.remove(3))
  expect layer == Layer.new(two_groups)
}

test "the account agrees with the heap" (lines: List<(u8, packed.Position)>) {
  var layer = Layer.new(0)
  allocated = sim.bytes_allocated(() => {
    layer = Layer.new(two_groups)
    for (page, position) in lines { layer.put(page / 2, position, 1) }
  })

  expect layer.usage.bytes() + development_excess(layer) == allocated
}

// Asks for the same lines on the first few pages of the second group, each filled with its page.
fn Layer.widen(edit self, pages: Int, bitmap: u64) -> u64 {
  var wanted = no_lines
  wanted[..pages].fill(bitmap)
  @groups[1].widen_sheet(edit @usage, wanted, 4, (page, _) => [u8(64 + page); 64])
}

test "a sheet is made for enough pages, and takes from the heap what the account says" {
  var layer = Layer.new(two_groups), widened: u64 = 0
  expect layer.widen(15, 0b101) == 0 and layer == Layer.new(two_groups)
  allocated = sim.bytes_allocated(() => { widened = layer.widen(16, 0b101) })
  expect widened == 0xffff and allocated == 704 + prices.development_sheet_excess + 32 * 64
  expect layer.usage == Usage { overlay_pages: 16, overlay_lines: 32, index_bytes: 80 + 704 }
  expect (try layer.line(79 * 64 + 2))[0] == 79 and layer.line(79 * 64 + 1) is none
}

test "a sheet takes no page that's loose or would pass the density" {
  var layer = Layer.new(two_groups)
  layer.put(64, 9, 1)
  expect layer.widen(20, 0b11111) == 0
  expect layer.widen(20, 0b1111) == 0xffffe
  expect layer.widen(30, 0b10000) == 0 and layer.usage.overlay_lines == 1 + 19 * 4
}

test "pages leave a sheet one at a time at first, and then all together" {
  var layer = Layer.new(two_groups)
  _ = layer.widen(20, 0b1)
  for count in 1..=5 {
    layer.put(64 + count, 1, 0)
    expect layer.usage.index_bytes == 80 + if count < 5 { 704 + 32 * count } else { 32 * 20 }
    expect layer.usage.overlay_pages == 20 and layer.usage.overlay_lines == 20 + count
    for page in 64..84 { expect (try layer.line(page * 64))[0] == page }
  }
}

// Writes a byte at the start of a line of zeros, at a density of 2.
fn Layer.mark(edit self, page: Size, position: packed.Position) -> Bool {
  @write_or_append(page / 64, page % 64, position, 0, [1], units.blank_line, 2)
}

test "a write opens a sheet only after a group that's well filled" {
  var layer = Layer.new(two_groups)
  for page in 0..16 {
    expect not layer.mark(page, 0) and not layer.mark(64, 0)
    layer.put(page, 0, 1)
  }

  expect layer.mark(64, 0)
}

test "a sheet takes new lines only at its end, and only up to the density" {
  var layer = Layer.new(two_groups)
  _ = layer.widen(20, 0b10)
  layer.put(90, 0, 1)
  expect layer.mark(70, 1) and not layer.mark(70, 0) and not layer.mark(90, 1)
  expect layer.mark(83, 0) and not layer.mark(83, 2) and layer.mark(127, 63)
  expect layer.usage.overlay_pages == 22 and layer.usage.overlay_lines == 23
  expect (try layer.line(83 * 64))[..2] == [1, 0] and (try layer.line(83 * 64 + 1))[..2] == [83, 83]
}

test "a sheet's room is counted, and is given up when writes move on to the next group" {
  var layer = Layer.new(3 * group_size)
  _ = layer.widen(20, 0b1)
  for page in [84, 128] {
    expect layer.mark(page, 0)
    expect layer.usage.index_bytes == 3 * 40 + page / 64 * 704 + 15 * 64
  }
}

test "folding in another layer keeps a layer's own lines, whichever is larger and however they're held" {
  var ours = Layer.new(two_groups), theirs = Layer.new(two_groups), wanted = copy no_lines
  (our_pages, their_pages) = (each(2, 20, 60), each(3, 30))
  wanted[..our_pages].fill(0b011)
  ours.put_lines(1, wanted, (_, _) => [u8(1); 64])
  wanted = no_lines
  wanted[..their_pages].fill(0b110)
  theirs.put_lines(1, wanted, (_, _) => [u8(2); 64])

  ours.add_missing(theirs)
  for page in 0..64 {
    for position in 0..4 {
      expected = if page < our_pages and position < 2 {
        1
      } else if page < their_pages and 1 <= position <= 2 {
        2
      } else {
        0
      }

      expect (ours.line(line_number(1, page, position))?.first() else 0) == expected
    }
  }
}

// These two take the same memory but for the padding. Moving the loose pages would keep the sheet,
// and so take more.
test "a sheet's padding doesn't decide which way two layers are folded" {
  var ours = Layer.new(3 * group_size), theirs = Layer.new(3 * group_size), wanted = copy no_lines
  wanted[..16].fill(0b11)
  ours.put_lines(0, wanted, (_, _) => [u8(1); 64])
  for page in [0] + List.filled_by(27, i => 64 + i) { theirs.put(page, 2, 2) }
  theirs.put(64, 3, 2)
  expect ours.usage.bytes() == theirs.usage.bytes()

  ours.add_missing(theirs)
  expect ours.usage == Usage { overlay_pages: 43, overlay_lines: 61, index_bytes: 3 * 40 + 43 * 32 }
}
