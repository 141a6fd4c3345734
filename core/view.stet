// What a scenario sees: its changes over one version of the base.
part proofs/view

import ./base { Base, Version, newest_is_bytes }
import ./layer { Layer }
import ./packed { Position, all_positions, counts_positions }
import ./units {
  Line, bitmaps_by, differ, group_size, line_in, line_size, lines_touched, number_at, padded,
  page_size, pieces, place_of,
}

pub data View { base: read Base, version: Version, changes: read Layer }

// A line of the base that it started from.
pub spec fn View.original(self, group: Size, page: Position, position: Position) -> Line {
  @base.line_at(@version, group, page, position)
}

pub spec fn View.seen(self, group: Size, page: Position, position: Position) -> Line {
  @changes.stored(group, page, position) else @original(group, page, position)
}

pub spec fn View.byte(self, at: Size) -> u8 {
  @seen(at / group_size, at / page_size % 64, at / line_size % 64)[at % line_size]
}

pub spec fn View.is_full(self, group: Size, page: Position) -> Bool {
  @changes.bitmap(group, page) == all_positions
}

// Whether a page is full, or else holds only lines that differ from their originals.
pub spec fn View.is_minimal(self, group: Size, page: Position) -> Bool {
  @is_full(group, page) or every position in 0..64 {
    if @changes.stored(group, page, position) is some(line) {
      line != @original(group, page, position)
    }
  }
}

// How many of a page's lines differ from their originals.
pub spec fn View.changed_count(self, group: Size, page: Position) -> Int {
  opaque

  range_list(0, 64).count(
    position => 0 <= position < 64
      and @seen(group, page, position) != @original(group, page, position)
  )
}

// Past the table's end, a line's bytes are either missing or zero.
pub inline fn View.line(self, number: Size) -> [u8] {
  claim result.size <= line_size
    and line_in(result, 0) == @seen(number / 4096, number / 64 % 64, number % 64)

  @changes.line(number) else @base.line(@version, number)
}

// The same as a whole line, by its place in a group of the table.
pub inline fn View.whole_line(self, group: Size, page: Position, position: Position) -> Line {
  require group * group_size < @base.bytes.size, group < @changes.groups.size
  claim never panics
  claim terminates
  claim result == @seen(group, page, position)

  @base.line_through(@changes.groups[group], @version, group, page, position)
}

// Random reads wait for memory, and the fewer instructions each takes, the more can wait at once.
pub inline fn View.read_u64(self, at: Size) -> u64 {
  proved require at + 8 <= @base.bytes.size
  claim every i in 0..8 { result.le_bytes()[i] == @byte(at + i) }

  (number, offset) = (at / line_size, at % line_size)
  if offset <= line_size - 8 {
    if @changes.lacks(number) and @base.is_current(@version, number) {
      return number_at(@base.bytes, at)
    }

    return number_at(@line(number), offset)
  }

  var bytes = [u8(0); 8]
  @read_into(at, edit bytes)
  number_at(bytes, 0)
}

pub simd fn View.read_into(self, at: Size, edit out: [u8]) {
  require at + out.size <= @base.bytes.size
  claim every i in 0..out.size { out[i] == @byte(at + i) }

  for piece in pieces(at, out.size, page_size) {
    invariant every i in 0.._rest.done { out[i] == @byte(at + i) }

    @read_in_page(at + piece.start, edit out[piece.start..piece.end()])
  }
}

// Copies from the newest base in one go, and then replaces the lines that the layers have.
inline fn View.read_in_page(self, at: Size, edit out: [u8]) {
  require at + out.size <= @base.bytes.size, at % page_size + out.size <= page_size
  claim every i in 0..out.size { out[i] == @byte(at + i) }

  (group, page, _) = place_of(at / line_size)
  offset = at % page_size
  if @changes.held(group, page) != all_positions { @base.read_newest(at, edit out) }

  var wanted = lines_touched(offset, out.size)

  @changes.read_lines(group, page, offset, edit out, edit wanted)
  @base.read_replaced(@version, group, page, offset, edit out, wanted)
}

// Whether this view has a line that differs from its original, or from the one that `last` has.
pub inline fn View.is_covered(self, last: View, number: Size) -> Bool {
  spec group = number / 4096
  spec page = number / 64 % 64
  spec position = number % 64
  spec now = @seen(group, page, position)

  claim result
    == (now != @original(group, page, position) or now != last.seen(group, page, position))

  line = padded(@line(number))
  differ(line, padded(@base.line(@version, number))) or differ(line, padded(last.line(number)))
}

// Whether the newest base has a line that neither this view nor `last` has.
pub inline fn View.conflicts_at(self, last: View, number: Size) -> Bool {
  spec group = number / 4096
  spec page = number / 64 % 64
  spec position = number % 64
  spec now = line_in(@base.bytes, number)

  proved require identical(last.base, @base)
  claim result == (now != last.seen(group, page, position) and now != @seen(group, page, position))

  proof newest_is_bytes(@base, group, page, position)
  if @base.is_current(last.version, number) and last.changes.lacks(number) { return false }
  newest = padded(@base.line(@base.newest, number))
  differ(newest, padded(last.line(number))) and differ(newest, padded(@line(number)))
}

// The lines that `earlier` holds and this view's changes no longer do, as the view now sees them.
pub fn View.restored_lines(self, earlier: Layer) -> Layer {
  proved require earlier.groups.size == @base.bytes.size.ceil_div(group_size)
  claim result.groups.size == earlier.groups.size
  claim every group: Size {
    every page in 0..64 {
      every position in 0..64 {
        result.stored(group, page, position) == @restored(earlier, group, page, position)
      }
    }
  }

  var restored = Layer.new(@base.bytes.size)
  for index in 0..earlier.groups.size {
    invariant restored.groups.size == earlier.groups.size
    invariant every group: Size {
      every page in 0..64 {
        every position in 0..64 {
          restored.stored(group, page, position)
            == if group < index { @restored(earlier, group, page, position) } else { none }
        }
      }
    }

    if earlier.groups[index].pages() == 0 { continue }
    (was, now) = (earlier.bitmaps(index), @changes.bitmaps(index))
    restored.put_lines(index, bitmaps_by(page => was[page] & ~now[page]), (page, position) => {
      @base.whole_line(@version, index, page, position)
    })
  }

  restored
}

pub spec fn View.restored(
  self,
  earlier: Layer,
  group: Size,
  page: Position,
  position: Position,
) -> Line? {
  if earlier.stored(group, page, position) is not none
      and @changes.stored(group, page, position) is none {
    @original(group, page, position)
  } else {
    none
  }
}
