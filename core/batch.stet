// Updates many numbers, with the same result as writing each in turn.
//
// Knowing all the offsets, it can put the lines that they touch on sheets first, and then alter the
// numbers where they lie. A page that might pass the density is left to ordinary writes, since
// whether it does depends on their order.
import masks
import ./base { lookahead }
import ./layer { Layer, min_sheet_pages }
import ./packed { bit, is_set, positions }
import ./units {
  differ, group_size, line_size, lines_per_page, no_lines, page_size, pages_per_group,
}
import ./view { View }
import ./writer { Writer }

// Marks on the lines of the pages from `first_page` on.
type Marks {
  first_page: Size,
  touched: List<u64>,

  // A new line that's altered once differs from the original, but these have to be compared with
  // it.
  doubtful: List<u64>,
}

// Each offset has to have a whole number at it.
pub simd fn update(
  writer: Writer,
  edit changes: Layer,
  offsets: [Int],
  change: fn(Int, u64) -> u64,
) {
  var marks = Marks { first_page: 0, touched: [], doubtful: [] }, start = 0
  while start < offsets.size {
    (end, first_group, last_group) = next_stretch(offsets, start)
    groups = last_group + 1 - first_group
    if end - start >= min_sheet_pages * groups
        and marks.mark(offsets[start..end], first_group, groups) {
      marks.widen_sheets(writer, edit changes)
      for i in start..end {
        if offsets.get(i + 192) is some(later) { writer.base.prefetch(later / line_size) }
        marks.update(writer, edit changes, offsets[i], value => change(i, value))
      }

      marks.drop_restored_lines(writer, edit changes)
    } else {
      for i in start..end {
        if offsets.get(i + lookahead) is some(later) { writer.base.prefetch(later / line_size) }
        value = read_number(writer, changes, offsets[i])
        writer.write(edit changes, offsets[i], change(i, value).le_bytes())
      }
    }

    start = end
  }
}

// Where the offsets that are handled together end, and the first and last groups that they're in.
// Offsets in order go a group at a time, so that their lines stay in the cache. Others go at once.
inline fn next_stretch(offsets: [Int], start: Size) -> (Size, Size, Size) {
  group: Size = offsets[start] / group_size
  low = group * group_size
  var end = start + 1
  while end < offsets.size and low <= offsets[end] < low + group_size { end += 1 }
  if end == offsets.size or offsets[end] > low { return (end, group, group) }
  var first = low, last = low
  for at in offsets[end..] { (first, last) = (min(first, at), max(last, at)) }
  (offsets.size, first / group_size, last / group_size)
}

// Marks the lines that the offsets touch. Returns false if a number lies across two lines.
inline fn Marks.mark(edit self, offsets: [Int], first_group: Size, groups: Size) -> Bool {
  @first_page = first_group * pages_per_group
  @touched.clear()
  @touched.grow_to(groups * pages_per_group, 0)
  @doubtful.clear()
  @doubtful.grow_to(groups * pages_per_group, 0)
  for offset in offsets {
    at: Size = offset
    if at % line_size > line_size - 8 { return false }
    page = at / page_size - @first_page
    line = bit(at / line_size % lines_per_page)
    @doubtful[page] |= @touched[page] & line
    @touched[page] |= line
  }

  true
}

// Puts the touched lines on sheets, and takes the marks off any page that has to do without.
inline fn Marks.widen_sheets(edit self, writer: Writer, edit changes: Layer) {
  for start in 0..@touched.size by pages_per_group {
    group = (@first_page + start) / pages_per_group
    edit touched = @touched[start..start + pages_per_group]
    edit doubtful = @doubtful[start..start + pages_per_group]
    for page in positions(changes.page_bitmap(group)) {
      doubtful[page] |= touched[page] & changes.line_bitmap(group * pages_per_group + page)
    }

    widened =
      changes.widen_sheet(group, touched, writer.max_lines, number => writer.original(number))
    for page in positions(~widened) { (touched[page], doubtful[page]) = (0, 0) }
  }
}

inline fn Marks.update(
  edit self,
  writer: Writer,
  edit changes: Layer,
  at: Size,
  change: fn(u64) -> u64,
) {
  page = at / page_size - @first_page
  if @touched[page] == 0 {
    value = read_number(writer, changes, at)
    writer.write_loose(edit changes, at, change(value).le_bytes())
    return
  }

  edit line = changes.sheet_line(at / line_size)
  before = line.load_le64(at % line_size)
  after = change(before)
  line.store_le64(at % line_size, after)
  if after == before { @doubtful[page] |= bit(at / line_size % lines_per_page) }
}

inline fn Marks.drop_restored_lines(self, writer: Writer, edit changes: Layer) {
  for start in 0..@doubtful.size by pages_per_group {
    doubtful = @doubtful[start..start + pages_per_group]
    var restored = no_lines, is_any_restored = false
    for page in positions(masks.bitmask_x64(page => doubtful[page] != 0)) {
      for position in positions(doubtful[page]) {
        number = (@first_page + start + page) * lines_per_page + position
        if differ(changes.sheet_line(number), writer.original(number)) { continue }
        restored[page] |= bit(position)
        is_any_restored = true
      }
    }

    if is_any_restored {
      changes.narrow_sheet((@first_page + start) / pages_per_group, restored)
    }
  }
}

fn read_number(writer: Writer, changes: Layer, at: Size) -> u64 {
  View { base: writer.base, version: writer.version, changes }.read_u64(at)
}
