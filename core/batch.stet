// Updates many numbers, with the same result as writing each in turn.
//
// Knowing all the offsets, it can put the lines that they touch on sheets first, and then alter the
// numbers where they lie. A page that might pass the density is left to ordinary writes, since
// whether it does depends on their order.
import ./base { lookahead }
import ./group { Group, min_sheet_pages }
import ./layer { Layer }
import ./packed { bit, positions }
import ./units {
  Bitmaps, bitmaps_by, differ, each_place, group_size, is_empty, line_number, line_size,
  lines_per_page, no_lines, padded, page_size, pages_per_group,
}
import ./view { View }
import ./writer { Writer }

// Marks on the lines of the groups from `first_group` on.
type Marks {
  first_group: Size,
  touched: List<Bitmaps>,

  // A new line that's altered once differs from the original, but these have to be compared with
  // it.
  doubtful: List<Bitmaps>,
}

// Each offset has to have a whole number at it.
pub simd fn update(
  writer: Writer,
  edit changes: Layer,
  offsets: [Int],
  change: fn(Int, u64) -> u64,
) {
  var marks = Marks { first_group: 0, touched: [], doubtful: [] }, start = 0
  while start < offsets.size {
    (end, first_group, last_group) = next_stretch(offsets, start)
    groups = last_group + 1 - first_group
    if end - start >= min_sheet_pages * groups
        and marks.mark(offsets[start..end], first_group, groups) {
      marks.widen_sheets(writer, edit changes)
      for i in start..end {
        if offsets.get(i + 192) is some(later) { writer.base.prefetch(later / line_size) }
        marks.update(writer, edit changes, offsets[i], value => change(i, value))
      }

      marks.drop_restored_lines(writer, edit changes)
    } else {
      for i in start..end {
        if offsets.get(i + lookahead) is some(later) { writer.base.prefetch(later / line_size) }
        value = read_number(writer, changes, offsets[i])
        writer.write(edit changes, offsets[i], change(i, value).le_bytes())
      }
    }

    start = end
  }
}

// Where the offsets that are handled together end, and the first and last groups that they're in.
// Offsets in order go a group at a time, so that their lines stay in the cache. Others go at once.
inline fn next_stretch(offsets: [Int], start: Size) -> (Size, Size, Size) {
  group: Size = offsets[start] / group_size
  low = group * group_size
  var end = start + 1
  while end < offsets.size and low <= offsets[end] < low + group_size { end += 1 }
  if end == offsets.size or offsets[end] > low { return (end, group, group) }
  var first = low, last = low
  for at in offsets[end..] { (first, last) = (min(first, at), max(last, at)) }
  (offsets.size, first / group_size, last / group_size)
}

// Marks the lines that the offsets touch. Returns false if a number lies across two lines.
inline fn Marks.mark(edit self, offsets: [Int], first_group: Size, groups: Size) -> Bool {
  @first_group = first_group
  @touched.clear()
  @touched.grow_to(groups, no_lines)
  @doubtful.clear()
  @doubtful.grow_to(groups, no_lines)
  for offset in offsets {
    at: Size = offset
    if at % line_size > line_size - 8 { return false }
    (index, page) = (at / group_size - first_group, at / page_size % pages_per_group)
    line = bit(at / line_size % lines_per_page)
    @doubtful[index][page] |= @touched[index][page] & line
    @touched[index][page] |= line
  }

  true
}

// Puts the touched lines on sheets, and takes the marks off any page that has to do without.
inline fn Marks.widen_sheets(edit self, writer: Writer, edit changes: Layer) {
  for index in 0..@touched.size {
    group = @first_group + index
    edit touched = @touched[index]
    held = changes.groups[group].bitmaps()
    var widened: u64 = 0
    changes.edit_group(group, (edit pages, edit account) => {
      widened = pages.widen_sheet(
        edit account,
        touched,
        writer.max_lines,
        (page, position) => padded(writer.base.newest_line(line_number(group, page, position))),
      )
    })

    for page in positions(~widened) { (touched[page], @doubtful[index][page]) = (0, 0) }
    for page in 0..pages_per_group { @doubtful[index][page] |= touched[page] & held[page] }
    if writer.version == writer.base.newest { continue }

    added = bitmaps_by(page => touched[page] & ~held[page])
    _ = writer.base.each_past_line(writer.version, group, added, (page, position, line) => {
      changes.edit_group(group, (edit pages, edit _) => { pages.sheet_line(page, position) = line })
    })
  }
}

inline fn Marks.update(
  edit self,
  writer: Writer,
  edit changes: Layer,
  at: Size,
  change: fn(u64) -> u64,
) {
  (index, page) = (at / group_size - @first_group, at / page_size % pages_per_group)
  if @touched[index][page] == 0 {
    value = read_number(writer, changes, at)
    writer.write_loose(edit changes, at, change(value).le_bytes())
    return
  }

  position = at / line_size % lines_per_page
  changes.edit_group(at / group_size, (edit pages, edit _) => {
    edit line = pages.sheet_line(page, position)
    before = line.load_le64(at % line_size)
    after = change(before)
    line.store_le64(at % line_size, after)
    if after == before { @doubtful[index][page] |= bit(position) }
  })
}

inline fn Marks.drop_restored_lines(self, writer: Writer, edit changes: Layer) {
  for index, doubtful in @doubtful {
    group = @first_group + index
    var restored = copy no_lines
    each_place(doubtful, (page, position) => {
      number = line_number(group, page, position)
      restored[page] |= u64(
        not differ(changes.groups[group].sheet_line(page, position), writer.original(number))
      ) << position
    })

    if not is_empty(restored) {
      changes.edit_group(
        group,
        (edit pages, edit account) => pages.narrow_sheet(edit account, restored),
      )
    }
  }
}

fn read_number(writer: Writer, changes: Layer, at: Size) -> u64 {
  View { base: writer.base, version: writer.version, changes }.read_u64(at)
}
