// The overlays of a whole table, and an account of their memory.
import parallel
import ./group { Group, min_sheet_pages }
import ./overlay { Density }
import ./packed { Position, bit }
import ./units {
  Bitmaps, Line, bitmaps_by, group_size, line_size, lines_per_page, pages_per_group, place_of,
}
import ./usage { Usage, count_change }

// The size of a Group, without what it points to. layer.tests checks it against the heap.
const group_header_size = 48

pub type Layer { pub readonly groups: List<Group>, pub readonly usage: Usage }

// An empty layer, for a table of so many bytes.
pub fn Layer.new(table_size: Size) -> Layer {
  group_count = table_size.ceil_div(group_size)
  Layer {
    groups: List.filled_by(group_count, _ => Group.new()),
    usage: Usage { index_bytes: group_count * group_header_size },
  }
}

pub fn Layer.line_count(self) -> Int { @usage.overlay_lines + @usage.full_pages * lines_per_page }

// A page's bitmap, and its packed list of lines.
pub inline fn Layer.page(self, page: Size) -> (u64, [Line]) {
  @groups[page / pages_per_group].page(page % pages_per_group)
}

// Finds a line by its number in the whole table.
pub inline fn Layer.line(self, number: Size) -> [u8]? {
  (index, page, position) = place_of(number)
  @groups[index].line(page, position)
}

// This is `line(number) is none`, in fewer instructions.
pub inline fn Layer.lacks(self, number: Size) -> Bool {
  (index, page, position) = place_of(number)
  @groups[index].lacks(page, position)
}

pub inline fn Layer.is_loose(self, page: Size) -> Bool {
  @groups[page / pages_per_group].is_loose(page % pages_per_group)
}

// Starts loading a group's index, if there is such a group.
pub inline fn Layer.prefetch(self, index: Size) {
  if index < @groups.size { @groups[index].prefetch() }
}

// Changes a group for each job, from the `first` on. `change` is given the group's index, and has
// to count what it does in the account, as Group's methods do.
pub inline fn Layer.edit_groups<Job: Owned>(
  edit self,
  first: Size,
  edit jobs: [Job],
  is_parallel: Bool,
  change: pure fn(Size, edit Group, edit Usage, edit Job),
) {
  edit groups = @groups[first..first + jobs.size]
  if not is_parallel {
    for i in 0..jobs.size { change(first + i, edit groups[i], edit @usage, edit jobs[i]) }
    return
  }

  before = copy @usage
  var accounts = List.filled(jobs.size, before)
  parallel.each_index(
    jobs.size,
    i => change(first + i, edit groups[i], edit accounts[i], edit jobs[i]),
  )
  for after in accounts { count_change(edit @usage, before, after) }
}

// Does `overlay.write` to a page, which is loose afterward.
pub fn Layer.write_loose(
  edit self,
  page: Size,
  offset: Size,
  bytes: [u8],
  max_lines: Density,
  under: ProofOnly<List<Line>>,
  original: pure fn(Position) -> Line,
) {
  edit pages = @groups[page / pages_per_group]
  var lines = pages.take_page(edit @usage, page % pages_per_group)
  overlay.write(edit lines, offset, bytes, max_lines, under, original)
  pages.put_page(edit @usage, page % pages_per_group, lines)
}

// Puts a set of a group's lines in the layer, in place of any that it has.
pub fn Layer.put_lines(
  edit self,
  index: Size,
  wanted: Bitmaps,
  make: pure fn(Position, Position) -> Line,
) {
  @groups[index].put_lines(edit @usage, wanted, make)
}

// Writes bytes in a line and returns true, if its page is full.
pub inline fn Layer.write_in_full_page(edit self, at: Size, bytes: [u8]) -> Bool {
  (index, page, position) = place_of(at / line_size)
  @groups[index].write_in_full_page(page, position, at % line_size, bytes)
}

// Writes bytes in a line and returns true, if the line is on a sheet or can go at the end of one.
// It then starts as `original`, and its page is left with at most `max_lines`.
pub inline fn Layer.write_on_sheet(
  edit self,
  at: Size,
  bytes: [u8],
  original: [u8],
  max_lines: Density,
) -> Bool {
  (index, page, position) = place_of(at / line_size)
  if not @groups[index].has_sheet() and max_lines > 0 { @open_sheet_if_in_order(index) }
  @groups[index].write_or_append(
    edit @usage,
    page,
    position,
    at % line_size,
    bytes,
    original,
    max_lines,
  )
}

// Gives an untouched group a sheet, if the group before it has enough pages for one. Writes that go
// through the table in order will fill it, and are done with that group.
fn Layer.open_sheet_if_in_order(edit self, index: Size) {
  if index == 0 or @groups[index].pages() != 0 { return }
  if @groups[index - 1].pages().count_ones() < min_sheet_pages { return }
  @groups[index - 1].trim_sheet(edit @usage)
  @groups[index].open_sheet(edit @usage)
}

// Takes each line of `other` that this layer doesn't have.
pub fn Layer.add_missing(edit self, take other: Layer) {
  // Moving the smaller layer into the larger keeps a run of merges from taking quadratic time.
  is_swapped = other.usage.bytes() > @usage.bytes()
  if is_swapped { swap(edit self, edit other) }

  for index, source in other.groups {
    if source.pages() == 0 { continue }
    (ours, theirs) = (@groups[index].bitmaps(), source.bitmaps())
    wanted = if is_swapped { theirs } else { bitmaps_by(page => theirs[page] & ~ours[page]) }
    @put_lines(index, wanted, (page, position) => source.held_line(page, position))
  }
}
