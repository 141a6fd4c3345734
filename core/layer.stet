// The overlays of a whole table, and an account of their memory.
import parallel
import ./group { Group, min_sheet_pages }
import ./overlay { Density, Overlay }
import ./packed { Position, all_positions, bit, is_set, positions, rank }
import ./prices
import ./units {
  Bitmaps, Line, bitmaps_by, copy_line, group_size, line_in, line_size, lines_per_page, number_of,
  page_size, patched, place_of,
}
import ./usage { Usage, count_change }

pub type Layer { pub readonly groups: List<Group>, pub readonly usage: Usage }

pub spec fn Layer.bitmap(self, group: Size, page: Position) -> u64 {
  if group < @groups.size { @groups[group].bitmap(page) } else { 0 }
}

pub spec fn Layer.stored(self, group: Size, page: Position, position: Position) -> Line? {
  claim (result is not none) == is_set(@bitmap(group, page), position)

  if group < @groups.size { @groups[group].stored(page, position) } else { none }
}

pub spec fn Layer.is_padded(self, table_size: Int) -> Bool {
  every group: Size {
    every page in 0..64 {
      every position in 0..64 {
        if @stored(group, page, position) is some(line) {
          units.is_padded(line, number_of(group, page, position), table_size)
        }
      }
    }
  }
}

// Whether a page has the same lines in both layers.
pub spec fn Layer.agrees_on(self, other: Layer, group: Size, page: Position) -> Bool {
  @bitmap(group, page) == other.bitmap(group, page) and every position in 0..64 {
    @stored(group, page, position) == other.stored(group, page, position)
  }
}

pub spec fn Layer.agrees(self, other: Layer) -> Bool {
  @groups.size == other.groups.size and every group: Size {
    every page in 0..64 { @agrees_on(other, group, page) }
  }
}

pub spec fn Layer.agrees_except(self, other: Layer, index: Size, changed: Position) -> Bool {
  @groups.size == other.groups.size and every group: Size {
    every page in 0..64 {
      (group == index and page == changed) or @agrees_on(other, group, page)
    }
  }
}

// Whether one line has become `line`, and nothing else has changed.
pub spec fn Layer.has_put(
  self,
  before: Layer,
  group: Size,
  page: Position,
  position: Position,
  line: Line,
) -> Bool {
  @agrees_except(before, group, page)
    and @bitmap(group, page) == (before.bitmap(group, page) | bit(position))
    and @stored(group, page, position) == line
    and every other in 0..64 {
      other == position or @stored(group, page, other) == before.stored(group, page, other)
    }
}

// An empty layer, for a table of so many bytes.
pub fn Layer.new(table_size: Size) -> Layer {
  claim result.groups.size == table_size.ceil_div(group_size)
  claim every group: Size {
    every page in 0..64 { result.bitmap(group, page) == 0 }
  }

  group_count = table_size.ceil_div(group_size)
  Layer {
    groups: List.filled_by(group_count, _ => Group.new()),
    usage: Usage { index_bytes: group_count * prices.group },
  }
}

pub fn Layer.line_count(self) -> Int { @usage.overlay_lines + @usage.full_pages * lines_per_page }

// The lines that a page holds.
pub inline fn Layer.held(self, group: Size, page: Position) -> u64 {
  claim result == @bitmap(group, page)

  @groups[group].page(page).0
}

// The same for each page of a group.
pub inline fn Layer.bitmaps(self, group: Size) -> Bitmaps {
  claim every page in 0..64 { result[page] == @bitmap(group, page) }

  @groups[group].bitmaps()
}

// Finds a line by its number in the whole table.
pub inline fn Layer.line(self, number: Size) -> [u8]? {
  spec held = @stored(number / 4096, number / 64 % 64, number % 64)

  claim if result is some(line) { held is some(it) and it == line } else { held is none }

  (index, page, position) = place_of(number)
  @groups[index].line(page, position)
}

// This is `line(number) is none`, in fewer instructions.
pub inline fn Layer.lacks(self, number: Size) -> Bool {
  claim result == (@stored(number / 4096, number / 64 % 64, number % 64) is none)

  (index, page, position) = place_of(number)
  @groups[index].lacks(page, position)
}

pub inline fn Layer.is_loose(self, group: Size, page: Position) -> Bool {
  @groups[group].is_loose(page)
}

// Copies those of a page's wanted lines that are here, and takes them out of `wanted`. `out` stands
// for the page's bytes from `offset` on.
pub inline fn Layer.read_lines(
  self,
  group: Size,
  page: Position,
  offset: Size,
  edit out: [u8],
  edit wanted: u64,
) {
  require offset + out.size <= page_size
  claim every position in 0..64 {
    is_set(wanted, position)
      == (is_set(old wanted, position) and @stored(group, page, position) is none)
  }

  claim every i in 0..out.size {
    spec position = (offset + i) / 64
    out[i]
      == if is_set(old wanted, position) and @stored(group, page, position) is some(line) {
        line[(offset + i) % 64]
      } else {
        (old out)[i]
      }
  }

  (held, lines) = @groups[group].page(page)
  found = held & wanted
  for position in positions(found) {
    invariant _rest.is_part_of(found)
    invariant every i in 0..out.size {
      spec other = (offset + i) / 64
      out[i]
        == if is_set(found, other)
            and not _rest.has(other)
            and @stored(group, page, other) is some(line) {
              line[(offset + i) % 64]
            } else {
              (old out)[i]
            }
    }

    copy_line(lines[rank(held, position)], position, offset, edit out)
  }

  wanted &= ~held
}

// Starts loading a group's index, if there is such a group.
pub inline fn Layer.prefetch(self, index: Size) {
  if index < @groups.size { @groups[index].prefetch() }
}

// Changes a group for each job, from the `first` on. `change` is given the group's index, and has
// to count what it does in the account, as Group's methods do.
pub inline fn Layer.edit_groups<Job: Owned>(
  edit self,
  first: Size,
  edit jobs: [Job],
  is_parallel: Bool,
  change: pure fn(Size, edit Group, edit Usage, edit Job),
) {
  edit groups = @groups[first..first + jobs.size]
  if not is_parallel {
    for i in 0..jobs.size { change(first + i, edit groups[i], edit @usage, edit jobs[i]) }
    return
  }

  before = copy @usage
  var accounts = List.filled(jobs.size, before)
  parallel.each_index(
    jobs.size,
    i => change(first + i, edit groups[i], edit accounts[i], edit jobs[i]),
  )
  for after in accounts { count_change(edit @usage, before, after) }
}

// Takes a page's overlay out, to be changed and given to `put_page`.
pub inline fn Layer.take_page(edit self, group: Size, page: Position) -> Overlay {
  claim result.bitmap == (old self).bitmap(group, page)
  claim every position in 0..64 {
    result.get(position) == (old self).stored(group, page, position)
  }

  claim @agrees_except(old self, group, page)
  claim group < @groups.size and not @groups[group].is_on_sheet(page)

  @groups[group].take_page(edit @usage, page)
}

// Puts back the overlay that `take_page` returned. The page is loose afterward.
pub inline fn Layer.put_page(edit self, group: Size, page: Position, take lines: Overlay) {
  proved require group < @groups.size and not @groups[group].is_on_sheet(page)
  claim @bitmap(group, page) == lines.bitmap
  claim every position in 0..64 { @stored(group, page, position) == lines.get(position) }
  claim @agrees_except(old self, group, page)

  @groups[group].put_page(edit @usage, page, lines)
}

// Puts a set of a group's lines in the layer, in place of any that it has.
pub fn Layer.put_lines(
  edit self,
  index: Size,
  wanted: Bitmaps,
  make: pure fn(Position, Position) -> Line,
) {
  claim @groups.size == old @groups.size
  claim every group: Size {
    every page in 0..64 {
      every position in 0..64 {
        @stored(group, page, position)
          == if group == index and is_set(wanted[page], position) {
            some(make(page, position))
          } else {
            (old self).stored(group, page, position)
          }
      }
    }
  }

  @groups[index].put_lines(edit @usage, wanted, make)
}

// Writes bytes in a line and returns true, if its page is full.
pub inline fn Layer.write_in_full_page(
  edit self,
  group: Size,
  page: Position,
  position: Position,
  offset: Size,
  bytes: [u8],
) -> Bool {
  claim if result {
    (old self).bitmap(group, page) == all_positions
      and (old self).stored(group, page, position) is some(line)
      and @has_put(old self, group, page, position, patched(line, offset, bytes))
  } else {
    @agrees(old self)
  }

  @groups[group].write_in_full_page(page, position, offset, bytes)
}

// Writes bytes in a line and returns true, if the line is on a sheet or can go at the end of one.
// It then starts as `original`, and its page is left with at most `max_lines`.
pub inline fn Layer.write_or_append(
  edit self,
  group: Size,
  page: Position,
  position: Position,
  offset: Size,
  bytes: [u8],
  original: [u8],
  max_lines: Density,
) -> Bool {
  require original.size <= line_size, offset + bytes.size <= line_size

  spec before = (old self).stored(group, page, position)

  claim if result {
    @has_put(
      old self,
      group,
      page,
      position,
      patched(before else line_in(original, 0), offset, bytes),
    )
      and @bitmap(group, page) != all_positions
      and (before is not none or @bitmap(group, page).count_ones() <= max_lines)
  } else {
    @agrees(old self)
  }

  if not @groups[group].has_sheet() and max_lines > 0 { @open_sheet_if_in_order(group) }
  prove @agrees(old self)
  @groups[group].write_or_append(edit @usage, page, position, offset, bytes, original, max_lines)
}

// Gives an untouched group a sheet, if the group before it has enough pages for one. Writes that go
// through the table in order will fill it, and are done with that group.
fn Layer.open_sheet_if_in_order(edit self, index: Size) {
  claim @agrees(old self)

  if index == 0 or @groups[index].pages() != 0 { return }
  if @groups[index - 1].pages().count_ones() < min_sheet_pages { return }
  @groups[index - 1].trim_sheet(edit @usage)
  @groups[index].open_sheet(edit @usage)
}

// Folds `other` into this layer, which takes each line that it doesn't have.
pub fn Layer.add_missing(edit self, take other: Layer) {
  proved require other.groups.size == @groups.size
  claim @groups.size == old @groups.size
  claim every group: Size {
    every page in 0..64 {
      every position in 0..64 {
        @stored(group, page, position)
          == ((old self).stored(group, page, position) else other.stored(group, page, position))
      }
    }
  }

  // Moving the smaller layer into the larger keeps a run of folds from taking quadratic time.
  is_swapped = other.unpadded_bytes() > @unpadded_bytes()
  if is_swapped { swap(edit self, edit other) }

  spec larger = self
  for index, source in other.groups {
    invariant every group: Size {
      every page in 0..64 {
        every position in 0..64 {
          spec ours = larger.stored(group, page, position)
          spec theirs = other.stored(group, page, position)
          @stored(group, page, position)
            == if group >= index {
              ours
            } else if is_swapped {
              theirs else ours
            } else {
              ours else theirs
            }
        }
      }
    }

    @take_lines(index, source, is_swapped)
  }
}

// A layer's size for choosing which way `add_missing` goes. That choice decides which pages stay on
// sheets, so it shows in the account. A sheet's padding isn't anything to move, and counting it
// could tip a close choice toward keeping a sheet, where the result then takes more memory.
fn Layer.unpadded_bytes(self) -> Int {
  @usage.bytes() - prices.sheet_padding * @groups.count(pages => pages.has_sheet())
}

// Takes a group's lines from another layer. If both have one, `is_preferred` says whose is kept.
fn Layer.take_lines(edit self, index: Size, source: Group, is_preferred: Bool) {
  claim @groups.size == old @groups.size
  claim every group: Size {
    every page in 0..64 {
      every position in 0..64 {
        spec ours = (old self).stored(group, page, position)
        spec theirs = source.stored(page, position)
        @stored(group, page, position)
          == if group != index {
            ours
          } else if is_preferred {
            theirs else ours
          } else {
            ours else theirs
          }
      }
    }
  }

  if source.pages() == 0 { return }
  (held, offered) = (@groups[index].bitmaps(), source.bitmaps())
  wanted = if is_preferred { offered } else { bitmaps_by(page => offered[page] & ~held[page]) }
  @put_lines(index, wanted, (page, position) => source.held_line(page, position))
}
