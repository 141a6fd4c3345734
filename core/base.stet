// The bytes that all scenarios share, and the earlier versions of them that are still in use.
//
// A scenario may change nearly every page, so keeping old pages would copy the table at each apply.
// An earlier version keeps just the lines that were replaced between it and the next version that's
// in use, and reads the others from that one.
part proofs/base

import parallel
import ./group { Group }
import ./layer { Layer }
import ./packed { Position, is_set }
import ./prices
import ./units {
  Bitmaps, Line, add_line, add_lines, bitmaps_by, copy_line, count_below, differ, group_size,
  is_ascending, is_empty, line_in, line_number, line_size, lines_per_group, lines_where, no_lines,
  number_of, padded, page_size, place_of, places,
}
import ./usage { Usage }

pub type Version = Int

// How many lines a loop prefetches ahead of the one that it's working on.
pub const lookahead = 16

// An apply of fewer lines than this isn't worth waking other cores for.
const min_parallel_lines = 2048

pub type Base {
  pub readonly bytes: List<u8>,
  pub readonly newest: Version,
  users: Size,       // The scenarios that started from the newest version.
  past: List<Past>,  // Oldest first.

  traces: List<Trace>,  // One for each group of pages, or none while `past` is empty.
}
  claim is_in_order(@past)
  claim every past in @past {
    past.version < @newest
      and past.users > 0
      and past.replaced.groups.size == @bytes.size.ceil_div(group_size)
  }
  claim @traces.size == if @past.is_empty() { 0 } else { @bytes.size.ceil_div(group_size) }
  claim is_traced(@past, @traces, @bytes)

// What's known about a group's lines without searching the past versions.
type Trace {
  // The lines that some past version may hold.
  replaced: Bitmaps,

  // The lines that may have gone back to bytes that a past version holds. Every copy of any other
  // line is different, so a comparison needn't read them.
  recurring: Bitmaps,
}

pub data Past { version: Version, users: Size, replaced: Layer }

// With more past versions, an apply takes a line that's replaced again for a recurring one, so that
// its time doesn't grow with their number.
const max_checked_versions = 64

// A line of a version. Past the table's end, its bytes are zero.
pub spec fn Base.line_at(
  self,
  version: Version,
  group: Size,
  page: Position,
  position: Position,
) -> Line {
  opaque

  line_from(@past, @bytes, start_of(@past, version), group, page, position)
}

pub spec fn Base.numbered_line(self, version: Version, number: Size) -> Line {
  @line_at(version, number / 4096, number / 64 % 64, number % 64)
}

// The newest version is the base's bytes.
pub proof fn newest_is_bytes(base: Base, group: Size, page: Position, position: Position) {
  claim base.line_at(base.newest, group, page, position)
    == line_in(base.bytes, number_of(group, page, position))
}

// How many scenarios started from a version.
pub spec fn Base.users_of(self, version: Version) -> Int {
  opaque

  claim result >= 0

  index = start_of(@past, version)
  if version == @newest {
    @users
  } else if index < @past.size and @past[index].version == version {
    @past[index].users
  } else {
    0
  }
}

// Whether a version reads as it did before.
pub spec fn Base.keeps(self, before: Base, version: Version) -> Bool {
  @bytes.size == before.bytes.size and every group: Size {
    every page in 0..64 {
      every position in 0..64 {
        @line_at(version, group, page, position) == before.line_at(version, group, page, position)
      }
    }
  }
}

pub fn Base.new(take bytes: List<u8>) -> Base {
  claim result.bytes == bytes
  claim every version: Version { result.users_of(version) == 0 }

  Base { bytes, newest: 0, users: 0, past: [], traces: [] }
}

// Keeps the newest version readable until it's released.
pub fn Base.hold(edit self) -> Version {
  claim result == @newest and @bytes == old @bytes
  claim every version: Version {
    @users_of(version) == (old self).users_of(version) + Int(version == result)
  }

  claim every version: Version { @keeps(old self, version) }

  @users += 1
  @newest
}

pub fn Base.release(edit self, version: Version) {
  proved require @users_of(version) > 0
  claim @bytes == old @bytes
  claim every other: Version {
    @users_of(other) == (old self).users_of(other) - Int(other == version)
  }

  claim every other: Version {
    if @users_of(other) > 0 { @keeps(old self, other) }
  }

  if version == @newest {
    @users -= 1
    return
  }

  index = @past_index(version)
  if @past[index].users > 1 {
    @past[index].users -= 1
    proof same_lines_read_the_same(old @past, @past, @traces, @traces, @bytes)
    return
  }

  @forget(index)
}

// Drops a past version that has lost its last user.
fn Base.forget(edit self, index: Size) {
  require index < @past.size
  spec version = (old @past)[index].version

  claim @bytes == old @bytes
  claim every other: Version {
    @users_of(other) == if other == version { 0 } else { (old self).users_of(other) }
  }

  claim every other: Version {
    if @users_of(other) > 0 { @keeps(old self, other) }
  }

  remove_version(edit @past, index)
  if @past.is_empty() { @traces = [] }
  proof removal_is_traced(old @past, @past, index, old @traces, @traces, @bytes)
  prove every other: Version {
    @users_of(other) == (if other == version { 0 } else { (old self).users_of(other) })
      and (@users_of(other) == 0 or @keeps(old self, other))
  } by {
    removal_keeps(old self, self, index, other)
  }
}

fn remove_version(edit past: List<Past>, index: Size) {
  proved require index < past.size
    and every it in past { it.replaced.groups.size == past[index].replaced.groups.size }
  claim is_removal(old past, past, index)

  // The version before this one was reading through it.
  unused = past.remove(index)
  past.shrink_to_fit()
  if index > 0 { past[index - 1].replaced.add_missing(take unused.replaced) }
}

// Two versions differ in a line only if a version between them holds it. If one does, they surely
// differ, unless the line is marked as recurring.
pub spec fn Base.tells_apart(
  self,
  a: Version,
  b: Version,
  between: [Past],
  group: Size,
  page: Position,
  position: Position,
) -> Bool {
  is_same = @line_at(a, group, page, position) == @line_at(b, group, page, position)
  if is_held_by(between, group, page, position) {
    @is_recurring(group, page, position) or not is_same
  } else {
    is_same
  }
}

pub spec fn is_held_by(versions: [Past], group: Size, page: Position, position: Position) -> Bool {
  any i in 0..versions.size {
    versions[i].replaced.stored(group, page, position) is not none
  }
}

pub spec fn Base.is_recurring(self, group: Size, page: Position, position: Position) -> Bool {
  group < @traces.size and is_set(@traces[group].recurring[page], position)
}

pub spec fn Base.is_between(self, a: Version, b: Version, between: [Past]) -> Bool {
  every group: Size {
    every page in 0..64 {
      every position in 0..64 { @tells_apart(a, b, between, group, page, position) }
    }
  }
}

// The past versions that hold every line in which two versions may differ.
pub fn Base.between(self, a: Version, b: Version) -> [Past] {
  claim @is_between(a, b, result)

  prove every group: Size {
    every page in 0..64 {
      every position in 0..64 {
        @tells_apart(
          a,
          b,
          @past[start_of(@past, min(a, b))..start_of(@past, max(a, b))],
          group,
          page,
          position,
        )
      }
    }
  } by {
    versions_differ(self, a, b, group, page, position)
  }

  @past[@past_index(min(a, b))..@past_index(max(a, b))]
}

fn Base.past_index(self, version: Version) -> Size {
  claim result == start_of(@past, version)

  if version == @newest { return @past.size }
  @past.partition_point(past => past.version < version)
}

// Whether a version that's held is known to have the same line as the newest.
pub inline fn Base.is_current(self, version: Version, number: Size) -> Bool {
  claim if result { @numbered_line(version, number) == line_in(@bytes, number) }

  (group, page, position) = place_of(number)
  proof unreplaced_is_newest(self, start_of(@past, version), group, page, position)
  version == @newest
    or not (@traces.get(group) is some(trace) and is_set(trace.replaced[page], position))
}

// The lines of a group that may be the same in two versions, though they were replaced in between.
pub inline fn Base.recurring(self, group: Size) -> Bitmaps {
  claim every page in 0..64 {
    every position in 0..64 {
      is_set(result[page], position) == @is_recurring(group, page, position)
    }
  }

  @traces.get(group)?.recurring else no_lines
}

// A line of a version that's held. Past the table's end, its bytes are either missing or zero.
pub inline fn Base.line(self, version: Version, number: Size) -> [u8] {
  claim result.size <= line_size and line_in(result, 0) == @numbered_line(version, number)

  if @is_current(version, number) { line_of(@bytes, number) } else { @search_past(version, number) }
}

// The same as a whole line, by its place in a group of the table.
pub inline fn Base.whole_line(
  self,
  version: Version,
  group: Size,
  page: Position,
  position: Position,
) -> Line {
  require group * group_size < @bytes.size
  claim never panics
  claim terminates
  claim result == @line_at(version, group, page, position)

  padded(@line(version, line_number(group, page, position)))
}

pub inline fn Base.newest_line(self, group: Size, page: Position, position: Position) -> Line {
  require group * group_size < @bytes.size
  claim never panics
  claim result == line_in(@bytes, number_of(group, page, position))
  claim result == @line_at(@newest, group, page, position)

  padded(line_of(@bytes, line_number(group, page, position)))
}

inline fn line_of(bytes: [u8], number: Size) -> [u8] {
  claim result.size <= line_size and line_in(result, 0) == line_in(bytes, number)

  at = number * line_size
  if at + line_size <= bytes.size { return bytes[at..at + line_size] }
  bytes[min(at, bytes.size)..]
}

fn Base.search_past(self, version: Version, number: Size) -> [u8] {
  require number / lines_per_group * group_size < @bytes.size
  claim never panics
  claim terminates
  claim result.size <= line_size and line_in(result, 0) == @numbered_line(version, number)

  spec (group, page, position) = (number / 4096, number / 64 % 64, number % 64)
  for index in @past_index(version)..@past.size {
    invariant @numbered_line(version, number)
      == line_from(@past, @bytes, index, group, page, position)

    if @past[index].replaced.line(number) is some(line) { return line }
  }

  line_of(@bytes, number)
}

// Copies bytes from within one page of the newest version.
pub inline fn Base.read_newest(self, at: Size, edit out: [u8]) {
  claim every i in 0..out.size { at + i < @bytes.size and out[i] == @bytes[at + i] }

  source = @bytes[at..at + out.size]
  if out.size != page_size { return out.copy_from(source) }

  // The processor's own prefetching stops at the end of each page. This runs on into the next one,
  // which then loads while a caller that scans the table is busy with this one.
  for start in 0..page_size by line_size {
    @bytes.prefetch(at + start + page_size / 2)
    out[start..start + line_size].copy_from(source[start..start + line_size])
  }
}

// Copies those of a page's wanted lines that a version doesn't share with the newest. `out` stands
// for the page's bytes from `offset` on, and has the newest version's bytes for the wanted lines.
pub inline fn Base.read_replaced(
  self,
  version: Version,
  group: Size,
  page: Position,
  offset: Size,
  edit out: [u8],
  wanted: u64,
) {
  require offset + out.size <= page_size
  proved require every i in 0..out.size {
    if is_set(wanted, (offset + i) / 64) {
      out[i] == line_in(@bytes, number_of(group, page, (offset + i) / 64))[(offset + i) % 64]
    }
  }

  claim every i in 0..out.size {
    out[i]
      == if is_set(wanted, (offset + i) / 64) {
        @line_at(version, group, page, (offset + i) / 64)[(offset + i) % 64]
      } else {
        (old out)[i]
      }
  }

  if version == @newest { return }
  var sought = wanted & @traces[group].replaced[page], index = @past_index(version)
  prove every position in 0..64 {
    is_set(@traces[group].replaced[page], position)
      or @line_at(version, group, page, position)
        == line_in(@bytes, number_of(group, page, position))
  } by {
    unreplaced_is_newest(self, index, group, page, position)
  }

  while index < @past.size and sought != 0 {
    invariant every position in 0..64 {
      if is_set(sought, position) {
        is_set(wanted, position)
          and @line_at(version, group, page, position)
            == line_from(@past, @bytes, index, group, page, position)
      }
    }

    invariant every i in 0..out.size {
      spec position = (offset + i) / 64
      out[i]
        == if is_set(wanted, position) and not is_set(sought, position) {
          @line_at(version, group, page, position)[(offset + i) % 64]
        } else {
          (old out)[i]
        }
    }

    proof look_in_group(@past, @bytes, index, group)
    @past[index].replaced.read_lines(group, page, offset, edit out, edit sought)
    index += 1
  }

  proof look_in_group(@past, @bytes, index, group)
}

// Starts loading a line of the newest version. It may straddle two of the processor's own lines.
pub inline fn Base.prefetch(self, number: Size) {
  @bytes.prefetch(number * line_size)
  @bytes.prefetch(number * line_size + line_size - 1)
}

// A line as it reads through a group's changes, over a version.
pub inline fn Base.line_through(
  self,
  changes: Group,
  version: Version,
  group: Size,
  page: Position,
  position: Position,
) -> Line {
  require group * group_size < @bytes.size
  claim never panics
  claim terminates
  claim result == (changes.stored(page, position) else @line_at(version, group, page, position))

  changes.whole_line(page, position) else @whole_line(version, group, page, position)
}

// Those of a set of a group's lines in which a version differs from `changes` over the version
// `under`. That's quicker than a search for each.
pub inline fn Base.differing(
  self,
  version: Version,
  group: Size,
  wanted: Bitmaps,
  changes: Group,
  under: Version,
) -> Bitmaps {
  require group * group_size < @bytes.size
  claim every page in 0..64 {
    every position in 0..64 {
      is_set(result[page], position)
        == (is_set(wanted[page], position)
          and @differs(version, changes, under, group, page, position))
    }
  }

  var found = copy no_lines, sought = copy wanted, next = @past_index(version)
  loop {
    invariant @is_sought(version, group, next, sought, wanted)
    invariant every page in 0..64 {
      every position in 0..64 {
        is_set(found[page], position)
          == (is_set(wanted[page], position)
            and not is_set(sought[page], position)
            and @differs(version, changes, under, group, page, position))
      }
    }

    held = @take_held(version, group, edit next, edit sought) else break
    replaced = @past[next - 1].replaced.groups[group]
    more = lines_where(held, (page, position) => {
      replaced.whole_line(page, position) is some(line)
        and differ(line, @line_through(changes, under, group, page, position))
    })

    prove every page in 0..64 {
      every position in 0..64 {
        is_set(more[page], position)
          == (is_set(held[page], position)
            and @differs(version, changes, under, group, page, position))
      }
    }

    add_lines(edit found, more)
  }

  rest = lines_where(sought, (page, position) => {
    differ(
      @newest_line(group, page, position),
      @line_through(changes, under, group, page, position),
    )
  })

  prove every page in 0..64 {
    every position in 0..64 {
      is_set(rest[page], position)
        == (is_set(sought[page], position)
          and @differs(version, changes, under, group, page, position))
    }
  }

  add_lines(edit found, rest)
  found
}

pub spec fn Base.differs(
  self,
  version: Version,
  changes: Group,
  under: Version,
  group: Size,
  page: Position,
  position: Position,
) -> Bool {
  @line_at(version, group, page, position)
    != (changes.stored(page, position) else @line_at(under, group, page, position))
}

// Copies a set of a group's lines from a version, over those that `pages` has on its sheet.
pub inline fn Base.copy_to_sheet(
  self,
  version: Version,
  group: Size,
  wanted: Bitmaps,
  edit pages: Group,
) {
  require group * group_size < @bytes.size
  claim every page in 0..64 { pages.bitmap(page) == (old pages).bitmap(page) }
  claim every page in 0..64 {
    every position in 0..64 {
      pages.stored(page, position)
        == if is_set(wanted[page], position) {
          some(@line_at(version, group, page, position))
        } else {
          (old pages).stored(page, position)
        }
    }
  }

  var sought = copy wanted, next = @past_index(version)
  loop {
    invariant @is_sought(version, group, next, sought, wanted)
    invariant every page in 0..64 { pages.bitmap(page) == (old pages).bitmap(page) }
    invariant every page in 0..64 {
      every position in 0..64 {
        pages.stored(page, position)
          == if is_set(wanted[page], position) and not is_set(sought[page], position) {
            some(@line_at(version, group, page, position))
          } else {
            (old pages).stored(page, position)
          }
      }
    }

    held = @take_held(version, group, edit next, edit sought) else break
    replaced = @past[next - 1].replaced.groups[group]
    pages.put_on_sheet(held, (page, position) => replaced.held_line(page, position))
  }

  pages.put_on_sheet(sought, (page, position) => @newest_line(group, page, position))
}

// One step of a search for a version's lines. It moves `next` beyond another past version, and
// takes the lines that this holds out of `sought`. It returns none once the rest are the newest
// version's.
inline fn Base.take_held(
  self,
  _version: Version,
  group: Size,
  edit next: Size,
  edit sought: Bitmaps,
) -> Bitmaps? {
  proved require @is_sought(_version, group, next, sought, sought)
  claim if result is some(held) {
    0 < next <= @past.size
      and @is_sought(_version, group, next, sought, old sought)
      and every page in 0..64 {
        every position in 0..64 {
          if is_set(held[page], position) {
            is_set((old sought)[page], position)
              and not is_set(sought[page], position)
              and @past[next - 1].replaced.stored(group, page, position)
                == @line_at(_version, group, page, position)
          } else {
            is_set(sought[page], position) == is_set((old sought)[page], position)
          }
        }
      }
  } else {
    sought == old sought and every page in 0..64 {
      every position in 0..64 {
        if is_set(sought[page], position) {
          @line_at(_version, group, page, position)
            == line_in(@bytes, number_of(group, page, position))
        }
      }
    }
  }

  while next < @past.size and @past[next].replaced.groups[group].pages() == 0 {
    invariant @is_sought(_version, group, next, sought, sought)

    proof look_in_group(@past, @bytes, next, group)
    next += 1
  }

  proof look_in_group(@past, @bytes, next, group)
  if next >= @past.size { return none }
  prove every page in 0..64 {
    every position in 0..64 {
      is_set(@traces[group].replaced[page], position)
        or line_from(@past, @bytes, next, group, page, position)
          == line_in(@bytes, number_of(group, page, position))
    }
  } by {
    unreplaced_is_newest(self, next, group, page, position)
  }

  if is_empty(bitmaps_by(page => sought[page] & @traces[group].replaced[page])) { return none }
  @past[next].replaced.prefetch(group + 1)
  held = @past[next].replaced.groups[group].bitmaps()
  next += 1
  found = bitmaps_by(page => sought[page] & held[page])
  sought = bitmaps_by(page => sought[page] & ~held[page])
  found
}

// Makes a new version, in which the lines with these numbers, in order, come from `changes`.
pub fn Base.advance(edit self, changes: Layer, numbers: [Int]) {
  proved require changes.groups.size == @bytes.size.ceil_div(group_size)
    and changes.is_padded(@bytes.size)
  proved require is_ascending(numbers)
  claim @bytes.size == old @bytes.size
  claim every group: Size {
    every page in 0..64 {
      every position in 0..64 {
        spec number = number_of(group, page, position)
        line_in(@bytes, number)
          == if numbers.has(number) and changes.stored(group, page, position) is some(line) {
            line
          } else {
            line_in(old @bytes, number)
          }
      }
    }
  }

  claim every version: Version { @users_of(version) == (old self).users_of(version) }
  claim every version: Version {
    if @users_of(version) > 0 { @keeps(old self, version) }
  }

  @begin_version()
  is_parallel = numbers.size >= min_parallel_lines
  var plans = if is_parallel {
    parallel.filled_by(changes.groups.size, group => @plan(changes, numbers, group))
  } else {
    List.filled_by(changes.groups.size, group => @plan(changes, numbers, group))
  }

  @carry_out(plans, changes, is_parallel)
}

// Makes a new version with the same bytes, and keeps the last one if it's in use.
fn Base.begin_version(edit self) {
  claim @bytes == old @bytes and @users == 0
  claim every version: Version { @users_of(version) == (old self).users_of(version) }
  claim every version: Version {
    if @users_of(version) > 0 { @keeps(old self, version) }
  }

  if @users > 0 {
    if @past.is_empty() {
      @traces = List.filled(@bytes.size.ceil_div(group_size), Trace {
        replaced: no_lines,
        recurring: no_lines,
      })
    }

    @past.reserve_exact(1)
    @past.push(Past { version: @newest, users: @users, replaced: Layer.new(@bytes.size) })
  }

  @newest += 1
  @users = 0
  proof same_lines_read_the_same(old @past, @past, old @traces, @traces, @bytes)
}

// What an apply does to a group: the lines that it alters, and those of them that may recur.
type Plan { altered: Bitmaps, recurring: Bitmaps }

// `numbers` are those of the changed lines in all groups. It returns none if this one has none.
simd fn Base.plan(self, changes: Layer, numbers: [Int], group: Size) -> Box<Plan>? {
  require group * group_size < @bytes.size
  claim if is_ascending(numbers) { @is_plan(result, changes, numbers, group) }

  pages = changes.groups[group]
  if pages.pages() == 0 { return none }
  listed = try @listed_lines(numbers, group)
  altered = lines_where(listed, (page, position) => {
    pages.whole_line(page, position) is some(line)
      and differ(line, @newest_line(group, page, position))
  })

  recurring = @recurring_lines(group, altered, pages)
  prove every page in 0..64 {
    every position in 0..64 {
      is_set(altered[page], position)
        == (is_set(listed[page], position)
          and changes.stored(group, page, position) is some(line)
          and line != line_in(@bytes, number_of(group, page, position)))
    }
  }

  Box.of(Plan { altered, recurring })
}

// The lines of a group whose numbers are listed, which it starts loading.
pub inline fn Base.listed_lines(self, numbers: [Int], group: Size) -> Bitmaps? {
  claim if is_ascending(numbers) {
    every page in 0..64 {
      every position in 0..64 {
        numbers.has(number_of(group, page, position))
          == (result is some(lines) and is_set(lines[page], position))
      }
    }
  }

  first = group * lines_per_group
  start = count_below(numbers, first)
  end = count_below(numbers, first + lines_per_group)

  if start >= end { return none }
  var listed = copy no_lines
  for i in start..end {
    invariant if is_ascending(numbers) {
      every page in 0..64 {
        every position in 0..64 {
          is_set(listed[page], position)
            == any done in start..i { numbers[done] == number_of(group, page, position) }
        }
      }
    }

    @prefetch(numbers[i])
    (_, page, position) = place_of(numbers[i])
    add_line(edit listed, page, position)
  }

  listed
}

// Those of the altered lines that may be going back to bytes that a past version holds.
inline fn Base.recurring_lines(self, group: Size, altered: Bitmaps, changes: Group) -> Bitmaps {
  claim every page in 0..64 {
    every position in 0..64 {
      if is_set(altered[page], position) and not is_set(result[page], position) {
        is_new(@past, @past.size, changes.stored(page, position), group, page, position)
      }
    }
  }

  if @past.is_empty() { return no_lines }
  again = bitmaps_by(page => altered[page] & @traces[group].replaced[page])
  prove every page in 0..64 {
    every position in 0..64 {
      is_set(@traces[group].replaced[page], position)
        or is_new(@past, @past.size, changes.stored(page, position), group, page, position)
    }
  } by {
    unreplaced_is_newest(self, 0, group, page, position)
  }

  if @past.size > max_checked_versions or is_empty(again) { return again }
  var recurring = copy no_lines
  for index, past in @past {
    invariant every page in 0..64 {
      every position in 0..64 {
        if is_set(again[page], position) and not is_set(recurring[page], position) {
          is_new(@past, index, changes.stored(page, position), group, page, position)
        }
      }
    }

    past.replaced.prefetch(group + 1)
    kept = past.replaced.groups[group]
    if kept.pages() == 0 { continue }
    held = kept.bitmaps()
    add_lines(
      edit recurring,
      kept.same_lines(changes, bitmaps_by(page => again[page] & held[page])),
    )
  }

  recurring
}

// Alters the newest version, which nobody holds yet.
fn Base.carry_out(edit self, take plans: List<Box<Plan>?>, changes: Layer, is_parallel: Bool) {
  proved require @users == 0
    and plans.size == @bytes.size.ceil_div(group_size)
    and changes.is_padded(@bytes.size)
  proved require every group: Size {
    every page in 0..64 {
      every position in 0..64 {
        @is_line_safe(plan_of(plans, group), changes, group, page, position)
      }
    }
  }

  claim @bytes.size == old @bytes.size
  claim every group: Size {
    every page in 0..64 {
      every position in 0..64 {
        is_line_copied(old @bytes, @bytes, plan_of(plans, group), changes, group, page, position)
      }
    }
  }

  claim every version: Version { @users_of(version) == (old self).users_of(version) }
  claim every version: Version {
    if @users_of(version) > 0 { @keeps(old self, version) }
  }

  spec planned = plans
  if not @past.is_empty() {
    mark_traces(edit @traces, plans)
    keep_lines(edit @past[@past.size - 1].replaced, @bytes, edit plans, is_parallel)
  }

  copy_altered(edit @bytes, plans, changes, is_parallel)
  prove every group: Size {
    every page in 0..64 {
      every position in 0..64 {
        is_line_copied(old @bytes, @bytes, plan_of(planned, group), changes, group, page, position)
      }
    }
  } by {
    bytes_make_lines(old @bytes, @bytes, planned, changes, group, page, position)
  }

  prove every group: Size {
    every page in 0..64 {
      every position in 0..64 {
        is_line_traced(@past, @traces, @bytes, group, page, position)
      }
    }
  } by {
    kept_line_is_traced(
      old self,
      @past,
      @traces,
      @bytes,
      plan_of(planned, group),
      changes,
      group,
      page,
      position,
    )
  }

  prove every version: Version {
    @users_of(version) == (old self).users_of(version)
      and (@users_of(version) == 0 or @keeps(old self, version))
  } by {
    apply_keeps(old self, self, planned, changes, version)
  }
}

fn mark_traces(edit traces: [Trace], plans: [Box<Plan>?]) {
  require traces.size == plans.size
  claim every group in 0..traces.size {
    is_marked((old traces)[group], traces[group], plans[group])
  }

  for group in 0..traces.size {
    plan = plans[group] else continue
    add_lines(edit traces[group].replaced, plan.altered)
    add_lines(edit traces[group].recurring, plan.recurring)
  }
}

// Gives the latest past version each line that's about to be altered, unless it has an older copy.
fn keep_lines(edit kept: Layer, bytes: [u8], edit plans: [Box<Plan>?], is_parallel: Bool) {
  require kept.groups.size == plans.size
  claim identical(plans, old plans) and kept.groups.size == old kept.groups.size
  claim every group in 0..plans.size {
    has_kept((old kept).groups[group], kept.groups[group], bytes, plans[group], group)
  }

  kept.edit_groups(0, edit plans, is_parallel, (group, edit pages, edit account, edit plan) => {
    keep_group(edit pages, edit account, bytes, plan, group)
  })
}

fn keep_group(edit pages: Group, edit account: Usage, bytes: [u8], plan: Box<Plan>?, group: Size) {
  require group * group_size < bytes.size
  claim has_kept(old pages, pages, bytes, plan, group)

  altered = plan?.altered else return
  held = pages.bitmaps()
  pages.put_lines(
    edit account,
    bitmaps_by(page => altered[page] & ~held[page]),
    (page, position) => padded(line_of(bytes, line_number(group, page, position))),
  )
}

fn copy_altered(edit bytes: [u8], plans: [Box<Plan>?], changes: Layer, is_parallel: Bool) {
  claim every at in 0..bytes.size {
    bytes[at] == (new_byte(plans, changes, at) else (old bytes)[at])
  }

  if not is_parallel {
    for start in 0..bytes.size by group_size {
      invariant every at in 0..bytes.size {
        bytes[at]
          == if at < start {
            new_byte(plans, changes, at) else (old bytes)[at]
          } else {
            (old bytes)[at]
          }
      }

      copy_group(edit bytes[start..min(start + group_size, bytes.size)], start, plans, changes)
    }

    return
  }

  bytes.parallel_chunks(group_size, (start, edit chunk) => {
    invariant every at in 0..bytes.size {
      bytes[at]
        == if at < start {
          new_byte(plans, changes, at) else (old bytes)[at]
        } else {
          (old bytes)[at]
        }
    }

    copy_group(edit chunk, start, plans, changes)
  })
}

// `bytes` are those of one group, which begins at offset `start`.
inline fn copy_group(edit bytes: [u8], start: Size, plans: [Box<Plan>?], changes: Layer) {
  require start % group_size == 0, bytes.size <= group_size, start + bytes.size <= 1 << 56
  claim every i in 0..bytes.size {
    bytes[i] == (new_byte(plans, changes, start + i) else (old bytes)[i])
  }

  group = start / group_size
  if plans[group] is some(plan) { copy_lines(changes.groups[group], plan.altered, edit bytes) }
}

// Copies a set of a group's lines into its bytes.
simd fn copy_lines(pages: Group, wanted: Bitmaps, edit bytes: [u8]) {
  require bytes.size <= group_size
  claim every at in 0..bytes.size {
    spec (page, position) = (at / 4096, at / 64 % 64)
    bytes[at]
      == if is_set(wanted[page], position) and pages.stored(page, position) is some(line) {
        line[at % 64]
      } else {
        (old bytes)[at]
      }
  }

  for (page, position) in places(wanted) {
    invariant _rest.is_part_of(wanted)
    invariant every at in 0..bytes.size {
      spec (its_page, its_position) = (at / 4096, at / 64 % 64)
      bytes[at]
        == if is_set(wanted[its_page], its_position)
            and not _rest.has(its_page, its_position)
            and pages.stored(its_page, its_position) is some(line) {
              line[at % 64]
            } else {
              (old bytes)[at]
            }
    }

    copy_line(pages.held_line(page, position), line_number(0, page, position), 0, edit bytes)
  }
}

pub fn Base.history_bytes(self) -> Int {
  prices.trace * @traces.size + @past.sum(past => prices.old_base + past.replaced.usage.bytes())
}
