// The bytes that all scenarios share, and the earlier versions of them that are still in use.
//
// A scenario may change nearly every page, so keeping old pages would copy the table at each apply.
// An earlier version keeps just the lines that were replaced between it and the next version that's
// in use, and reads the others from that one.
import parallel
import ./group { Group }
import ./layer { Layer }
import ./packed { Position, is_set }
import ./units {
  Bitmaps, Line, add_lines, bitmaps_by, differ, lines_where, places, group_size, is_empty,
  line_number, line_size, lines_per_group, lines_per_page, no_lines, padded, page_size,
  pages_per_group, place_of,
}

pub type Version = Int

// How many lines a loop prefetches ahead of the one that it's working on.
pub const lookahead = 16

// An apply of fewer lines than this isn't worth waking other cores for.
const min_parallel_lines = 2048

pub type Base {
  pub readonly bytes: List<u8>,
  pub readonly newest: Version,
  users: Size,       // The scenarios that started from the newest version.
  past: List<Past>,  // Oldest first.

  traces: List<Trace>,  // One for each group of pages, or none while `past` is empty.
}

// What's known about a group's lines without searching the past versions.
type Trace {
  // The lines that some past version may hold.
  replaced: Bitmaps,

  // The lines that may have gone back to bytes that a past version holds. Every copy of any other
  // line is different, so a comparison needn't read them.
  recurring: Bitmaps,
}

pub data Past { version: Version, users: Size, replaced: Layer }

// The sizes of a Past and a Trace. tests/memory.tests checks them against the heap.
const past_size = 72
const trace_size = 1024

// With more past versions, an apply takes a line that's replaced again for a recurring one, so that
// its time doesn't grow with their number.
const max_checked_versions = 64

pub fn Base.new(take bytes: List<u8>) -> Base {
  Base { bytes, newest: 0, users: 0, past: [], traces: [] }
}

// Keeps the newest version readable until it's released.
pub fn Base.hold(edit self) -> Version {
  @users += 1
  @newest
}

pub fn Base.release(edit self, version: Version) {
  if version == @newest {
    @users -= 1
    return
  }

  index = @past_index(version)
  @past[index].users -= 1
  if @past[index].users > 0 { return }

  // The version before this one was reading through it.
  unused = @past.remove(index)
  @past.shrink_to_fit()
  if index > 0 { @past[index - 1].replaced.add_missing(take unused.replaced) }
  if @past.is_empty() { @traces = [] }
}

// The past versions that a reader of `version` has to look through, in order.
pub inline fn Base.since(self, version: Version) -> [Past] {
  if version == @newest { [] } else { @past[@past_index(version)..] }
}

// The past versions that hold every line in which two versions may differ.
pub fn Base.between(self, a: Version, b: Version) -> [Past] {
  @past[@past_index(min(a, b))..@past_index(max(a, b))]
}

fn Base.past_index(self, version: Version) -> Int {
  if version == @newest { return @past.size }
  @past.partition_point(past => past.version < version)
}

// Whether a version that's held is known to have the same line as the newest.
pub inline fn Base.is_current(self, version: Version, number: Size) -> Bool {
  version == @newest
    or not is_set(@replaced_in_page(number / lines_per_page), number % lines_per_page)
}

// The lines of a page that some past version may hold. There has to be a past version.
pub inline fn Base.replaced_in_page(self, page: Size) -> u64 {
  @traces[page / pages_per_group].replaced[page % pages_per_group]
}

// The lines of a group that may be the same in two versions, though they were replaced in between.
pub inline fn Base.recurring(self, group: Size) -> Bitmaps {
  @traces.get(group)?.recurring else no_lines
}

// A line of a version that's held. Past the table's end, its bytes are either missing or zero.
pub inline fn Base.line(self, version: Version, number: Size) -> [u8] {
  if @is_current(version, number) { @newest_line(number) } else { @search_past(version, number) }
}

pub inline fn Base.newest_line(self, number: Size) -> [u8] { line_of(@bytes, number) }

pub inline fn Base.newest_padded(self, group: Size, page: Position, position: Position) -> Line {
  padded(@newest_line(line_number(group, page, position)))
}

inline fn line_of(bytes: [u8], number: Size) -> [u8] {
  at = number * line_size
  if at + line_size <= bytes.size { return bytes[at..at + line_size] }
  bytes[min(at, bytes.size)..]
}

fn Base.search_past(self, version: Version, number: Size) -> [u8] {
  for past in @since(version) {
    if past.replaced.line(number) is some(line) { return line }
  }

  @newest_line(number)
}

// Copies bytes from within one page of the newest version.
pub inline fn Base.read_newest(self, at: Size, edit out: [u8]) {
  source = @bytes[at..at + out.size]
  if out.size != page_size { return out.copy_from(source) }

  // The processor's own prefetching stops at the end of each page. This runs on into the next one,
  // which then loads while a caller that scans the table is busy with this one.
  for start in 0..page_size by line_size {
    @bytes.prefetch(at + start + page_size / 2)
    out[start..start + line_size].copy_from(source[start..start + line_size])
  }
}

// Starts loading a line of the newest version. It may straddle two of the processor's own lines.
pub inline fn Base.prefetch(self, number: Size) {
  @bytes.prefetch(number * line_size)
  @bytes.prefetch(number * line_size + line_size - 1)
}

// Those of a set of a group's lines that differ between a version and the lines that `other` gives.
// That's quicker than a search for each.
pub inline fn Base.differing(
  self,
  version: Version,
  group: Size,
  wanted: Bitmaps,
  other: pure fn(Position, Position) -> Line,
) -> Bitmaps {
  var found = copy no_lines, rest = copy wanted
  for index in @past_index(version)..@past.size {
    replaced = @past[index].replaced.groups[group]
    if replaced.pages() == 0 { continue }
    here = @take_held(index, group, edit rest) else break
    add_lines(
      edit found,
      lines_where(
        here,
        (page, position) => differ(replaced.held_line(page, position), other(page, position)),
      ),
    )
  }

  add_lines(
    edit found,
    lines_where(
      rest,
      (page, position) => differ(@newest_padded(group, page, position), other(page, position)),
    ),
  )
  found
}

// Copies a set of a group's lines from a version, over those that `pages` has on its sheet.
pub inline fn Base.copy_to_sheet(
  self,
  version: Version,
  group: Size,
  wanted: Bitmaps,
  edit pages: Group,
) {
  var rest = copy wanted
  for index in @past_index(version)..@past.size {
    replaced = @past[index].replaced.groups[group]
    if replaced.pages() == 0 { continue }
    here = @take_held(index, group, edit rest) else break
    pages.put_on_sheet(here, (page, position) => replaced.held_line(page, position))
  }

  pages.put_on_sheet(rest, (page, position) => @newest_padded(group, page, position))
}

// Moves the lines that a past version holds out of `rest`, or returns none if no version holds any.
inline fn Base.take_held(self, index: Size, group: Size, edit rest: Bitmaps) -> Bitmaps? {
  if is_empty(bitmaps_by(page => rest[page] & @traces[group].replaced[page])) { return none }
  @past[index].replaced.prefetch(group + 1)
  held = @past[index].replaced.groups[group].bitmaps()
  here = bitmaps_by(page => rest[page] & held[page])
  rest = bitmaps_by(page => rest[page] & ~held[page])
  here
}

// Makes a new version, in which the lines with these numbers, in order, come from `changes`.
pub fn Base.advance(edit self, changes: Layer, numbers: [Int]) {
  if @users > 0 {
    if @past.is_empty() {
      @traces = List.filled(changes.groups.size, Trace { replaced: no_lines, recurring: no_lines })
    }

    @past.reserve_exact(1)
    @past.push(Past { version: @newest, users: @users, replaced: Layer.new(@bytes.size) })
  }

  @newest += 1
  @users = 0
  in_groups = numbers.chunks_by(number => number / lines_per_group)
  is_parallel = numbers.size >= min_parallel_lines
  plans = if is_parallel {
    parallel.map(in_groups, it => @plan(changes, it))
  } else {
    in_groups.map(it => @plan(changes, it))
  }

  if not @past.is_empty() { @keep_lines(plans, is_parallel) }
  if not is_parallel {
    for plan in plans {
      plan.copy_lines(changes, edit @bytes.chunk_up_to(plan.group, group_size))
    }

    return
  }

  @bytes.parallel_chunks(group_size, (start, edit bytes) => {
    if plan_for(plans, start / group_size) is some(plan) { plan.copy_lines(changes, edit bytes) }
  })
}

// What an apply does to a group: the lines that it alters, and those of them that may recur.
type Plan { group: Size, altered: Bitmaps, recurring: Bitmaps }

fn plan_for(plans: [Plan], group: Size) -> read Plan? {
  plan = try plans.get(plans.partition_point(it => it.group < group))
  if plan.group == group { plan } else { none }
}

// `numbers` are those of some changed lines, all in one group.
simd fn Base.plan(self, changes: Layer, numbers: [Int]) -> Plan {
  group: Size = numbers[0] / lines_per_group
  for number in numbers { @prefetch(number) }
  var altered = copy no_lines
  for number in numbers {
    (_, page, position) = place_of(number)
    altered[page] |= u64(differ(padded(@newest_line(number)), changed_line(changes, number)))
      << position
  }

  if @past.is_empty() { return Plan { group, altered, recurring: no_lines } }
  again = bitmaps_by(page => altered[page] & @traces[group].replaced[page])
  if @past.size > max_checked_versions { return Plan { group, altered, recurring: again } }
  var recurring = copy no_lines
  for past in @past {
    past.replaced.prefetch(group + 1)
    replaced = past.replaced.groups[group]
    if replaced.pages() == 0 { continue }
    held = replaced.bitmaps()
    add_lines(
      edit recurring,
      lines_where(bitmaps_by(page => again[page] & held[page]), (page, position) => {
        not differ(
          replaced.held_line(page, position),
          changes.groups[group].held_line(page, position),
        )
      }),
    )
  }

  Plan { group, altered, recurring }
}

// Gives the latest past version each line that's about to be altered, unless it has an older copy.
fn Base.keep_lines(edit self, plans: [Plan], is_parallel: Bool) {
  for plan in plans {
    edit trace = @traces[plan.group]
    for page in 0..pages_per_group {
      trace.replaced[page] |= plan.altered[page]
      trace.recurring[page] |= plan.recurring[page]
    }
  }

  edit kept = @past[@past.size - 1].replaced
  bytes = @bytes[..]
  var jobs = List<Size?>.filled(kept.groups.size, none)
  for i, plan in plans { jobs[plan.group] = i }
  kept.edit_groups(0, edit jobs, is_parallel, (group, edit pages, edit account, edit job) => {
    plan = plans[job else return]
    held = pages.bitmaps()
    pages.put_lines(
      edit account,
      bitmaps_by(page => plan.altered[page] & ~held[page]),
      (page, position) => padded(line_of(bytes, line_number(group, page, position))),
    )
  })
}

// Copies the altered lines into the group's bytes.
simd fn Plan.copy_lines(self, changes: Layer, edit bytes: [u8]) {
  for (page, position) in places(@altered) {
    line = changes.groups[@group].held_line(page, position)
    at = line_number(0, page, position) * line_size
    if at + line_size <= bytes.size {
      bytes[at..at + line_size].copy_from(line)
    } else {
      bytes[at..].copy_from(line[..bytes.size - at])
    }
  }
}

inline fn changed_line(changes: Layer, number: Size) -> Line {
  padded(changes.line(number) else panic("the numbers are of changed lines"))
}

pub fn Base.history_bytes(self) -> Int {
  trace_size * @traces.size + @past.sum(past => past_size + past.replaced.usage.bytes())
}
