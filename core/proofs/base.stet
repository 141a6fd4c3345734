// What a Base's versions mean, and why its changes keep them as they are. None of this is compiled.
part of base

spec fn is_in_order(past: [Past]) -> Bool {
  every later in 0..past.size {
    every i in 0..later { past[i].version < past[later].version }
  }
}

// Where a reader of this version begins to look.
spec fn start_of(past: [Past], version: Int) -> Int {
  opaque

  claim 0 <= result <= past.size
  claim every i in 0..result { past[i].version < version }
  claim result == past.size or past[result].version >= version

  past.find_where(it => it.version >= version) else past.size
}

// The copy of a line that a past version holds, if any.
spec fn copy_in(
  past: [Past],
  index: Int,
  group: Size,
  page: Position,
  position: Position,
) -> Line? {
  if 0 <= index < past.size { past[index].replaced.stored(group, page, position) } else { none }
}

// The first copy of a line from `index` on, or else the newest version's.
spec fn line_from(
  past: [Past],
  bytes: [u8],
  index: Int,
  group: Size,
  page: Position,
  position: Position,
) -> Line {
  opaque

  decreases past.size - index

  if index >= past.size { return line_in(bytes, number_of(group, page, position)) }
  copy_in(past, index, group, page, position)
    else line_from(past, bytes, index + 1, group, page, position)
}

// Every line that a past version holds is marked as replaced. Unless it's marked as recurring too,
// each copy of it differs from every other, and from the newest version's.
spec fn is_line_traced(
  past: [Past],
  traces: [Trace],
  bytes: [u8],
  group: Size,
  page: Position,
  position: Position,
) -> Bool {
  opaque

  every i in 0..past.size {
    if copy_in(past, i, group, page, position) is some(line) {
      group < traces.size
        and is_set(traces[group].replaced[page], position)
        and (is_set(traces[group].recurring[page], position)
          or (line != line_in(bytes, number_of(group, page, position))
            and every earlier in 0..i { copy_in(past, earlier, group, page, position) != line }))
    }
  }
}

spec fn is_traced(past: [Past], traces: [Trace], bytes: [u8]) -> Bool {
  every group: Size {
    every page in 0..64 {
      every position in 0..64 { is_line_traced(past, traces, bytes, group, page, position) }
    }
  }
}

// One step of `line_from`.
proof fn look_in(
  past: [Past],
  bytes: [u8],
  index: Int,
  group: Size,
  page: Position,
  position: Position,
) {
  claim line_from(past, bytes, index, group, page, position)
    == if index >= past.size {
      line_in(bytes, number_of(group, page, position))
    } else {
      copy_in(past, index, group, page, position)
        else line_from(past, bytes, index + 1, group, page, position)
    }
}

proof fn look_in_group(past: [Past], bytes: [u8], index: Int, group: Size) {
  claim every page in 0..64 {
    every position in 0..64 {
      line_from(past, bytes, index, group, page, position)
        == if index >= past.size {
          line_in(bytes, number_of(group, page, position))
        } else {
          copy_in(past, index, group, page, position)
            else line_from(past, bytes, index + 1, group, page, position)
        }
    }
  }
}

// Where a reader that begins at `start` finds a line. It's `past.size` for the newest version.
spec fn holder(past: [Past], start: Int, group: Size, page: Position, position: Position) -> Int {
  opaque

  require 0 <= start <= past.size
  decreases past.size - start
  claim start <= result <= past.size
  claim result == past.size or copy_in(past, result, group, page, position) is not none
  claim every i in start..result { copy_in(past, i, group, page, position) is none }

  if start == past.size or copy_in(past, start, group, page, position) is not none { return start }
  holder(past, start + 1, group, page, position)
}

proof fn holder_has_the_line(
  past: [Past],
  bytes: [u8],
  start: Int,
  group: Size,
  page: Position,
  position: Position,
) {
  require 0 <= start <= past.size
  decreases past.size - start
  claim line_from(past, bytes, start, group, page, position)
    == (copy_in(past, holder(past, start, group, page, position), group, page, position)
      else line_in(bytes, number_of(group, page, position)))

  if start < past.size {
    holder_has_the_line(past, bytes, start + 1, group, page, position)
  }
}

proof fn unreplaced_is_newest(
  base: Base,
  index: Int,
  group: Size,
  page: Position,
  position: Position,
) {
  require 0 <= index <= base.past.size
  claim if group >= base.traces.size or not is_set(base.traces[group].replaced[page], position) {
    line_from(base.past, base.bytes, index, group, page, position)
        == line_in(base.bytes, number_of(group, page, position))
      and every i in 0..base.past.size { copy_in(base.past, i, group, page, position) is none }
  }

  prove is_line_traced(base.past, base.traces, base.bytes, group, page, position)
}

proof fn versions_differ(
  base: Base,
  a: Version,
  b: Version,
  group: Size,
  page: Position,
  position: Position,
) {
  spec low = start_of(base.past, min(a, b))
  spec high = start_of(base.past, max(a, b))

  claim low <= high and base.tells_apart(a, b, base.past[low..high], group, page, position)

  prove is_line_traced(base.past, base.traces, base.bytes, group, page, position)
  holder_has_the_line(base.past, base.bytes, low, group, page, position)
  holder_has_the_line(base.past, base.bytes, high, group, page, position)
}

// Whether a search for some of the `wanted` lines can go on from `next`.
spec fn Base.is_sought(
  self,
  version: Version,
  group: Size,
  next: Int,
  sought: Bitmaps,
  wanted: Bitmaps,
) -> Bool {
  every page in 0..64 {
    every position in 0..64 {
      if is_set(sought[page], position) {
        is_set(wanted[page], position)
          and @line_at(version, group, page, position)
            == line_from(@past, @bytes, next, group, page, position)
      }
    }
  }
}

// Whether each version in `before` has the same lines in `after`, and any later one has none.
spec fn has_same_lines(before: [Past], after: [Past]) -> Bool {
  before.size <= after.size
    and (every i in 0..before.size {
      after[i].version == before[i].version and identical(after[i].replaced, before[i].replaced)
    })
    and every i in before.size..after.size {
      every group: Size {
        every page in 0..64 { after[i].replaced.bitmap(group, page) == 0 }
      }
    }
}

proof fn same_lines_read_the_same(
  before: [Past],
  after: [Past],
  old_traces: [Trace],
  traces: [Trace],
  bytes: [u8],
) {
  require has_same_lines(before, after), is_traced(before, old_traces, bytes)
  require before.is_empty() or identical(traces, old_traces)
  claim is_traced(after, traces, bytes)
  claim if before.size == after.size {
    every version: Version { start_of(after, version) == start_of(before, version) }
  }

  claim reads_the_same(before, after, bytes)

  prove every index in 0..before.size + 1 {
    every group: Size {
      every page in 0..64 {
        every position in 0..64 {
          line_from(after, bytes, index, group, page, position)
            == line_from(before, bytes, index, group, page, position)
        }
      }
    }
  } by {
    same_copies(before, after, bytes, index, group, page, position)
  }
}

spec fn reads_the_same(before: [Past], after: [Past], bytes: [u8]) -> Bool {
  every index in 0..before.size + 1 {
    every group: Size {
      every page in 0..64 {
        every position in 0..64 {
          line_from(after, bytes, index, group, page, position)
            == line_from(before, bytes, index, group, page, position)
        }
      }
    }
  }
}

// A line reads the same through two lists with the same copies of it, even if one is longer.
proof fn same_copies(
  before: [Past],
  after: [Past],
  bytes: [u8],
  index: Int,
  group: Size,
  page: Position,
  position: Position,
) {
  require 0 <= index, before.size <= after.size
  require every i in 0..after.size {
    copy_in(after, i, group, page, position) == copy_in(before, i, group, page, position)
  }

  decreases after.size - index
  claim line_from(after, bytes, index, group, page, position)
    == line_from(before, bytes, index, group, page, position)

  if index < after.size {
    same_copies(before, after, bytes, index + 1, group, page, position)
  }
}

// Whether a version has gone, and the one before it has taken the lines that it lacked.
spec fn is_removal(before: [Past], after: [Past], index: Int) -> Bool {
  0 <= index < before.size
    and after.size == before.size - 1
    and (every i in 0..after.size {
      was = before[i + Int(i >= index)]
      after[i].version == was.version
        and after[i].users == was.users
        and after[i].replaced.groups.size == was.replaced.groups.size
    })
    and every group: Size {
      every page in 0..64 {
        every position in 0..64 { is_line_moved(before, after, index, group, page, position) }
      }
    }
}

spec fn is_line_moved(
  before: [Past],
  after: [Past],
  index: Int,
  group: Size,
  page: Position,
  position: Position,
) -> Bool {
  opaque

  every i in 0..after.size {
    copy_in(after, i, group, page, position)
      == copy_in(before, source_of(before, index, i, group, page, position), group, page, position)
  }
}

// Where a version's copy of a line was before a removal.
spec fn source_of(
  before: [Past],
  index: Int,
  i: Int,
  group: Size,
  page: Position,
  position: Position,
) -> Int {
  if i >= index or (i == index - 1 and copy_in(before, i, group, page, position) is none) {
    i + 1
  } else {
    i
  }
}

proof fn removal_is_traced(
  before: [Past],
  after: [Past],
  index: Int,
  old_traces: [Trace],
  traces: [Trace],
  bytes: [u8],
) {
  require is_removal(before, after, index),
    is_traced(before, old_traces, bytes),
    is_in_order(before)
  require after.is_empty() or identical(traces, old_traces)
  claim is_in_order(after)
  claim is_traced(after, traces, bytes)

  prove every group: Size {
    every page in 0..64 {
      every position in 0..64 { is_line_traced(after, traces, bytes, group, page, position) }
    }
  } by {
    moved_line_is_traced(before, after, index, old_traces, traces, bytes, group, page, position)
  }
}

proof fn moved_line_is_traced(
  before: [Past],
  after: [Past],
  index: Int,
  old_traces: [Trace],
  traces: [Trace],
  bytes: [u8],
  group: Size,
  page: Position,
  position: Position,
) {
  require 0 <= index < before.size,
    after.size == before.size - 1,
    after.is_empty() or identical(traces, old_traces)
  require is_line_moved(before, after, index, group, page, position)
  require is_line_traced(before, old_traces, bytes, group, page, position)
  claim is_line_traced(after, traces, bytes, group, page, position)

  unfold is_line_moved(before, after, index, group, page, position)
  unfold is_line_traced(after, traces, bytes, group, page, position)
}

proof fn moved_line_reads_the_same(
  before: [Past],
  after: [Past],
  index: Int,
  bytes: [u8],
  start: Int,
  group: Size,
  page: Position,
  position: Position,
) {
  require 0 <= index < before.size, after.size == before.size - 1, 0 <= start <= after.size
  require is_line_moved(before, after, index, group, page, position)
  decreases after.size - start
  claim line_from(after, bytes, start, group, page, position)
    == line_from(before, bytes, start + Int(start >= index), group, page, position)

  if start < after.size {
    moved_line_reads_the_same(before, after, index, bytes, start + 1, group, page, position)
  }
}

proof fn removal_keeps(before: Base, after: Base, index: Int, version: Version) {
  require is_removal(before.past, after.past, index)
  require identical(after.bytes, before.bytes),
    after.newest == before.newest,
    after.users == before.users
  claim after.users_of(version)
    == if version == before.past[index].version { 0 } else { before.users_of(version) }
  claim after.users_of(version) == 0 or after.keeps(before, version)

  start = start_of(before.past, version)
  prove start_of(after.past, version) == start - Int(start > index)
  if after.users_of(version) > 0 {
    prove every group: Size {
      every page in 0..64 {
        every position in 0..64 {
          after.line_at(version, group, page, position)
            == before.line_at(version, group, page, position)
        }
      }
    } by {
      moved_line_reads_the_same(
        before.past,
        after.past,
        index,
        before.bytes,
        start_of(after.past, version),
        group,
        page,
        position,
      )
    }
  }
}

spec fn plan_of(plans: [Box<Plan>?], group: Size) -> Box<Plan>? {
  if group < plans.size { plans[group] } else { none }
}

spec fn alters(plan: Box<Plan>?, page: Position, position: Position) -> Bool {
  plan is some(it) and is_set(it.altered[page], position)
}

spec fn recurs(plan: Box<Plan>?, page: Position, position: Position) -> Bool {
  plan is some(it) and is_set(it.recurring[page], position)
}

// Whether a line differs from each copy that's held by a past version before `end`.
spec fn is_new(
  past: [Past],
  end: Int,
  line: Line?,
  group: Size,
  page: Position,
  position: Position,
) -> Bool {
  every i in 0..end {
    copy_in(past, i, group, page, position) is none
      or copy_in(past, i, group, page, position) != line
  }
}

// A line that's altered gets other bytes, which are new unless the plan says that they may recur.
spec fn Base.is_line_safe(
  self,
  plan: Box<Plan>?,
  changes: Layer,
  group: Size,
  page: Position,
  position: Position,
) -> Bool {
  if alters(plan, page, position) {
    changes.stored(group, page, position) is some(line)
      and line != line_in(@bytes, number_of(group, page, position))
      and (recurs(plan, page, position) or is_new(@past, @past.size, line, group, page, position))
  }
}

spec fn Base.is_line_planned(
  self,
  plan: Box<Plan>?,
  changes: Layer,
  numbers: [Int],
  group: Size,
  page: Position,
  position: Position,
) -> Bool {
  number = number_of(group, page, position)
  @is_line_safe(plan, changes, group, page, position)
    and alters(plan, page, position)
      == (numbers.has(number)
        and changes.stored(group, page, position) is some(line)
        and line != line_in(@bytes, number))
}

spec fn Base.is_plan(self, plan: Box<Plan>?, changes: Layer, numbers: [Int], group: Size) -> Bool {
  every page in 0..64 {
    every position in 0..64 {
      @is_line_planned(plan, changes, numbers, group, page, position)
    }
  }
}

spec fn is_marked(before: Trace, after: Trace, plan: Box<Plan>?) -> Bool {
  every page in 0..64 {
    every position in 0..64 {
      is_set(after.replaced[page], position)
          == (is_set(before.replaced[page], position) or alters(plan, page, position))
        and is_set(after.recurring[page], position)
          == (is_set(before.recurring[page], position) or recurs(plan, page, position))
    }
  }
}

spec fn has_kept(before: Group, after: Group, bytes: [u8], plan: Box<Plan>?, group: Size) -> Bool {
  every page in 0..64 {
    every position in 0..64 {
      after.stored(page, position)
        == if alters(plan, page, position) and before.stored(page, position) is none {
          some(line_in(bytes, number_of(group, page, position)))
        } else {
          before.stored(page, position)
        }
    }
  }
}

// The byte that an apply puts at an offset, if it alters that line.
spec fn new_byte(plans: [Box<Plan>?], changes: Layer, at: Int) -> u8? {
  opaque

  if at < 0 or at >= 1 << 56 { return none }
  (group, page, position) = (at / 262_144, at / 4096 % 64, at / 64 % 64)
  if alters(plan_of(plans, group), page, position)
      and changes.stored(group, page, position) is some(line) {
    line[at % 64]
  } else {
    none
  }
}

spec fn is_line_copied(
  before: [u8],
  after: [u8],
  plan: Box<Plan>?,
  changes: Layer,
  group: Size,
  page: Position,
  position: Position,
) -> Bool {
  number = number_of(group, page, position)
  line_in(after, number)
    == if alters(plan, page, position) and changes.stored(group, page, position) is some(line) {
      line
    } else {
      line_in(before, number)
    }
}

proof fn bytes_make_lines(
  before: [u8],
  after: [u8],
  plans: [Box<Plan>?],
  changes: Layer,
  group: Size,
  page: Position,
  position: Position,
) {
  require after.size == before.size, before.size <= 1 << 56, changes.is_padded(before.size)
  require every at in 0..after.size { after[at] == (new_byte(plans, changes, at) else before[at]) }
  claim is_line_copied(before, after, plan_of(plans, group), changes, group, page, position)

  number = number_of(group, page, position)
  line = if alters(plan_of(plans, group), page, position)
      and changes.stored(group, page, position) is some(it) {
    it
  } else {
    line_in(before, number)
  }

  prove every i in 0..64 { line_in(after, number)[i] == line[i] } by {
    at = number * 64 + i
    prove at / 262_144 == group
      and at / 4096 % 64 == page
      and at / 64 % 64 == position
      and at % 64 == i
    unfold new_byte(plans, changes, at)
  }
}

// Whether the latest past version has gained a line that's altered, and the others are as they
// were.
spec fn is_line_kept(
  before: [Past],
  after: [Past],
  bytes: [u8],
  plan: Box<Plan>?,
  group: Size,
  page: Position,
  position: Position,
) -> Bool {
  after.size == before.size and every i in 0..after.size {
    copy_in(after, i, group, page, position)
      == if i == after.size - 1
          and alters(plan, page, position)
          and copy_in(before, i, group, page, position) is none {
            some(line_in(bytes, number_of(group, page, position)))
          } else {
            copy_in(before, i, group, page, position)
          }
  }
}

proof fn kept_line_is_traced(
  before: Base,
  past: [Past],
  traces: [Trace],
  bytes: [u8],
  plan: Box<Plan>?,
  changes: Layer,
  group: Size,
  page: Position,
  position: Position,
) {
  require before.is_line_safe(plan, changes, group, page, position)
  require is_line_copied(before.bytes, bytes, plan, changes, group, page, position)
  require is_line_kept(before.past, past, before.bytes, plan, group, page, position)
  require traces.size == before.traces.size
  require past.is_empty()
    or if group < traces.size {
      is_marked(before.traces[group], traces[group], plan)
    } else {
      plan is none
    }

  claim is_line_traced(past, traces, bytes, group, page, position)

  prove is_line_traced(before.past, before.traces, before.bytes, group, page, position)

  unfold is_line_traced(past, traces, bytes, group, page, position)
}

proof fn kept_line_reads_the_same(
  before: Base,
  after: Base,
  plan: Box<Plan>?,
  changes: Layer,
  start: Int,
  group: Size,
  page: Position,
  position: Position,
) {
  require is_line_copied(before.bytes, after.bytes, plan, changes, group, page, position)
  require is_line_kept(before.past, after.past, before.bytes, plan, group, page, position)
  require 0 <= start < before.past.size
  decreases before.past.size - start
  claim line_from(after.past, after.bytes, start, group, page, position)
    == line_from(before.past, before.bytes, start, group, page, position)

  look_in(before.past, before.bytes, start, group, page, position)
  if start + 1 < before.past.size {
    kept_line_reads_the_same(before, after, plan, changes, start + 1, group, page, position)
  }
}

proof fn apply_keeps(
  before: Base,
  after: Base,
  plans: [Box<Plan>?],
  changes: Layer,
  version: Version,
) {
  require after.bytes.size == before.bytes.size,
    after.newest == before.newest,
    before.users == 0,
    after.users == 0
  require after.past.size == before.past.size
  require every i in 0..before.past.size {
    after.past[i].version == before.past[i].version and after.past[i].users == before.past[i].users
  }

  require every group: Size {
    every page in 0..64 {
      every position in 0..64 {
        is_line_copied(
          before.bytes,
          after.bytes,
          plan_of(plans, group),
          changes,
          group,
          page,
          position,
        )
      }
    }
  }

  require every group: Size {
    every page in 0..64 {
      every position in 0..64 {
        is_line_kept(
          before.past,
          after.past,
          before.bytes,
          plan_of(plans, group),
          group,
          page,
          position,
        )
      }
    }
  }

  claim after.users_of(version) == before.users_of(version)
  claim after.users_of(version) == 0 or after.keeps(before, version)

  start = start_of(before.past, version)
  if before.users_of(version) > 0 {
    prove every group: Size {
      every page in 0..64 {
        every position in 0..64 {
          after.line_at(version, group, page, position)
            == before.line_at(version, group, page, position)
        }
      }
    } by {
      kept_line_reads_the_same(
        before,
        after,
        plan_of(plans, group),
        changes,
        start,
        group,
        page,
        position,
      )
    }
  }
}
