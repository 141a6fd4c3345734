// The bytes that all scenarios share, and the earlier versions of them that are still in use.
//
// A scenario may change nearly every page, so keeping old pages would copy the table at each apply.
// An earlier version keeps just the lines that were replaced between it and the next version that's
// in use, and reads the others from that one.
//
// This file keeps the versions. base/reading.stet reads them, and base/applying.stet makes the
// next.
part base/applying, base/reading, proofs/base

import parallel
import ./group { Group }
import ./layer { Layer }
import ./packed { Position, is_set }
import ./prices
import ./units {
  Bitmaps, Line, add_line, add_lines, bitmaps_by, copy_line, count_below, differ, group_size,
  is_ascending, is_empty, line_in, line_number, line_size, lines_per_group, lines_where, no_lines,
  number_of, padded, page_size, place_of, places,
}
import ./usage { Usage }

pub type Version = Int

pub type Base {
  pub readonly bytes: List<u8>,
  pub readonly newest: Version,
  users: Size,       // The scenarios that started from the newest version.
  past: List<Past>,  // Oldest first.

  traces: List<Trace>,  // One for each group of pages, or none while `past` is empty.
}
  claim is_in_order(@past)
  claim every past in @past {
    past.version < @newest
      and past.users > 0
      and past.replaced.groups.size == @bytes.size.ceil_div(group_size)
  }
  claim @traces.size == if @past.is_empty() { 0 } else { @bytes.size.ceil_div(group_size) }
  claim is_traced(@past, @traces, @bytes)

// What's known about a group's lines without searching the past versions.
type Trace {
  // The lines that some past version may hold.
  replaced: Bitmaps,

  // The lines that may have gone back to bytes that a past version holds. Every copy of any other
  // line is different, so a comparison needn't read them.
  recurring: Bitmaps,
}

pub data Past { version: Version, users: Size, replaced: Layer }

// A line of a version. Past the table's end, its bytes are zero.
pub spec fn Base.line_at(
  self,
  version: Version,
  group: Size,
  page: Position,
  position: Position,
) -> Line {
  opaque

  line_from(@past, @bytes, start_of(@past, version), group, page, position)
}

pub spec fn Base.numbered_line(self, version: Version, number: Size) -> Line {
  @line_at(version, number / 4096, number / 64 % 64, number % 64)
}

// The newest version is the base's bytes.
pub proof fn newest_is_bytes(base: Base, group: Size, page: Position, position: Position) {
  claim base.line_at(base.newest, group, page, position)
    == line_in(base.bytes, number_of(group, page, position))
}

// How many scenarios started from a version.
pub spec fn Base.users_of(self, version: Version) -> Int {
  opaque

  claim result >= 0

  index = start_of(@past, version)
  if version == @newest {
    @users
  } else if index < @past.size and @past[index].version == version {
    @past[index].users
  } else {
    0
  }
}

// Whether a version reads as it did before.
pub spec fn Base.keeps(self, before: Base, version: Version) -> Bool {
  @bytes.size == before.bytes.size and every group: Size {
    every page in 0..64 {
      every position in 0..64 {
        @line_at(version, group, page, position) == before.line_at(version, group, page, position)
      }
    }
  }
}

pub fn Base.new(take bytes: List<u8>) -> Base {
  claim result.bytes == bytes
  claim every version: Version { result.users_of(version) == 0 }

  Base { bytes, newest: 0, users: 0, past: [], traces: [] }
}

// Keeps the newest version readable until it's released.
pub fn Base.hold(edit self) -> Version {
  claim result == @newest and @bytes == old @bytes
  claim every version: Version {
    @users_of(version) == (old self).users_of(version) + Int(version == result)
  }

  claim every version: Version { @keeps(old self, version) }

  @users += 1
  @newest
}

pub fn Base.release(edit self, version: Version) {
  proved require @users_of(version) > 0
  claim @bytes == old @bytes
  claim every other: Version {
    @users_of(other) == (old self).users_of(other) - Int(other == version)
  }

  claim every other: Version {
    if @users_of(other) > 0 { @keeps(old self, other) }
  }

  if version == @newest {
    @users -= 1
    return
  }

  index = @past_index(version)
  if @past[index].users > 1 {
    @past[index].users -= 1
    proof same_lines_read_the_same(old @past, @past, @traces, @traces, @bytes)
    return
  }

  @forget(index)
}

// Drops a past version that has lost its last user.
fn Base.forget(edit self, index: Size) {
  require index < @past.size
  spec version = (old @past)[index].version

  claim @bytes == old @bytes
  claim every other: Version {
    @users_of(other) == if other == version { 0 } else { (old self).users_of(other) }
  }

  claim every other: Version {
    if @users_of(other) > 0 { @keeps(old self, other) }
  }

  remove_version(edit @past, index)
  if @past.is_empty() { @traces = [] }
  proof removal_is_traced(old @past, @past, index, old @traces, @traces, @bytes)
  prove every other: Version {
    @users_of(other) == (if other == version { 0 } else { (old self).users_of(other) })
      and (@users_of(other) == 0 or @keeps(old self, other))
  } by {
    removal_keeps(old self, self, index, other)
  }
}

fn remove_version(edit past: List<Past>, index: Size) {
  proved require index < past.size
    and every it in past { it.replaced.groups.size == past[index].replaced.groups.size }
  claim is_removal(old past, past, index)

  // The version before this one was reading through it.
  unused = past.remove(index)
  past.shrink_to_fit()
  if index > 0 { past[index - 1].replaced.add_missing(take unused.replaced) }
}

fn Base.past_index(self, version: Version) -> Size {
  claim result == start_of(@past, version)

  if version == @newest { return @past.size }
  @past.partition_point(past => past.version < version)
}

// Makes a new version with the same bytes, and keeps the last one if it's in use.
fn Base.begin_version(edit self) {
  claim @bytes == old @bytes and @users == 0
  claim every version: Version { @users_of(version) == (old self).users_of(version) }
  claim every version: Version {
    if @users_of(version) > 0 { @keeps(old self, version) }
  }

  if @users > 0 {
    if @past.is_empty() {
      @traces = List.filled(@bytes.size.ceil_div(group_size), Trace {
        replaced: no_lines,
        recurring: no_lines,
      })
    }

    @past.reserve_exact(1)
    @past.push(Past { version: @newest, users: @users, replaced: Layer.new(@bytes.size) })
  }

  @newest += 1
  @users = 0
  proof same_lines_read_the_same(old @past, @past, old @traces, @traces, @bytes)
}

pub fn Base.history_bytes(self) -> Int {
  prices.trace * @traces.size + @past.sum(past => prices.old_base + past.replaced.usage.bytes())
}
