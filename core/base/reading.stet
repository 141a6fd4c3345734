// Reads a version's lines: from the first past version that holds them, or else from the newest.
// Single lines come first, then pages, then sets of a group's lines, and last what a comparison
// asks.
part of base

// How many lines a loop prefetches ahead of the one that it's working on.
pub const lookahead = 16

// Whether a version that's held is known to have the same line as the newest.
pub inline fn Base.is_current(self, version: Version, number: Size) -> Bool {
  claim if result { @numbered_line(version, number) == line_in(@bytes, number) }

  (group, page, position) = place_of(number)
  proof unreplaced_is_newest(self, start_of(@past, version), group, page, position)
  version == @newest
    or not (@traces.get(group) is some(trace) and is_set(trace.replaced[page], position))
}

// A line of a version that's held. Past the table's end, its bytes are either missing or zero.
pub inline fn Base.line(self, version: Version, number: Size) -> [u8] {
  claim result.size <= line_size and line_in(result, 0) == @numbered_line(version, number)

  if @is_current(version, number) { line_of(@bytes, number) } else { @search_past(version, number) }
}

// The same as a whole line, by its place in a group of the table.
pub inline fn Base.whole_line(
  self,
  version: Version,
  group: Size,
  page: Position,
  position: Position,
) -> Line {
  require group * group_size < @bytes.size
  claim never panics
  claim terminates
  claim result == @line_at(version, group, page, position)

  padded(@line(version, line_number(group, page, position)))
}

pub inline fn Base.newest_line(self, group: Size, page: Position, position: Position) -> Line {
  require group * group_size < @bytes.size
  claim never panics
  claim result == line_in(@bytes, number_of(group, page, position))
  claim result == @line_at(@newest, group, page, position)

  padded(line_of(@bytes, line_number(group, page, position)))
}

inline fn line_of(bytes: [u8], number: Size) -> [u8] {
  claim result.size <= line_size and line_in(result, 0) == line_in(bytes, number)

  at = number * line_size
  if at + line_size <= bytes.size { return bytes[at..at + line_size] }
  bytes[min(at, bytes.size)..]
}

fn Base.search_past(self, version: Version, number: Size) -> [u8] {
  require number / lines_per_group * group_size < @bytes.size
  claim never panics
  claim terminates
  claim result.size <= line_size and line_in(result, 0) == @numbered_line(version, number)

  spec (group, page, position) = (number / 4096, number / 64 % 64, number % 64)
  for index in @past_index(version)..@past.size {
    invariant @numbered_line(version, number)
      == line_from(@past, @bytes, index, group, page, position)

    if @past[index].replaced.line(number) is some(line) { return line }
  }

  line_of(@bytes, number)
}

// Copies bytes from within one page of the newest version.
pub inline fn Base.read_newest(self, at: Size, edit out: [u8]) {
  claim every i in 0..out.size { at + i < @bytes.size and out[i] == @bytes[at + i] }

  source = @bytes[at..at + out.size]
  if out.size != page_size { return out.copy_from(source) }

  // The processor's own prefetching stops at the end of each page. This runs on into the next one,
  // which then loads while a caller that scans the table is busy with this one.
  for start in 0..page_size by line_size {
    @bytes.prefetch(at + start + page_size / 2)
    out[start..start + line_size].copy_from(source[start..start + line_size])
  }
}

// Copies those of a page's wanted lines that a version doesn't share with the newest. `out` stands
// for the page's bytes from `offset` on, and has the newest version's bytes for the wanted lines.
pub inline fn Base.read_replaced(
  self,
  version: Version,
  group: Size,
  page: Position,
  offset: Size,
  edit out: [u8],
  wanted: u64,
) {
  require offset + out.size <= page_size
  proved require every i in 0..out.size {
    if is_set(wanted, (offset + i) / 64) {
      out[i] == line_in(@bytes, number_of(group, page, (offset + i) / 64))[(offset + i) % 64]
    }
  }

  claim every i in 0..out.size {
    out[i]
      == if is_set(wanted, (offset + i) / 64) {
        @line_at(version, group, page, (offset + i) / 64)[(offset + i) % 64]
      } else {
        (old out)[i]
      }
  }

  if version == @newest { return }
  var sought = wanted & @traces[group].replaced[page], index = @past_index(version)
  prove every position in 0..64 {
    is_set(@traces[group].replaced[page], position)
      or @line_at(version, group, page, position)
        == line_in(@bytes, number_of(group, page, position))
  } by {
    unreplaced_is_newest(self, index, group, page, position)
  }

  while index < @past.size and sought != 0 {
    invariant every position in 0..64 {
      if is_set(sought, position) {
        is_set(wanted, position)
          and @line_at(version, group, page, position)
            == line_from(@past, @bytes, index, group, page, position)
      }
    }

    invariant every i in 0..out.size {
      spec position = (offset + i) / 64
      out[i]
        == if is_set(wanted, position) and not is_set(sought, position) {
          @line_at(version, group, page, position)[(offset + i) % 64]
        } else {
          (old out)[i]
        }
    }

    proof look_in_group(@past, @bytes, index, group)
    @past[index].replaced.read_lines(group, page, offset, edit out, edit sought)
    index += 1
  }

  proof look_in_group(@past, @bytes, index, group)
}

// Starts loading a line of the newest version. It may straddle two of the processor's own lines.
pub inline fn Base.prefetch(self, number: Size) {
  @bytes.prefetch(number * line_size)
  @bytes.prefetch(number * line_size + line_size - 1)
}

// A line as it reads through a group's changes, over a version.
pub inline fn Base.line_through(
  self,
  changes: Group,
  version: Version,
  group: Size,
  page: Position,
  position: Position,
) -> Line {
  require group * group_size < @bytes.size
  claim never panics
  claim terminates
  claim result == (changes.stored(page, position) else @line_at(version, group, page, position))

  changes.whole_line(page, position) else @whole_line(version, group, page, position)
}

// Those of a set of a group's lines in which a version differs from `changes` over the version
// `under`. That's quicker than a search for each.
pub inline fn Base.differing(
  self,
  version: Version,
  group: Size,
  wanted: Bitmaps,
  changes: Group,
  under: Version,
) -> Bitmaps {
  require group * group_size < @bytes.size
  claim every page in 0..64 {
    every position in 0..64 {
      is_set(result[page], position)
        == (is_set(wanted[page], position)
          and @differs(version, changes, under, group, page, position))
    }
  }

  var found = copy no_lines, sought = copy wanted, next = @past_index(version)
  loop {
    invariant @is_sought(version, group, next, sought, wanted)
    invariant every page in 0..64 {
      every position in 0..64 {
        is_set(found[page], position)
          == (is_set(wanted[page], position)
            and not is_set(sought[page], position)
            and @differs(version, changes, under, group, page, position))
      }
    }

    held = @take_held(version, group, edit next, edit sought) else break
    replaced = @past[next - 1].replaced.groups[group]
    more = lines_where(held, (page, position) => {
      replaced.whole_line(page, position) is some(line)
        and differ(line, @line_through(changes, under, group, page, position))
    })

    prove every page in 0..64 {
      every position in 0..64 {
        is_set(more[page], position)
          == (is_set(held[page], position)
            and @differs(version, changes, under, group, page, position))
      }
    }

    add_lines(edit found, more)
  }

  rest = lines_where(sought, (page, position) => {
    differ(
      @newest_line(group, page, position),
      @line_through(changes, under, group, page, position),
    )
  })

  prove every page in 0..64 {
    every position in 0..64 {
      is_set(rest[page], position)
        == (is_set(sought[page], position)
          and @differs(version, changes, under, group, page, position))
    }
  }

  add_lines(edit found, rest)
  found
}

pub spec fn Base.differs(
  self,
  version: Version,
  changes: Group,
  under: Version,
  group: Size,
  page: Position,
  position: Position,
) -> Bool {
  @line_at(version, group, page, position)
    != (changes.stored(page, position) else @line_at(under, group, page, position))
}

// Copies a set of a group's lines from a version, over those that `pages` has on its sheet.
pub inline fn Base.copy_to_sheet(
  self,
  version: Version,
  group: Size,
  wanted: Bitmaps,
  edit pages: Group,
) {
  require group * group_size < @bytes.size
  claim every page in 0..64 { pages.bitmap(page) == (old pages).bitmap(page) }
  claim every page in 0..64 {
    every position in 0..64 {
      pages.stored(page, position)
        == if is_set(wanted[page], position) {
          some(@line_at(version, group, page, position))
        } else {
          (old pages).stored(page, position)
        }
    }
  }

  var sought = copy wanted, next = @past_index(version)
  loop {
    invariant @is_sought(version, group, next, sought, wanted)
    invariant every page in 0..64 { pages.bitmap(page) == (old pages).bitmap(page) }
    invariant every page in 0..64 {
      every position in 0..64 {
        pages.stored(page, position)
          == if is_set(wanted[page], position) and not is_set(sought[page], position) {
            some(@line_at(version, group, page, position))
          } else {
            (old pages).stored(page, position)
          }
      }
    }

    held = @take_held(version, group, edit next, edit sought) else break
    replaced = @past[next - 1].replaced.groups[group]
    pages.put_on_sheet(held, (page, position) => replaced.held_line(page, position))
  }

  pages.put_on_sheet(sought, (page, position) => @newest_line(group, page, position))
}

// One step of a search for a version's lines. It moves `next` beyond another past version, and
// takes the lines that this holds out of `sought`. It returns none once the rest are the newest
// version's.
inline fn Base.take_held(
  self,
  _version: Version,
  group: Size,
  edit next: Size,
  edit sought: Bitmaps,
) -> Bitmaps? {
  proved require @is_sought(_version, group, next, sought, sought)
  claim if result is some(held) {
    0 < next <= @past.size
      and @is_sought(_version, group, next, sought, old sought)
      and every page in 0..64 {
        every position in 0..64 {
          if is_set(held[page], position) {
            is_set((old sought)[page], position)
              and not is_set(sought[page], position)
              and @past[next - 1].replaced.stored(group, page, position)
                == @line_at(_version, group, page, position)
          } else {
            is_set(sought[page], position) == is_set((old sought)[page], position)
          }
        }
      }
  } else {
    sought == old sought and every page in 0..64 {
      every position in 0..64 {
        if is_set(sought[page], position) {
          @line_at(_version, group, page, position)
            == line_in(@bytes, number_of(group, page, position))
        }
      }
    }
  }

  while next < @past.size and @past[next].replaced.groups[group].pages() == 0 {
    invariant @is_sought(_version, group, next, sought, sought)

    proof look_in_group(@past, @bytes, next, group)
    next += 1
  }

  proof look_in_group(@past, @bytes, next, group)
  if next >= @past.size { return none }
  prove every page in 0..64 {
    every position in 0..64 {
      is_set(@traces[group].replaced[page], position)
        or line_from(@past, @bytes, next, group, page, position)
          == line_in(@bytes, number_of(group, page, position))
    }
  } by {
    unreplaced_is_newest(self, next, group, page, position)
  }

  if is_empty(bitmaps_by(page => sought[page] & @traces[group].replaced[page])) { return none }
  @past[next].replaced.prefetch(group + 1)
  held = @past[next].replaced.groups[group].bitmaps()
  next += 1
  found = bitmaps_by(page => sought[page] & held[page])
  sought = bitmaps_by(page => sought[page] & ~held[page])
  found
}

// The lines of a group whose numbers are listed, which it starts loading.
pub inline fn Base.listed_lines(self, numbers: [Int], group: Size) -> Bitmaps? {
  claim if is_ascending(numbers) {
    every page in 0..64 {
      every position in 0..64 {
        numbers.has(number_of(group, page, position))
          == (result is some(lines) and is_set(lines[page], position))
      }
    }
  }

  first = group * lines_per_group
  start = count_below(numbers, first)
  end = count_below(numbers, first + lines_per_group)

  if start >= end { return none }
  var listed = copy no_lines
  for i in start..end {
    invariant if is_ascending(numbers) {
      every page in 0..64 {
        every position in 0..64 {
          is_set(listed[page], position)
            == any done in start..i { numbers[done] == number_of(group, page, position) }
        }
      }
    }

    @prefetch(numbers[i])
    (_, page, position) = place_of(numbers[i])
    add_line(edit listed, page, position)
  }

  listed
}

// Two versions differ in a line only if a version between them holds it. If one does, they surely
// differ, unless the line is marked as recurring.
pub spec fn Base.tells_apart(
  self,
  a: Version,
  b: Version,
  between: [Past],
  group: Size,
  page: Position,
  position: Position,
) -> Bool {
  is_same = @line_at(a, group, page, position) == @line_at(b, group, page, position)
  if is_held_by(between, group, page, position) {
    @is_recurring(group, page, position) or not is_same
  } else {
    is_same
  }
}

pub spec fn is_held_by(versions: [Past], group: Size, page: Position, position: Position) -> Bool {
  any i in 0..versions.size {
    versions[i].replaced.stored(group, page, position) is not none
  }
}

pub spec fn Base.is_recurring(self, group: Size, page: Position, position: Position) -> Bool {
  group < @traces.size and is_set(@traces[group].recurring[page], position)
}

pub spec fn Base.is_between(self, a: Version, b: Version, between: [Past]) -> Bool {
  every group: Size {
    every page in 0..64 {
      every position in 0..64 { @tells_apart(a, b, between, group, page, position) }
    }
  }
}

// The past versions that hold every line in which two versions may differ.
pub fn Base.between(self, a: Version, b: Version) -> [Past] {
  claim @is_between(a, b, result)

  prove every group: Size {
    every page in 0..64 {
      every position in 0..64 {
        @tells_apart(
          a,
          b,
          @past[start_of(@past, min(a, b))..start_of(@past, max(a, b))],
          group,
          page,
          position,
        )
      }
    }
  } by {
    versions_differ(self, a, b, group, page, position)
  }

  @past[@past_index(min(a, b))..@past_index(max(a, b))]
}

// The lines of a group that may be the same in two versions, though they were replaced in between.
pub inline fn Base.recurring(self, group: Size) -> Bitmaps {
  claim every page in 0..64 {
    every position in 0..64 {
      is_set(result[page], position) == @is_recurring(group, page, position)
    }
  }

  @traces.get(group)?.recurring else no_lines
}
