// The plain version of a scenario, which the claims hold the real one to. It has three whole
// copies of the table, and follows SPEC.md and NOTES.md. None of this is compiled.
import ./units { Line, is_ascending, line_in }

pub spec data Replica {
  start: List<u8>,         // The base that it started from.
  bytes: List<u8>,         // What it sees now.
  last_applied: List<u8>,  // Each line as it was when it was last applied, or else `start`.
  full_pages: List<Bool>,
  max_lines: Int,
}

pub spec fn Replica.of(base: [u8], max_lines: Int) -> Replica {
  full_pages = range_list(0, base.size.ceil_div(4096)).map(_ => false)
  Replica { start: base, bytes: base, last_applied: base, full_pages, max_lines }
}

pub spec fn Replica.line(self, number: Int) -> Line { line_in(@bytes, number) }

pub spec fn Replica.original(self, number: Int) -> Line { line_in(@start, number) }

pub spec fn Replica.has_changed(self, number: Int) -> Bool { @line(number) != @original(number) }

pub spec fn Replica.is_full(self, page: Int) -> Bool { @full_pages.get(page) else false }

// How many of a page's lines have changed.
pub spec fn Replica.changed_count(self, page: Int) -> Int {
  opaque

  range_list(0, 64).count(position => @has_changed(page * 64 + position))
}

// A write replaces just its own bytes. A page that it touches then becomes full if it has passed
// the density, and stays full if it was.
pub spec fn Replica.write(self, at: Int, part: [u8]) -> Replica {
  opaque

  claim result.start == @start and result.max_lines == @max_lines
  claim result.last_applied == @last_applied
  claim result.bytes.size == @bytes.size and result.full_pages.size == @full_pages.size
  claim if 0 <= at <= @bytes.size - part.size {
    result.bytes == @bytes[..at] + part + @bytes[at + part.size..]
  }

  bytes = range_list(0, @bytes.size).map(i => part.get(i - at) else @bytes[i])
  written = Replica { ..self, bytes }
  full_pages = range_list(0, @full_pages.size).map(page => {
    @is_full(page) or (touches(at, part.size, page) and written.changed_count(page) > @max_lines)
  })

  Replica { ..written, full_pages }
}

// Whether a page has any of the `size` bytes from offset `at` on.
pub spec fn touches(at: Int, size: Int, page: Int) -> Bool {
  size > 0 and page * 4096 < at + size and at < (page + 1) * 4096
}

// Writes each value in turn, at the offset with the same index.
pub spec fn Replica.write_numbers(self, offsets: [Int], values: [u64]) -> Replica {
  opaque

  claim result.start == @start and result.last_applied == @last_applied
  decreases values.size

  value = values.last() else return self
  at = offsets.get(values.size - 1) else 0
  @write_numbers(offsets, values[..values.size - 1]).write(at, value.le_bytes())
}

// Whether these are the numbers of just the lines whose bytes differ between two tables, in order.
pub spec fn are_differing_lines(numbers: [Int], a: [u8], b: [u8]) -> Bool {
  is_ascending(numbers) and every number: Int {
    numbers.has(number) == (line_in(a, number) != line_in(b, number))
  }
}

// A successful apply changes nothing else of the replica.
pub spec fn Replica.applied(self) -> Replica { Replica { ..self, last_applied: @bytes } }

// Whether an apply copies a line into the base.
pub spec fn Replica.is_covered(self, number: Int) -> Bool {
  @has_changed(number) or @line(number) != line_in(@last_applied, number)
}

// Whether an apply would replace a line of the base that isn't what the replica last applied.
pub spec fn Replica.conflicts_with(self, base: [u8], number: Int) -> Bool {
  now = line_in(base, number)
  @is_covered(number) and now != line_in(@last_applied, number) and now != @line(number)
}

// Whether a base has gained the replica's covered lines, and kept every other.
pub spec fn Replica.is_applied(self, before: [u8], after: [u8]) -> Bool {
  after.size == before.size and every number: Int {
    line_in(after, number)
      == if @is_covered(number) { @line(number) } else { line_in(before, number) }
  }
}

// An apply with a list moves the last applied bytes in just the listed lines.
pub spec fn Replica.applied_in(self, listed: [Int]) -> Replica {
  Replica { ..self, last_applied: with_lines(@last_applied, @bytes, listed) }
}

// A table with the listed lines of another.
pub spec fn with_lines(bytes: [u8], source: [u8], listed: [Int]) -> List<u8> {
  opaque

  claim result.size == bytes.size
  claim every at in 0..bytes.size {
    result[at] == if listed.has(at / 64) { source.get(at) else 0 } else { bytes[at] }
  }

  range_list(0, bytes.size).map(at => {
    if listed.has(at / 64) { source.get(at) else 0 } else { bytes[at] }
  })
}

// Whether a base has gained those of the replica's covered lines that are listed, and kept every
// other.
pub spec fn Replica.is_applied_in(self, listed: [Int], before: [u8], after: [u8]) -> Bool {
  after.size == before.size and every number: Int {
    line_in(after, number)
      == if listed.has(number) and @is_covered(number) {
        @line(number)
      } else {
        line_in(before, number)
      }
  }
}

// Whether two tables have the same bytes in the field that the byte at offset `at` is in.
pub spec fn has_same_field(a: [u8], b: [u8], at: Int) -> Bool {
  at < 0 or every i in at / 8 * 8..at / 8 * 8 + 8 { a.get(i) == b.get(i) }
}

// The three tables that catching up or combining goes by.
pub spec data Sides { mine: List<u8>, theirs: List<u8>, earlier: List<u8> }

pub spec type Outcome = mine | theirs | clash

// The rule for the field that the byte at offset `at` is in.
pub spec fn Sides.outcome(self, at: Int) -> Outcome {
  if has_same_field(@theirs, @earlier, at) or has_same_field(@theirs, @mine, at) {
    :mine
  } else if has_same_field(@mine, @earlier, at) {
    :theirs
  } else {
    :clash
  }
}

// Whether a field that clashes begins at this offset.
pub spec fn Sides.clashes_at(self, at: Int) -> Bool {
  opaque

  at % 8 == 0 and @outcome(at) is :clash
}

pub spec fn Sides.has_clash(self) -> Bool {
  any at: Int { @clashes_at(at) }
}

// Whether these are the offsets of just the fields that clash, in order.
pub spec fn Sides.are_clashes(self, offsets: [Int]) -> Bool {
  is_ascending(offsets) and every at: Int { offsets.has(at) == @clashes_at(at) }
}

pub spec fn Sides.merged_byte(self, at: Int, theirs_win: Bool) -> u8 {
  is_theirs = match @outcome(at) {
    :mine => false
    :theirs => true
    :clash => theirs_win
  }

  (if is_theirs { @theirs.get(at) } else { @mine.get(at) }) else 0
}

pub spec fn Sides.merged(self, theirs_win: Bool) -> List<u8> {
  opaque

  claim result.size == @mine.size
  claim every at in 0..result.size { result[at] == @merged_byte(at, theirs_win) }

  range_list(0, @mine.size).map(at => @merged_byte(at, theirs_win))
}

pub spec fn Replica.against_base(self, base: [u8]) -> Sides {
  Sides { mine: @bytes, theirs: base, earlier: @last_applied }
}

// It's a replica that's started from the base, and given the result in one write.
pub spec fn Replica.caught_up(self, base: [u8], theirs_win: Bool) -> Replica {
  Replica.of(base, @max_lines).write(0, @against_base(base).merged(theirs_win))
}

pub spec fn Replica.against(self, other: Replica) -> Sides {
  Sides { mine: @bytes, theirs: other.bytes, earlier: other.start }
}

// Combining is one write of the result.
pub spec fn Replica.combined(self, other: Replica, theirs_win: Bool) -> Replica {
  @write(0, @against(other).merged(theirs_win))
}
