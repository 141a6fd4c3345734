// Why each way of writing does what `has_written` says. None of this is compiled.
part of writer

// A page's original lines.
spec fn Writer.under(self, group: Size, page: Position) -> List<Line> {
  opaque

  claim result.size == 64
  claim every position in 0..64 {
    result[position] == @base.line_at(@version, group, page, position)
  }

  range_list(0, 64).map(position => @base.line_at(@version, group, page, position % 64))
}

spec fn is_page_of(lines: Overlay, changes: Layer, group: Size, page: Position) -> Bool {
  lines.bitmap == changes.bitmap(group, page)
    and every position in 0..64 { lines.get(position) == changes.stored(group, page, position) }
}

// An overlay by itself reads as its page does in the layer.
proof fn overlay_is_page(
  writer: Writer,
  changes: Layer,
  group: Size,
  page: Position,
  lines: Overlay,
) {
  spec view = writer.view(changes)
  spec under = writer.under(group, page)

  require is_page_of(lines, changes, group, page)

  claim every position in 0..64 {
    overlay.seen(lines, under, position) == view.seen(group, page, position)
  }

  claim overlay.is_full(lines) == view.is_full(group, page)
  claim overlay.is_minimal(lines, under) == view.is_minimal(group, page)
  claim overlay.changed_count(lines, under) == view.changed_count(group, page)

  prove every position in 0..64 {
    overlay.seen(lines, under, position) == view.seen(group, page, position)
  }

  unfold view.changed_count(group, page)
}

proof fn overlay_written(
  writer: Writer,
  before: Layer,
  after: Layer,
  group: Size,
  page: Position,
  was: Overlay,
  now: Overlay,
  offset: Size,
  bytes: [u8],
) {
  spec under = writer.under(group, page)
  spec at = number_of(group, page, 0) * 64 + offset

  require is_page_of(was, before, group, page), is_page_of(now, after, group, page)
  require overlay.has_written(now, was, under, offset, bytes)
  require overlay.follows_density(now, was, under, writer.max_lines)

  claim writer.has_written_page(before, after, group, page, at, bytes)

  overlay_is_page(writer, before, group, page, was)
  overlay_is_page(writer, after, group, page, now)
}

// A write to a page holds between any two layers that have the same lines there.
proof fn written_page_carries_over(
  writer: Writer,
  before: Layer,
  after: Layer,
  other_before: Layer,
  other_after: Layer,
  group: Size,
  page: Position,
  at: Int,
  bytes: [u8],
) {
  require writer.has_written_page(before, after, group, page, at, bytes)
  require other_before.agrees_on(before, group, page), other_after.agrees_on(after, group, page)
  claim writer.has_written_page(other_before, other_after, group, page, at, bytes)

  same_lines_count_the_same(writer.view(after), writer.view(other_after), group, page)
  same_page_is_as_tidy(writer, before, other_before, group, page)
  same_page_is_as_tidy(writer, after, other_after, group, page)
  unfold writer.has_written_page(before, after, group, page, at, bytes)
}

pub proof fn same_page_is_as_tidy(writer: Writer, a: Layer, b: Layer, group: Size, page: Position) {
  require b.agrees_on(a, group, page)
  claim writer.is_tidy(a, group, page) == writer.is_tidy(b, group, page)
}

proof fn written_after_nothing(
  writer: Writer,
  before: Layer,
  same: Layer,
  after: Layer,
  at: Int,
  bytes: [u8],
) {
  require same.agrees(before), writer.has_written(same, after, at, bytes)
  claim writer.has_written(before, after, at, bytes)

  prove every group: Size {
    every page in 0..64 {
      if is_touched(group, page, at, bytes.size) {
        writer.has_written_page(before, after, group, page, at, bytes)
      }
    }
  } by {
    written_page_carries_over(writer, same, after, before, after, group, page, at, bytes)
  }
}

// Whether a write has reached the pages that its first `done` bytes are in.
spec fn Writer.has_written_up_to(
  self,
  before: Layer,
  after: Layer,
  at: Int,
  bytes: [u8],
  done: Int,
) -> Bool {
  after.groups.size == before.groups.size and every group: Size {
    every page in 0..64 {
      if is_touched(group, page, at, done) {
        @has_written_page(before, after, group, page, at, bytes)
      } else {
        after.agrees_on(before, group, page)
      }
    }
  }
}

proof fn page_written(
  writer: Writer,
  first: Layer,
  before: Layer,
  after: Layer,
  index: Size,
  changed: Position,
  at: Int,
  bytes: [u8],
  start: Int,
  end: Int,
) {
  spec page_start = number_of(index, changed, 0) * 64

  require 0 <= start < end <= bytes.size,
    at + start == max(at, page_start),
    at + end == min(at + bytes.size, page_start + page_size)
  require writer.has_written_up_to(first, before, at, bytes, start),
    after.agrees_except(before, index, changed)
  require writer.has_written_page(before, after, index, changed, at + start, bytes[start..end])

  claim writer.has_written_up_to(first, after, at, bytes, end)

  prove not is_touched(index, changed, at, start)
  written_page_carries_over(writer, before, after, first, after, index, changed, at, bytes)

  prove every group: Size {
    every page in 0..64 {
      if is_touched(group, page, at, start) {
        writer.has_written_page(first, after, group, page, at, bytes)
      }
    }
  } by {
    written_page_carries_over(writer, first, before, first, after, group, page, at, bytes)
  }
}

// What a write within one line does, if its page is full before and after, or neither.
spec fn Writer.has_written_line(
  self,
  before: Layer,
  after: Layer,
  group: Size,
  page: Position,
  position: Position,
  offset: Size,
  bytes: [u8],
) -> Bool {
  original = @view(before).original(group, page, position)
  line = patched(@view(before).seen(group, page, position), offset, bytes)
  (after.agrees(before) and before.stored(group, page, position) is none and line == original)
    or (after.has_put(before, group, page, position, line)
      and (before.bitmap(group, page) == all_positions
        or (line != original
          and after.bitmap(group, page) != all_positions
          and (before.stored(group, page, position) is not none
            or after.bitmap(group, page).count_ones() <= @max_lines))))
}

proof fn line_written(
  writer: Writer,
  before: Layer,
  after: Layer,
  index: Size,
  changed: Position,
  its_position: Position,
  offset: Size,
  bytes: [u8],
) {
  spec at = number_of(index, changed, its_position) * 64 + offset

  require 0 < bytes.size <= line_size - offset
  require writer.has_written_line(before, after, index, changed, its_position, offset, bytes)

  claim writer.has_written(before, after, at, bytes)

  prove every position in 0..64 {
    spec line = writer.view(before).seen(index, changed, position)
    position == its_position
      or patched(line, at - number_of(index, changed, position) * 64, bytes) == line
  }

  prove every position in 0..64 {
    writer.view(after).seen(index, changed, position) == patched(
      writer.view(before).seen(index, changed, position),
      at - number_of(index, changed, position) * 64,
      bytes,
    )
  }

  packed.adding_again_changes_nothing(before.bitmap(index, changed), its_position)
  prove before.stored(index, changed, its_position) is none
    or after.bitmap(index, changed) == before.bitmap(index, changed)
  prove writer.view(after).is_full(index, changed) == writer.view(before).is_full(index, changed)
  prove if writer.is_tidy(before, index, changed) { writer.is_tidy(after, index, changed) }
}

proof fn overlay_lines_written(
  writer: Writer,
  before: Layer,
  after: Layer,
  lines: Layer,
  bytes: [u8],
  group: Size,
  page: Position,
  was: Overlay,
  now: Overlay,
) {
  spec under = writer.under(group, page)

  require is_page_of(was, before, group, page), is_page_of(now, after, group, page)
  require makes_page(lines, writer.view(before), bytes, group, page)
  require overlay.follows_density(now, was, under, writer.max_lines)
  require every position in 0..64 {
    overlay.seen(now, under, position)
      == (lines.stored(group, page, position) else overlay.seen(was, under, position))
  }

  claim writer.has_written_page(before, after, group, page, 0, bytes)

  overlay_is_page(writer, before, group, page, was)
  overlay_is_page(writer, after, group, page, now)
}

// Whether the first `count` pages have had their lines, and every other page is as it was.
spec fn Writer.has_put_pages(
  self,
  before: Layer,
  after: Layer,
  lines: Layer,
  bytes: [u8],
  count: Int,
) -> Bool {
  after.groups.size == before.groups.size and every group: Size {
    every page in 0..64 {
      if group * 64 + page < count and lines.bitmap(group, page) != 0 {
        @has_written_page(before, after, group, page, 0, bytes)
      } else {
        after.agrees_on(before, group, page)
      }
    }
  }
}

proof fn same_page_is_made(
  writer: Writer,
  first: Layer,
  same: Layer,
  lines: Layer,
  bytes: [u8],
  group: Size,
  page: Position,
) {
  require makes_page(lines, writer.view(first), bytes, group, page)
  require same.agrees_on(first, group, page)
  claim makes_page(lines, writer.view(same), bytes, group, page)
}

proof fn page_put(
  writer: Writer,
  first: Layer,
  before: Layer,
  after: Layer,
  lines: Layer,
  bytes: [u8],
  index: Size,
  changed: Position,
) {
  spec count = index * 64 + changed

  require writer.has_put_pages(first, before, lines, bytes, count)
  require lines.bitmap(index, changed) != 0, after.agrees_except(before, index, changed)
  require writer.has_written_page(before, after, index, changed, 0, bytes)

  claim writer.has_put_pages(first, after, lines, bytes, count + 1)

  written_page_carries_over(writer, before, after, first, after, index, changed, 0, bytes)
  prove every group: Size {
    every page in 0..64 {
      if group * 64 + page < count and lines.bitmap(group, page) != 0 {
        writer.has_written_page(first, after, group, page, 0, bytes)
      }
    }
  } by {
    written_page_carries_over(writer, first, before, first, after, group, page, 0, bytes)
  }
}

// Writing what a page already has is the same as leaving it alone.
proof fn page_needs_no_lines(
  writer: Writer,
  before: Layer,
  after: Layer,
  lines: Layer,
  bytes: [u8],
  group: Size,
  page: Position,
) {
  require makes_page(lines, writer.view(before), bytes, group, page)
  require lines.bitmap(group, page) == 0, after.agrees_on(before, group, page)
  claim writer.has_written_page(before, after, group, page, 0, bytes)

  same_page_is_as_tidy(writer, before, after, group, page)
}

proof fn all_pages_put(writer: Writer, before: Layer, after: Layer, lines: Layer, bytes: [u8]) {
  require makes_write(lines, writer.view(before), bytes)
  require writer.has_put_pages(before, after, lines, bytes, lines.groups.size * 64)
  claim writer.has_written(before, after, 0, bytes)

  prove every group: Size {
    every page in 0..64 {
      if is_touched(group, page, 0, bytes.size) {
        writer.has_written_page(before, after, group, page, 0, bytes)
      } else {
        after.agrees_on(before, group, page)
      }
    }
  } by {
    if lines.bitmap(group, page) == 0 {
      page_needs_no_lines(writer, before, after, lines, bytes, group, page)
    }
  }
}
