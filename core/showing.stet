// When a layer over a version of the base stands for a Replica, and why a write keeps it so. None
// of this is compiled.
import ./base { Base, Version }
import ./group { Group }
import ./layer { Layer }
import ./packed { Position, all_positions, counts_positions, is_set }
import ./replica { Replica, touches }
import ./units { group_size, line_in, number_of, patched }
import ./view { View, overlay_counts_changes }
import ./writer { Writer }

// Whether a version of the base is the one that a replica started from.
pub spec fn is_start_of(base: Base, version: Version, model: Replica) -> Bool {
  model.start.size == base.bytes.size
    and model.bytes.size == base.bytes.size
    and model.full_pages.size == base.bytes.size.ceil_div(4096)
    and reads_as(base, version, model.start)
}

pub spec fn reads_as(base: Base, version: Version, bytes: [u8]) -> Bool {
  opaque

  every group: Size {
    every page in 0..64 {
      every position in 0..64 {
        base.line_at(version, group, page, position)
          == line_in(bytes, number_of(group, page, position))
      }
    }
  }
}

// Whether a writer has what it needs to write to a layer that stands for this replica.
pub spec fn is_writer_of(writer: Writer, model: Replica) -> Bool {
  is_start_of(writer.base, writer.version, model) and model.max_lines == writer.max_lines
}

// A page is full just if the replica's is, and has its lines. Any other page holds just the lines
// that have changed, and no more than the density allows.
pub spec fn shows_page(pages: Group, model: Replica, group: Int, page: Position) -> Bool {
  opaque

  is_full = pages.bitmap(page) == all_positions
  is_full == model.is_full(group * 64 + page)
    and (is_full or pages.bitmap(page).count_ones() <= model.max_lines)
    and every position in 0..64 {
      number = number_of(group, page, position)
      pages.stored(page, position)
        == if is_full or model.has_changed(number) { some(model.line(number)) } else { none }
    }
}

pub spec fn shows_group(pages: Group, model: Replica, group: Int) -> Bool {
  every page in 0..64 { shows_page(pages, model, group, page) }
}

pub spec fn shows_groups(changes: Layer, model: Replica, first: Int, end: Int) -> Bool {
  0 <= first
    and end <= changes.groups.size
    and every group in first..end { shows_group(changes.groups[group], model, group) }
}

pub spec fn shows(changes: Layer, model: Replica) -> Bool {
  changes.groups.size == model.bytes.size.ceil_div(group_size)
    and shows_groups(changes, model, 0, changes.groups.size)
}

// Whether two replicas are the same on one page.
pub spec fn has_same_page(a: Replica, b: Replica, group: Int, page: Position) -> Bool {
  a.start == b.start
    and a.max_lines == b.max_lines
    and a.is_full(group * 64 + page) == b.is_full(group * 64 + page)
    and every position in 0..64 {
      a.line(number_of(group, page, position)) == b.line(number_of(group, page, position))
    }
}

// Whether a layer and its replica have changed only in a run of groups.
pub spec fn is_confined(
  before: Layer,
  after: Layer,
  was: Replica,
  now: Replica,
  first: Int,
  end: Int,
) -> Bool {
  after.groups.size == before.groups.size and every group in 0..before.groups.size {
    every page in 0..64 {
      first <= group < end
        or (after.groups[group].agrees_on(before.groups[group], page)
          and has_same_page(was, now, group, page))
    }
  }
}

pub proof fn original_is_start(base: Base, version: Version, bytes: [u8], group: Size) {
  require reads_as(base, version, bytes)
  claim every page in 0..64 {
    every position in 0..64 {
      base.line_at(version, group, page, position)
        == line_in(bytes, number_of(group, page, position))
    }
  }
}

// A page that's shown reads as the replica's does.
pub proof fn shown_page_reads_right(view: View, model: Replica, group: Size, page: Position) {
  require is_start_of(view.base, view.version, model)
  require group < view.changes.groups.size,
    shows_page(view.changes.groups[group], model, group, page)
  claim every position in 0..64 {
    view.seen(group, page, position) == model.line(number_of(group, page, position))
      and view.original(group, page, position) == model.original(number_of(group, page, position))
  }

  claim view.is_minimal(group, page)
    and view.is_full(group, page) == model.is_full(group * 64 + page)
  claim view.is_full(group, page)
    or view.changes.bitmap(group, page).count_ones() <= model.max_lines
}

pub proof fn shown_byte_reads_right(view: View, model: Replica, at: Size) {
  spec group = at / group_size

  require is_start_of(view.base, view.version, model), at < model.bytes.size
  require group < view.changes.groups.size,
    shows_page(view.changes.groups[group], model, group, at / 4096 % 64)

  claim view.byte(at) == model.bytes[at]
}

// A page whose changed lines are all held has changed no more than it holds.
pub proof fn changes_are_among(model: Replica, page: Int, held: u64) {
  require every position in 0..64 {
    if model.has_changed(page * 64 + position) { is_set(held, position) }
  }

  claim model.changed_count(page) <= held.count_ones()

  counts_positions(held, position => 0 <= position < 64 and is_set(held, position))
}

// What a write does to a replica's page, a line at a time.
pub proof fn replica_page_written(was: Replica, at: Int, part: [u8], group: Int, page: Position) {
  spec now = was.write(at, part)
  spec number = group * 64 + page

  require 0 <= at <= was.bytes.size - part.size,
    was.full_pages.size == was.bytes.size.ceil_div(4096)

  claim every position in 0..64 {
    now.line(number_of(group, page, position)) == patched(
      was.line(number_of(group, page, position)),
      at - number_of(group, page, position) * 64,
      part,
    )
  }

  claim now.is_full(number)
      == (was.is_full(number)
        or (touches(at, part.size, number) and now.changed_count(number) > was.max_lines)) by {
    replica_density_judged(was, at, part, number)
  }
}

proof fn replica_density_judged(was: Replica, at: Int, part: [u8], page: Int) {
  spec now = was.write(at, part)

  require 0 <= at <= was.bytes.size - part.size,
    was.full_pages.size == was.bytes.size.ceil_div(4096)

  claim now.is_full(page)
    == (was.is_full(page)
      or (touches(at, part.size, page) and now.changed_count(page) > was.max_lines))

  unfold was.write(at, part)
}

pub proof fn untouched_page_is_the_same(
  was: Replica,
  at: Int,
  part: [u8],
  group: Int,
  page: Position,
) {
  require 0 <= at <= was.bytes.size - part.size,
    was.full_pages.size == was.bytes.size.ceil_div(4096)
  require not touches(at, part.size, group * 64 + page)
  claim has_same_page(was, was.write(at, part), group, page)
}

pub proof fn same_page_is_shown(
  before: Group,
  after: Group,
  was: Replica,
  now: Replica,
  group: Int,
  page: Position,
) {
  require shows_page(before, was, group, page),
    after.agrees_on(before, page),
    has_same_page(was, now, group, page)
  claim shows_page(after, now, group, page)
}

// A write does to a page just what it does to the replica's.
pub proof fn written_page_is_shown(
  writer: Writer,
  before: Layer,
  after: Layer,
  was: Replica,
  group: Size,
  page: Position,
  at: Int,
  part: [u8],
) {
  require is_writer_of(writer, was),
    0 <= at <= was.bytes.size - part.size,
    touches(at, part.size, group * 64 + page)
  require group < before.groups.size, after.groups.size == before.groups.size
  require shows_page(before.groups[group], was, group, page),
    writer.has_written_page(before, after, group, page, at, part)
  claim shows_page(after.groups[group], was.write(at, part), group, page)

  now = was.write(at, part)
  view = writer.view(after)
  shown_page_reads_right(writer.view(before), was, group, page)
  replica_page_written(was, at, part, group, page)
  unfold writer.has_written_page(before, after, group, page, at, part)

  same_lines_have_same_count(view, now, group, page)
  if not view.is_full(group, page) { overlay_counts_changes(view, group, page) }
  right_page_is_shown(view, now, group, page)
}

pub proof fn same_lines_have_same_count(view: View, model: Replica, group: Size, page: Position) {
  require every position in 0..64 {
    view.seen(group, page, position) == model.line(number_of(group, page, position))
      and view.original(group, page, position) == model.original(number_of(group, page, position))
  }

  claim view.changed_count(group, page) == model.changed_count(group * 64 + page)
}

proof fn right_page_is_shown(view: View, model: Replica, group: Size, page: Position) {
  require group < view.changes.groups.size
  require every position in 0..64 {
    view.seen(group, page, position) == model.line(number_of(group, page, position))
      and view.original(group, page, position) == model.original(number_of(group, page, position))
  }

  require view.is_minimal(group, page),
    view.is_full(group, page) == model.is_full(group * 64 + page)
  require view.is_full(group, page)
    or view.changes.bitmap(group, page).count_ones() <= model.max_lines
  claim shows_page(view.changes.groups[group], model, group, page)
}

// The same for a run of groups that has all of the write's bytes.
pub proof fn written_groups_are_shown(
  writer: Writer,
  before: Layer,
  after: Layer,
  was: Replica,
  first: Int,
  end: Int,
  at: Int,
  part: [u8],
) {
  spec now = was.write(at, part)

  require is_writer_of(writer, was), 0 <= at <= was.bytes.size - part.size
  require first * group_size <= at, at + part.size <= end * group_size
  require shows_groups(before, was, first, end), writer.has_written(before, after, at, part)

  claim shows_groups(after, now, first, end) and is_confined(before, after, was, now, first, end)

  prove every group in 0..before.groups.size {
    every page in 0..64 {
      has_followed(before.groups[group], after.groups[group], was, at, part, group, page)
    }
  } by {
    page_follows(writer, before, after, was, group, page, at, part)
  }
}

// A page that was shown still is, and one that a write doesn't touch is left alone.
pub spec fn has_followed(
  before: Group,
  after: Group,
  was: Replica,
  at: Int,
  part: [u8],
  group: Int,
  page: Position,
) -> Bool {
  now = was.write(at, part)
  (shows_page(after, now, group, page) or not shows_page(before, was, group, page))
    and (touches(at, part.size, group * 64 + page)
      or (after.agrees_on(before, page) and has_same_page(was, now, group, page)))
}

pub proof fn page_follows(
  writer: Writer,
  before: Layer,
  after: Layer,
  was: Replica,
  group: Size,
  page: Position,
  at: Int,
  part: [u8],
) {
  require is_writer_of(writer, was), 0 <= at <= was.bytes.size - part.size
  require group < before.groups.size, writer.has_written(before, after, at, part)
  claim has_followed(before.groups[group], after.groups[group], was, at, part, group, page)

  is_shown = shows_page(before.groups[group], was, group, page)
  if touches(at, part.size, group * 64 + page) {
    if is_shown {
      written_page_is_shown(writer, before, after, was, group, page, at, part)
    }
  } else {
    untouched_page_is_the_same(was, at, part, group, page)
    prove after.agrees_on(before, group, page)
    prove after.groups[group].agrees_on(before.groups[group], page)
    if is_shown {
      same_page_is_shown(
        before.groups[group],
        after.groups[group],
        was,
        was.write(at, part),
        group,
        page,
      )
    }
  }
}
