// How a batch keeps up with its replica, a number at a time. None of this is compiled.
part of batch

spec fn Progress.has_come_from(self, before: Progress, count: Int) -> Bool {
  identical(@first, before.first) and identical(@offsets, before.offsets) and @values.size == count
}

// Whether the first `count` of these offsets are done.
spec fn Progress.is_at(self, writer: Writer, offsets: [Int], count: Int) -> Bool {
  identical(@offsets, offsets)
    and @values.size == count
    and is_writer_of(writer, @now())
    and every at in offsets { 0 <= at <= writer.base.bytes.size - 8 }
}

spec fn is_shown_at(changes: Layer, model: Replica, at: Int) -> Bool {
  0 <= at
    and at / group_size < changes.groups.size
    and shows_page(changes.groups[at / group_size], model, at / group_size, at / 4096 % 64)
}

proof fn shown_number_reads_right(
  writer: Writer,
  changes: Layer,
  model: Replica,
  at: Int,
  value: u64,
) {
  require is_writer_of(writer, model), 0 <= at <= model.bytes.size - 8
  require is_shown_at(changes, model, at), is_shown_at(changes, model, at + 7)
  require every i in 0..8 { value.le_bytes()[i] == writer.view(changes).byte(at + i) }
  claim has_number(model.bytes, at, value)

  prove every i in 0..8 { writer.view(changes).byte(at + i) == model.bytes[at + i] } by {
    shown_byte_reads_right(writer.view(changes), model, at + i)
  }
}

// A job's own offsets.
spec fn offsets_of(grouped: [Int], bounds: [Size], index: Int) -> [Int] {
  (start, end) = (bounds.get(index) else 0, bounds.get(index + 1) else 0)
  if start <= end <= grouped.size { grouped[start..end] } else { [] }
}

// Whether the layer will stand for the replica once each job's copies are stored.
spec fn will_show(jobs: [Job], first: Size, changes: Layer, model: Replica) -> Bool {
  changes.groups.size == model.bytes.size.ceil_div(group_size)
    and first + jobs.size <= changes.groups.size
    and every group, pages in changes.groups {
      if first <= group < first + jobs.size {
        jobs[group - first].copies.will_show_group(pages, model, group)
      } else {
        shows_group(pages, model, group)
      }
    }
}

// Whether these offsets are aligned ones in the job's group, and its next slots are theirs.
spec fn Job.are_next(self, offsets: [Int], start: Int, end: Int, group: Int) -> Bool {
  0 <= start <= end <= offsets.size and every i in start..end {
    offsets[i] % 8 == 0
      and offsets[i] / group_size == group
      and (@copies.pages == 0
        or if @copies.slots.get(@done + (i - start)) is some(slot) {
          @copies.is_slot_for(slot, offsets[i])
        } else {
          true
        })
  }
}

proof fn bounds_are_in_order(bounds: [Size], offsets: [Int], first: Int, index: Int) {
  require 0 <= index < bounds.size,
    are_bounds(bounds, offsets, first),
    are_within(offsets, first, first + bounds.size - 2)
  claim bounds[0] == 0 and bounds[bounds.size - 1] == offsets.size
  claim index + 1 == bounds.size or bounds[index] <= bounds[index + 1] <= offsets.size
}

proof fn group_without_copies(copies: Copies, pages: Group, model: Replica, group: Int) {
  require copies.pages == 0
  claim every page in 0..64 {
    copies.will_show(pages, model, group, page) == shows_page(pages, model, group, page)
  }
}

proof fn other_jobs_will_show(
  jobs_before: [Job],
  jobs: [Job],
  first: Size,
  index: Int,
  before: Layer,
  after: Layer,
  was: Replica,
  now: Replica,
) {
  require will_show(jobs_before, first, before, was),
    0 <= index < jobs.size,
    jobs.size == jobs_before.size,
    now.bytes.size == was.bytes.size
  require every other in 0..jobs.size {
    other == index or identical(jobs[other], jobs_before[other])
  }

  require is_confined(before, after, was, now, first + index, first + index + 1)
  require jobs[index].copies.will_show_group(after.groups[first + index], now, first + index)
  claim will_show(jobs, first, after, now)

  prove every group in 0..after.groups.size {
    every page in 0..64 {
      first <= group < first + jobs.size or shows_page(after.groups[group], now, group, page)
    }
  } by {
    same_page_is_shown(before.groups[group], after.groups[group], was, now, group, page)
  }

  prove every group in first..first + jobs.size {
    every page in 0..64 {
      group == first + index
        or jobs[group - first].copies.will_show(after.groups[group], now, group, page)
    }
  } by {
    same_page_will_show(
      jobs[group - first].copies,
      before.groups[group],
      after.groups[group],
      was,
      now,
      group,
      page,
    )
  }
}

proof fn replica_write_is_confined(changes: Layer, was: Replica, index: Size, at: Int, value: u64) {
  require 0 <= at <= was.bytes.size - 8,
    at % 8 == 0,
    at / group_size == index,
    was.full_pages.size == was.bytes.size.ceil_div(4096)
  claim is_confined(changes, changes, was, was.write(at, value.le_bytes()), index, index + 1)
}

// A write to a page that has no copies leaves those that do as they were.
proof fn loose_write_will_show(
  writer: Writer,
  copies: Copies,
  before: Layer,
  after: Layer,
  was: Replica,
  index: Size,
  at: Int,
  value: u64,
) {
  spec now = was.write(at, value.le_bytes())

  require is_writer_of(writer, was),
    0 <= at <= was.bytes.size - 8,
    at % 8 == 0,
    at / group_size == index,
    not is_set(copies.pages, at / 4096 % 64)
  require index < before.groups.size,
    copies.will_show_group(before.groups[index], was, index),
    writer.has_written(before, after, at, value.le_bytes())

  claim is_confined(before, after, was, now, index, index + 1)
  claim copies.will_show_group(after.groups[index], now, index)

  prove every group in 0..before.groups.size {
    every page in 0..64 {
      has_followed(
        before.groups[group],
        after.groups[group],
        was,
        at,
        value.le_bytes(),
        group,
        page,
      )
    }
  } by {
    page_follows(writer, before, after, was, group, page, at, value.le_bytes())
  }

  prove every page in 0..64 { copies.will_show(after.groups[index], now, index, page) } by {
    if page != at / 4096 % 64 {
      same_page_will_show(copies, before.groups[index], after.groups[index], was, now, index, page)
    }
  }
}
