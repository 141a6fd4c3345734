// Updates many numbers, with the same result as writing each in turn.
//
// Nearly all the time goes in waiting for the base's lines and for fresh memory, and several cores
// can wait at once. So each group of pages first puts the lines that are touched on its sheet, and
// copies out the numbers. The caller's function then alters those copies, on its own thread and in
// its own order, and last each group stores them.
//
// A page that might pass the density is left to ordinary writes, since that depends on their order.
part proofs/batch

import ./base { lookahead }
import ./copies {
  Copies, no_slot, page_without_copies, put_will_show, same_page_will_show, slot_has_number,
}
import ./group { Group, min_sheet_pages }
import ./grouping {
  are_bounds, are_within, bounds_in_order, count_in, counting_one_more, is_placed, sort_by_group,
  survey,
}
import ./layer { Layer }
import ./packed { is_set }
import ./replica { Replica }
import ./showing {
  has_followed, is_confined, is_writer_of, page_follows, same_page_is_shown, shown_byte_reads_right,
  shows, shows_group, shows_groups, shows_page, written_groups_are_shown,
}
import ./units { group_size, has_number, line_size }
import ./usage { Usage }
import ./writer { Writer }

// A batch that's spread more thinly than this is quicker as ordinary writes.
const min_numbers_per_group = 4

// Fewer numbers than this aren't worth waking other cores for.
const min_parallel_numbers = 2048

// What a batch has done to a replica, for its proof. `values` has what the caller's function has
// returned so far.
pub spec data Progress { first: Replica, offsets: List<Int>, values: List<u64> }

pub spec fn Progress.now(self) -> Replica { @first.write_numbers(@offsets, @values) }

// One group's part in a batch. `done` is how many of its numbers have been altered.
type Job { copies: Copies, done: Size }

// Each offset has to have a whole number at it. The result is what `change` returned for each.
pub fn update(
  writer: Writer,
  edit changes: Layer,
  offsets: [Int],
  change: fn(Int, u64) -> u64,
  model: ProofOnly<Replica>,
) -> ProofOnly<List<u64>> {
  proved require is_writer_of(writer, model) and shows(changes, model)
  proved require every at in offsets { 0 <= at <= model.bytes.size - 8 }
  claim result.size == offsets.size
  claim is_writer_of(writer, model.write_numbers(offsets, result))
    and shows(changes, model.write_numbers(offsets, result))

  var progress: ProofOnly<Progress> = proof_only(Progress { first: model, offsets, values: [] })
  found = survey(offsets)
  (first, last) = (found.first, found.last)
  if offsets.size < max(min_sheet_pages, min_numbers_per_group * (last - first))
      or not found.is_aligned {
    update_singly(
      writer,
      edit changes,
      offsets,
      0,
      offsets.size,
      change,
      edit progress,
      proof_only(0),
      proof_only(changes.groups.size),
    )
  } else if found.is_in_order {
    bounds = bounds_in_order(offsets, first, last)
    var jobs = prepare(writer, edit changes, first, offsets, bounds, model)
    alter_in_order(writer, edit changes, first, edit jobs, offsets, bounds, change, edit progress)
    store(writer, edit changes, first, jobs, offsets.size, proof_only(progress.now()))
  } else {
    (sorted, bounds) = sort_by_group(offsets, first, last)
    var jobs = prepare(writer, edit changes, first, sorted, bounds, model)
    alter_shuffled(
      writer,
      edit changes,
      first,
      edit jobs,
      offsets,
      change,
      edit progress,
      proof_only(sorted),
      proof_only(bounds),
    )
    store(writer, edit changes, first, jobs, offsets.size, proof_only(progress.now()))
  }

  proof_only(progress.values)
}

// Every call of the caller's function is made here. They come in order, and each is given the
// number that's at its offset once the earlier ones' results have been written.
inline fn changed_value(
  change: fn(Int, u64) -> u64,
  i: Size,
  value: u64,
  edit progress: ProofOnly<Progress>,
) -> u64 {
  proved require i == progress.values.size and i < progress.offsets.size
  proved require has_number(progress.now().bytes, progress.offsets[i], value)
  claim result == change(i, value)  // This covers only a function with no effects.
  claim progress.has_come_from(old progress, i + 1)
  claim identical(
    progress.now(),
    (old progress).now().write(progress.offsets[i], result.le_bytes()),
  )

  changed = change(i, value)
  progress = proof_only(Progress { ..progress, values: progress.values + [changed] })
  changed
}

// Does `offsets[start..end]` by an ordinary read and write each. They're in the groups from `low`
// up to `high`.
fn update_singly(
  writer: Writer,
  edit changes: Layer,
  offsets: [Int],
  start: Size,
  end: Size,
  change: fn(Int, u64) -> u64,
  edit progress: ProofOnly<Progress>,
  low: ProofOnly<Int>,
  high: ProofOnly<Int>,
) {
  proved require progress.is_at(writer, offsets, start) and start <= end <= offsets.size
  proved require shows_groups(changes, progress.now(), low, high)
  proved require every i in start..end { low * group_size <= offsets[i] <= high * group_size - 8 }
  claim progress.has_come_from(old progress, end) and progress.is_at(writer, offsets, end)
  claim shows_groups(changes, progress.now(), low, high)
  claim is_confined(old changes, changes, (old progress).now(), progress.now(), low, high)

  for i in start..end {
    invariant shows_groups(changes, progress.now(), low, high)

    if offsets.get(i + lookahead) is some(later) { writer.base.prefetch(later / line_size) }
    at = offsets[i]
    spec (before, was) = (changes, progress.now())
    current = writer.view(changes).read_u64(at)
    proof shown_number_reads_right(writer, changes, was, at, current)
    value = changed_value(change, i, current, edit progress)
    writer.write(edit changes, at, value.le_bytes())
    proof written_groups_are_shown(writer, before, changes, was, low, high, at, value.le_bytes())
  }
}

// Makes a job for each group from `first` on, given offsets that are sorted by group.
fn prepare(
  writer: Writer,
  edit changes: Layer,
  first: Size,
  grouped: [Int],
  bounds: [Size],
  model: ProofOnly<Replica>,
) -> List<Job> {
  proved require is_writer_of(writer, model) and shows(changes, model) and bounds.size > 0
  claim result.size == bounds.size - 1 and will_show(result, first, changes, model)
  claim every i, job in result {
    job.done == 0 and job.copies.has_slots_for(offsets_of(grouped, bounds, i))
  }

  var jobs = List.filled_by(bounds.size - 1, _ => Job { copies: Copies.new(), done: 0 })
  is_parallel = grouped.size >= min_parallel_numbers
  changes.edit_groups(
    first,
    edit jobs,
    is_parallel,
    (group, edit pages, edit account, edit job) => {
      job.prepare(writer, group, edit pages, edit account, grouped, bounds, group - first, model)
    },
  )

  prove every i, job in jobs {
    job.copies.will_show_group(changes.groups[first + i], model, first + i)
  }

  jobs
}

inline fn Job.prepare(
  edit self,
  writer: Writer,
  group: Size,
  edit pages: Group,
  edit account: Usage,
  grouped: [Int],
  bounds: [Size],
  index: Size,
  model: ProofOnly<Replica>,
) {
  claim @done == 0 and @copies.has_slots_for(offsets_of(grouped, bounds, index))
  claim if is_writer_of(writer, model) and shows_group(old pages, model, group) {
    @copies.will_show_group(pages, model, group)
  }

  offsets = grouped[bounds[index]..bounds[index + 1]]
  self = Job { copies: Copies.of(writer, group, edit pages, edit account, offsets, model), done: 0 }
}

inline fn alter_in_order(
  writer: Writer,
  edit changes: Layer,
  first: Size,
  edit jobs: [Job],
  offsets: [Int],
  bounds: [Size],
  change: fn(Int, u64) -> u64,
  edit progress: ProofOnly<Progress>,
) {
  proved require progress.is_at(writer, offsets, 0)
    and will_show(jobs, first, changes, progress.now())
  proved require bounds.size == jobs.size + 1 and are_bounds(bounds, offsets, first)
  proved require are_within(offsets, first, first + jobs.size - 1)
    and every at in offsets { at % 8 == 0 }
  proved require every i, job in jobs {
    job.done == 0 and job.copies.has_slots_for(offsets_of(offsets, bounds, i))
  }

  claim progress.has_come_from(old progress, offsets.size)
    and progress.is_at(writer, offsets, offsets.size)
  claim will_show(jobs, first, changes, progress.now())

  proof bounds_are_in_order(bounds, offsets, first, 0)
  for index in 0..jobs.size {
    invariant will_show(jobs, first, changes, progress.now())

    if jobs.get(index + 1) is some(next) { next.copies.prefetch() }
    proof bounds_are_in_order(bounds, offsets, first, index)
    spec (jobs_before, before, was) = (jobs, changes, progress.now())
    jobs[index].alter(
      writer,
      edit changes,
      first + index,
      offsets,
      bounds[index],
      bounds[index + 1],
      change,
      edit progress,
    )
    proof other_jobs_will_show(
      jobs_before,
      jobs,
      first,
      index,
      before,
      changes,
      was,
      progress.now(),
    )
  }
}

// `sorted` and `bounds` are what the jobs were prepared from.
inline fn alter_shuffled(
  writer: Writer,
  edit changes: Layer,
  first: Size,
  edit jobs: [Job],
  offsets: [Int],
  change: fn(Int, u64) -> u64,
  edit progress: ProofOnly<Progress>,
  sorted: ProofOnly<List<Int>>,
  bounds: ProofOnly<List<Size>>,
) {
  proved require progress.is_at(writer, offsets, 0)
    and will_show(jobs, first, changes, progress.now())
  proved require bounds.size == jobs.size + 1
    and every i in 0..offsets.size { is_placed(offsets, i, sorted, bounds, first) }
  proved require are_within(offsets, first, first + jobs.size - 1)
    and every at in offsets { at % 8 == 0 }
  proved require every i, job in jobs {
    job.done == 0 and job.copies.has_slots_for(offsets_of(sorted, bounds, i))
  }

  claim progress.has_come_from(old progress, offsets.size)
    and progress.is_at(writer, offsets, offsets.size)
  claim will_show(jobs, first, changes, progress.now())

  for i, at in offsets {
    // Each number is written to the replica at once, and to the layer when its job is stored.
    invariant will_show(jobs, first, changes, progress.now())
    invariant every index, job in jobs {
      job.done == count_in(offsets, i, first + index)
        and job.copies.has_same_slots((old jobs)[index].copies)
    }

    index = at / group_size - first
    proof counting_one_more(offsets, i)
    spec (jobs_before, before, was) = (jobs, changes, progress.now())
    jobs[index].alter(writer, edit changes, first + index, offsets, i, i + 1, change, edit progress)
    proof other_jobs_will_show(
      jobs_before,
      jobs,
      first,
      index,
      before,
      changes,
      was,
      progress.now(),
    )
  }
}

// Alters the numbers at `offsets[start..end]`, which are this job's next ones.
inline fn Job.alter(
  edit self,
  writer: Writer,
  edit changes: Layer,
  group: Size,
  offsets: [Int],
  start: Size,
  end: Size,
  change: fn(Int, u64) -> u64,
  edit progress: ProofOnly<Progress>,
) {
  proved require progress.is_at(writer, offsets, start) and @are_next(offsets, start, end, group)
  proved require group < changes.groups.size
    and @copies.will_show_group(changes.groups[group], progress.now(), group)
  claim progress.has_come_from(old progress, end) and progress.is_at(writer, offsets, end)
  claim @done == old @done + end - start and @copies.has_same_slots(old @copies)
  claim is_confined(old changes, changes, (old progress).now(), progress.now(), group, group + 1)
  claim @copies.will_show_group(changes.groups[group], progress.now(), group)

  if @copies.pages == 0 {
    proof group_without_copies(@copies, changes.groups[group], progress.now(), group)
    update_singly(
      writer,
      edit changes,
      offsets,
      start,
      end,
      change,
      edit progress,
      proof_only(group),
      proof_only(group + 1),
    )
  } else {
    for i in start..end {
      // The replica has had each write so far, and the group will match it once the copies are
      // stored.
      invariant @copies.will_show_group(changes.groups[group], progress.now(), group)

      slot = @copies.slots[@done + (i - start)]
      alter_number(
        edit @copies,
        slot,
        writer,
        edit changes,
        group,
        offsets,
        i,
        change,
        edit progress,
      )
    }
  }

  @done += end - start
}

inline fn alter_number(
  edit copies: Copies,
  slot: u16,
  writer: Writer,
  edit changes: Layer,
  _group: Size,
  offsets: [Int],
  i: Size,
  change: fn(Int, u64) -> u64,
  edit progress: ProofOnly<Progress>,
) {
  proved require progress.is_at(writer, offsets, i) and i < offsets.size
  proved require copies.is_slot_for(slot, offsets[i])
    and offsets[i] % 8 == 0
    and offsets[i] / group_size == _group
  proved require _group < changes.groups.size
    and copies.will_show_group(changes.groups[_group], progress.now(), _group)
  claim progress.has_come_from(old progress, i + 1) and progress.is_at(writer, offsets, i + 1)
  claim copies.has_same_slots(old copies)
  claim is_confined(old changes, changes, (old progress).now(), progress.now(), _group, _group + 1)
  claim copies.will_show_group(changes.groups[_group], progress.now(), _group)

  spec was = progress.now()
  if slot != no_slot {
    proof slot_has_number(copies, changes.groups[_group], was, _group, slot, offsets[i])
    value = changed_value(change, i, copies.value(slot), edit progress)
    copies.put(slot, value)
    proof put_will_show(
      old copies,
      copies,
      changes.groups[_group],
      was,
      _group,
      slot,
      offsets[i],
      value,
    )
    proof replica_write_is_confined(changes, was, _group, offsets[i], value)
  } else {
    // This page is kept off the sheet, where a change could move the lines that have copies.
    at = offsets[i]
    current = writer.view(changes).read_u64(at)
    proof page_without_copies(copies, changes.groups[_group], was, _group, at / 4096 % 64)
    proof shown_number_reads_right(writer, changes, was, at, current)
    value = changed_value(change, i, current, edit progress)
    writer.write_loose(edit changes, at, value.le_bytes())
    proof loose_write_will_show(writer, copies, old changes, changes, was, _group, at, value)
  }
}

// Each core frees the lists of the jobs that it stores.
fn store(
  writer: Writer,
  edit changes: Layer,
  first: Size,
  take jobs: List<Job>,
  count: Size,
  model: ProofOnly<Replica>,
) {
  proved require is_writer_of(writer, model) and will_show(jobs, first, changes, model)
  claim shows(changes, model)

  is_parallel = count >= min_parallel_numbers
  changes.edit_groups(
    first,
    edit jobs,
    is_parallel,
    (group, edit pages, edit account, edit job) => {
      replace(edit job.copies, Copies.new()).store(writer, group, edit pages, edit account, model)
    },
  )
}
