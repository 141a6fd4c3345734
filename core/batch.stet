// Updates many numbers, with the same result as writing each in turn.
//
// Nearly all the time goes in waiting for the base's lines and for fresh memory, and several cores
// can wait at once. So each group of pages first puts the lines that are touched on its sheet, and
// copies out the numbers. The caller's function then alters those copies, on its own thread and in
// its own order, and last each group stores them.
//
// A page that might pass the density is left to ordinary writes, since that depends on their order.
import ./base { Base, lookahead }
import ./group { Group, min_sheet_pages }
import ./layer { Layer }
import ./packed { bit, is_set }
import ./sheet { Sheet }
import ./units {
  bitmaps_by, blank_line, group_size, is_empty, line_number, line_size, no_lines, padded, place_of,
}
import ./usage { Usage }
import ./writer { Writer }

const words_per_line = line_size / 8

// A batch that's spread more thinly than this is quicker as ordinary writes.
const min_numbers_per_group = 4

// Fewer numbers than this aren't worth waking other cores for.
const min_parallel_numbers = 2048

// The slot of a number that's left to an ordinary write. A group has only half as many words.
const no_slot = u16.max_value()

// One group's part in a batch.
type Job {
  start: Size,     // Where its offsets begin, once they're sorted by group.
  count: Size,     // How many there are.
  done: Size = 0,  // How many of their numbers have been altered.

  // For each offset, the index of its number in `values`. It's empty if none has one.
  slots: List<u16> = [],

  values: List<u64> = [],
  words: List<u16> = [],    // For each value, which of the group's words it's a copy of.
  is_all_new: Bool = true,  // Whether the sheet had none of their lines before.
}

// Each offset has to have a whole number at it.
pub fn update(writer: Writer, edit changes: Layer, offsets: [Int], change: fn(Int, u64) -> u64) {
  (first, last, is_aligned, is_in_order) = survey(offsets)
  if offsets.size < max(min_sheet_pages, min_numbers_per_group * (last - first)) or not is_aligned {
    return update_singly(writer, edit changes, offsets, 0, offsets.size, change)
  }

  sorted = if is_in_order { [] } else { sort_by_group(offsets, first, last) }
  grouped = if is_in_order { offsets } else { sorted[..] }
  is_parallel = offsets.size >= min_parallel_numbers
  var jobs = plan_jobs(grouped, first, last)
  changes.edit_groups(
    first,
    edit jobs,
    is_parallel,
    (index, edit pages, edit account, edit job) => {
      job.prepare(
        writer,
        index,
        edit pages,
        edit account,
        grouped[job.start..job.start + job.count],
      )
    },
  )

  var start = 0
  while start < offsets.size {
    index = offsets[start] / group_size - first
    if is_in_order and jobs.get(index + 1) is some(next) { next.prefetch() }
    edit job = jobs[index]
    end = start + if is_in_order { job.count } else { 1 }
    job.alter(writer, edit changes, offsets, start, end, change)
    start = end
  }

  changes.edit_groups(
    first,
    edit jobs,
    is_parallel,
    (index, edit pages, edit account, edit job) => {
      job.store(writer, index, edit pages, edit account)
    },
  )
}

// The first and last groups that the offsets are in, whether all are multiples of 8, and whether
// they never go back to an earlier group.
simd fn survey(offsets: [Int]) -> (Size, Size, Bool, Bool) {
  var low = offsets.first() else 0, high = low, bits = low, steps_back = 0
  for i in 1..offsets.size {
    (low, high) = (min(low, offsets[i]), max(high, offsets[i]))
    bits |= offsets[i]
    steps_back |= Int((offsets[i] & -group_size) < (offsets[i - 1] & -group_size))
  }

  (low / group_size, high / group_size, bits % 8 == 0, steps_back == 0)
}

// A counting sort, which keeps each group's offsets in their order.
fn sort_by_group(offsets: [Int], first: Size, last: Size) -> List<Int> {
  var starts = List.filled(last + 2 - first, 0), sorted = List.filled(offsets.size, 0)
  for at in offsets { starts[at / group_size - first + 1] += 1 }
  for i in 1..starts.size { starts[i] += starts[i - 1] }
  for at in offsets {
    edit start = starts[at / group_size - first]
    sorted[start] = at
    start += 1
  }

  sorted
}

// A job for each group from `first` to `last`, given offsets that are sorted by group.
fn plan_jobs(grouped: [Int], first: Size, last: Size) -> List<Job> {
  var end = 0
  List.filled_by(last + 1 - first, i => {
    start = end
    end += grouped[start..].partition_point(at => at < (first + i + 1) * group_size)
    Job { start, count: end - start }
  })
}

// Does `offsets[start..end]` by an ordinary read and write each.
fn update_singly(
  writer: Writer,
  edit changes: Layer,
  offsets: [Int],
  start: Size,
  end: Size,
  change: fn(Int, u64) -> u64,
) {
  for i in start..end {
    if offsets.get(i + lookahead) is some(later) { writer.base.prefetch(later / line_size) }
    value = change(i, writer.view(changes).read_u64(offsets[i]))
    writer.write(edit changes, offsets[i], value.le_bytes())
  }
}

// Puts the lines that a group's offsets touch on its sheet, and copies out their numbers.
simd fn Job.prepare(
  edit self,
  writer: Writer,
  index: Size,
  edit pages: Group,
  edit account: Usage,
  offsets: [Int],
) {
  if offsets.is_empty() { return }
  base = writer.base
  var touched = copy no_lines
  for at in offsets {
    (_, page, position) = place_of(at / line_size)
    touched[page] |= bit(position)
    if base.is_current(writer.version, at / line_size) { base.prefetch(at / line_size) }
  }

  held = pages.bitmaps()
  is_newest = writer.version == base.newest
  widened = pages.widen_sheet(edit account, touched, writer.max_lines, (page, position) => {
    if is_newest { base.newest_line(index, page, position) } else { blank_line }
  })

  if widened == 0 { return }
  touched = bitmaps_by(page => if is_set(widened, page) { touched[page] } else { 0 })
  if not is_newest {
    base.copy_to_sheet(
      writer.version,
      index,
      bitmaps_by(page => touched[page] & ~held[page]),
      edit pages,
    )
  }

  @is_all_new = is_empty(bitmaps_by(page => touched[page] & held[page]))
  @copy_numbers(pages.sheet(), widened, offsets)
}

// Gives each different offset on one of the `widened` pages a slot, with a copy of its number.
inline fn Job.copy_numbers(edit self, sheet: Sheet, widened: u64, offsets: [Int]) {
  var slot_of_word = List.filled(sheet.size * words_per_line, no_slot), used = 0
  var slots = List.filled(offsets.size, no_slot)
  var words = List.filled(min(offsets.size, slot_of_word.size), u16(0))
  var values = List.filled(words.size, u64(0))
  for i, offset in offsets {
    at: Size = offset
    (_, page, position) = place_of(at / line_size)
    if not is_set(widened, page) { continue }
    word = sheet.index(page, position) * words_per_line + at % line_size / 8
    if slot_of_word[word] == no_slot {
      slot_of_word[word] = u16(used)
      words[used] = u16(at % group_size / 8)
      values[used] = sheet.line(page, position).load_le64(at % line_size / 8 * 8)
      used += 1
    }

    slots[i] = slot_of_word[word]
  }

  words.truncate(used)
  (@slots, @words, @values) = (slots, words, values)
}

inline fn Job.prefetch(self) {
  for i in 0..@values.size by 8 { @values.prefetch(i) }
  for i in 0..@slots.size by 32 { @slots.prefetch(i) }
}

// Alters the numbers at `offsets[start..end]`, which are this job's next ones.
inline fn Job.alter(
  edit self,
  writer: Writer,
  edit changes: Layer,
  offsets: [Int],
  start: Size,
  end: Size,
  change: fn(Int, u64) -> u64,
) {
  if @slots.is_empty() {
    return update_singly(writer, edit changes, offsets, start, end, change)
  }

  edit values = @values[..]
  for i, slot in @slots[@done..@done + (end - start)] {
    if slot != no_slot {
      values[slot] = change(start + i, values[slot])
    } else {
      // This page is kept off the sheet, which mustn't move until its numbers are stored.
      at = offsets[start + i]
      value = change(start + i, writer.view(changes).read_u64(at))
      writer.write_loose(edit changes, at, value.le_bytes())
    }
  }

  @done += end - start
}

// Stores the altered numbers, and drops any line that's now the same as the original.
simd fn Job.store(edit self, writer: Writer, index: Size, edit pages: Group, edit account: Usage) {
  if @slots.is_empty() { return }
  pages.prefetch()
  var is_all_altered = true
  for slot, word in @words {
    (_, page, position) = place_of(word / words_per_line)
    before = pages.swap_number(page, position, Int(word % words_per_line) * 8, @values[slot])
    is_all_altered &= before != @values[slot]
  }

  if not (@is_all_new and is_all_altered) {
    @drop_restored_lines(writer, index, edit pages, edit account)
  }

  // Each core frees its own lists.
  self = Job { start: @start, count: @count }
}

fn Job.drop_restored_lines(
  self,
  writer: Writer,
  index: Size,
  edit pages: Group,
  edit account: Usage,
) {
  var touched = copy no_lines
  for word in @words {
    (_, page, position) = place_of(word / words_per_line)
    touched[page] |= bit(position)
  }

  changed = writer.base.differing(writer.version, index, touched, pages, writer.version)
  restored = bitmaps_by(page => touched[page] & ~changed[page])
  if not is_empty(restored) { pages.narrow_sheet(edit account, restored) }
}
