// Copies of the numbers that a batch alters in one group. Their lines wait on the group's sheet,
// where some may be the same as the original, until the copies are stored.
part proofs/copies

import ./group { Group }
import ./packed { Position, all_positions, is_set, removing_counts_no_more }
import ./replica { Replica }
import ./sheet { Sheet, indexes_differ }
import ./showing {
  changes_are_among, has_same_page, is_writer_of, original_is_start, replica_page_written,
  same_page_is_shown, shows_group, shows_page, untouched_page_is_the_same,
}
import ./units {
  Bitmaps, Line, add_line, bitmaps_by, blank_line, group_size, has_number, is_empty, line_size,
  no_lines, number_at, number_of, patched, place_of,
}
import ./usage { Usage }
import ./writer { Writer }

const words_per_line = line_size / 8
const words_per_group = group_size / 8

// The slot of a number that's left to an ordinary write. A group has only half as many words.
pub const no_slot = u16.max_value()

pub type Copies {
  pub readonly pages: u64 = 0,  // The pages whose numbers were copied.

  // For each of the group's offsets, the index of its number in `values`. It's empty if `pages` is.
  pub readonly slots: List<u16> = [],

  values: List<u64> = [],
  words: List<u16> = [],    // For each value, which of the group's words it's a copy of.
  is_all_new: Bool = true,  // Whether the sheet had none of their lines before.
}
  claim @words.size <= @values.size and are_distinct(@words)
  claim every word in @words { word < words_per_group and is_set(@pages, word / 512) }

// Whether a page will stand for the replica's once these copies are stored.
pub spec fn Copies.will_show(
  self,
  pages: Group,
  model: Replica,
  group: Int,
  page: Position,
) -> Bool {
  opaque

  if not is_set(@pages, page) { return shows_page(pages, model, group, page) }
  not model.is_full(group * 64 + page)
    and pages.bitmap(page).count_ones() <= model.max_lines < 64
    and every position in 0..64 {
      @will_show_line(pages.stored(page, position), model, group, page, position)
    }
}

pub spec fn Copies.will_show_group(self, pages: Group, model: Replica, group: Int) -> Bool {
  every page in 0..64 { @will_show(pages, model, group, page) }
}

// Whether this is the slot for an offset in the group.
pub spec fn Copies.is_slot_for(self, slot: u16, at: Int) -> Bool {
  is_slot_in(@words, @pages, slot, at)
}

pub spec fn Copies.has_slots_for(self, offsets: [Int]) -> Bool {
  @pages == 0
    or (@slots.size == offsets.size
      and every i in 0..offsets.size { @is_slot_for(@slots[i], offsets[i]) })
}

// Whether only the values differ.
pub spec fn Copies.has_same_slots(self, other: Copies) -> Bool {
  @pages == other.pages and identical(@slots, other.slots) and identical(@words, other.words)
}

pub fn Copies.new() -> Copies {
  claim result.pages == 0

  Copies {}
}

// Puts the lines that a group's offsets touch on its sheet, and copies out their numbers. It leaves
// out a page that's loose or might pass the density, and all of them if a sheet isn't worthwhile.
pub simd fn Copies.of(
  writer: Writer,
  group: Size,
  edit pages: Group,
  edit account: Usage,
  offsets: [Int],
  model: ProofOnly<Replica>,
) -> Copies {
  require group * group_size < writer.base.bytes.size
  claim result.has_slots_for(offsets)
  claim if is_writer_of(writer, model) and shows_group(old pages, model, group) {
    result.will_show_group(pages, model, group)
  }

  if offsets.is_empty() { return Copies.new() }
  touched = touched_lines(writer, offsets)
  held = pages.bitmaps()
  widened = widen(writer, group, edit pages, edit account, touched, held)
  if widened == 0 {
    prove every page in 0..64 {
      shows_page(pages, model, group, page) or not shows_page(old pages, model, group, page)
    } by {
      if shows_page(old pages, model, group, page) {
        same_page_is_shown(old pages, pages, model, model, group, page)
      }
    }

    return Copies.new()
  }

  is_all_new =
    is_empty(bitmaps_by(page => if is_set(widened, page) { touched[page] & held[page] } else { 0 }))
  prove every page in 0..64 {
    every position in 0..64 {
      if is_all_new and is_set(widened, page) and is_set(touched[page], position) {
        (old pages).stored(page, position) is none
      }
    }
  }

  copies = copy_numbers(pages.sheet(), widened, offsets, is_all_new)
  prove every page in 0..64 {
    if is_writer_of(writer, model) and shows_page(old pages, model, group, page) {
      copies.will_show(pages, model, group, page)
    }
  } by {
    copied_page_will_show(writer, copies, old pages, pages, touched, model, group, page)
  }

  copies
}

// The lines that some offsets are in, which it starts loading.
inline fn touched_lines(writer: Writer, offsets: [Int]) -> Bitmaps {
  claim every at in offsets { at >= 0 }
  claim every page in 0..64 {
    every position in 0..64 {
      is_set(result[page], position) == has_offset_in(offsets, offsets.size, page, position)
    }
  }

  var touched = copy no_lines
  for i, offset in offsets {
    invariant every done in 0..i { offsets[done] >= 0 }
    invariant every page in 0..64 {
      every position in 0..64 {
        is_set(touched[page], position) == has_offset_in(offsets, i, page, position)
      }
    }

    at: Size = offset
    (_, page, position) = place_of(at / line_size)
    add_line(edit touched, page, position)
    if writer.base.is_current(writer.version, at / line_size) {
      writer.base.prefetch(at / line_size)
    }
  }

  touched
}

// Puts the touched lines on the sheet as the scenario sees them, and returns the pages that it
// could.
inline fn widen(
  writer: Writer,
  group: Size,
  edit pages: Group,
  edit account: Usage,
  touched: Bitmaps,
  held: Bitmaps,
) -> u64 {
  require group * group_size < writer.base.bytes.size
  proved require every page in 0..64 { held[page] == pages.bitmap(page) }
  claim every page in 0..64 {
    if is_set(result, page) {
      is_widened(writer, old pages, pages, touched, group, page)
    } else {
      pages.agrees_on(old pages, page)
    }
  }

  base = writer.base
  is_newest = writer.version == base.newest
  widened = pages.widen_sheet(edit account, touched, writer.max_lines, (page, position) => {
    if is_newest { base.newest_line(group, page, position) } else { blank_line }
  })

  if widened != 0 and not is_newest {
    added = bitmaps_by(page => if is_set(widened, page) { touched[page] & ~held[page] } else { 0 })

    base.copy_to_sheet(writer.version, group, added, edit pages)
  }

  widened
}

// Gives each different offset on one of these pages a slot, with a copy of its number.
inline fn copy_numbers(sheet: Sheet, pages: u64, offsets: [Int], is_all_new: Bool) -> Copies {
  claim result.pages == pages and result.is_all_new == is_all_new and result.has_slots_for(offsets)
  claim every slot in 0..result.words.size {
    is_copy(sheet, result.words[slot], result.values[slot])
  }

  claim every page in 0..64 {
    every position in 0..64 {
      has_word_in(result.words, page, position)
        == (is_set(pages, page) and has_offset_in(offsets, offsets.size, page, position))
    }
  }

  var slot_at = List.filled(sheet.size * words_per_line, no_slot), used: Size = 0
  var slots = List.filled(offsets.size, no_slot)
  var words = List.filled(min(offsets.size, min(slot_at.size, words_per_group)), u16(0))
  var values = List.filled(words.size, u64(0))
  for i, offset in offsets {
    invariant used <= words.size <= words_per_group
      and values.size == words.size
      and slots.size == offsets.size
    invariant is_index_of(slot_at, words[..used], sheet)
    invariant every slot in 0..used {
      is_copy(sheet, words[slot], values[slot])
        and is_set(pages, words[slot] / 512)
        and has_offset_in(offsets, i, words[slot] / 512, words[slot] / 8 % 64)
    }

    invariant every done in 0..i { is_slot_in(words[..used], pages, slots[done], offsets[done]) }

    at: Size = offset
    word = u16(at % group_size / 8)
    (page, position, in_line) = place_of_word(word)
    if not is_set(pages, page) { continue }
    line = sheet.line(page, position)
    key = sheet.index(page, position) * words_per_line + in_line / 8
    proof word_is_indexed(slot_at, words[..used], sheet, word)
    if slot_at[key] == no_slot {
      slot_at[key] = u16(used)
      words[used] = word
      values[used] = number_at(line, in_line)
      used += 1
    }

    slots[i] = slot_at[key]
  }

  words.truncate(used)
  proof words_cover_offsets(words, pages, slots, offsets)
  Copies { pages, slots, values, words, is_all_new }
}

// The page that one of a group's words is in, its line's position in that, and its offset in that.
inline fn place_of_word(word: u16) -> (Position, Position, Size) {
  (Int(word) / 512 % 64, Int(word) / 8 % 64, Int(word) % 8 * 8)
}

pub inline fn Copies.prefetch(self) {
  for i in 0..@values.size by 8 { @values.prefetch(i) }
  for i in 0..@slots.size by 32 { @slots.prefetch(i) }
}

pub inline fn Copies.value(self, slot: u16) -> u64 {
  claim @values.get(slot) == result

  @values[slot]
}

pub inline fn Copies.put(edit self, slot: u16, value: u64) {
  claim @has_put(old self, slot, value)

  @values[slot] = value
}

pub spec fn Copies.has_put(self, before: Copies, slot: u16, value: u64) -> Bool {
  slot < before.values.size
    and identical(self, Copies { ..before, values: before.values.with_item_at(slot, value) })
}

// Stores the altered numbers, and drops any line that's now the same as the original.
pub simd fn Copies.store(
  take self,
  writer: Writer,
  group: Size,
  edit pages: Group,
  edit account: Usage,
  model: ProofOnly<Replica>,
) {
  claim if is_writer_of(writer, model) and @will_show_group(old pages, model, group) {
    shows_group(pages, model, group)
  }

  if @pages == 0 { return }
  is_all_altered = @store_values(edit pages)
  spec stored = pages
  if @is_all_new and is_all_altered {
    prove every page in 0..64 {
      if @will_show(old pages, model, group, page) { shows_page(pages, model, group, page) }
    } by {
      altered_page_is_shown(self, old pages, pages, model, group, page)
    }

    return
  }

  @drop_restored_lines(writer, group, edit pages, edit account)
  prove every page in 0..64 {
    if is_writer_of(writer, model) and @will_show(old pages, model, group, page) {
      shows_page(pages, model, group, page)
    }
  } by {
    narrowed_page_is_shown(writer, self, old pages, stored, pages, model, group, page)
  }
}

// Returns whether each number differs from the one that it replaces.
inline fn Copies.store_values(self, edit pages: Group) -> Bool {
  claim @has_stored(old pages, pages, @words.size)
  claim if result { @has_altered(old pages, @words.size) }

  pages.prefetch()
  var is_all_altered = true
  proof nothing_is_stored(self, pages)
  for slot, word in @words {
    (page, position, in_line) = place_of_word(word)
    spec before = pages
    replaced = pages.swap_number(page, position, in_line, @values[slot])
    is_all_altered &= replaced != @values[slot]
    proof one_more_is_stored(self, old pages, before, pages, slot, replaced)
  }

  is_all_altered
}

fn Copies.drop_restored_lines(
  self,
  writer: Writer,
  group: Size,
  edit pages: Group,
  edit account: Usage,
) {
  claim every page in 0..64 { @has_narrowed(writer, old pages, pages, group, page) }

  var touched = copy no_lines
  for slot, word in @words {
    invariant every page in 0..64 {
      every position in 0..64 {
        is_set(touched[page], position) == has_word_in(@words[..slot], page, position)
      }
    }

    (page, position, _) = place_of_word(word)
    add_line(edit touched, page, position)
    proof one_more_word(@words, slot)
  }

  changed = writer.base.differing(writer.version, group, touched, pages, writer.version)
  restored = bitmaps_by(page => touched[page] & ~changed[page])
  prove every page in 0..64 {
    every position in 0..64 {
      is_set(restored[page], position) == @is_restored(writer, pages, group, page, position)
    }
  }

  // allow(slow-guard): it tests 64 bitmaps, which is little beside copying the sheet.
  if not is_empty(restored) { pages.narrow_sheet(edit account, restored) }
  prove every page in 0..64 { @has_narrowed(writer, old pages, pages, group, page) } by {
    lines_are_dropped(self, writer, old pages, pages, restored[page], group, page)
  }
}
