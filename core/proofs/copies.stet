// Why altering the copies and storing them does what the writes would. None of this is compiled.
part of copies

spec fn are_distinct(words: [u16]) -> Bool {
  every later in 0..words.size {
    every slot in 0..later { words[slot] != words[later] }
  }
}

spec fn is_slot_in(words: [u16], pages: u64, slot: u16, at: Int) -> Bool {
  at >= 0
    and if is_set(pages, at / 4096 % 64) {
      slot < words.size and slot != no_slot and words[slot] == at % group_size / 8
    } else {
      slot == no_slot
    }
}

// Whether any of the offsets before index `end` is in a line.
spec fn has_offset_in(offsets: [Int], end: Int, page: Int, position: Int) -> Bool {
  any i in 0..min(end, offsets.size) {
    offsets[i] / 4096 % 64 == page and offsets[i] / 64 % 64 == position
  }
}

spec fn has_word_in(words: [u16], page: Int, position: Int) -> Bool {
  opaque

  any slot in 0..words.size {
    words[slot] / 512 % 64 == page and words[slot] / 8 % 64 == position
  }
}

proof fn one_more_word(words: [u16], slot: Int) {
  require 0 <= slot < words.size
  claim every page in 0..64 {
    every position in 0..64 {
      has_word_in(words[..slot + 1], page, position)
        == (has_word_in(words[..slot], page, position)
          or (words[slot] / 512 % 64 == page and words[slot] / 8 % 64 == position))
    }
  }
}

// The slot that holds a word, or else the number of slots.
spec fn slot_of(words: [u16], word: Int) -> Int {
  opaque

  claim 0 <= result <= words.size
  claim result == words.size or words[result] == word
  claim every slot in 0..result { words[slot] != word }

  words.find_where(it => it == word) else words.size
}

// A line with those of the first `count` values that belong in it.
spec fn Copies.filled(self, line: Line, count: Int, page: Int, position: Int) -> Line {
  opaque

  claim every i in 0..64 { result[i] == (@byte(count, page, position, i) else line[i]) }

  var after = line
  for i in 0..64 { after[i] = @byte(count, page, position, i) else line[i] }
  after
}

spec fn Copies.byte(self, count: Int, page: Int, position: Int, i: Int) -> u8? {
  require i >= 0

  slot = slot_of(@words, page * 512 + position * 8 + i / 8)
  if slot < min(count, @words.size) { @values[slot].le_bytes()[i % 8] } else { none }
}

// A line that has copies may be the same as the original, and is if they're all new.
spec fn Copies.will_show_line(
  self,
  stored: Line?,
  model: Replica,
  group: Int,
  page: Position,
  position: Position,
) -> Bool {
  number = number_of(group, page, position)
  line =
    stored else return not model.has_changed(number) and not has_word_in(@words, page, position)
  model.line(number) == @filled(line, @words.size, page, position)
    and if has_word_in(@words, page, position) {
      not @is_all_new or line == model.original(number)
    } else {
      line != model.original(number)
    }
}

proof fn line_without_copies_is_unfilled(
  copies: Copies,
  line: Line,
  count: Int,
  page: Position,
  position: Position,
) {
  require count == 0 or not has_word_in(copies.words, page, position)
  claim copies.filled(line, count, page, position) == line
}

// A page without copies needs nothing stored.
pub proof fn page_without_copies(
  copies: Copies,
  pages: Group,
  model: Replica,
  group: Int,
  page: Position,
) {
  require not is_set(copies.pages, page)
  claim copies.will_show(pages, model, group, page) == shows_page(pages, model, group, page)
}

pub proof fn same_page_will_show(
  copies: Copies,
  before: Group,
  after: Group,
  was: Replica,
  now: Replica,
  group: Int,
  page: Position,
) {
  require copies.will_show(before, was, group, page),
    after.agrees_on(before, page),
    has_same_page(was, now, group, page)
  claim copies.will_show(after, now, group, page)

  if not is_set(copies.pages, page) { same_page_is_shown(before, after, was, now, group, page) }
}

// Making the copies.

spec fn is_widened(
  writer: Writer,
  before: Group,
  after: Group,
  touched: Bitmaps,
  group: Size,
  page: Position,
) -> Bool {
  after.bitmap(page) == (before.bitmap(page) | touched[page])
    and after.bitmap(page).count_ones() <= writer.max_lines
    and every position in 0..64 {
      after.stored(page, position)
        == if is_set(touched[page], position) and before.stored(page, position) is none {
          some(writer.base.line_at(writer.version, group, page, position))
        } else {
          before.stored(page, position)
        }
    }
}

spec fn is_copy(sheet: Sheet, word: u16, value: u64) -> Bool {
  word < words_per_group
    and sheet.stored(word / 512, word / 8 % 64) is some(line)
    and has_number(line, word % 8 * 8, value)
}

// Where a word is among all of a sheet's, or -1 if its line isn't there.
spec fn key_of(sheet: Sheet, word: u16) -> Int {
  opaque

  (page, position) = (Int(word) / 512 % 64, Int(word) / 8 % 64)
  if word < words_per_group and sheet.has(page, position) {
    sheet.index(page, position) * 8 + word % 8
  } else {
    -1
  }
}

// Whether `slot_at` leads from each word's key to its slot, and has nothing else.
spec fn is_index_of(slot_at: [u16], words: [u16], sheet: Sheet) -> Bool {
  (every slot in 0..words.size {
    slot_at.get(key_of(sheet, words[slot])) is some(found) and found == slot
  })
    and every key, slot in slot_at {
      slot == no_slot or (slot < words.size and key_of(sheet, words[slot]) == key)
    }
}

proof fn word_is_indexed(slot_at: [u16], words: [u16], sheet: Sheet, word: u16) {
  spec key = key_of(sheet, word)

  require is_index_of(slot_at, words, sheet),
    word < words_per_group,
    sheet.has(word / 512 % 64, word / 8 % 64)

  claim key == sheet.index(word / 512 % 64, word / 8 % 64) * 8 + word % 8
  claim if slot_at.get(key) is some(slot) and slot != no_slot {
    slot < words.size and words[slot] == word
  }

  if slot_at.get(key) is some(slot) and slot != no_slot {
    other = words[slot]
    indexes_differ(sheet, word / 512 % 64, word / 8 % 64, other / 512 % 64, other / 8 % 64)
  }
}

proof fn words_cover_offsets(words: [u16], pages: u64, slots: [u16], offsets: [Int]) {
  require slots.size == offsets.size,
    every i in 0..offsets.size { is_slot_in(words, pages, slots[i], offsets[i]) }
  require every word in words {
    word < words_per_group
      and is_set(pages, word / 512)
      and has_offset_in(offsets, offsets.size, word / 512, word / 8 % 64)
  }

  claim every page in 0..64 {
    every position in 0..64 {
      has_word_in(words, page, position)
        == (is_set(pages, page) and has_offset_in(offsets, offsets.size, page, position))
    }
  }
}

// Whether each value is the number that its line has.
spec fn Copies.are_unaltered(self, pages: Group) -> Bool {
  every slot, word in @words {
    pages.stored(word / 512, word / 8 % 64) is some(line)
      and has_number(line, word % 8 * 8, @values[slot])
  }
}

proof fn unaltered_line_is_unfilled(
  copies: Copies,
  pages: Group,
  page: Position,
  position: Position,
) {
  require copies.are_unaltered(pages)
  claim if pages.stored(page, position) is some(line) {
    copies.filled(line, copies.words.size, page, position) == line
  }
}

proof fn copied_page_will_show(
  writer: Writer,
  copies: Copies,
  before: Group,
  after: Group,
  touched: Bitmaps,
  model: Replica,
  group: Size,
  page: Position,
) {
  require is_writer_of(writer, model),
    shows_page(before, model, group, page),
    copies.are_unaltered(after)
  require if is_set(copies.pages, page) {
    is_widened(writer, before, after, touched, group, page)
  } else {
    after.agrees_on(before, page)
  }

  require every position in 0..64 {
    has_word_in(copies.words, page, position)
      == (is_set(copies.pages, page) and is_set(touched[page], position))
  }

  require every position in 0..64 {
    if copies.is_all_new and has_word_in(copies.words, page, position) {
      before.stored(page, position) is none
    }
  }

  claim copies.will_show(after, model, group, page)

  if is_set(copies.pages, page) {
    prove before.bitmap(page) != all_positions
    prove every position in 0..64 {
      copies.will_show_line(after.stored(page, position), model, group, page, position)
    } by {
      unaltered_line_is_unfilled(copies, after, page, position)
    }
  }
}

// Altering them.

// Whether an offset is that of a word in a group.
spec fn is_word_at(word: Int, group: Int, at: Int) -> Bool { at == group * group_size + word * 8 }

// A slot has the number that the replica does.
pub proof fn slot_has_number(
  copies: Copies,
  pages: Group,
  model: Replica,
  group: Size,
  slot: u16,
  at: Int,
) {
  require copies.will_show_group(pages, model, group), slot != no_slot, copies.is_slot_for(slot, at)
  require at % 8 == 0, at / group_size == group, at + 8 <= model.bytes.size
  claim has_number(model.bytes, at, copies.value(slot))

  word = Int(copies.words[slot])
  (page, position) = (word / 512, word / 8 % 64)
  prove copies.will_show(pages, model, group, page)
  prove has_word_in(copies.words, page, position)

  line = pages.stored(page, position) else blank_line
  filled_line_has_value(copies, line, copies.words.size, slot)
  prove has_number(model.line(number_of(group, page, position)), word % 8 * 8, copies.values[slot])
}

proof fn filled_line_has_value(copies: Copies, line: Line, count: Int, slot: Int) {
  spec word = Int(copies.words[slot])

  require 0 <= slot < copies.words.size

  claim every i in 0..8 {
    copies.filled(line, count, word / 512, word / 8 % 64)[word % 8 * 8 + i]
      == if slot < count { copies.values[slot].le_bytes()[i] } else { line[word % 8 * 8 + i] }
  }
}

// Two fillings that differ only in one slot differ as a write of its value would.
proof fn one_slot_patches(
  before: Copies,
  after: Copies,
  line: Line,
  old_count: Int,
  count: Int,
  slot: Int,
  page: Position,
  position: Position,
) {
  require identical(after.words, before.words), 0 <= slot < count <= after.words.size
  require old_count == count or (old_count == slot and count == slot + 1)
  require every other in 0..after.words.size {
    other == slot or after.values[other] == before.values[other]
  }

  claim after.filled(line, count, page, position) == patched(
    before.filled(line, old_count, page, position),
    after.words[slot] * 8 - (page * 64 + position) * 64,
    after.values[slot].le_bytes(),
  )

  word = Int(after.words[slot])
  offset = word * 8 - (page * 64 + position) * 64
  prove every i in 0..64 {
    after.filled(line, count, page, position)[i]
      == patched(
        before.filled(line, old_count, page, position),
        offset,
        after.values[slot].le_bytes(),
      )[i]
  } by {
    if page * 512 + position * 8 + i / 8 == word {} else {
      prove after.byte(count, page, position, i) == before.byte(old_count, page, position, i)
    }
  }
}

// Putting a value in a slot does what writing it would.
pub proof fn put_will_show(
  before: Copies,
  after: Copies,
  pages: Group,
  was: Replica,
  group: Size,
  slot: u16,
  at: Int,
  value: u64,
) {
  require before.will_show_group(pages, was, group),
    slot != no_slot,
    before.is_slot_for(slot, at),
    after.has_put(before, slot, value)
  require at % 8 == 0,
    at / group_size == group,
    at + 8 <= was.bytes.size,
    was.full_pages.size == was.bytes.size.ceil_div(4096)
  claim after.has_same_slots(before)
    and after.will_show_group(pages, was.write(at, value.le_bytes()), group)

  prove every page in 0..64 {
    after.will_show(pages, was.write(at, value.le_bytes()), group, page)
  } by {
    put_page_will_show(before, after, pages, was, group, page, slot, at, value)
  }
}

proof fn put_page_will_show(
  before: Copies,
  after: Copies,
  pages: Group,
  was: Replica,
  group: Size,
  page: Position,
  slot: u16,
  at: Int,
  value: u64,
) {
  require before.will_show(pages, was, group, page),
    after.has_put(before, slot, value),
    slot < before.words.size
  require is_word_at(before.words[slot], group, at),
    at + 8 <= was.bytes.size,
    was.full_pages.size == was.bytes.size.ceil_div(4096)
  claim after.will_show(pages, was.write(at, value.le_bytes()), group, page)

  now = was.write(at, value.le_bytes())
  unfold before.will_show(pages, was, group, page)
  if is_set(before.pages, page) {
    replica_page_written(was, at, value.le_bytes(), group, page)
    prove every position in 0..64 {
      after.will_show_line(pages.stored(page, position), now, group, page, position)
    } by {
      put_line_will_show(
        before,
        after,
        pages.stored(page, position),
        was,
        now,
        group,
        page,
        position,
        slot,
        at,
        value,
      )
    }

    changes_are_among(now, group * 64 + page, pages.bitmap(page))
  } else {
    untouched_page_is_the_same(was, at, value.le_bytes(), group, page)
  }
}

proof fn put_line_will_show(
  before: Copies,
  after: Copies,
  stored: Line?,
  was: Replica,
  now: Replica,
  group: Size,
  page: Position,
  position: Position,
  slot: u16,
  at: Int,
  value: u64,
) {
  spec number = number_of(group, page, position)

  require before.will_show_line(stored, was, group, page, position),
    after.has_put(before, slot, value),
    slot < before.words.size
  require is_word_at(before.words[slot], group, at), now.start == was.start
  require now.line(number) == patched(was.line(number), at - number * 64, value.le_bytes())

  claim after.will_show_line(stored, now, group, page, position)

  if stored is some(line) {
    one_slot_patches(
      before, after, line, before.words.size, before.words.size, slot, page, position,
    )
  }
}

// Storing them.

spec fn Copies.has_stored(self, before: Group, after: Group, count: Int) -> Bool {
  opaque

  (every page in 0..64 { after.bitmap(page) == before.bitmap(page) }) and every page in 0..64 {
    every position in 0..64 {
      if before.stored(page, position) is some(line) {
        after.stored(page, position) == @filled(line, count, page, position)
      }
    }
  }
}

// Whether each of the first `count` values differs from the number that its line had.
spec fn Copies.has_altered(self, before: Group, count: Int) -> Bool {
  every slot in 0..min(count, @words.size) { @is_altered(before, slot) }
}

spec fn Copies.is_altered(self, before: Group, slot: Int) -> Bool {
  opaque

  require 0 <= slot < @words.size

  word = Int(@words[slot])
  before.stored(word / 512, word / 8 % 64) is some(line)
    and not has_number(line, word % 8 * 8, @values[slot])
}

proof fn nothing_is_stored(copies: Copies, pages: Group) {
  claim copies.has_stored(pages, pages, 0)
}

proof fn one_more_is_stored(
  copies: Copies,
  first: Group,
  before: Group,
  after: Group,
  slot: Int,
  replaced: u64,
) {
  spec word = Int(copies.words[slot])
  spec its_page = word / 512 % 64
  spec its_position = word / 8 % 64

  require 0 <= slot < copies.words.size, copies.has_stored(first, before, slot)
  require before.stored(its_page, its_position) is some(line)
    and has_number(line, word % 8 * 8, replaced)
    and after.has_put(
      before,
      its_page,
      its_position,
      patched(line, word % 8 * 8, copies.values[slot].le_bytes()),
    )

  claim copies.has_stored(first, after, slot + 1)
  claim replaced == copies.values[slot] or copies.is_altered(first, slot)

  unfold copies.has_stored(first, before, slot)
  packed.adding_again_changes_nothing(before.bitmap(its_page), its_position)
  prove every page in 0..64 {
    every position in 0..64 {
      if first.stored(page, position) is some(line) {
        after.stored(page, position) == copies.filled(line, slot + 1, page, position)
      }
    }
  } by {
    was = first.stored(page, position) else blank_line
    one_slot_patches(copies, copies, was, slot, slot + 1, slot, page, position)
    offset = word * 8 - (page * 64 + position) * 64
    if page == its_page and position == its_position {} else {
      prove patched(
        copies.filled(was, slot, page, position),
        offset,
        copies.values[slot].le_bytes(),
      ) == copies.filled(was, slot, page, position)
    }
  }

  earlier = first.stored(its_page, its_position) else blank_line
  filled_line_has_value(copies, earlier, slot, slot)
  same_bytes_are_one_number(replaced, copies.values[slot])
}

proof fn same_bytes_are_one_number(a: u64, b: u64) {
  claim if every i in 0..8 { a.le_bytes()[i] == b.le_bytes()[i] } { a == b }
}

// Once the values are stored, each line is the replica's, and only one with copies can be
// unchanged.
proof fn stored_page_has_lines(
  copies: Copies,
  before: Group,
  after: Group,
  model: Replica,
  group: Int,
  page: Position,
) {
  require copies.will_show(before, model, group, page),
    copies.has_stored(before, after, copies.words.size)
  claim if is_set(copies.pages, page) {
    not model.is_full(group * 64 + page)
      and after.bitmap(page).count_ones() <= model.max_lines < 64
      and every position in 0..64 {
        number = number_of(group, page, position)
        after.stored(page, position)
          == if model.has_changed(number) or has_word_in(copies.words, page, position) {
            some(model.line(number))
          } else {
            none
          }
      }
  } else {
    shows_page(after, model, group, page)
      and every position in 0..64 { not has_word_in(copies.words, page, position) }
  }

  unfold copies.will_show(before, model, group, page)
  prove every position in 0..64 {
    has_word_in(copies.words, page, position)
      or after.stored(page, position) == before.stored(page, position)
  } by {
    line_without_copies_is_unfilled(
      copies,
      before.stored(page, position) else blank_line,
      copies.words.size,
      page,
      position,
    )
  }
}

// A line that started as the original, and had a number altered, has changed.
proof fn altered_line_has_changed(
  copies: Copies,
  before: Group,
  model: Replica,
  group: Int,
  page: Position,
  position: Position,
) {
  require copies.is_all_new,
    copies.has_altered(before, copies.words.size),
    has_word_in(copies.words, page, position)
  require copies.will_show_line(before.stored(page, position), model, group, page, position)
  claim model.has_changed(number_of(group, page, position))

  slot =
    copies.words.find_where(word => word / 512 % 64 == page and word / 8 % 64 == position) else 0
  prove copies.is_altered(before, slot)
  filled_line_has_value(
    copies,
    before.stored(page, position) else blank_line,
    copies.words.size,
    slot,
  )
}

proof fn altered_page_is_shown(
  copies: Copies,
  before: Group,
  after: Group,
  model: Replica,
  group: Int,
  page: Position,
) {
  require copies.will_show(before, model, group, page),
    copies.has_stored(before, after, copies.words.size)
  require copies.is_all_new, copies.has_altered(before, copies.words.size)
  claim shows_page(after, model, group, page)

  stored_page_has_lines(copies, before, after, model, group, page)
  if is_set(copies.pages, page) {
    prove every position in 0..64 {
      if has_word_in(copies.words, page, position) {
        model.has_changed(number_of(group, page, position))
      }
    } by {
      altered_line_has_changed(copies, before, model, group, page, position)
    }
  }
}

spec fn Copies.is_restored(
  self,
  writer: Writer,
  pages: Group,
  group: Size,
  page: Position,
  position: Position,
) -> Bool {
  has_word_in(@words, page, position)
    and not writer.base.differs(writer.version, pages, writer.version, group, page, position)
}

spec fn Copies.has_narrowed(
  self,
  writer: Writer,
  before: Group,
  after: Group,
  group: Size,
  page: Position,
) -> Bool {
  opaque

  after.bitmap(page).count_ones() <= before.bitmap(page).count_ones()
    and (is_set(@pages, page) or after.agrees_on(before, page))
    and every position in 0..64 {
      after.stored(page, position)
        == if @is_restored(writer, before, group, page, position) {
          none
        } else {
          before.stored(page, position)
        }
    }
}

proof fn lines_are_dropped(
  copies: Copies,
  writer: Writer,
  before: Group,
  after: Group,
  dropped: u64,
  group: Size,
  page: Position,
) {
  require every position in 0..64 {
    is_set(dropped, position) == copies.is_restored(writer, before, group, page, position)
  }

  require after.bitmap(page) == (before.bitmap(page) & ~dropped)
  require every position in 0..64 {
    is_set(dropped, position) or after.stored(page, position) == before.stored(page, position)
  }

  claim copies.has_narrowed(writer, before, after, group, page)

  // Dropping lines can't take a page past the density.
  removing_counts_no_more(before.bitmap(page), dropped)
  if not is_set(copies.pages, page) {
    prove every position in 0..64 { not has_word_in(copies.words, page, position) }

    packed.no_positions_make_zero(dropped)
  }
}

proof fn narrowed_page_is_shown(
  writer: Writer,
  copies: Copies,
  before: Group,
  stored: Group,
  after: Group,
  model: Replica,
  group: Size,
  page: Position,
) {
  require is_writer_of(writer, model), copies.will_show(before, model, group, page)
  require copies.has_stored(before, stored, copies.words.size),
    copies.has_narrowed(writer, stored, after, group, page)
  claim shows_page(after, model, group, page)

  stored_page_has_lines(copies, before, stored, model, group, page)
  unfold copies.has_narrowed(writer, stored, after, group, page)
  if is_set(copies.pages, page) {
    original_is_start(writer.base, writer.version, model.start, group)
  }
}
