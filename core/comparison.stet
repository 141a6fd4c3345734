// Finds the lines whose bytes differ between two views, mostly from bitmaps alone.
part proofs/comparison

import parallel
import ./base { Past, is_held_by }
import ./listing { Part, group_is_listed, group_numbers, is_listing, joined }
import ./packed { Position, all_positions, is_set, positions, positions_where }
import ./units { Bitmaps, add_lines, bitmaps_by, differ, group_size, is_empty, no_lines }
import ./view { View }

// Fewer changed lines than this aren't worth waking other cores for.
const min_parallel_lines = 8192

// So few of a group's pages are quicker to compare one at a time.
const few_pages = 8

// The groups that one core takes at a time.
const groups_per_part = 16

// Whether two views are of one Base, and their overlays have only lines that differ from it.
pub spec fn are_comparable(a: View, b: View) -> Bool {
  identical(a.base, b.base) and every group: Size {
    every page in 0..64 { a.is_minimal(group, page) and b.is_minimal(group, page) }
  }
}

pub spec fn differs(a: View, b: View, number: Int) -> Bool {
  0 <= number <= 1 << 56 and differs_at(a, b, number / 4096, number / 64 % 64, number % 64)
}

pub spec fn differs_at(a: View, b: View, group: Size, page: Position, position: Position) -> Bool {
  a.seen(group, page, position) != b.seen(group, page, position)
}

// Whether some numbers are in order, and are just those of the differing lines in a run of groups.
pub spec fn lists_differences(numbers: [Int], a: View, b: View, first: Int, end: Int) -> Bool {
  opaque

  is_listing(numbers, first * 4096, end * 4096, number => differs(a, b, number))
}

// The numbers of the lines whose bytes differ between two views of one Base, in order.
pub fn differences(a: View, b: View) -> List<Int> {
  claim if are_comparable(a, b) { lists_differences(result, a, b, 0, a.changes.groups.size) }

  group_count = a.changes.groups.size
  held = a.changes.line_count()
    + b.changes.line_count()
    + a.base.between(a.version, b.version).sum(past => past.replaced.line_count())
  if held < min_parallel_lines { return compare_groups(a, b, 0, group_count).list() }

  parts = parallel.filled_by(group_count.ceil_div(groups_per_part), i => {
    compare_groups(a, b, i * groups_per_part, min((i + 1) * groups_per_part, group_count))
  })

  prove if are_comparable(a, b) {
    lists_differences(joined(parts, parts.size), a, b, 0, group_count)
  } by {
    parts_join(a, b, parts, group_count, parts.size)
  }

  listing.join(parts)
}

simd fn compare_groups(a: View, b: View, first: Size, end: Size) -> Part {
  require first <= end
  claim if are_comparable(a, b) { lists_differences(result.numbers(), a, b, first, end) }

  between = a.base.between(a.version, b.version)
  var part = Part.new()
  for group in first..end {
    invariant if are_comparable(a, b) { lists_differences(part.numbers(), a, b, first, group) }

    a.changes.prefetch(group + 1)
    b.changes.prefetch(group + 1)
    spec listed = part.numbers()
    if compare_group(a, b, between, group) is some(lines) {
      part.add(group, lines)
      prove if are_comparable(a, b) {
        lists_differences(part.numbers(), a, b, first, group + 1)
      } by {
        group_is_added(listed, a, b, first, group, lines)
      }
    }
  }

  part
}

// `between` has the lines in which the two views' versions of the base may differ. It returns none
// if there's nothing to compare.
inline fn compare_group(a: View, b: View, between: [Past], group: Size) -> Bitmaps? {
  require group * group_size < a.base.bytes.size
  proved require a.base.is_between(a.version, b.version, between)
  claim if are_comparable(a, b) {
    every page in 0..64 {
      every position in 0..64 {
        differs_at(a, b, group, page, position)
          == (result is some(lines) and is_set(lines[page], position))
      }
    }
  }

  pages = a.changes.groups[group].pages() | b.changes.groups[group].pages()
  if pages.count_ones() > few_pages or not is_same_base(between, group) {
    return compare_whole_group(a, b, between, group)
  }

  prove if are_comparable(a, b) { has_same_originals(a, b, group) }
  if pages == 0 { none } else { compare_pages(a, b, group, pages) }
}

inline fn is_same_base(between: [Past], group: Size) -> Bool {
  claim if result {
    every page in 0..64 {
      every position in 0..64 { not is_held_by(between, group, page, position) }
    }
  }

  for i, past in between {
    invariant every page in 0..64 {
      every position in 0..64 {
        every done in 0..i { between[done].replaced.stored(group, page, position) is none }
      }
    }

    if past.replaced.groups[group].pages() != 0 { return false }
  }

  true
}

// Compares some pages of a group in which the two views have the same base.
inline fn compare_pages(a: View, b: View, group: Size, pages: u64) -> Bitmaps {
  require group * group_size < a.base.bytes.size
  claim if are_comparable(a, b) and has_same_originals(a, b, group) {
    every page in 0..64 {
      every position in 0..64 {
        is_set(result[page], position)
          == (is_set(pages, page) and differs_at(a, b, group, page, position))
      }
    }
  }

  var found = copy no_lines
  for page in positions(pages) {
    invariant _rest.is_part_of(pages)
    invariant if are_comparable(a, b) and has_same_originals(a, b, group) {
      every other in 0..64 {
        every position in 0..64 {
          is_set(found[other], position)
            == (is_set(pages, other)
              and not _rest.has(other)
              and differs_at(a, b, group, other, position))
        }
      }
    }

    found[page] = compare_page(a, b, group, page)
  }

  found
}

inline fn compare_page(a: View, b: View, group: Size, page: Position) -> u64 {
  require group * group_size < a.base.bytes.size
  claim if are_comparable(a, b) and has_same_originals(a, b, group) {
    every position in 0..64 {
      is_set(result, position) == differs_at(a, b, group, page, position)
    }
  }

  (in_a, in_b) = (a.changes.held(group, page), b.changes.held(group, page))
  (base, of_a, of_b) = (a.base, a.changes.groups[group], b.changes.groups[group])
  sure = changed_by_one(in_a, in_b)
  sure | positions_where((in_a | in_b) & ~sure, position => {
    differ(
      base.line_through(of_a, a.version, group, page, position),
      base.line_through(of_b, b.version, group, page, position),
    )
  })
}

inline fn compare_whole_group(a: View, b: View, between: [Past], group: Size) -> Bitmaps {
  proved require a.base.is_between(a.version, b.version, between)
  claim if are_comparable(a, b) {
    every page in 0..64 {
      every position in 0..64 {
        is_set(result[page], position) == differs_at(a, b, group, page, position)
      }
    }
  }

  (in_a, in_b) = (a.changes.bitmaps(group), b.changes.bitmaps(group))
  replaced = replaced_lines(between, group)
  recurring = a.base.recurring(group)
  var found =
    bitmaps_by(page => surely_differing(in_a[page], in_b[page], replaced[page], recurring[page]))
  doubtful = bitmaps_by(page => (in_a[page] | in_b[page] | replaced[page]) & ~found[page])
  prove every page in 0..64 {
    every position in 0..64 {
      not are_comparable(a, b)
        or is_set(doubtful[page], position)
        or is_set(found[page], position) == differs_at(a, b, group, page, position)
    }
  } by {
    marks_are_enough(a, b, between, group, page, position, replaced[page], recurring[page])
  }

  prove every page in 0..64 {
    every position in 0..64 {
      not is_set(doubtful[page], position) or not is_set(found[page], position)
    }
  }

  add_lines(edit found, read_and_compare(a, b, group, doubtful, in_a, in_b))
  found
}

// A line surely differs if just one view changed it and their bases agree on it, or if neither
// changed it and their bases disagree.
inline fn surely_differing(in_a: u64, in_b: u64, replaced: u64, recurring: u64) -> u64 {
  (changed_by_one(in_a, in_b) & ~replaced) | (~(in_a | in_b) & replaced & ~recurring)
}

// The lines of a group that any of these versions holds.
inline fn replaced_lines(between: [Past], group: Size) -> Bitmaps {
  claim every page in 0..64 {
    every position in 0..64 {
      is_set(result[page], position) == is_held_by(between, group, page, position)
    }
  }

  var replaced = copy no_lines
  for i, past in between {
    invariant every page in 0..64 {
      every position in 0..64 {
        is_set(replaced[page], position) == any done in 0..i {
          between[done].replaced.stored(group, page, position) is not none
        }
      }
    }

    past.replaced.prefetch(group + 1)
    past.replaced.groups[group].add_bitmaps(edit replaced)
  }

  replaced
}

// Those of the wanted lines that differ. `in_a` and `in_b` are the lines that each view holds.
inline fn read_and_compare(
  a: View,
  b: View,
  group: Size,
  wanted: Bitmaps,
  in_a: Bitmaps,
  in_b: Bitmaps,
) -> Bitmaps {
  proved require every page in 0..64 {
    in_a[page] == a.changes.bitmap(group, page) and in_b[page] == b.changes.bitmap(group, page)
  }

  claim if identical(a.base, b.base) {
    every page in 0..64 {
      every position in 0..64 {
        is_set(result[page], position)
          == (is_set(wanted[page], position) and differs_at(a, b, group, page, position))
      }
    }
  }

  in_both = bitmaps_by(page => wanted[page] & in_a[page] & in_b[page])
  same = a.changes.groups[group].same_lines(b.changes.groups[group], in_both)
  var found = bitmaps_by(page => in_both[page] & ~same[page])
  prove every page in 0..64 {
    every position in 0..64 {
      is_set(found[page], position)
        == (is_set(in_both[page], position) and differs_at(a, b, group, page, position))
    }
  }

  compare_with_base(a, b, group, bitmaps_by(page => wanted[page] & ~in_b[page]), edit found)
  compare_with_base(
    b,
    a,
    group,
    bitmaps_by(page => wanted[page] & in_b[page] & ~in_a[page]),
    edit found,
  )
  found
}

// Reads some lines that `other` hasn't changed, and marks those in which `view` differs from it.
simd fn compare_with_base(
  view: View,
  other: View,
  group: Size,
  lines: Bitmaps,
  edit found: Bitmaps,
) {
  proved require every page in 0..64 {
    every position in 0..64 {
      if is_set(lines[page], position) { other.changes.stored(group, page, position) is none }
    }
  }

  claim if identical(view.base, other.base) {
    every page in 0..64 {
      every position in 0..64 {
        is_set(found[page], position)
          == (is_set((old found)[page], position)
            or (is_set(lines[page], position) and differs_at(view, other, group, page, position)))
      }
    }
  }

  if is_empty(lines) { return }
  add_lines(
    edit found,
    other.base.differing(other.version, group, lines, view.changes.groups[group], view.version),
  )
}

// The lines of a page that one view has surely changed, and the other surely hasn't.
inline fn changed_by_one(in_a: u64, in_b: u64) -> u64 {
  claim every position in 0..64 {
    is_set(result, position)
      == if is_set(in_a, position) {
        in_a != all_positions and not is_set(in_b, position)
      } else {
        is_set(in_b, position) and in_b != all_positions
      }
  }

  (surely_changed(in_a) & ~in_b) | (surely_changed(in_b) & ~in_a)
}

// Each line of an overlay differs from the original, but a full page has unchanged lines too.
inline fn surely_changed(held: u64) -> u64 {
  if held == all_positions { 0 } else { held }
}
