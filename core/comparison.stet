// Finds the lines whose bytes differ between two views, mostly from bitmaps alone.
import masks
import ./base { Past }
import ./packed { all_positions }
import ./units {
  Bitmaps, bitmaps_by, count_lines, differ, each_place, is_empty, line_number, no_lines, padded,
  pages_per_group,
}
import ./view { View }

// The numbers of the lines whose bytes differ between two views of one Base, in order.
pub simd fn differences(a: View, b: View) -> List<Int> {
  between = a.base.between(a.version, b.version)
  var found = List<(Size, Bitmaps)>(), count = 0
  for group in 0..a.changes.groups.size {
    a.changes.prefetch(group + 2)
    b.changes.prefetch(group + 2)
    if (a.changes.groups[group].pages() | b.changes.groups[group].pages()) == 0
        and between.all(past => past.replaced.groups[group].pages() == 0) {
      continue
    }

    lines = compare_group(a, b, between, group)
    count += count_lines(lines)
    found.push((group, lines))
  }

  list_numbers(found, count)
}

// `between` has the lines in which the two views' versions of the base may differ.
inline fn compare_group(a: View, b: View, between: [Past], group: Size) -> Bitmaps {
  (in_a, in_b) = (a.changes.groups[group].bitmaps(), b.changes.groups[group].bitmaps())
  var replaced = copy no_lines
  for past in between {
    past.replaced.prefetch(group + 1)
    past.replaced.groups[group].add_bitmaps(edit replaced)
  }

  // A line surely differs if just one view changed it and their bases agree on it, or if neither
  // changed it and their bases disagree.
  recurring = a.base.recurring(group)
  var found = bitmaps_by(page => {
    (only_a, only_b) =
      (surely_changed(in_a[page]) & ~in_b[page], surely_changed(in_b[page]) & ~in_a[page])
    neither = ~(in_a[page] | in_b[page])
    ((only_a | only_b) & ~replaced[page]) | (neither & replaced[page] & ~recurring[page])
  })

  doubtful = bitmaps_by(page => (in_a[page] | in_b[page] | replaced[page]) & ~found[page])
  b.changes.groups[group].each_line(
    bitmaps_by(page => doubtful[page] & in_a[page]),
    (page, position, line) => {
      found[page] |= u64(differ(line, padded(a.line(line_number(group, page, position)))))
        << position
    },
  )

  compare_with_base(a, b, group, bitmaps_by(page => doubtful[page] & ~in_b[page]), edit found)
  compare_with_base(
    b,
    a,
    group,
    bitmaps_by(page => doubtful[page] & in_b[page] & ~in_a[page]),
    edit found,
  )
  found
}

// Reads some lines that `other` hasn't changed, and marks those in which `view` differs from it.
simd fn compare_with_base(
  view: View,
  other: View,
  group: Size,
  lines: Bitmaps,
  edit found: Bitmaps,
) {
  if is_empty(lines) { return }
  current = other.base.each_past_line(other.version, group, lines, (page, position, line) => {
    found[page] |= u64(differ(line, padded(view.line(line_number(group, page, position)))))
      << position
  })

  each_place(current, (page, position) => {
    number = line_number(group, page, position)
    found[page] |= u64(differ(padded(other.base.newest_line(number)), padded(view.line(number))))
      << position
  })
}

// Each line of an overlay differs from the original, but a full page has unchanged lines too.
inline fn surely_changed(held: u64) -> u64 {
  if held == all_positions { 0 } else { held }
}

// Lists `count` lines, which are given as a set for each of some groups.
//
// A loop that stopped at each page's last line would be mispredicted, so this one writes eight
// numbers at a time, and the next page writes over any that are too many.
inline fn list_numbers(groups: [(Size, Bitmaps)], count: Size) -> List<Int> {
  if count == 0 { return [] }
  var numbers = List.filled(count + 8, 0), size = 0
  for (group, lines) in groups {
    for page in 0..pages_per_group {
      first = line_number(group, page, 0)
      var rest = lines[page], at = size
      size += rest.count_ones()
      while at < size {
        edit block = numbers[at..at + 8]
        for i in 0..8 {
          block[i] = first + rest.trailing_zeros()
          rest = masks.clear_first_set_bit(rest)
        }

        at += 8
      }
    }
  }

  numbers.truncate(count)
  numbers
}
