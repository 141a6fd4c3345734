// Finds the lines whose bytes differ between two views, mostly from bitmaps alone.
import masks
import parallel
import ./base { Past }
import ./packed { all_positions, positions }
import ./units {
  Bitmaps, add_lines, lines_where, bitmaps_by, count_lines, differ, is_empty, line_number, no_lines,
  padded, pages_of, pages_per_group,
}
import ./view { View }

// Fewer changed lines than this aren't worth waking other cores for.
const min_parallel_lines = 8192

// So few of a group's pages are quicker to compare one at a time.
const few_pages = 8

// The groups that one core takes at a time.
const groups_per_part = 16

// The differing lines in some groups, as a set for each group that might have any.
type Part { groups: List<(Size, Bitmaps)> = [], count: Size = 0 }

// The numbers of the lines whose bytes differ between two views of one Base, in order.
pub fn differences(a: View, b: View) -> List<Int> {
  between = a.base.between(a.version, b.version)
  group_count = a.changes.groups.size
  held = a.changes.line_count()
    + b.changes.line_count()
    + between.sum(past => past.replaced.line_count())
  if held < min_parallel_lines {
    part = compare_groups(a, b, between, 0, group_count)
    var numbers = List.filled(part.count, 0)
    part.list(edit numbers)
    return numbers
  }

  parts = parallel.filled_by(group_count.ceil_div(groups_per_part), i => {
    compare_groups(a, b, between, i * groups_per_part, min((i + 1) * groups_per_part, group_count))
  })

  var bounds: List<Int> = [0]
  for i, part in parts { bounds.push(bounds[i] + part.count) }
  var numbers = List.filled(bounds[parts.size], 0)
  parallel.parts(edit numbers, bounds, (i, edit out) => parts[i].list(edit out))
  numbers
}

simd fn compare_groups(a: View, b: View, between: [Past], first: Size, end: Size) -> Part {
  var part = Part {}
  for group in first..end {
    a.changes.prefetch(group + 1)
    b.changes.prefetch(group + 1)
    pages = a.changes.groups[group].pages() | b.changes.groups[group].pages()
    is_same_base = between.all(past => past.replaced.groups[group].pages() == 0)
    if is_same_base and pages == 0 { continue }
    lines = if is_same_base and pages.count_ones() <= few_pages {
      compare_pages(a, b, group, pages)
    } else {
      compare_group(a, b, between, group)
    }

    part.count += count_lines(lines)
    part.groups.push((group, lines))
  }

  part
}

// Compares some pages of a group in which the two views have the same base.
inline fn compare_pages(a: View, b: View, group: Size, pages: u64) -> Bitmaps {
  var found = copy no_lines
  for page in positions(pages) {
    (in_a, in_b) = (a.changes.groups[group].page(page).0, b.changes.groups[group].page(page).0)
    found[page] = changed_by_one(in_a, in_b)
    for position in positions((in_a | in_b) & ~found[page]) {
      number = line_number(group, page, position)
      found[page] |= u64(differ(padded(a.line(number)), padded(b.line(number)))) << position
    }
  }

  found
}

// `between` has the lines in which the two views' versions of the base may differ.
inline fn compare_group(a: View, b: View, between: [Past], group: Size) -> Bitmaps {
  (in_a, in_b) = (a.changes.groups[group].bitmaps(), b.changes.groups[group].bitmaps())
  var replaced = copy no_lines
  for past in between {
    past.replaced.prefetch(group + 1)
    past.replaced.groups[group].add_bitmaps(edit replaced)
  }

  // A line surely differs if just one view changed it and their bases agree on it, or if neither
  // changed it and their bases disagree.
  recurring = a.base.recurring(group)
  var found = bitmaps_by(page => {
    neither = ~(in_a[page] | in_b[page])
    (changed_by_one(in_a[page], in_b[page]) & ~replaced[page])
      | (neither & replaced[page] & ~recurring[page])
  })

  doubtful = bitmaps_by(page => (in_a[page] | in_b[page] | replaced[page]) & ~found[page])
  add_lines(
    edit found,
    lines_where(bitmaps_by(page => doubtful[page] & in_a[page] & in_b[page]), (page, position) => {
      differ(
        a.changes.groups[group].held_line(page, position),
        b.changes.groups[group].held_line(page, position),
      )
    }),
  )

  compare_with_base(a, b, group, bitmaps_by(page => doubtful[page] & ~in_b[page]), edit found)
  compare_with_base(
    b,
    a,
    group,
    bitmaps_by(page => doubtful[page] & in_b[page] & ~in_a[page]),
    edit found,
  )
  found
}

// Reads some lines that `other` hasn't changed, and marks those in which `view` differs from it.
simd fn compare_with_base(
  view: View,
  other: View,
  group: Size,
  lines: Bitmaps,
  edit found: Bitmaps,
) {
  if is_empty(lines) { return }
  differing =
    other.base.differing(other.version, group, lines, view.changes.groups[group], view.version)
  add_lines(edit found, differing)
}

// The lines of a page that one view has surely changed, and the other surely hasn't.
inline fn changed_by_one(in_a: u64, in_b: u64) -> u64 {
  (surely_changed(in_a) & ~in_b) | (surely_changed(in_b) & ~in_a)
}

// Each line of an overlay differs from the original, but a full page has unchanged lines too.
inline fn surely_changed(held: u64) -> u64 {
  if held == all_positions { 0 } else { held }
}

// Lists the lines' numbers.
//
// A loop that stopped at each page's last line would be mispredicted, so where there's room, this
// one writes eight numbers at a time, and the next page writes over any that are too many.
simd fn Part.list(self, edit numbers: [Int]) {
  var size = 0
  for (group, lines) in @groups {
    for page in positions(pages_of(lines)) {
      first = line_number(group, page, 0)
      var rest = lines[page], at = size
      size += rest.count_ones()
      if size + 8 > numbers.size {
        for position in positions(rest) {
          numbers[at] = first + position
          at += 1
        }
      }

      while at < size {
        edit block = numbers[at..at + 8]
        for i in 0..8 {
          block[i] = first + rest.trailing_zeros()
          rest = masks.clear_first_set_bit(rest)
        }

        at += 8
      }
    }
  }
}
