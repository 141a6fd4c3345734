// Sorts a batch's offsets by the group of pages that each is in.
part proofs/grouping

import ./units { group_size }

// `first` and `last` are the lowest and highest groups that the offsets are in. They're in order if
// they never go back to an earlier group, and aligned if all are multiples of 8.
pub data Survey { first: Size, last: Size, is_aligned: Bool, is_in_order: Bool }

pub simd fn survey(offsets: [Int]) -> Survey {
  proved require every at in offsets { at >= 0 }
  claim result.first <= result.last and are_within(offsets, result.first, result.last)
  claim if result.is_aligned {
    every at in offsets { at % 8 == 0 }
  }

  claim if result.is_in_order { never_go_back(offsets) }

  if offsets.is_empty() {
    return Survey { first: 0, last: 0, is_aligned: true, is_in_order: true }
  }

  var low = offsets[0], high = low, bits = low, steps_back = 0
  for i in 1..offsets.size {
    invariant 0 <= low <= high and every at in offsets[..i] { low <= at <= high }
    invariant bits >= 0
      and if bits % 8 == 0 {
        every at in offsets[..i] { at % 8 == 0 }
      } else {
        true
      }

    invariant if steps_back == 0 {
      every k in 1..i { offsets[k - 1] / group_size <= offsets[k] / group_size }
    }

    (low, high) = (min(low, offsets[i]), max(high, offsets[i]))
    bits |= offsets[i]
    proof start_of_group(offsets[i])
    proof start_of_group(offsets[i - 1])
    steps_back |= Int((offsets[i] & -group_size) < (offsets[i - 1] & -group_size))
  }

  Survey {
    first: low / group_size,
    last: high / group_size,
    is_aligned: bits % 8 == 0,
    is_in_order: steps_back == 0,
  }
}

pub spec fn are_within(offsets: [Int], first: Int, last: Int) -> Bool {
  every at in offsets { at >= 0 and first <= at / group_size <= last }
}

pub spec fn never_go_back(offsets: [Int]) -> Bool {
  every later in 0..offsets.size {
    every i in 0..later { offsets[i] / group_size <= offsets[later] / group_size }
  }
}

// Where each group's offsets begin, and last where they all end, if they're in order.
pub fn bounds_in_order(offsets: [Int], first: Size, last: Size) -> List<Size> {
  proved require first <= last and are_within(offsets, first, last) and never_go_back(offsets)
  claim result.size == last + 2 - first and are_bounds(result, offsets, first)

  var bounds = List.filled(last + 2 - first, Size(0))
  for job in 1..bounds.size {
    start = bounds[job - 1]
    bounds[job] = start + offsets[start..].partition_point(at => at / group_size < first + job)
  }

  bounds
}

pub spec fn are_bounds(bounds: [Size], offsets: [Int], first: Int) -> Bool {
  every job in 0..bounds.size { is_bound(bounds[job], offsets, first + job) }
}

// Whether the offsets before `bound` are just those in earlier groups than this.
pub spec fn is_bound(bound: Int, offsets: [Int], group: Int) -> Bool {
  0 <= bound <= offsets.size
    and every i in 0..offsets.size { (i < bound) == (offsets[i] / group_size < group) }
}

// A counting sort, which keeps each group's offsets in their order. It also returns their bounds.
pub fn sort_by_group(offsets: [Int], first: Size, last: Size) -> (List<Int>, List<Size>) {
  proved require first <= last and are_within(offsets, first, last)
  claim result.1.size == last + 2 - first
  claim every i in 0..offsets.size { is_placed(offsets, i, result.0, result.1, first) }

  bounds = counted_bounds(offsets, first, last)
  var next = copy bounds, sorted = List.filled(offsets.size, 0)
  for i, at in offsets {
    invariant every job in 0..bounds.size {
      next[job] == bounds[job] + count_in(offsets, i, first + job)
    }

    prove every done in 0..i {
      place_for(offsets, done, bounds, first) != place_for(offsets, i, bounds, first)
    } by {
      places_differ(offsets, done, i, bounds, first)
    }

    edit place = next[at / group_size - first]
    sorted[place] = at
    place += 1
  }

  (sorted, bounds)
}

fn counted_bounds(offsets: [Int], first: Size, last: Size) -> List<Size> {
  proved require first <= last and are_within(offsets, first, last)
  claim result.size == last + 2 - first and leave_room(result, offsets, first)

  var bounds = List.filled(last + 2 - first, Size(0))
  for i, at in offsets {
    proof counting_one_more(offsets, i)
    bounds[at / group_size - first + 1] += 1
  }

  for job in 1..bounds.size {
    invariant every later in job..bounds.size {
      bounds[later] == count_in(offsets, offsets.size, first + later - 1)
    }

    // The bounds that are summed so far leave room for each group's offsets.
    invariant leave_room(bounds[..job], offsets, first)

    bounds[job] += bounds[job - 1]
  }

  bounds
}

// How many of the offsets before index `end` are in a group.
pub spec fn count_in(offsets: [Int], end: Int, group: Int) -> Int {
  opaque

  require 0 <= end <= offsets.size
  claim 0 <= result <= end

  offsets[..end].count(at => at / group_size == group)
}

// Where an offset goes: after those in earlier groups, and those that came before it in its own.
pub spec fn place_for(offsets: [Int], i: Int, bounds: [Size], first: Int) -> Int {
  require 0 <= i < offsets.size

  group = offsets[i] / group_size
  (bounds.get(group - first) else 0) + count_in(offsets, i, group)
}

pub spec fn is_placed(offsets: [Int], i: Int, sorted: [Int], bounds: [Size], first: Int) -> Bool {
  require 0 <= i < offsets.size

  sorted.get(place_for(offsets, i, bounds, first)) == offsets[i]
}
