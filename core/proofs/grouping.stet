// Why the counting sort gives each offset its own place. None of this is compiled.
part of grouping

proof fn start_of_group(at: Int) {
  require 0 <= at <= Int.max_value()
  claim (at & -group_size) == at / group_size * group_size
}

pub proof fn counting_one_more(offsets: [Int], i: Int) {
  require 0 <= i < offsets.size
  claim every group: Int {
    count_in(offsets, i + 1, group)
      == count_in(offsets, i, group) + Int(offsets[i] / group_size == group)
  }
}

// Whether each group's offsets fit between its bound and every later one.
spec fn leave_room(bounds: [Size], offsets: [Int], first: Int) -> Bool {
  every later in 0..bounds.size {
    every job in 0..later {
      bounds[job] + count_in(offsets, offsets.size, first + job) <= bounds[later]
    }
  }
}

proof fn places_differ(offsets: [Int], earlier: Int, i: Int, bounds: [Size], first: Int) {
  require 0 <= earlier < i < offsets.size,
    are_within(offsets, first, first + bounds.size - 2),
    leave_room(bounds, offsets, first)
  claim place_for(offsets, earlier, bounds, first) != place_for(offsets, i, bounds, first)

  counts_rise(offsets, earlier, i)
}

proof fn counts_rise(offsets: [Int], i: Int, end: Int) {
  require 0 <= i < end <= offsets.size
  decreases end
  claim count_in(offsets, i, offsets[i] / group_size)
    < count_in(offsets, end, offsets[i] / group_size)

  if end - 1 > i { counts_rise(offsets, i, end - 1) }
}
