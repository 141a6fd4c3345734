// Facts about counting a bitmap's bits. None of this is compiled.
part of packed

// The items that have been visited are just those that come before the next one.
pub proof fn next_in_tail(bitmap: u64, rest: u64, position: Position) {
  require is_tail(rest, bitmap), rest != 0, position == rest.trailing_zeros()
  claim (bitmap & ~rest).count_ones() == rank(bitmap, position)
  claim (bitmap & ~(rest & ~bit(position))).count_ones() == rank(bitmap, position) + 1
  claim is_tail(rest & ~bit(position), bitmap)

  prove (bitmap & ~rest) == (bitmap & (bit(position) - 1))
  prove (bitmap & ~(rest & ~bit(position))) == ((bitmap & ~rest) | bit(position))

  adding_counts_one(bitmap & ~rest, position)
}

// Counting a bitmap's bits counts the positions that it stands for.
pub proof fn counts_positions(bitmap: u64, test: fn(Int) -> Bool) {
  require every position in 0..64 { is_set(bitmap, position) == test(position) }
  claim range_list(0, 64).count(test) == bitmap.count_ones()

  counts_below(bitmap, test, 63)
  prove bitmap.count_ones() == rank(bitmap, 63) + Int(is_set(bitmap, 63)) by bits
}

proof fn counts_below(bitmap: u64, test: fn(Int) -> Bool, end: Position) {
  require every position in 0..64 { is_set(bitmap, position) == test(position) }
  decreases end
  claim range_list(0, end).count(test) == rank(bitmap, end)

  if end > 0 {
    counts_below(bitmap, test, end - 1)
    rank_steps(bitmap, end - 1)
  }
}

proof fn rank_steps(bitmap: u64, position: Position) {
  require position < 63
  claim rank(bitmap, position + 1) == rank(bitmap, position) + Int(is_set(bitmap, position)) by bits
}

pub proof fn removing_counts_no_more(bitmap: u64, removed: u64) {
  claim (bitmap & ~removed).count_ones() <= bitmap.count_ones() by bits
}

pub proof fn adding_again_changes_nothing(bitmap: u64, position: Position) {
  claim if is_set(bitmap, position) { (bitmap | bit(position)) == bitmap }
}

pub proof fn no_positions_make_zero(bitmap: u64) {
  require every position in 0..64 { not is_set(bitmap, position) }
  claim bitmap == 0 by bits
}

pub proof fn adding_counts_one(bitmap: u64, position: Position) {
  claim (bitmap | bit(position)).count_ones()
    == bitmap.count_ones() + Int(not is_set(bitmap, position))
}

// Items are in the order of their positions, so no two share an index.
pub proof fn ranks_rise(bitmap: u64, position: Position) {
  claim every other in 0..64 {
    if other < position {
      rank(bitmap, other) + Int(is_set(bitmap, other)) <= rank(bitmap, position)
    }
  } by {
    rank_rises(bitmap, other, position)
  }

  claim every other in 0..64 {
    if position < other {
      rank(bitmap, position) + Int(is_set(bitmap, position)) <= rank(bitmap, other)
    }
  }
}

pub proof fn rank_rises(bitmap: u64, low: Position, high: Position) {
  claim if low < high {
    rank(bitmap, low) + Int(is_set(bitmap, low)) <= rank(bitmap, high)
  } by bits
}

// Setting a bit moves the items above it up by one, and leaves the rest where they are.
pub proof fn later_ranks_shift(before: u64, after: u64, position: Position) {
  require not is_set(before, position), after == (before | bit(position))
  claim every other in 0..64 {
    rank(after, other) == rank(before, other) + Int(position < other)
      and is_set(after, other) == (other == position or is_set(before, other))
  } by {
    rank_shifts(before, position, other)
  }
}

pub proof fn rank_shifts(bitmap: u64, position: Position, other: Position) {
  require not is_set(bitmap, position)
  claim rank(bitmap | bit(position), other) == rank(bitmap, other) + Int(position < other) by bits
  claim is_set(bitmap | bit(position), other) == (other == position or is_set(bitmap, other))
}
