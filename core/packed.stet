// A sparse array of 64 positions: a bitmap of those in use, and a packed list of their items.
// It holds the lines of a page, and one level up, the pages of a group.
part proofs/packed

import masks

pub type Position = Int where 0 <= it < 64

pub const all_positions = u64.max_value()

// The list never has spare capacity, which is what makes the memory account exact.
pub type Packed<T: Owned> { pub readonly bitmap: u64, pub readonly items: List<T> }
  claim @items.size == @bitmap.count_ones()

pub fn Packed.new() -> Packed<T> { Packed { bitmap: 0, items: [] } }

// Makes an item for each position in the bitmap.
pub fn Packed.of(bitmap: u64, make: pure fn(Position) -> T) -> Packed<T> {
  claim result.bitmap == bitmap
  claim every position in 0..64 {
    if is_set(bitmap, position) { identical(result.get(position), some(make(position))) }
  }

  var items = List<T>()
  items.reserve_exact(bitmap.count_ones())
  push_items(edit items, bitmap, make)
  Packed { bitmap, items }
}

// Adds a packed list to the end of `items`.
pub inline fn push_items<T: Owned>(edit items: List<T>, bitmap: u64, make: pure fn(Position) -> T) {
  spec start = old items.size

  claim items.size == start + bitmap.count_ones()
  claim every i in 0..start { identical(items[i], (old items)[i]) }
  claim every position in 0..64 {
    if is_set(bitmap, position) {
      identical(items[start + rank(bitmap, position)], make(position))
    }
  }

  spec var rest = bitmap
  for position in positions(bitmap) {
    spec done = bitmap & ~rest

    invariant rest == _rest.rest
      and is_tail(rest, bitmap)
      and items.size == start + done.count_ones()
    invariant every i in 0..start { identical(items[i], (old items)[i]) }
    invariant every other in 0..64 {
      if is_set(done, other) {
        start + rank(bitmap, other) < items.size
          and identical(items[start + rank(bitmap, other)], make(other))
      }
    }

    proof next_in_tail(bitmap, rest, position)
    spec rest = rest & ~bit(position)
    items.push(make(position))
  }
}

pub fn Packed.size(self) -> Size { @items.size }

pub fn Packed.has(self, position: Position) -> Bool { is_set(@bitmap, position) }

pub fn Packed.get(self, position: Position) -> edit T? {
  if @has(position) { @item(position) } else { none }
}

pub fn Packed.item(self, position: Position) -> edit T {
  require @has(position)

  @items[rank(@bitmap, position)]
}

pub fn Packed.put(edit self, position: Position, take item: T) {
  claim @bitmap == (old @bitmap | bit(position))
  claim identical(@get(position), some(old item))
  claim every other in 0..64 {
    other == position or identical(@get(other), (old self).get(other))
  }

  proof ranks_rise(@bitmap, position)
  index = rank(@bitmap, position)
  if @has(position) {
    @items[index] = item
  } else {
    proof later_ranks_shift(@bitmap, @bitmap | bit(position), position)
    @items.reserve_exact(1)
    @items.insert(index, item)
    @bitmap |= bit(position)
  }
}

// Puts an item at each position in the bitmap.
pub fn Packed.put_all(edit self, bitmap: u64, make: pure fn(Position) -> T) {
  claim @bitmap == (old @bitmap | bitmap)
  claim every position in 0..64 {
    identical(
      @get(position),
      if is_set(bitmap, position) { some(make(position)) } else { (old self).get(position) },
    )
  }

  for position in positions(bitmap) {
    invariant (_rest.rest & ~bitmap) == 0 and @bitmap == (old @bitmap | (bitmap & ~_rest.rest))
    invariant every other in 0..64 {
      identical(
        @get(other),
        if is_set(bitmap, other) and not is_set(_rest.rest, other) {
          some(make(other))
        } else {
          (old self).get(other)
        },
      )
    }

    @put(position, make(position))
  }
}

// Replaces an item, and returns the one that was there.
pub fn Packed.exchange(edit self, position: Position, take item: T) -> T {
  require @has(position)
  claim @bitmap == old @bitmap and identical((old self).get(position), some(result))
  claim every other in 0..64 {
    other == position or identical(@get(other), (old self).get(other))
  }

  proof ranks_rise(@bitmap, position)
  replace(edit @item(position), item)
}

pub fn Packed.remove(edit self, position: Position) {
  claim @bitmap == (old @bitmap & ~bit(position))
  claim @get(position) is none
  claim every other in 0..64 {
    other == position or identical(@get(other), (old self).get(other))
  }

  if not @has(position) { return }
  proof ranks_rise(@bitmap, position)
  proof later_ranks_shift(@bitmap & ~bit(position), @bitmap, position)
  _ = @items.remove(rank(@bitmap, position))
  @items.shrink_to_fit()
  @bitmap &= ~bit(position)
}

// An item's index in the list is the number of positions in use below its own.
pub fn rank(bitmap: u64, position: Position) -> Int {
  claim result + Int(is_set(bitmap, position)) <= bitmap.count_ones() by bits

  (bitmap & (bit(position) - 1)).count_ones()
}

pub fn bit(position: Position) -> u64 { u64(1) << position }

pub fn is_set(bitmap: u64, position: Position) -> Bool { (bitmap & bit(position)) != 0 }

// The positions that pass a test, which is tried on all 64 at once.
pub inline fn positions_by(test: pure fn(Position) -> Bool) -> u64 {
  claim every position in 0..64 { is_set(result, position) == test(position) }

  masks.bitmask_x64(position => test(position))
}

// Those of a bitmap's positions that pass a test.
pub inline fn positions_where(bitmap: u64, test: pure fn(Position) -> Bool) -> u64 {
  claim every position in 0..64 {
    if is_set(bitmap, position) {
      is_set(result, position) == test(position)
    } else {
      not is_set(result, position)
    }
  }

  var found: u64 = 0
  for position in positions(bitmap) {
    invariant _rest.is_part_of(bitmap)
    invariant every other in 0..64 {
      if is_set(bitmap, other) and not _rest.has(other) {
        is_set(found, other) == test(other)
      } else {
        not is_set(found, other)
      }
    }

    found |= u64(test(position)) << position
  }

  found
}

pub type Positions { pub readonly rest: u64 }

// The positions of a bitmap's set bits, lowest first.
pub fn positions(bitmap: u64) -> Positions {
  claim every position in 0..64 { result.has(position) == is_set(bitmap, position) }

  Positions { rest: bitmap }
}

// Whether a position is still to come.
pub spec fn Positions.has(self, position: Position) -> Bool {
  opaque

  is_set(@rest, position)
}

pub spec fn Positions.is_part_of(self, bitmap: u64) -> Bool {
  every position in 0..64 {
    if @has(position) { is_set(bitmap, position) }
  }
}

pub Positions is Iterator {
  fn next(edit self) -> Position? {
    claim (result is none) == (old @rest == 0)
    claim if result is some(found) {
      is_set(old @rest, found) and @rest == (old @rest & ~bit(found))
    }

    claim if result is some(found) {
      (old self).has(found)
    } else {
      every position in 0..64 { not @has(position) }
    }

    claim every position in 0..64 {
      @has(position) == ((old self).has(position) and result != position)
    }

    claim if result is some(found) {
      every position in 0..found { not (old self).has(position) }
    }

    if @rest == 0 { return none }
    lowest: Position = @rest.trailing_zeros()
    @rest &= @rest - 1
    lowest
  }
}

// Whether `rest` is what's left of a bitmap once some of its lowest positions have been visited.
pub spec fn is_tail(rest: u64, bitmap: u64) -> Bool {
  (rest & ~bitmap) == 0 and (rest == 0 or (bitmap & ~rest) < (rest & ~(rest -% 1)))
}
