// A sparse array of 64 positions: a bitmap of those in use, and a packed list of their items.
// It holds the lines of a page, and one level up, the pages of a group.

pub type Position = Int where 0 <= it < 64

pub const all_positions = u64.max_value()

// The list never has spare capacity, which is what makes the memory account exact.
pub type Packed<T: Owned> { pub readonly bitmap: u64, pub readonly items: List<T> }
  claim @items.size == @bitmap.count_ones()

pub fn Packed.new() -> Packed<T> { Packed { bitmap: 0, items: [] } }

// Makes an item for each position in the bitmap.
pub fn Packed.of(bitmap: u64, make: pure fn(Position) -> T) -> Packed<T> {
  claim result.bitmap == bitmap

  var items = List<T>()
  items.reserve_exact(bitmap.count_ones())
  for position in positions(bitmap) {
    invariant items.size + _rest.rest.count_ones() == bitmap.count_ones()

    items.push(make(position))
  }

  Packed { bitmap, items }
}

pub fn Packed.size(self) -> Size { @items.size }

pub fn Packed.has(self, position: Position) -> Bool { is_set(@bitmap, position) }

pub fn Packed.get(self, position: Position) -> edit T? {
  if @has(position) { @item(position) } else { none }
}

pub fn Packed.item(self, position: Position) -> edit T {
  require @has(position)

  @items[rank(@bitmap, position)]
}

pub fn Packed.put(edit self, position: Position, take item: T) {
  claim @bitmap == (old @bitmap | bit(position))
  claim identical(@get(position), some(old item))
  claim every other in 0..64 {
    other == position or identical(@get(other), (old self).get(other))
  }

  proof ranks_rise(@bitmap, position)
  index = rank(@bitmap, position)
  if @has(position) {
    @items[index] = item
  } else {
    proof later_ranks_shift(@bitmap, @bitmap | bit(position), position)
    @items.reserve_exact(1)
    @items.insert(index, item)
    @bitmap |= bit(position)
  }
}

pub fn Packed.remove(edit self, position: Position) {
  claim @get(position) is none
  claim every other in 0..64 {
    other == position or identical(@get(other), (old self).get(other))
  }

  if not @has(position) { return }
  proof ranks_rise(@bitmap, position)
  proof later_ranks_shift(@bitmap & ~bit(position), @bitmap, position)
  _ = @items.remove(rank(@bitmap, position))
  @items.shrink_to_fit()
  @bitmap &= ~bit(position)
}

// An item's index in the list is the number of positions in use below its own.
pub fn rank(bitmap: u64, position: Position) -> Int {
  claim result + Int(is_set(bitmap, position)) <= bitmap.count_ones() by bits

  (bitmap & (bit(position) - 1)).count_ones()
}

pub fn bit(position: Position) -> u64 { u64(1) << position }

pub fn is_set(bitmap: u64, position: Position) -> Bool { (bitmap & bit(position)) != 0 }

pub type Positions { pub readonly rest: u64 }

// The positions of a bitmap's set bits, lowest first.
pub fn positions(bitmap: u64) -> Positions { Positions { rest: bitmap } }

pub Positions is Iterator {
  fn next(edit self) -> Position? {
    claim (result is none) == (old @rest == 0)
    claim if result is some(found) {
      is_set(old @rest, found) and @rest == (old @rest & ~bit(found))
    }

    if @rest == 0 { return none }
    lowest: Position = @rest.trailing_zeros()
    @rest &= @rest - 1
    lowest
  }
}

// Items are in the order of their positions, so no two share an index.
proof fn ranks_rise(bitmap: u64, position: Position) {
  claim every other in 0..64 {
    if other < position {
      rank(bitmap, other) + Int(is_set(bitmap, other)) <= rank(bitmap, position)
    }
  } by {
    rank_rises(bitmap, other, position)
  }

  claim every other in 0..64 {
    if position < other {
      rank(bitmap, position) + Int(is_set(bitmap, position)) <= rank(bitmap, other)
    }
  }
}

proof fn rank_rises(bitmap: u64, low: Position, high: Position) {
  claim if low < high {
    rank(bitmap, low) + Int(is_set(bitmap, low)) <= rank(bitmap, high)
  } by bits
}

// Setting a bit moves the items above it up by one, and leaves the rest where they are.
proof fn later_ranks_shift(before: u64, after: u64, position: Position) {
  require not is_set(before, position), after == (before | bit(position))
  claim every other in 0..64 {
    rank(after, other) == rank(before, other) + Int(position < other)
      and is_set(after, other) == (other == position or is_set(before, other))
  } by {
    rank_shifts(before, position, other)
  }
}

proof fn rank_shifts(bitmap: u64, position: Position, other: Position) {
  require not is_set(bitmap, position)
  claim rank(bitmap | bit(position), other) == rank(bitmap, other) + Int(position < other) by bits
  claim is_set(bitmap | bit(position), other) == (other == position or is_set(bitmap, other))
}
