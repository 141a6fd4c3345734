// A sparse array of 64 positions: a bitmap of those in use, and a packed list of their items.
// It holds the lines of a page, and one level up, the pages of a group.

pub type Position = Int where 0 <= it < 64

pub const all_positions = u64.max_value()

// The list never has spare capacity, which is what makes the memory account exact.
pub type Packed<T: Owned> { pub readonly bitmap: u64, items: List<T> }

pub fn Packed.new() -> Packed<T> { Packed { bitmap: 0, items: [] } }

// Makes an item for each position in the bitmap.
pub fn Packed.of(bitmap: u64, make: pure fn(Position) -> T) -> Packed<T> {
  var items = List<T>()
  items.reserve_exact(bitmap.count_ones())
  for position in positions(bitmap) { items.push(make(position)) }
  Packed { bitmap, items }
}

pub fn Packed.size(self) -> Size { @items.size }

pub fn Packed.has(self, position: Position) -> Bool { is_set(@bitmap, position) }

pub fn Packed.get(self, position: Position) -> edit T? {
  if @has(position) { @item(position) } else { none }
}

pub fn Packed.item(self, position: Position) -> edit T {
  require @has(position)

  @items[rank(@bitmap, position)]
}

pub fn Packed.each(self, visit: fn(Position, T)) {
  for position in positions(@bitmap) { visit(position, @item(position)) }
}

pub fn Packed.put(edit self, position: Position, take item: T) {
  index = rank(@bitmap, position)
  if @has(position) {
    @items[index] = item
  } else {
    @items.reserve_exact(1)
    @items.insert(index, item)
    @bitmap |= bit(position)
  }
}

pub fn Packed.remove(edit self, position: Position) {
  if not @has(position) { return }
  _ = @items.remove(rank(@bitmap, position))
  @items.shrink_to_fit()
  @bitmap &= ~bit(position)
}

// An item's index in the list is the number of positions in use below its own.
fn rank(bitmap: u64, position: Position) -> Int { (bitmap & (bit(position) - 1)).count_ones() }

pub fn bit(position: Position) -> u64 { u64(1) << position }

pub fn is_set(bitmap: u64, position: Position) -> Bool { (bitmap & bit(position)) != 0 }

pub type Positions { rest: u64 }

// The positions of a bitmap's set bits, lowest first.
pub fn positions(bitmap: u64) -> Positions { Positions { rest: bitmap } }

pub Positions is Iterator {
  fn next(edit self) -> Position? {
    if @rest == 0 { return none }
    lowest: Position = @rest.trailing_zeros()
    @rest &= @rest - 1
    lowest
  }
}
