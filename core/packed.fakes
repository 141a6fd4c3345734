import sim

// For tests: whether a list holds memory for more items than it has. A copy wouldn't show that, but
// such a list makes room for another item without asking the heap.
pub fn has_spare_capacity<T: Owned>(edit items: List<T>) -> Bool {
  allocated = sim.bytes_allocated(() => items.reserve_exact(1))
  items.shrink_to_fit()
  allocated == 0
}

// How many of its lists hold memory that the account can't see. Each module that owns any has this.
pub fn unaccounted_lists<T: Owned>(edit packed: Packed<T>, in_item: fn(edit T) -> Int) -> Int {
  var count = Int(has_spare_capacity(edit packed.items))
  for edit item in packed.items { count += in_item(edit item) }
  count
}
