import ./packed

pub fn unaccounted_lists<T: Owned>(edit roster: Roster<T>, in_value: fn(edit T) -> Int) -> Int {
  var count = Int(packed.has_spare_capacity(edit roster.slots))
  for edit slot in roster.slots {
    if edit slot is :taken(_, value) { count += in_value(edit value) }
  }

  count
}
