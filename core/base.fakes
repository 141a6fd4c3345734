// The bytes are left out, since the account says that it ignores their list's spare capacity.
pub fn unaccounted_lists(edit base: Base) -> Int {
  var count = Int(packed.has_spare_capacity(edit base.past))
    + Int(packed.has_spare_capacity(edit base.traces))
  for edit past in base.past { count += layer.unaccounted_lists(edit past.replaced) }
  count
}
