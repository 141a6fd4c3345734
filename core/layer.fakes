pub fn unaccounted_lists(edit layer: Layer) -> Int {
  var count = Int(packed.has_spare_capacity(edit layer.groups))
  for edit pages in layer.groups { count += group.unaccounted_lists(edit pages) }
  count
}
