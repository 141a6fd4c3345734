// For tests: how many bytes more than its price each record takes in a development build, which is
// what runs the tests. The other prices are the same there.
pub const development_slot_excess = 16
pub const development_group_excess = 8
pub const development_sheet_excess = -24
