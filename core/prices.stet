// What the memory account charges, in bytes, apart from the lines themselves. Each price is the
// size of a record in built code, without what it points to, and test/heap.sh checks it against the
// heap. README.md lists them for callers, and prices.fakes says how a development build differs.

// A Roster's slot for a scenario's State.
pub const slot = 80

// The Layer that holds a scenario's last applied bytes.
pub const applied_layer = 56

// A Group, of which each layer has one for every 64 pages.
pub const group = 40

// The Overlay of a loose page.
pub const loose_page = 32

// A Sheet, and how much of that is only padding.
pub const sheet = 704
pub const sheet_padding = 24

// The Past of an old base that's still in use.
pub const old_base = 72

// A Trace, of which a Base has one for each group while it has any old base.
pub const trace = 1024
