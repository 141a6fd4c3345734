// The bytes that all scenarios share, and the earlier versions of them that are still in use.
//
// A scenario may change nearly every page, so keeping old pages would copy the table at each apply.
// An earlier version keeps just the lines that were replaced between it and the next version that's
// in use, and reads the others from that one.
import hint
import ./layer { Layer }
import ./packed { bit, is_set }
import ./units { line_size, lines_per_page, padded, page_size }

pub type Version = Int

// How many lines a loop prefetches ahead of the one that it's working on.
pub const lookahead = 16

pub type Base {
  pub readonly bytes: List<u8>,
  pub readonly newest: Version,
  users: Size,       // The scenarios that started from the newest version.
  past: List<Past>,  // Oldest first.

  // For each page, the lines that some past version may hold, so that a read of any other line
  // needn't search them all. It's empty while `past` is.
  ever_replaced: List<u64>,
}

pub data Past { version: Version, users: Size, replaced: Layer }

// The size of a Past. tests/memory.tests checks it against the heap.
const past_size = 72

pub fn Base.new(take bytes: List<u8>) -> Base {
  Base { bytes, newest: 0, users: 0, past: [], ever_replaced: [] }
}

// Keeps the newest version readable until it's released.
pub fn Base.hold(edit self) -> Version {
  @users += 1
  @newest
}

pub fn Base.release(edit self, version: Version) {
  if version == @newest {
    @users -= 1
    return
  }

  index = @past_index(version)
  @past[index].users -= 1
  if @past[index].users > 0 { return }

  // The version before this one was reading through it.
  unused = @past.remove(index)
  @past.shrink_to_fit()
  if index > 0 { @past[index - 1].replaced.add_missing(take unused.replaced) }
  if @past.is_empty() { @ever_replaced = [] }
}

// The past versions that a reader of `version` has to look through, in order.
pub inline fn Base.since(self, version: Version) -> [Past] {
  if version == @newest { [] } else { @past[@past_index(version)..] }
}

// The past versions that hold every line in which two versions may differ.
pub fn Base.between(self, a: Version, b: Version) -> [Past] {
  @past[@past_index(min(a, b))..@past_index(max(a, b))]
}

fn Base.past_index(self, version: Version) -> Int {
  @past.partition_point(past => past.version < version)
}

// Whether a version that's held is known to have the same line as the newest.
pub inline fn Base.is_current(self, version: Version, number: Size) -> Bool {
  version == @newest or not is_set(@ever_replaced[number / lines_per_page], number % lines_per_page)
}

// A line of a version that's held. Past the table's end, its bytes are either missing or zero.
pub inline fn Base.line(self, version: Version, number: Size) -> [u8] {
  if @is_current(version, number) { @newest_line(number) } else { @search_past(version, number) }
}

inline fn Base.newest_line(self, number: Size) -> [u8] {
  at = number * line_size
  if at + line_size <= @bytes.size {
    @bytes[at..at + line_size]
  } else {
    @bytes[min(at, @bytes.size)..]
  }
}

fn Base.search_past(self, version: Version, number: Size) -> [u8] {
  hint.no_inline()
  for past in @since(version) {
    if past.replaced.line(number) is some(line) { return line }
  }

  @newest_line(number)
}

// Starts loading a line of the newest version. It may straddle two of the processor's own lines.
pub inline fn Base.prefetch(self, number: Size) {
  @bytes.prefetch(number * line_size)
  @bytes.prefetch(number * line_size + line_size - 1)
}

// Makes a new version, in which the lines with these numbers come from `changes`.
pub fn Base.advance(edit self, changes: Layer, numbers: [Int]) {
  if @users > 0 {
    if @past.is_empty() {
      @ever_replaced = List.filled(@bytes.size.ceil_div(page_size), u64(0))
    }

    @past.reserve_exact(1)
    @past.push(Past { version: @newest, users: @users, replaced: Layer.new(@bytes.size) })
  }

  @newest += 1
  @users = 0
  for i, number in numbers {
    if numbers.get(i + lookahead) is some(later) { @prefetch(later) }
    edit line = @bytes[number * line_size..].first_items(line_size)
    replacement = (changes.line(number) else panic("the numbers are of changed lines"))[..line.size]
    if line == replacement { continue }
    if edit @past.last() is some(past) {
      past.replaced.add_if_missing(number, padded(line))
      @ever_replaced[number / lines_per_page] |= bit(number % lines_per_page)
    }

    line.copy_from(replacement)
  }
}

pub fn Base.history_bytes(self) -> Int {
  8 * @ever_replaced.size + @past.sum(past => past_size + past.replaced.usage.bytes())
}
