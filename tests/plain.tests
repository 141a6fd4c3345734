// The plain version, in which each scenario has three whole copies of the table. It's written from
// SPEC.md and NOTES.md, and calls nothing in the package.

// `applies` has the lines that each apply altered.
pub data Model {
  base: List<u8>,
  max_lines: Int,
  scenarios: List<PlainScenario> = [],
  applies: List<List<Int>> = [],
}

pub data PlainScenario {
  original: List<u8>,
  bytes: List<u8>,
  last_applied: List<u8>,
  full_pages: Set<Int>,
  applies_before: Int,
}

pub fn differing_lines(a: [u8], b: [u8]) -> List<Int> {
  var lines = List<Int>()
  for at in 0..a.size by 64 {
    end = min(at + 64, a.size)
    if a[at..end] != b[at..end] { lines.push(at / 64) }
  }

  lines
}

pub fn PlainScenario.changed_lines(self) -> List<Int> { differing_lines(@original, @bytes) }

pub fn PlainScenario.waiting_lines(self) -> List<Int> { differing_lines(@last_applied, @bytes) }

pub fn PlainScenario.covered_lines(self) -> List<Int> {
  Set.of(@changed_lines() + @waiting_lines()).keys().sorted()
}

pub fn Model.start(edit self) {
  @scenarios.push(PlainScenario {
    original: @base,
    bytes: @base,
    last_applied: @base,
    full_pages: Set(),
    applies_before: @applies.size,
  })
}

pub fn Model.write(edit self, index: Int, at: Int, bytes: [u8]) {
  edit scenario = @scenarios[index]
  scenario.bytes[at..at + bytes.size].copy_from(bytes)
  for page in at / 4096..(at + bytes.size).ceil_div(4096) {
    lines = differing_lines(
      scenario.original.chunk_up_to(page, 4096),
      scenario.bytes.chunk_up_to(page, 4096),
    )
    if lines.size > @max_lines { scenario.full_pages.add(page) }
  }
}

pub fn Model.reset(edit self, index: Int) {
  edit scenario = @scenarios[index]
  scenario.bytes = scenario.original
  scenario.last_applied = scenario.original
  scenario.full_pages = Set()
}

pub fn Model.conflicts(self, index: Int) -> List<Int> {
  scenario = @scenarios[index]
  moved = Set.of(differing_lines(@base, scenario.last_applied))
  disputed = Set.of(differing_lines(@base, scenario.bytes))
  scenario.covered_lines().filter(line => moved.has(line) and disputed.has(line))
}

pub fn Model.apply(edit self, index: Int) {
  before = copy @base
  for line in @scenarios[index].covered_lines() {
    for at in line * 64..min(line * 64 + 64, @base.size) { @base[at] = @scenarios[index].bytes[at] }
  }

  @scenarios[index].last_applied = @scenarios[index].bytes
  @applies.push(differing_lines(before, @base))
}

pub fn Model.conflicts_among(self, index: Int, listed: [Int]) -> List<Int> {
  @conflicts(index).filter(line => listed.has(line))
}

// In the listed lines it's just like a whole apply, and it leaves every other line alone.
pub fn Model.apply_lines(edit self, index: Int, listed: [Int]) {
  before = copy @base
  edit scenario = @scenarios[index]
  covered = Set.of(scenario.covered_lines())
  for line in listed {
    for at in line * 64..min(line * 64 + 64, @base.size) {
      if covered.has(line) { @base[at] = scenario.bytes[at] }
      scenario.last_applied[at] = scenario.bytes[at]
    }
  }

  if listed.any(line => covered.has(line)) { @applies.push(differing_lines(before, @base)) }
}

// `bytes` has the winner's in each field that clashes, and `clashes` has those fields' offsets.
pub data Merged { bytes: List<u8>, clashes: List<Int> }

fn merge(mine: [u8], theirs: [u8], earlier: [u8], theirs_win: Bool) -> Merged {
  var merged = Merged { bytes: copy mine, clashes: [] }
  for at in 0..mine.size by 8 {
    end = min(at + 8, mine.size)
    if theirs[at..end] == earlier[at..end] or theirs[at..end] == mine[at..end] { continue }
    is_clash = mine[at..end] != earlier[at..end]
    if is_clash { merged.clashes.push(at) }
    if theirs_win or not is_clash { merged.bytes[at..end].copy_from(theirs[at..end]) }
  }

  merged
}

pub fn Model.caught_up(self, index: Int, theirs_win: Bool) -> Merged {
  mine = @scenarios[index]
  merge(mine.bytes, @base, mine.last_applied, theirs_win)
}

// Puts a scenario that's started now in another's place.
pub fn Model.restart(edit self, index: Int) {
  @start()
  _ = @scenarios.swap_remove(index)
}

pub fn Model.combined(self, index: Int, other: Int, theirs_win: Bool) -> Merged {
  theirs = @scenarios[other]
  merge(@scenarios[index].bytes, theirs.bytes, theirs.original, theirs_win)
}

// Each old base that's in use keeps the lines that were altered before the next one that's in use.
pub fn Model.history(self) -> List<Set<Int>> {
  var marks = (@scenarios.map(scenario => scenario.applies_before) + [@applies.size]).sorted()
  marks.dedup()
  List.filled_by(marks.size - 1, i => Set.of(@applies[marks[i]..marks[i + 1]].flatten()))
}

// README.md's price for history, apart from each old base's lines and their index.
pub fn Model.history_overhead(self) -> Int {
  old_bases = @history().size
  if old_bases == 0 { 0 } else { 72 * old_bases + 1024 * @base.size.ceil_div(256 * 1024) }
}
