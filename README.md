# line_overlays
Runs thousands of scenarios over one huge table of bytes. A scenario records its changes one 64-byte
line at a time: each 4,096-byte page that it changes gets a bitmap and a packed list of lines, and
becomes a full copy only when it's crowded.

Add it to a program with `stet add DIR local/line_overlays`, where DIR is this folder.

```stet
import local/line_overlays { Table }

fn main() {
  var table = Table.new(List.filled(1 << 20, u8(0)), max_overlay_lines: 32)
  flood = table.start()
  calm = table.start()

  table.write_f64(flood, 4096, 2.5)
  Console.print("{table.compare(flood, calm)}")  // [64], the line at offset 4096
  Console.print("{table.usage(flood).bytes()}")  // 224

  table.apply(flood)
  table.discard(flood)
  later = table.start()
  Console.print("{table.read_f64(later, 4096)}")  // 2.5
  Console.print("{table.read_f64(calm, 4096)}")   // 0, since it started before the apply
}
```

demo/main.stet is a longer example: `stet build demo/main.stet -o tmp/demo && tmp/demo`.

## Calls
| Call | What it does |
|-|-|
| `Table.new(bytes, max_overlay_lines)` | Takes over the base. A page becomes full when more than `max_overlay_lines` of its lines are changed. That's from 0 to 63, and 48 by default. |
| `start()` | Starts a scenario from the base as it is now. Use it only with this table, since another may take it for one of its own. |
| `read`, `read_into`, `write` | Read or write any range of a scenario's bytes. |
| `read_u64`, `write_u64`, `read_f64`, `write_f64` | Read or write a little-endian number at any offset. |
| `update_u64s`, `update_f64s` | Alter the numbers at many offsets. This is the fast way to fill a scenario. |
| `compare(a, b)` | Lists the numbers of the lines whose bytes differ, in order. |
| `changed_lines(s)`, `compare_with_base(s)` | The same, against the base that `s` started from, or the base as it is now. |
| `reset(s)` | Drops its changes. It keeps the base that it started from. |
| `apply(s)` | Copies its changed lines into the base. No existing scenario reads any differently afterward. |
| `discard(s)` | Ends it, and frees its memory. An applied scenario needs this too. |
| `size()`, `base_bytes()` | Give the table's size, and the base as it is now. |
| `usage(s)`, `page_state(s, at)`, `memory()` | Account for a scenario, for the page at an offset, or for everything. |

A call fails with `OutOfRange` for bytes outside the table, and with `UnknownScenario` after a
discard. `apply` fails with `Conflict`, which lists the lines, if the base has changed a line since
the scenario started and the scenario has changed it differently. With `on_conflict: :overwrite`,
the scenario's whole line wins. A call that fails changes nothing.

## Memory
| What | Bytes |
|-|-|
| A changed line | 64, or 4,096 for all of a full page |
| A changed page | 32 more |
| A scenario | 32 for each 256 KiB of the table, and 80 in a list that doubles and never shrinks |
| An old base that a scenario still uses | 72, and its replaced lines, their pages and each 256 KiB at the prices above |
| Having any old base | 8 for each page of the table |

These are the bytes asked of the heap in a native build. They leave out the allocator's overhead,
which was about 5% in the run below, and any spare capacity in the list given to `Table.new`.

## Speed
`stet build bench/main.stet -o tmp/bench && tmp/bench 64 2000` runs 2,000 scenarios that each alter
three numbers on every page of a 64 MiB table. It needs 7 GiB, where page copies would need 125.
On one core of a Xeon server:

| To | Takes about |
|-|-|
| Update a number, in a batch | 120 ns |
| Write a number at random | 370 ns |
| Read a number at random | 100 ns |
| Read a page | 0.5 us |
| Compare two scenarios | 0.8 ms |
| Apply a scenario | 11 ms |
| Reset a scenario | 0.3 ms |

A scenario on an old base looks for replaced lines through the later bases that are still in use,
so reads and comparisons slow down as those pile up.

## What's proved and what's tested
Proved, for every input:
- Counting bits finds the line that was put in an overlay. Putting or removing one line leaves the
  others as they were, and the same goes for a page in the index.
- A write never leaves a page's overlay past the chosen density, and a full page stays full.
- The density rule, given a bitmap of changed lines, asks for a full page exactly when they pass the
  density. That a write gives it the right bitmap is only tested.
- The quick test of whether two lines differ agrees with comparing their bytes.

The rest is only tested: that scenarios never see each other's changes, which lines a comparison
lists, what an apply does, and the memory account. tests/model.tests takes random steps beside a
plain version that copies the whole table, and tests/memory.tests checks the account against the
heap. Any index or sum that the compiler can't prove safe is checked at run time.
