# line_overlays
Runs thousands of scenarios over one huge table of bytes. A scenario records its changes one 64-byte
line at a time: each 4,096-byte page that it changes gets a bitmap and a packed list of lines, and
becomes a full copy only when it's crowded.

Add it to a program with `stet add DIR local/line_overlays`, where DIR is this folder.

```stet
import local/line_overlays { Table }

fn main() {
  var table = Table.new(List.filled(1 << 20, u8(0)), max_overlay_lines: 32)
  flood = table.start()
  calm = table.start()

  table.write_f64(flood, 4096, 2.5)
  Console.print("{table.compare(flood, calm)}")  // [64], the line at offset 4096
  Console.print("{table.usage(flood).bytes()}")  // 256

  table.apply(flood)
  table.discard(flood)
  later = table.start()
  Console.print("{table.read_f64(later, 4096)}")  // 2.5
  Console.print("{table.read_f64(calm, 4096)}")   // 0, since it started before the apply
}
```

demo/main.stet is a longer example: `stet build demo/main.stet -o tmp/demo && tmp/demo`.

## Calls
| Call | What it does |
|-|-|
| `Table.new(bytes, max_overlay_lines, id)` | Takes over the base. A page becomes full when more than `max_overlay_lines` of its lines are changed. That's from 0 to 63, and 48 by default. `id` is any Int, and 0 by default. |
| `start()` | Starts a scenario from the base as it is now. Use it only with this table. |
| `read`, `read_into`, `write` | Read or write any range of a scenario's bytes. |
| `read_u64`, `write_u64`, `read_f64`, `write_f64` | Read or write a little-endian number at any offset. |
| `update_u64s`, `update_f64s` | Alter the numbers at many offsets. This is the fast way to fill a scenario, above all if the offsets are multiples of 8. |
| `compare(a, b)` | Lists the numbers of the lines whose bytes differ, in order. |
| `changed_lines(s)`, `compare_with_base(s)` | The same, against the base that `s` started from, or the base as it is now. |
| `waiting_lines(s)` | The same, against the last applied bytes of `s`. These are the lines that it has yet to apply. |
| `reset(s)` | Drops its changes, and forgets what it has applied. It keeps the base that it started from. |
| `apply(s)` | Copies into the base its changed lines, and those that it has put back since its last apply. No existing scenario reads any differently afterward. |
| `apply_lines(s, lines, on_conflict)` | The same, in just the lines with these numbers. |
| `catch_up(s, on_clash)` | Moves it onto the newest base, and keeps its own changes, field by field. |
| `combine(s, other, on_clash)` | Brings another scenario's changes into `s`, field by field. |
| `discard(s)` | Ends it, and frees its memory. An applied scenario needs this too. |
| `size()`, `base_bytes()` | Give the table's size, and the base as it is now. |
| `usage(s)`, `page_state(s, at)`, `memory()` | Account for a scenario, for the page at an offset, or for everything. |

A call fails with `OutOfRange` for bytes or lines outside the table, and with `UnknownScenario` for
a scenario that was discarded, or was started by a table with a different id. A call that fails
changes nothing.

**The float calls don't carry a NaN's bits.** A NaN written over a NaN leaves the old bytes, and
over any other number it's stored as the one standard NaN. So if a special NaN marks your missing
numbers, copy or restore it with the u64 calls.

**If you have several tables, number them,** as in `Table.new(bytes, id: 2)`. Tables with the same
id aren't told apart, so one may silently take another's scenario for its own. That includes a
table's copies, and all tables that are left with the default.

## Applying
A scenario's *last applied bytes* are, for each line, what it read as at the latest successful apply
that had no list, or listed that line. Before any such apply, and after a reset or catching up,
they're the base that it started from.

An apply *covers* each line in which the scenario differs from the base that it started from, or
from its last applied bytes. It copies those lines into the base, and touches no other. So a
scenario can revise its own apply, or take it back by writing the old numbers and applying again.
A reset never takes anything back out of the base. Neither call moves a scenario to the newest base,
which only `catch_up` does.

A covered line is a conflict if the base's line now differs both from the last applied one and from
the scenario's. `apply` then fails with `Conflict`, which lists those lines. With
`on_conflict: :overwrite`, the scenario's whole line wins. Conflicts go by the bytes, so a line that
others changed and then put back isn't one.

**Neither `apply` nor `apply_lines` keeps a number whole if it lies across two lines.** The table
can't know where your numbers are, so their parts may come from different scenarios, with no
conflict. If A writes 1 at offset 60, B writes 4,294,967,296 there and both apply, the base has
4,294,967,297, which neither wrote. A list with just one of the two lines applies just that part of
the number. So keep your numbers at multiples of 8.

### Only the lines that you pick
`apply` takes everything. To sign off a section at a time, give `apply_lines` a list of line
numbers, taken from `waiting_lines`. Line n begins at offset n * 64.

```stet
mortality = table.waiting_lines(flood).filter(line => line < 1024)  // The first 64 KiB.
table.apply_lines(flood, mortality)              // The other changes stay in flood, for later.
table.apply_lines(flood, [2048, 2049], :overwrite)
```

In the listed lines it's just like a whole apply: the same lines are covered, and the same ones
conflict. A listed line that isn't covered is left alone, and only a listed line can be a conflict.
The scenario keeps its changes, its pages and the base that it started from.

A line that's left out keeps its last applied bytes. So its change, or its conflict, is still there
for a later apply, and catching up counts that change as not yet applied.

The list may be in any order, and may repeat a line. An empty one changes nothing, though an unknown
scenario is still refused. A negative number, or a line that begins at or past the table's end, is
`OutOfRange`. A short last line is a line like any other.

A line is *waiting* if the scenario differs there from its last applied bytes, whatever others have
applied. `waiting_lines` lists those in order, each once, and none is left once you've applied that
list. **Don't make the list from `changed_lines`.** A line that you've put back isn't one of those,
so your earlier number would stay in the base.

## Catching up and combining
Applying goes by whole lines, so two scenarios may conflict though they altered different numbers.
These two calls go by *fields*. A field is the 8 bytes at an offset that's a multiple of 8, or the
shorter remainder at the table's end. Fields are compared by their bytes, and are taken whole.

```stet
table.catch_up(flood)            // Now flood has what others have applied,
table.combine(flood, inflation)  // and inflation's changes too.
table.apply(flood)               // This can't conflict, since flood has just caught up.
```

**Catch up before you combine.** The other order can lose a change if `inflation` started from a
newer base than `flood`. Where `inflation` has set a number back to what `flood` still has,
combining sees nothing to bring, and catching up then takes the base's number with no clash.

**A number that lies across two fields isn't kept whole.** Its parts may come from different sides,
with no clash, and make a number that neither wrote. So keep your numbers at multiples of 8.

Each field has my value, the other side's value and an *earlier* value:

| Call | The other side | The earlier values |
|-|-|-|
| `catch_up(s)` | The base as it is now | The last applied bytes of `s` |
| `combine(s, other)` | `other` | The base that `other` started from, whether or not it has been applied |

If the other side's equals the earlier one, or equals mine, mine stays. Otherwise, if mine equals
the earlier one, I get the other side's. Otherwise the field is a *clash*, and the call fails with
`Clash`, which lists the offsets of all such fields in order. With `on_clash: :keep_mine` or
`:take_theirs`, that side wins the clashes, and the other fields go as before. Neither call alters
the base or any other scenario.

**Catching up** picks up a later correction of something that the scenario applied, and keeps what
it has put back but not yet applied. Afterward it has the same handle, but is otherwise just like a
scenario that was started now and given the result in one write, even if the base hasn't moved:
- The newest base is the one that it started from, for its changed lines, a reset and an apply.
- What it had applied is forgotten, and that copy is freed. So is its old base, unless another
  scenario uses it.
- Each page is judged afresh against the density, so a full page may become an overlay, or
  unchanged.

**Combining** counts as one write, so density is judged once, on the result, and a full page stays
full. The scenario keeps the base that it started from and its last applied bytes, and `other` may
have started from a different base. Combining a scenario into itself changes nothing. **No link is
kept between the two,** so if `other` revises a number that you took from it, combining again may
clash. If it puts that number back, it no longer has a change there, and you keep what you took.

**Combining can bring back a number that was corrected.** It takes all of the changes in `other`,
even those that it has already applied. Say that P applies a 5, and a later scenario corrects that
to the 0 that it was. Then Late starts, and P is combined into it. Late reads 5, with no clash, and
applying it undoes the correction. To avoid that, catch P up first, which leaves it with only the
changes that it hasn't yet applied.

## Memory
A group is 64 pages, or 256 KiB. If a batch, an apply or writes in order change many of its pages,
their bitmaps and packed lists go end to end on one *sheet*. Any other changed page is *loose*, and
has its own allocation. That includes every full page, every page that combining alters, and all of
a scenario's changed pages when it has just caught up.

| What | Bytes |
|-|-|
| A changed line | 64, or 4,096 for all of a full page |
| A loose page | 32 more |
| A sheet | 704 more. One that single writes are filling has room for up to 16 more lines, or an eighth more if that's greater |
| A scenario | 40 for each group of the table, and 80 in a list that doubles and never shrinks |
| A scenario's last applied bytes | 56, and a copy of its changes with its lines, their pages or sheets and each group at the prices above |
| An old base that a scenario still uses | 72, and its replaced lines, their pages or sheets and each group at the prices above |
| Having any old base | 1,024 for each group of the table |

The last applied bytes are counted in the `index_bytes` of the scenario's `usage`. A whole apply
replaces the copy with one that costs what the scenario's changes then do. `apply_lines` alters just
the copy's pages in which it covers a line. It leaves each of those loose, with only the lines whose
last applied bytes differ from the base that the scenario started from. A reset, catching up or a
discard frees the copy.

These are the bytes asked of the heap in a program that `stet build` or `stet release` makes, as
measured on x86-64 Linux. They leave out the allocator's overhead, which is about 14% in the run
below, any spare capacity in the list given to `Table.new`, and scratch space that a call frees
before it returns. The base is never copied to trim that spare capacity, so if it matters to you,
call `shrink_to_fit` on the list first.

**A development build differs.** That's what `stet run`, `stet test` and `stet build --dev` make.
Its account has the prices above, so it tells you what the program that you ship will hold. But
there a group really takes 48 bytes, a place in the list of scenarios 96, and a sheet 680. The
prices aren't meant for JavaScript or Wasm.

## Speed
`stet build bench/modeler/main.stet -o tmp/modeler && tmp/modeler` fills, reads, compares, applies
and resets 1,000 scenarios that each alter three numbers on most pages of a 64 MiB table. On a Xeon
server it takes 4 to 5 s on four cores, or 6 s on one. It accounts for 3,368 MiB and peaks at
3,837, where page copies would need 60 GiB.

bench/main.stet times single calls. With the arguments `64 2000`, on four cores:

| To | Takes about |
|-|-|
| Update a number, in a batch | 20 ns |
| Write a number at random | 300 ns |
| Read a number at random | 40 ns |
| Read a page, in order | 0.2 us |
| Compare two scenarios | 0.2 ms |
| Apply a scenario | 4 ms |
| Reset a scenario | 0.04 ms |

bench/merging/main.stet, with the arguments `64 3 20`, has two scenarios each alter three random
numbers on every page of a 64 MiB table. One is combined into the other, or is applied before the
other catches up. The ranges are from runs on a shared Xeon server:

| To | With a winner chosen | Looking for clashes first adds |
|-|-|-|
| Catch up | 9 to 19 ms | 4 to 9 ms |
| Combine | 11 to 20 ms | 3 to 7 ms |

A call that's refused takes only the second time. Both calls run mostly on one core, and neither
copies the table. Their time and scratch memory follow the lines that changed, on top of a little
for each group, as in `start`. Catching up reads only the lines that the scenario has altered since
its last apply, and combining only those that `other` has changed. A batch on loose pages is no
quicker than single writes, so fill a scenario before you make these calls if you can.

bench/sections/main.stet, with the arguments `64 3 10`, applies such a scenario in ten lists, each
of about 4,800 lines from all over the table. Each takes 2 to 4 ms, and a list of ten lines about
0.06 ms. The time follows the listed lines and their pages, on top of a little for each group. One
list of all the lines takes 6 to 17 ms, so use `apply` when you want everything. Listing its waiting
lines takes under 1 ms. As in a comparison, the time and scratch memory for that follow the lines
that it has changed or applied, on top of a little for each group.

Large batches, comparisons and applies use all the cores, and `STET_CORES` limits that. A batch's
function is still called in order, on the caller's thread.

A scenario on an old base looks for replaced lines through the later bases that are still in use,
so its reads, writes, comparisons, checks for conflicts, catching up and combining slow down as
those pile up. Behind 3,000 of them, reading or writing a number can take 20 us, and an apply on a
64 MiB table nearly a second.

## What's proved and what's tested
The proofs show that each scenario behaves like a plain version that keeps whole copies of the
table. That's `Replica`, in core/replica.stet. Read it and the claims in line_overlays.stet to see
just what they say. They cover every page, however it's stored.

Proved, for every table and every order of calls:
- **A scenario sees only its own changes, over the base that it started from.** Each read gives
  those bytes. A write replaces just the bytes that it's given, and a reset goes back to that base.
  No call alters another scenario, not even an apply or a discard.
- **A page becomes full exactly when a write takes it past the density,** and stays full until a
  reset or catching up. Any other page holds just its changed lines, and `page_state` says how many
  there are.
- **A comparison lists precisely the lines whose bytes differ,** in order. So do `changed_lines`,
  `compare_with_base` and `waiting_lines`.
- **A batch (`update_u64s` or `update_f64s`) does what a write at each offset in turn would,** and
  its pages become full at the same moments. Which numbers it writes is partly proved, as below.
- **An apply puts the lines that it covers in the base, and touches no other.** Those are the
  scenario's changed lines, and any that it has put back since its last apply. It's refused just
  when there's a conflict and it wasn't told to overwrite. A `Conflict` names just the lines in
  conflict, in order. That's all by lines, so a number across two can still go wrong, as above.
- **An apply with a list does the same in the listed lines, and changes the base in no other.** Only
  a listed line can be a conflict, and only the listed lines' last applied bytes move. The scenario
  keeps its changes, its pages and its base. No call but these two alters the base.
- **Once you've applied a scenario's list of waiting lines, none is left.** The base then has the
  scenario's bytes in each of those lines, even one that it had put back.
- **Unless it's told to overwrite, an apply never replaces a line that differs from the scenario's
  last applied bytes.** Those change only when that scenario is applied, reset or caught up.
- **In catching up or combining, a field that only one side changed ends with that side's bytes,**
  and a clash is settled only as you chose. A call is refused just when there's a clash and no
  winner was chosen, and then lists just the fields that clash, in order. Neither alters the base or
  another scenario. That's proved for one call and one field at a time. A number across two fields,
  a combine followed by catching up, or combining in a scenario that was applied can still go wrong,
  as the warnings above explain.
- **Catching up leaves a scenario as if it had started now and been given the result in one write.**
  No other call moves a scenario to another base. Combining counts as one write.
- **A whole apply straight after catching up never conflicts,** and leaves the base equal to the
  scenario.
- **If you catch up and then combine, with no clash, a whole apply straight afterward succeeds.**
  The base then has the other scenario's bytes in every field that it changed.
- **A call is refused only for such a conflict or clash, an unknown scenario, or bytes or lines
  outside the table,** and a refused call changes nothing.
- **A discarded scenario is never mistaken for a later one** of the same table.
- **A scenario never reads or alters a table with a different id.** Every call refuses it.
- **An old base is kept only while a scenario that started from it remains.**

proved.stet proves twenty-three harms impossible through the public calls alone, such as that a
write spills onto the bytes beside it.

Where the proofs stop:
- They cover calls that return. That no call panics or runs forever is only tested. Some indexes,
  sums and facts about where a line is stored are checked at run time, and would panic if wrong.
- They assume that work on several cores gives the same result as on one. test/cores.sh checks the
  answers on real threads.
- A batch's inner loop (core/batch.stet) is proved to give your function each number as the earlier
  writes left it, and to write what it returns. Passing your function to that loop, and converting
  to and from floats, are only tested. The proof tries only this package's own functions, which have
  no effects.

Only tested:
- **The memory account,** and that an old base keeps just the lines that were replaced before the
  next one in use. tests/model.tests takes random steps beside a plain version, and checks each
  scenario's and old base's bytes against the exact prices above, given which pages are loose. That
  includes what an apply keeps. It and tests/memory.tests check the total against a development
  build's heap, allowing for just the three differences above. test/heap.sh checks it against the
  heap of built code after each of 32,000 random steps. That's a C library, since a program can't
  ask its allocator what it holds. test/peak.sh checks that a built program's account is below its
  peak.
- That catching up, combining, applying a short list and listing a few waiting lines take little
  scratch memory, and that a combine which brings nothing new, or a list with no covered line,
  leaves `usage` as it was. Their time is only measured.
- Which failure you get when a call could give several. That's proved for `apply`, `apply_lines`,
  `catch_up` and `combine`.
- What `OutOfRange` holds.
- When a page goes on a sheet, which affects only speed and `index_bytes`.
