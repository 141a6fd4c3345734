# line_overlays
This Stet package runs thousands of what-if scenarios over one huge table of bytes, without copying
the table for each. It's for programs such as an insurer's model, in which every scenario alters a
few numbers all over the table. A scenario reads as if it had its own copy, but stores little more
than what it has changed. You can compare scenarios, keep the changes that you approve, and get an
exact account of the memory that they take.

## How it works
A table holds the *base*, which is the bytes that all its scenarios share. A *scenario* is a set of
changes over the base as it was when that scenario started. To *apply* a scenario is to copy its
changes into the base, where scenarios that start later will see them.

The bytes are divided into 64-byte *lines*, so line n begins at offset n * 64. A *page* is 64 lines,
or 4,096 bytes. A line is *changed* only while its bytes differ from the base that the scenario
started from. For each page, a scenario keeps an *overlay*, which is a bitmap and a packed list of
just its changed lines. The *density* is the most lines that an overlay may hold. Past that, the
scenario gets a *full page*, which is its own copy of all 64. You can *reset* a scenario to drop its
changes, or *discard* it to end it.

## An example
Add the package to a program with `stet add DIR local/line_overlays`, where DIR is this folder. This
program alters one number in a scenario, compares that with another scenario, and applies it.

```stet
import local/line_overlays { Table }

fn main() {
  var table = Table.new(List.filled(1 << 20, u8(0)))
  flood = table.start()
  calm = table.start()

  table.write_f64(flood, 4096, 2.5)
  Console.print("flood and calm differ in lines {table.compare(flood, calm)}")
  Console.print("flood takes {table.usage(flood).bytes()} bytes")

  table.apply(flood)
  table.discard(flood)
  later = table.start()
  Console.print("a later scenario reads {table.read_f64(later, 4096)}")
  Console.print("calm started before the apply, so it reads {table.read_f64(calm, 4096)}")
}
```

It prints:

```text
flood and calm differ in lines [64]
flood takes 256 bytes
a later scenario reads 2.5
calm started before the apply, so it reads 0
```

For a longer example, run `stet build demo/main.stet -o tmp/demo && tmp/demo`. Read the
[warnings](#warnings) before you rely on your own program's numbers.

## When scenarios meet
A scenario can be applied more than once, either whole or in a list of lines. Its *last applied
bytes* are, for each line, what it read as at the latest successful apply that was whole or listed
that line. Before that, and after a reset, they're the base that it started from. A line is
*waiting* if the scenario differs there from its last applied bytes, whatever others have applied.

An apply *covers* each line that's changed or waiting. A covered line is a *conflict* if the base's
line now differs both from the last applied one and from the scenario's.

Two scenarios may conflict in a line though they altered different numbers, so there are two finer
ways to bring changes together. *Catching up* moves a scenario onto the newest base and keeps its
own changes. That base then counts as the one that it started from, and as its last applied bytes.
*Combining* brings in another scenario's changes. Both go by *fields*, which are the 8 bytes at each
multiple of 8, and any shorter remainder at the table's end. A field is a *clash* if both sides have
changed it, to different bytes.

## What's proved and what's only tested
Stet's prover shows that each scenario behaves like a plain version that keeps whole copies of the
table, however its pages are stored. To see just what that says, read `Replica` in
core/replica.stet, and the claims in line_overlays.stet.

### Proved, for every table and every order of calls
- **A scenario sees only its own changes, over the base that it started from.** A write replaces
  just the bytes that it's given, and a reset goes back to that base. No call alters another
  scenario, and only applying alters the base. Only catching up moves a scenario to another base.
- **A page becomes full exactly when a write takes it past the density.** It stays full until the
  scenario is reset or caught up, even if its lines are restored. Any other page holds just its
  changed lines.
- **A *batch*, which updates many numbers in one call, does what a write at each offset in turn
  would.** Its pages become full at the same moments.
- **A comparison lists precisely the lines whose bytes differ,** in order and each once. The lists
  of changed and waiting lines are just as exact.
- **An apply puts the lines that it covers in the base, and touches no other.** With a list, it does
  that in just the listed lines, and only those can be conflicts. The scenario keeps its changes and
  its pages.
- **Unless it's told to overwrite, an apply never replaces a line that differs from the scenario's
  last applied bytes.** Those change only when that scenario is applied, reset or caught up.
- **Once you've applied a scenario's list of waiting lines, none is left.** The base then has the
  scenario's bytes in each of those lines.
- **In catching up or combining, a field that only one side changed ends with that side's bytes,**
  and a clash is settled only as you chose. Combining counts as one write, so the density is judged
  only on the result. Catching up leaves a scenario as if it had started now and been given the
  result in one write.
- **A whole apply straight after catching up never conflicts,** and leaves the base equal to the
  scenario. It also succeeds if you combine in between, with no clash. The base then has the other
  scenario's bytes in every field that it changed.
- **A call is refused just when it should be, and then changes nothing.** The causes are an unknown
  scenario, bytes or lines outside the table, and a conflict or a clash that you didn't say how to
  settle. The refusal lists just the lines in conflict, or the fields that clash, in order.
- **A discarded scenario is never mistaken for a later one** of the same table, and every call
  refuses the scenario of a table that you gave a different id.
- **An earlier version of the base is kept only while a scenario that started from it remains.**
  That's called an *old base*.

proved.stet also proves twenty-three harms impossible through the public calls alone, such as that a
write spills onto the bytes beside it. None of this rules out the mistakes under
[Warnings](#warnings).

### Only tested
- **That no call panics or runs forever is only tested,** since the proofs cover calls that return.
  Some indexes, sums and facts about where a line is stored are checked at run time, and would panic
  if wrong.
- **The proofs assume that several cores give the same result as one.** test/cores.sh checks the
  answers on real threads.
- **Which numbers a batch writes is only partly proved.** Its inner loop is proved to give its
  function each number as the earlier writes left it, and to write what that returns. The proof
  tries only this package's own functions, which have no effects. Passing your function to that
  loop, and converting to and from floats, are only tested.
- **The memory account is only tested,** and so is which lines an old base keeps. tests/model.tests
  takes random steps beside a plain version, and checks the account against the prices below. It
  and tests/memory.tests check the total against the heap as the tests run. test/heap.sh does that
  in built code, after each of 32,000 random steps, and test/peak.sh checks that the account is
  below a built program's peak.
- **Which failure you get, when a call could give several, is only tested,** except that it's proved
  for applying, catching up and combining. What a failure says about bytes outside the table is only
  tested too.
- **What a call costs isn't proved.** Tests check that catching up, combining, applying a short list
  and listing a few waiting lines take little scratch memory. They check how pages are stored, which
  affects only speed and the account. They also check that the account stays as it was after a
  combine that brings nothing new, or a list with no covered line. Times are only measured.

## Warnings
**Keep your numbers at multiples of 8.** The table can't know where your numbers are, so it doesn't
keep one whole if it lies across two lines in an apply, or across two fields in catching up or
combining. Its parts may come from different scenarios, with no conflict or clash. If A writes 1 at
offset 60, B writes 4,294,967,296 there and both apply, the base has 4,294,967,297, which neither
wrote. Likewise, a list with just one of the two lines applies just that part of the number.

**If you have several tables, number them,** as in `Table.new(bytes, id: 2)`. Tables with the same
id aren't told apart, so one may silently take another's scenario for its own. That includes a
table's copies, and all tables that are left with the default.

**The float calls don't carry a NaN's bits.** A NaN written over a NaN leaves the old bytes, and
over any other number it's stored as the one standard NaN. So if a special NaN marks your missing
numbers, copy or restore it with the u64 calls.

**Make a list to apply from `waiting_lines`, and not from `changed_lines`.** A line that you've put
back is no longer changed, so your earlier number would stay in the base.

**Catch up before you combine.** The other order can lose a change, if the other scenario started
from a newer base than yours. Where it has set a number back to what yours still has, combining sees
nothing to bring, and catching up then takes the base's number with no clash.

**Combining can bring back a number that was corrected.** It takes all of the other scenario's
changes, even those that it has already applied. Say that P applies a 5, and a later scenario
corrects that to the 0 that it was. Then Late starts, and P is combined into it. Late reads 5, with
no clash, and applying it undoes the correction. To avoid that, catch P up first, which leaves it
with only the changes that it hasn't yet applied.

**Combining keeps no link between the two scenarios.** If the other one revises a number that you
took from it, combining again may clash. If it puts that number back, it no longer has a change
there, and you keep what you took.

## Calls
| Call | What it does |
|-|-|
| `Table.new(bytes, max_overlay_lines, id)` | Takes over the bytes as the base. `max_overlay_lines` is the density, which is from 0 to 63, and 48 by default. `id` is any Int, and 0 by default. |
| `start()` | Starts a scenario from the base as it is now. Use it only with this table. |
| `read`, `read_into`, `write` | Read or write any range of a scenario's bytes. |
| `read_u64`, `write_u64`, `read_f64`, `write_f64` | Read or write a little-endian number at any offset. |
| `update_u64s`, `update_f64s` | Alter the numbers at many offsets, in a batch. This is the fast way to fill a scenario, above all if the offsets are multiples of 8. |
| `compare(a, b)` | Lists the numbers of the lines that differ between two scenarios. |
| `compare_with_base(s)` | Does the same against the base as it is now. |
| `changed_lines(s)`, `waiting_lines(s)` | List a scenario's changed lines, or its waiting ones. |
| `apply(s, on_conflict)` | Applies the whole scenario. |
| `apply_lines(s, lines, on_conflict)` | Applies just the lines with these numbers. |
| `catch_up(s, on_clash)` | Catches it up with the newest base. |
| `combine(s, other, on_clash)` | Combines `other` into `s`. |
| `reset(s)` | Drops its changes, and forgets what it has applied. It never takes anything back out of the base. |
| `discard(s)` | Frees its memory. An applied scenario needs this too. |
| `size()`, `base_bytes()` | Give the table's size, and the base as it is now. |
| `page_state(s, at)` | Says whether the page at an offset is unchanged, full, or an overlay of so many lines. |
| `usage(s)`, `memory()` | Account for a scenario's memory, or for the whole table's. |

A call fails with `OutOfRange` for bytes or lines outside the table, and with `UnknownScenario` for
a scenario that was discarded, or was started by a table with a different id.

## Applying
A line that was applied and then put back is waiting, so the next apply covers it. That lets a
scenario revise its own apply, or take it back by writing the old numbers and applying again.

If any line is in conflict, the apply fails with `Conflict`. With `on_conflict: :overwrite`, the
scenario's whole line wins instead. Conflicts go by the bytes, so a line that others changed and
then put back isn't one.

### Signing off a section at a time
To apply only some changes, give `apply_lines` a list of line numbers.

```stet
mortality = table.waiting_lines(flood).filter(line => line < 1024)  // The first 64 KiB.
table.apply_lines(flood, mortality)              // The other changes stay in flood, for later.
table.apply_lines(flood, [2048, 2049], :overwrite)
```

A listed line that isn't covered is left alone. A line that's left out keeps its last applied bytes.
So its change, or its conflict, is still there for a later apply, and catching up counts that change
as not yet applied.

The list may be in any order, and may repeat a line. An empty one changes nothing, though an unknown
scenario is still refused. A negative number, or a line that begins at or past the table's end, is
`OutOfRange`. A short last line is a line like any other.

## Catching up and combining
These steps put two scenarios' changes in the base, whatever others have applied.

```stet
table.catch_up(flood)            // Now flood has what others have applied,
table.combine(flood, inflation)  // and inflation's changes too.
table.apply(flood)               // This can't conflict, since flood has just caught up.
```

Fields are compared by their bytes, and are taken whole. Each has the scenario's own value, the
other side's value and an *earlier* value:

| Call | The other side | The earlier values |
|-|-|-|
| `catch_up(s)` | The base as it is now | The last applied bytes of `s` |
| `combine(s, other)` | `other` | The base that `other` started from, which needn't be the one that `s` did |

If the other side's value equals the earlier one or the scenario's, the scenario keeps its own.
Otherwise, if the scenario's equals the earlier one, it gets the other side's. Otherwise the field
is a clash, and the call fails with `Clash`, which gives the offsets. With `on_clash: :keep_mine` or
`:take_theirs`, that side wins the clashes, and the other fields go as before.

So catching up picks up a later correction of something that the scenario applied, and keeps what it
has put back but not yet applied. The scenario keeps its handle, but otherwise starts afresh from the
newest base, even if that hasn't moved. It forgets what it had applied, and a full page may become
an overlay, or unchanged.

Combining a scenario into itself changes nothing.

## Memory
A *group* is 64 pages, or 256 KiB. If a batch, an apply or writes in order change many of its pages,
their overlays go end to end on one *sheet*. Any other changed page is *loose*, and has its own
allocation. That includes every full page, every page that combining alters, and all of a scenario's
changed pages when it has just caught up. An old base keeps just the lines that were replaced before
the next one that's in use.

| What | Bytes |
|-|-|
| A changed line | 64, or 4,096 for all of a full page |
| A loose page | 32 more |
| A sheet | 704 more. One that single writes are filling has room for up to 16 more lines, or an eighth more if that's greater |
| A scenario | 40 for each group of the table, and 80 in a list that doubles and never shrinks |
| A scenario's last applied bytes | 56, and a copy of its changes with its lines, their pages or sheets and each group at the prices above |
| An old base that a scenario still uses | 72, and its replaced lines, their pages or sheets and each group at the prices above |
| Having any old base | 1,024 for each group of the table |

The last applied bytes are counted in the `index_bytes` of the scenario's `usage`. A whole apply
replaces the copy with one that costs what the scenario's changes then do. `apply_lines` alters just
the copy's pages in which it covers a line. It leaves each of those loose, with only the lines whose
last applied bytes differ from the base that the scenario started from. A reset, catching up or a
discard frees the copy.

These are the bytes asked of the heap in a program that `stet build` or `stet release` makes, as
measured on x86-64 Linux. They aren't meant for JavaScript or Wasm. They leave out the allocator's
overhead, which is about 14% in the first run below, and scratch space that a call frees before it
returns.

**The account also leaves out any spare capacity in the list that you give `Table.new`.** The base
is never copied to trim it, so if it matters to you, call `shrink_to_fit` on the list first.

**A development build differs.** That's what `stet run`, `stet test` and `stet build --dev` make.
Its account has the prices above, so it tells you what the program that you ship will hold. But
there a group really takes 48 bytes, a place in the list of scenarios 96, and a sheet 680.

## Speed
`stet build bench/modeler/main.stet -o tmp/modeler && tmp/modeler` fills, reads, compares, applies
and resets 1,000 scenarios that each alter three numbers on most pages of a 64 MiB table. On a Xeon
server it takes 4 to 5 s on four cores, or 6 s on one. It accounts for 3,368 MiB and peaks at
3,837, where page copies would need 60 GiB.

The times below are for a 64 MiB table on four cores of a shared Xeon server. Each scenario alters
three random numbers on every page.

| To | Takes about | Benchmark and arguments |
|-|-|-|
| Update a number, in a batch | 20 ns | bench/main.stet `64 2000` |
| Write a number at random | 300 ns | |
| Read a number at random | 40 ns | |
| Read a page, in order | 0.2 us | |
| Compare two scenarios | 0.2 ms | |
| Apply a scenario | 4 ms | |
| Reset a scenario | 0.04 ms | |
| Catch up, with a winner chosen | 9 to 19 ms | bench/merging/main.stet `64 3 20` |
| Look for clashes before catching up | 4 to 9 ms | |
| Combine, with a winner chosen | 11 to 20 ms | |
| Look for clashes before combining | 3 to 7 ms | |
| List the waiting lines | Under 1 ms | bench/sections/main.stet `64 3 10` |
| Apply a list of 4,800 scattered lines | 2 to 4 ms | |
| Apply a list of ten lines | 0.06 ms | bench/sections/main.stet `64 3 4800` |
| Apply a list of all the lines | 6 to 17 ms | bench/sections/main.stet `64 3 1` |

A whole apply is quicker than a list of everything. Catching up and combining look for clashes only
if you chose no winner, and one that's refused takes only that time. Both run mostly on one core.
A batch on loose pages is no quicker than single writes, so fill a scenario before those two calls
if you can.

These calls don't copy the table. Each takes a little time for every group, as `start` does, and the
rest follows the lines that it reads:
- Catching up reads only the scenario's waiting lines, and combining only the other's changed ones.
  Their scratch memory follows those too.
- Applying a list reads only the listed lines and their pages.
- Listing the waiting lines goes by those that the scenario has changed or applied, in both time and
  scratch memory, as a comparison does.

Large batches, comparisons and applies use all the cores, and `STET_CORES` limits that. A batch's
function is still called in order, on the caller's thread.

A scenario on an old base looks for replaced lines through the later bases that are still in use,
so its reads, writes, comparisons, checks for conflicts, catching up and combining slow down as
those pile up. Behind 3,000 of them, reading or writing a number can take 20 us, and an apply on a
64 MiB table nearly a second.
