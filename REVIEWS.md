# Reviews

## 2027-01-08, of f145109
**One bug: the memory account isn't exact in a built program.** I found no lost data, no wrong read
and no panic. This review looked where the one below didn't.

### The bug
**Input.** Make a table of 1 GiB of ones, start 2,000 scenarios, and print `memory().bytes()`. Build
that with `stet build` or `stet release`, on x86-64 Linux, and measure its peak resident memory.

**The right answer** is the bytes that the table holds on the heap. SPEC.md asks for "an exact
account", as does rule 6 of NOTES.md, and README.md says its prices are "the bytes asked of the heap
in a native build". By the measured prices below, that's 1,401,585,664.

**What it did.** It printed 1,467,154,432, though the whole process peaked at 1,404,637,184. With
100,000 scenarios on 64 MiB, it printed 1,308,491,776 and peaked at about 1,114,000,000.

To see each price, I built it with `stet build --lib c`, and gave it an allocator that counts:

| What | The account and README.md | Asked of the heap |
|-|-|-|
| Each group of a scenario, its applied copy or an old base | 48 | 40 |
| A place in the list of scenarios | 96 | 80 |
| A sheet | 680 | 704 |

So `usage` is 20% too high for a scenario with few changes, and a little too low for one with a
sheet in most groups. I could see the sheet's price only in that C build. The tests don't show any
of this: they agree with the heap under a plain `stet test`, and `--optimized` leaves them out.

### What else I tried
- 850,000 random steps beside that allocator, on tables of up to 20 MiB. With those three prices
  changed in a scratch copy, the account matched after every step, apart from 16 KiB that was taken
  once in the whole run. Nothing else was left when a table was dropped.
- 6,000 scenarios started, filled and discarded, 100 at a time, with applies and merges among them.
  The process leveled off at about 730 MiB, for an account of 460 to 560 MiB.
- A table of 5 GiB and 100 bytes, with batches, both applies, catching up, comparisons and a write
  across offset 2^32. Also 64 comparisons at once, from tasks and from `parallel.map`. Every
  answer was right.
- A caller's `stet release`, with batch functions that draw random numbers. It passes. A batch
  function that can fail, or that reads the table, doesn't compile, so it can't stop a batch halfway
  by failing or see one half done.
- The tests as JavaScript, as Wasm and optimized. The 103 that can run there pass.
- Awkward orders on 64 MiB: writing every number backwards, raising and restoring every line, 10
  million repeats in a batch, and discarding 5,000 old bases in three orders. Each took at most
  2.2 s. Setting and restoring one number just past a nearly full sheet took 5 us a write.

### For the owner to decide
Two more that follow a written rule, but give a wrong number with no warning. Each begins with a
table of zeros, and numbers are u64s.

1. **Combining a scenario that was applied can undo a later correction.** P writes 5 at offset 0,
   and applies. Fix starts, writes 0 there, and applies. Late starts. Then `combine(late, p)`,
   `catch_up(late)` and `apply(late)` all succeed, and the base has 5 again. README.md gives the
   rule ("whether or not it has been applied"), but doesn't warn of this. Should it be a clash?
2. **Plain applies can make a number that nobody wrote.** A and B start. At offset 60, which lies
   across two lines, A writes 1 and B writes 4,294,967,296. Both apply with no conflict, and the
   base has 4,294,967,297. README.md warns of such numbers only for catching up and combining.

## 2027-01-08, of 6ae31eb
**No bug found.** Every answer followed the rules in SPEC.md, the tickets, README.md and NOTES.md.

### What I tried
- About 870,000 random steps in a native build with real threads, beside a plain version of my own.
  They mixed writes, batches, both applies, catching up, combining, resets and discards. The tables
  had 0 bytes to 4.5 MiB, with short last lines, pages and groups. There were eight densities from 0
  to 63, and up to 300 scenarios at once. Reads, comparisons, conflicts, clashes, page states and
  the counts in `usage` all agreed, and no history was left after the last discard. I didn't check
  the account's bytes against the heap myself.
- Offsets, sizes and line numbers at both ends of an Int, empty lists, NaNs and -0. None panicked.
- README.md's first example, in a new program after `stet add`. It prints what it says.
- Times on 64 MiB and 1 GiB, with lists that were reversed, had every line, or repeated one line 5
  million times. The slowest call took 3 s, on 1 GiB of full pages. On 64 MiB, behind 3,000 old
  bases, it was a combine, at 1.6 s.

### For the owner to decide
Each of these follows a written rule, but gives a wrong number with no warning. Worst first. Each
begins with a table of zeros, and numbers are u64s.

1. **Combining and then catching up, as README.md's example does, can drop a change.** Flood starts.
   P starts, writes 5 at offset 0, and applies. Inflation starts, and writes 0 there. Then come
   `combine(flood, inflation)`, `catch_up(flood)` and `apply(flood)`. All succeed, and the base
   still has 5, though inflation changed it to 0 and flood never touched it. With `catch_up` first,
   the base has 0. Each call follows your rule for a field. README.md now warns of this. Should the
   example catch up first, or should a combine remember such a field?
2. **Two tables with the default id take each other's scenarios.** A is the first scenario of one,
   and B of the other. Writing 9 to the second table with A succeeds, and B then reads 9. You've
   accepted this, and README.md warns of it, but it's what the shortest code does.
3. **A list made from `changed_lines` misses a line that was put back.** A writes 5 at 0, applies
   [0], and writes 0 there. `apply_lines(a, changed_lines(a))` succeeds, and the base still has 5.
   README.md warns of it. No call lists the lines that are waiting to be applied, and
   `compare_with_base` has other scenarios' lines too.
4. **A number across two fields can become one that nobody wrote.** At offset 4, A writes 1 and B
   writes 4,294,967,296. Combining them gives 4,294,967,297, with no clash. README.md warns of it,
   as you asked.
5. **The float calls can lose a marked NaN.** Read R's missing number, 0x7ff00000000007a2, with
   `read_f64`. Writing it to another offset, or back after a 1.0, stores 0x7ff8000000000000. You've
   accepted this, but only NOTES.md said so. README.md now does too.

### What's called proved
One sentence said more than its claims: that a whole apply's refusal names the lines in conflict.
The claims say when it's refused, and what a `Conflict` holds, but not that the failure is a
`Conflict`. In a scratch copy I made it fail with `UnknownScenario` for over 100,000 conflicts, and
`stet prove Table.apply` still passed. The code is right, and README.md now calls that part tested.
`apply_lines`, `catch_up` and `combine` have no such gap.
