# Reviews

## 2027-01-08, of 6ae31eb
**No bug found.** Every answer followed the rules in SPEC.md, the tickets, README.md and NOTES.md.

### What I tried
- About 870,000 random steps in a native build with real threads, beside a plain version of my own.
  They mixed writes, batches, both applies, catching up, combining, resets and discards. The tables
  had 0 bytes to 4.5 MiB, with short last lines, pages and groups. There were eight densities from 0
  to 63, and up to 300 scenarios at once. Reads, comparisons, conflicts, clashes, page states and
  the counts in `usage` all agreed, and no history was left after the last discard. I didn't check
  the account's bytes against the heap myself.
- Offsets, sizes and line numbers at both ends of an Int, empty lists, NaNs and -0. None panicked.
- README.md's first example, in a new program after `stet add`. It prints what it says.
- Times on 64 MiB and 1 GiB, with lists that were reversed, had every line, or repeated one line 5
  million times. The slowest call took 3 s, on 1 GiB of full pages. On 64 MiB, behind 3,000 old
  bases, it was a combine, at 1.6 s.

### For the owner to decide
Each of these follows a written rule, but gives a wrong number with no warning. Worst first. Each
begins with a table of zeros, and numbers are u64s.

1. **Combining and then catching up, as README.md's example does, can drop a change.** Flood starts.
   P starts, writes 5 at offset 0, and applies. Inflation starts, and writes 0 there. Then come
   `combine(flood, inflation)`, `catch_up(flood)` and `apply(flood)`. All succeed, and the base
   still has 5, though inflation changed it to 0 and flood never touched it. With `catch_up` first,
   the base has 0. Each call follows your rule for a field. README.md now warns of this. Should the
   example catch up first, or should a combine remember such a field?
2. **Two tables with the default id take each other's scenarios.** A is the first scenario of one,
   and B of the other. Writing 9 to the second table with A succeeds, and B then reads 9. You've
   accepted this, and README.md warns of it, but it's what the shortest code does.
3. **A list made from `changed_lines` misses a line that was put back.** A writes 5 at 0, applies
   [0], and writes 0 there. `apply_lines(a, changed_lines(a))` succeeds, and the base still has 5.
   README.md warns of it. No call lists the lines that are waiting to be applied, and
   `compare_with_base` has other scenarios' lines too.
4. **A number across two fields can become one that nobody wrote.** At offset 4, A writes 1 and B
   writes 4,294,967,296. Combining them gives 4,294,967,297, with no clash. README.md warns of it,
   as you asked.
5. **The float calls can lose a marked NaN.** Read R's missing number, 0x7ff00000000007a2, with
   `read_f64`. Writing it to another offset, or back after a 1.0, stores 0x7ff8000000000000. You've
   accepted this, but only NOTES.md said so. README.md now does too.

### What's called proved
One sentence said more than its claims: that a whole apply's refusal names the lines in conflict.
The claims say when it's refused, and what a `Conflict` holds, but not that the failure is a
`Conflict`. In a scratch copy I made it fail with `UnknownScenario` for over 100,000 conflicts, and
`stet prove Table.apply` still passed. The code is right, and README.md now calls that part tested.
`apply_lines`, `catch_up` and `combine` have no such gap.
