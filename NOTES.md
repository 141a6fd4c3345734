# Notes

## Open questions
- **What if a scenario is applied after another has changed the same line?** SPEC.md doesn't say.
  Replacing the line would silently undo the other's numbers, and merging its bytes could make a
  number that neither wrote. So the apply is refused, unless the caller asks to overwrite.
- **Should a line that was changed and then put back be a conflict?** We go by the bytes, so it
  isn't. If A applies 0 → 5 and a correction applies 5 → 0, applying A again brings back the 5 with
  no warning. The alternative is to refuse any line that an apply has altered since the start.
- **Should a scenario be able to revise its own apply?** It can't, since that counts as a change to
  the base. After it applies 0 → 5, writing 6 and applying is a conflict, and writing 0 and applying
  succeeds but leaves the 5. The alternative is to keep a copy of what it applied, and judge by that.
- **Should a table refuse another table's scenario?** It can't always tell. Two tables' first
  scenarios look alike, so a mix-up silently reads or writes the wrong one. A random id for each
  table would catch that, but every importer would have to grant the package `Random`.
- **Will thousands of different bases be in use at once?** We assume not, and old scenarios then
  slow down as README.md says. An index of which bases hold each line would cost more memory.
- **Does a reset or an apply move a scenario to the newest base?** We say no, and take "the base it
  started from" literally. To work on the newest base, start a new scenario.

## Rules that must always hold
1. A scenario reads as its own changes over the base that it started from, whatever is written to,
   reset, discarded or applied elsewhere.
2. An overlay becomes a full page exactly when it passes the chosen density.
3. A comparison lists precisely the lines whose bytes differ.
4. Applying a scenario puts its changed lines in the base, and touches no other line. Unless it's
   asked to, it never replaces a line that's now different from when the scenario started.
5. The memory account is exact, and no line is kept that no scenario can see.
6. A call that's refused changes nothing.

## Other rules
- A line counts as changed only while its bytes differ from the base that the scenario started from.
  Writing what's already there records nothing, and restoring a line takes it out of its overlay.
- Density is judged at the end of each write, and each number in a batch is its own write.
- Two scenarios with the same changes may have different `index_bytes`, since the order of the writes
  decides which pages are on sheets. A sheet's room for more lines is counted there too.
- A full page stays full until a reset, even if its lines are restored.
- A table may end partway through a line or a page. That last page has the same density limit, and
  the same price when it's full, as any other.
- `write_f64` and `update_f64s` leave a NaN's bytes alone if the new value is a NaN too. Over any
  other number they store the one standard NaN, so a marker is copied or restored by the u64 calls.
