# Notes

## Open questions
- **What if a scenario is applied after another has changed the same line?** SPEC.md doesn't say.
  Replacing the line would silently undo the other's numbers, and merging its bytes could make a
  number that neither wrote. So the apply is refused, unless the caller asks to overwrite.
- **Does a reset or an apply move a scenario to the newest base?** We say no, and take "the base it
  started from" literally. To work on the newest base, start a new scenario.

## Rules that must always hold
1. A scenario reads as its own changes over the base that it started from, whatever is written to,
   reset, discarded or applied elsewhere.
2. An overlay becomes a full page exactly when it passes the chosen density.
3. A comparison lists precisely the lines whose bytes differ.
4. Applying a scenario puts its changed lines in the base, and touches no other line. It never
   undoes another's applied change without being asked to.
5. The memory account is exact, and no line is kept that no scenario can see.
6. A call that's refused changes nothing.

## Other rules
- A line counts as changed only while its bytes differ from the base that the scenario started from.
  Writing what's already there records nothing, and restoring a line takes it out of its overlay.
- Density is judged at the end of each write, and each number in a batch is its own write.
- Two scenarios with the same changes may have different `index_bytes`, since the order of the writes
  decides which pages are on sheets. A sheet's room for more lines is counted there too.
- A full page stays full until a reset, even if its lines are restored.
- A table may end partway through a line or a page. That last page has the same density limit, and
  the same price when it's full, as any other.
- A scenario's own earlier apply counts as a change to the base. If it alters an applied line again,
  a second apply conflicts, and if it restores the line, a second apply leaves the base's as it is.
- `write_f64` and `update_f64s` leave a NaN's bytes alone if the new value is a NaN too. Over any
  other number they store the one standard NaN, so a marker is copied or restored by the u64 calls.
