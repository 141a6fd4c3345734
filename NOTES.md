# Notes

## Open questions
None.

## Rules that must always hold
1. A scenario reads as its own changes over the base that it started from, whatever is written to,
   reset, discarded or applied elsewhere.
2. An overlay becomes a full page exactly when it passes the chosen density.
3. A comparison lists precisely the lines whose bytes differ.
4. After a successful apply, the base agrees with the scenario in every line that it has changed,
   and in every line that it has put back since its last apply, unless it was reset in between. The
   apply touches no other line.
5. Unless it's asked to overwrite, an apply never replaces a line that differs from the scenario's
   last applied bytes, which README.md defines.
6. The memory account is exact. No line is kept that no scenario can see, apart from the copy of
   each one's changes at its latest apply.
7. A call that's refused changes nothing.
8. A scenario never reads or alters a table with a different id.

## Other rules
- A line counts as changed only while its bytes differ from the base that the scenario started from.
  Writing what's already there records nothing, and restoring a line takes it out of its overlay.
- Density is judged at the end of each write, and each number in a batch is its own write.
- Two scenarios with the same changes may have different `index_bytes`, since the order of the writes
  decides which pages are on sheets. A sheet's room for more lines is counted there too.
- A full page stays full until a reset, even if its lines are restored.
- A table may end partway through a line or a page. That last page has the same density limit, and
  the same price when it's full, as any other.
- `write_f64` and `update_f64s` leave a NaN's bytes alone if the new value is a NaN too. Over any
  other number they store the one standard NaN, so a marker is copied or restored by the u64 calls.
