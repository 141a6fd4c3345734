# Notes

## Open questions
None.

## Rules that must always hold
1. A scenario reads as its own changes over the base that it started from, whatever is written to,
   reset, discarded, applied, caught up or combined elsewhere. Only its own catching up moves it to
   another base, which is then the one that it started from.
2. An overlay becomes a full page exactly when it passes the chosen density.
3. A comparison lists precisely the lines whose bytes differ.
4. After a successful apply, the base agrees with the scenario in every line that it has changed,
   and in every line that it has put back since its last apply, unless it was reset or caught up in
   between. The apply touches no other line.
5. Unless it's asked to overwrite, an apply never replaces a line that differs from the scenario's
   last applied bytes, which README.md defines.
6. The memory account is exact. No line is kept that no scenario can see, apart from the copy of
   each one's changes at its latest apply.
7. A call that's refused changes nothing.
8. A scenario never reads or alters a table with a different id.
9. Neither catching up nor combining loses a change or invents a value. A field that only one side
   changed ends with that side's bytes, and a clash is settled only as the caller chose.
10. An apply straight after catching up never conflicts, and leaves the base equal to the scenario.
11. Neither catching up nor combining alters the base or any other scenario.

## Other rules
- A line counts as changed only while its bytes differ from the base that the scenario started from.
  Writing what's already there records nothing, and restoring a line takes it out of its overlay.
- Density is judged at the end of each write, and each number in a batch is its own write.
- Two scenarios with the same changes may have different `index_bytes`, since the order of the writes
  decides which pages are on sheets. A sheet's room for more lines is counted there too.
- A full page stays full until its scenario is reset or caught up, even if its lines are restored.
- Combining leaves a page as it's held if none of its bytes change, so a call that brings nothing
  new leaves `usage` as it was too.
- A table may end partway through a line or a page. That last page has the same density limit, and
  the same price when it's full, as any other.
- `write_f64` and `update_f64s` leave a NaN's bytes alone if the new value is a NaN too. Over any
  other number they store the one standard NaN, so a marker is copied or restored by the u64 calls.
