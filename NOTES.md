# Notes

## Open questions
- Should the account include spare capacity in the list that's given to `Table.new`? It doesn't, so
  rule 6 holds only apart from that. Stet can't tell a list's capacity, and trimming it would copy
  the base, which takes more memory. `List.filled` leaves under 16 spare bytes, but a list that grew
  by itself may have many. A caller can trim it first, with `shrink_to_fit`.

## Rules that must always hold
1. A scenario reads as its own changes over the base that it started from, whatever is written to,
   reset, discarded, applied, caught up or combined elsewhere. Only its own catching up moves it to
   another base, which is then the one that it started from.
2. An overlay becomes a full page exactly when it passes the chosen density.
3. A comparison lists precisely the lines whose bytes differ.
4. After a successful apply, the base agrees with the scenario in every line that it has changed,
   and in every line that it has put back since that line was last applied, unless it was reset or
   caught up in between. With a list of lines, that goes for the listed ones alone. The apply
   touches no other line, so with a list the base changes only in lines that were listed.
5. Unless it's asked to overwrite, an apply never replaces a line that differs from the scenario's
   last applied bytes, which README.md defines. An apply with a list moves those only in the listed
   lines, so it never hides another line's conflict, or drops a change that's still to be applied.
6. In a built or released program, the memory account is exactly what the table holds on the heap.
   No line is kept that no scenario can see, apart from the copy of each one's changes as it last
   applied them.
7. A call that's refused changes nothing.
8. A scenario never reads or alters a table with a different id.
9. Neither catching up nor combining loses a change or invents a value. A field that only one side
   changed ends with that side's bytes, and a clash is settled only as the caller chose.
10. An apply straight after catching up never conflicts. With no list, it leaves the base equal to
    the scenario.
11. Neither catching up nor combining alters the base or any other scenario.
12. After catching up and then combining, with no clash, an apply straight afterward succeeds. The
    base then has the other scenario's bytes in every field that it changed.
13. A scenario's waiting lines are precisely those that differ from its last applied bytes, so none
    is left once that list has been applied.

## Other rules
- A line counts as changed only while its bytes differ from the base that the scenario started from.
  Writing what's already there records nothing, and restoring a line takes it out of its overlay.
- Density is judged at the end of each write, and each number in a batch is its own write.
- Two scenarios with the same changes may have different `index_bytes`, since the order of the writes
  decides which pages are on sheets. A sheet's room for more lines is counted there too.
- A full page stays full until its scenario is reset or caught up, even if its lines are restored.
- Combining leaves a page as it's held if none of its bytes change, so a call that brings nothing
  new leaves `usage` as it was too.
- An apply with a list is refused first for an unknown scenario, then for the first number in the
  list that's out of range, and only then for conflicts. `OutOfRange` names that line's first byte,
  or the nearest Int if its offset doesn't fit in one.
- An apply whose list has no covered line changes nothing at all, not even the memory account.
- A table may end partway through a line or a page. That last page has the same density limit, and
  the same price when it's full, as any other.
- `write_f64` and `update_f64s` leave a NaN's bytes alone if the new value is a NaN too. Over any
  other number they store the one standard NaN, so a marker is copied or restored by the u64 calls.
