# Notes
README.md explains the terms.

## Rules that must always hold
1. A scenario reads as its own changes over the base that it started from, whatever is written to,
   reset, discarded, applied, caught up or combined elsewhere. Only its own catching up moves it to
   another base, which is then the one that it started from. Neither catching up nor combining
   alters the base.
2. An overlay becomes a full page exactly when it passes the chosen density.
3. A comparison lists precisely the lines whose bytes differ. A scenario's waiting lines are those
   of a comparison with its last applied bytes, so none is left once that list has been applied.
4. After a successful apply, the base agrees with the scenario in every line that it has changed,
   and in every line that it has put back since that line was last applied, unless it was reset or
   caught up in between. With a list of lines, that goes for the listed ones alone. The apply
   touches no other line.
5. Unless it's asked to overwrite, an apply never replaces a line that differs from the scenario's
   last applied bytes. An apply with a list moves those only in the listed lines, so it never hides
   another line's conflict, or drops a change that's still to be applied.
6. In a built or released program, the memory account is exactly what the table holds on the heap,
   except for any spare capacity in the list that was given to `Table.new`. The base is never copied
   to trim that. No line is kept that no scenario can see, apart from the copy of each one's changes
   as it last applied them.
7. A call that's refused changes nothing.
8. A scenario never reads or alters a table with a different id.
9. Neither catching up nor combining loses a change or invents a value. A field that only one side
   changed ends with that side's bytes, and a clash is settled only as the caller chose.
10. An apply straight after catching up never conflicts, and with no list it leaves the base equal
    to the scenario. It also succeeds if another scenario is combined in between, with no clash. The
    base then has that one's bytes in every field that it changed.

## Other rules
- Density is judged at the end of each write, so one that adds a line and restores another doesn't
  pass it on the way.
- Two scenarios with the same changes may have different `index_bytes`, since the order of the
  writes decides which pages are on sheets. A sheet's room for more lines is counted there too.
- Combining leaves a page as it's held if none of its bytes change.
- An apply with a list is refused first for an unknown scenario, then for the first number in the
  list that's out of range, and only then for conflicts. `OutOfRange` names that line's first byte,
  or the nearest Int if its offset doesn't fit in one.
- An apply whose list has no covered line changes nothing at all, not even the memory account.
- A table may end partway through a line or a page. That last page has the same density limit, and
  the same price when it's full, as any other.
