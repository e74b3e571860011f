# Notes

## Open questions
- SPEC.md says "given layouts" but gives none. They're invented here and built in, as one table.
  Should a user be able to supply others in a file?
- SPEC.md doesn't say how the old program reads a field. It's taken to follow FORTRAN 66, where a
  blank is a zero, since that's how a slipped space changes a load tenfold.
- Is replacing a tab "moving blanks"? It's taken to be, or no tab could be repaired. A repair may
  also change how many blanks a line has, since the old program pads each line with them anyway.

## Rules that must always hold
1. A repair only moves blanks. It never changes, adds, drops or reorders a digit, a sign, a decimal
   point or anything else that I typed.
2. A line with two plausible repairs is left for me, exactly as it was.
3. The values shown as read are exactly what a plain fixed-column reader gets.
4. After a repair, the old program reads the values that I was shown as meant.
5. A slipped space is never "repaired" into values that I didn't mean, or onto a joint that isn't in
   my model.
6. No straddling number, tab or broken continuation goes unreported.
7. Lines with nothing wrong, and my original file, are never changed.
