# Reviews

## 2027-01-08, of 4bdc505

Tried on the built program:
- About 235,000 small random models, with touching numbers, full fields and look-alike joints: tabs
  at each width with and without `--tabs`, slips in several lines at once, tabbed models against the
  same with spaces, answers picked from `questions`, and checking the copy again. None broke rule 8,
  9, 11, 13 or 14 of NOTES.md, or the first sentence of rule 5, and none panicked.
- By hand: numbers that are too wide, repeated lines, misspelled names, a byte-order mark, an empty
  file, odd widths, pipes, and saving over the original through a link or another path.
- The million lines of test/large.sh (8 s in all), and 10,000 faulty plates on 99,999 joints (7 s at
  worst).

Each input below is a whole m.dat, run with `repair m.dat out.dat`. A tab is shown as →.

### Bugs, worst first

**1. A real that's too wide gives its first digit to the joint before it, with exit code 0.**

    JOINT    1
    JOINT   11       6.0
    LOAD     1 1414.213562

The load is on joint 1, which stands apart at the right of its field. Its value has a calculator's
ten digits, so it's one character too wide. The line should be left: NOTES.md says "A real that's
merely too wide is never divided". It's repaired to `LOAD    11414.213562`, which is joint=11
fx=414.213562, and `check` finds no fault in the copy. The same happens with a tab and `--tabs 4`,
and in other line types:
- With joints 1, 2 and 10 defined, `BEAM     1    2    1 0.005381234     2.1E8` is repaired to end on
  joint 10.
- `JOINT    5 0.866025404` is renumbered 50. So it is even if `PIN      5` follows, and that sound line
  is then reported for using a joint that isn't in the model.

**2. A JOINT line that looks right loses its joint when its answer disagrees with the model.** Run
this with `--tabs 4`, and the answer `2: JOINT joint=1 x=2`:

    JOINT    1
    JOINT→12
    JOINT  12        7.0

Line 2 is rightly left, as joint 1 is taken. NOTES.md says that the other lines then take it as
unanswered, and that a JOINT line that looks right keeps its joint from a later line. So line 3
should be left with "joint 12 is also defined on line 2", as it is without the answer. It's repaired
to joint 12. If line 3 is the aligned `JOINT   12       5.0`, it isn't reported at all. The exit code
is still 1.

**3. A line is repaired onto a joint whose JOINT line is left.**

    JOINT  13        500 1234567.89
    PIN    13

Line 1 is left, since its numbers would run together. Line 2 should be left with "a faulty JOINT line
has to be put right first": NOTES.md says that no line is repaired onto a joint that a faulty JOINT
line may define. It's repaired to `PIN     13`. The old program read joint 130 from both lines, and
now reads a pin on joint 13, which the copy doesn't define. The exit code is 1.

### For the owner to decide

README.md or NOTES.md allows each of these, but each could hurt a student. The LOAD lines follow
`JOINT    1` unless other joints are given, and the exit code is 0 unless it's given.

1. **A stray point invents a load.** `LOAD     1      2.5.` is repaired to fx=2 fy=5. Should it be
   left, as `12..5` is?
2. **A joint that's defined twice is renumbered.** After `JOINT    1       0.5`, the line
   `JOINT    10.5`, which is in its columns and has the same values, becomes joint 10, though no line
   uses that.
3. **Other numbers that are too wide are divided.** `JOINT 100000       1.0` becomes joint=10000 x=0
   y=1, and `LOAD     1 1.2345678-10`, with an exponent that has no E, becomes fx=1.2345678 fy=-10.
4. **A long slip, or two, moves a load to another field.** `LOAD     1             500`, with six
   spaces too many, and `LOAD        1          500`, with three twice, both become fy=500.
5. **Some slips pass as sound.** `LOAD     1          500.0`, with five spaces too many, is read as
   fy=500. `LOAD     12.5` is read as joint=1 fx=2.5 if joint 12 was forgotten.
6. **A JOINT line with a wrong name doesn't protect its joint.** With `joint   21       0.0` and
   `JOINT    2       0.0`, the correct `LOAD    2150.0` is moved from joint 21 to joint 2. A byte-order
   mark before `JOINT` does the same. The exit code is 1, but mending the name in the copy leaves the
   load on the wrong joint.
7. **A gap in a joint that touches its x renumbers it.** `JOINT  1 0012.0` is rightly read as
   joint=100 x=12, and is repaired to joint 1 even if `PIN    100` follows, which is then reported
   (exit code 1).
8. **A line that looks right is left.** This is the open question in NOTES.md. With `--tabs 4`,
   `JOINT→ 1  5.      1000000000` is left (exit code 1), though it has no fault with spaces.
