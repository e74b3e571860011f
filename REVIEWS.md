# Reviews

## 2027-01-08, of 4bdc505

Tried on the built program:
- About 235,000 small random models, with touching numbers, full fields and look-alike joints: tabs
  at each width with and without `--tabs`, slips in several lines at once, tabbed models against the
  same with spaces, answers picked from `questions`, and checking the copy again. None broke rule 8,
  9, 11, 13 or 14 of NOTES.md, or the first sentence of rule 5, and none panicked.
- By hand: numbers that are too wide, repeated lines, misspelled names, a byte-order mark, an empty
  file, odd widths, pipes, and saving over the original through a link or another path.
- The million lines of test/large.sh (8 s in all), and 10,000 faulty plates on 99,999 joints (7 s at
  worst).

Each input below is a whole m.dat, run with `repair m.dat out.dat`. A tab is shown as →.

### Bugs, worst first

**1. A real that's too wide gives its first digit to the joint before it, with exit code 0.**

    JOINT    1
    JOINT   11       6.0
    LOAD     1 1414.213562

The load is on joint 1, which stands apart at the right of its field. Its value has a calculator's
ten digits, so it's one character too wide. The line should be left: NOTES.md says "A real that's
merely too wide is never divided". It's repaired to `LOAD    11414.213562`, which is joint=11
fx=414.213562, and `check` finds no fault in the copy. The same happens with a tab and `--tabs 4`,
and in other line types:
- With joints 1, 2 and 10 defined, `BEAM     1    2    1 0.005381234     2.1E8` is repaired to end on
  joint 10.
- `JOINT    5 0.866025404` is renumbered 50. So it is even if `PIN      5` follows, and that sound line
  is then reported for using a joint that isn't in the model.

**2. A JOINT line that looks right loses its joint when its answer disagrees with the model.** Run
this with `--tabs 4`, and the answer `2: JOINT joint=1 x=2`:

    JOINT    1
    JOINT→12
    JOINT  12        7.0

Line 2 is rightly left, as joint 1 is taken. NOTES.md says that the other lines then take it as
unanswered, and that a JOINT line that looks right keeps its joint from a later line. So line 3
should be left with "joint 12 is also defined on line 2", as it is without the answer. It's repaired
to joint 12. If line 3 is the aligned `JOINT   12       5.0`, it isn't reported at all. The exit code
is still 1.

**3. A line is repaired onto a joint whose JOINT line is left.**

    JOINT  13        500 1234567.89
    PIN    13

Line 1 is left, since its numbers would run together. Line 2 should be left with "a faulty JOINT line
has to be put right first": NOTES.md says that no line is repaired onto a joint that a faulty JOINT
line may define. It's repaired to `PIN     13`. The old program read joint 130 from both lines, and
now reads a pin on joint 13, which the copy doesn't define. The exit code is 1.

### For the owner to decide

README.md or NOTES.md allows each of these, but each could hurt a student. The LOAD lines follow
`JOINT    1` unless other joints are given, and the exit code is 0 unless it's given.

1. **A stray point invents a load.** `LOAD     1      2.5.` is repaired to fx=2 fy=5. Should it be
   left, as `12..5` is?
2. **A joint that's defined twice is renumbered.** After `JOINT    1       0.5`, the line
   `JOINT    10.5`, which is in its columns and has the same values, becomes joint 10, though no line
   uses that.
3. **Other numbers that are too wide are divided.** `JOINT 100000       1.0` becomes joint=10000 x=0
   y=1, and `LOAD     1 1.2345678-10`, with an exponent that has no E, becomes fx=1.2345678 fy=-10.
4. **A long slip, or two, moves a load to another field.** `LOAD     1             500`, with six
   spaces too many, and `LOAD        1          500`, with three twice, both become fy=500.
5. **Some slips pass as sound.** `LOAD     1          500.0`, with five spaces too many, is read as
   fy=500. `LOAD     12.5` is read as joint=1 fx=2.5 if joint 12 was forgotten.
6. **A JOINT line with a wrong name doesn't protect its joint.** With `joint   21       0.0` and
   `JOINT    2       0.0`, the correct `LOAD    2150.0` is moved from joint 21 to joint 2. A byte-order
   mark before `JOINT` does the same. The exit code is 1, but mending the name in the copy leaves the
   load on the wrong joint.
7. **A gap in a joint that touches its x renumbers it.** `JOINT  1 0012.0` is rightly read as
   joint=100 x=12, and is repaired to joint 1 even if `PIN    100` follows, which is then reported
   (exit code 1).
8. **A line that looks right is left.** This is the open question in NOTES.md. With `--tabs 4`,
   `JOINT→ 1  5.      1000000000` is left (exit code 1), though it has no fault with spaces.

## 2027-01-08, of 341d029

A second review of the same code, where the first didn't look. Tried on the built program:
- About 68,000 small correct models with slips, tabs and indents, taken through rounds of
  `questions`, true answers and `repair`. They had continuations, CRLF, padded lines and integers
  with leading zeros. No line was rewritten with wrong values. All that didn't end as they began had
  a slip that leaves a sound line, which README.md lists as a limit.
- About 67,000 small models with missing and repeated joints, given answers that conflict or confirm,
  and 24,000 sound lines whose first real is at the left of its field, then tabbed or indented.
- By hand: chained and commented-out continuations, extra numbers, notes past column 64, UTF-16,
  extreme answers, odd file names and outputs, examples/frame.dat cut at every byte or given twice,
  and whole meshes of up to 199,081 lines. Nothing panicked.

Inputs are shown and run as in the first review.

### Bugs, worst first

**1. A correct line with tabs or an indent has its load moved to another axis, with exit code 0.**

    JOINT    1
    LOAD→    10→→-500.0

Line 2 is what `unexpand -t 5` makes of `LOAD     10         -500.0`, which has its reals at the left
of their fields. `check` finds no fault in that, and it's read as joint=1 fx=0 fy=-500. So by rule 9
of NOTES.md it should be repaired to those values or left. It's repaired to fy=0 fz=-500. With
`--tabs 5` the repair is right. An exponent of zero does the same. Each of these has no fault before
its tabs or indent:
- `LOAD→→ 11.500E+00→→→→→→-500.0`, at width 2, has fz=-500 and is repaired to fy=-500.
- `LOAD     11.500E+00     -500.0` has fy=-500. Indented by five spaces, it's repaired to fz=-500.
  README.md says that an indented line "is repaired to no other values".

**2. A joint that's defined twice passes as sound, or is made so by a repair, with exit code 0.**

    JOINT    10
    JOINT   10       6.0
    JOINT    1-2.5

`show` reads joint 1 from line 1, at x=0, and again from line 3, at x=-2.5. One of them should be
reported, since NOTES.md rules out a joint that's defined elsewhere. The program says "no faults".
Lines 1 and 2 alone have no fault, and two other third lines go wrong after them:
- `JOINT   1        3.0` should be left, as joint 1 is taken. It's repaired to joint 1 with exit code
  0, and `check` then reports line 1 of the copy.
- `PIN     1` should be repaired. Even with the answer `3: PIN joint=1`, it's left with "a faulty
  JOINT line has to be put right first", though no JOINT line is reported (exit code 1).

**3. Two answers hide a line that defines a joint again.** Run this with the answers
`1: JOINT joint=1 x=6` and `2: JOINT joint=1`:

    JOINT   1        6.0
    JOINT    1       0.0
    JOINT    1       3.0

Line 3 is faulty and unanswered, and NOTES.md says that such lines give way to an answer. So line 1
should be repaired, and lines 2 and 3 left. Instead both answered lines are left with "joint 1 is
also defined on line 3", and line 3 isn't reported. The exit code is 1.

### For the owner to decide

README.md or NOTES.md allows each of these, but each could hurt a student. The joints that the lines
use are defined unless the whole model is given, and the exit code is 0 unless it's given.

1. **One number too many is joined to its neighbor.** `LOAD 1 0.0 -500.0 0.0 25`, with a moment that
   belongs on a continuation, is repaired to fz=0.025. `BEAM 1 1 2 0.0054 2.1E8 3` gets a modulus of
   2.1E83, and `PIN 1 2` pins joint 12. A continuation that repeats its joint,
   `&        1   12500.0`, is rightly read as mx=12500, and is repaired to mx=112500.
2. **A joint that's written as a real pushes the values along.** `LOAD    1.0   -500.0` is repaired
   to fx=0 fy=-500, though the load lies wholly in fx. `BEAM     1    1   2.0   0.0054` gets area=0
   modulus=0.0054.
3. **The same answers can be refused on the copy,** though README.md says to pass them. Answer the
   two lines `JOINT  12` and `LOAD     1       5.0` with `1: JOINT joint=1 x=2` and
   `2: LOAD joint=15 fx=0`. Line 2 is rightly left (exit code 1). Checking the copy then gives exit
   code 2 with the answers, and "no faults" without them, with the load on joint 1.
4. **A line that `questions` asks about can refuse its true answer.** After
   `LOAD     1       -250.0 &`, the line `&                              100.` is my=100 with five
   spaces too many. It's asked about, but my=100 is refused, as it "has nothing wrong in it" (exit
   code 2).
5. **An ordinary mesh meets the limit on runs of digits.** With 316 by 316 joints, their plates, reals
   written as `1.2500E+01` and one space before every line, `check` takes 64 s. With short decimals at
   the left of their fields it takes about as long, and 1.4 GB. The exit code is 1.
