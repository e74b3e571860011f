# colcheck

colcheck checks a structural model file before you give it to an old analysis program that reads
each value from fixed columns. That program takes blanks for zeros, so a load of `500` that stops one
column short silently becomes 5000.

colcheck finds numbers that straddle two fields or stop short, tabs, and broken continuation lines.
For each faulty line, it shows what the old program would read and what you probably meant, checking
joint numbers against the rest of the model. It can write a repaired copy, in which only blanks have
moved. If a line has two plausible repairs, it's left for you to decide.

## The old program's input

A line's name starts in column 1, and only 64 columns are read. A line that begins with `*` is a
comment.

| Columns 1-5 | Integers, 5 columns each | Reals, 10 columns each | Continuation, columns 11-40 |
|-|-|-|-|
| `JOINT` | 6-10: new joint | 11-40: x, y, z | |
| `PIN` | 6-10: joint | | |
| `BEAM` | 6-20: beam, two joints | 21-40: area, modulus | iy, iz, torsion |
| `PLATE` | 6-30: plate, four joints | 31-60: depth, modulus, poisson | |
| `LOAD` | 6-10: joint | 11-40: fx, fy, fz | mx, my, mz |

Blanks in a field are zeros, even in an exponent. A continued line has `&` in column 64, and its
continuation has `&` in column 1. The old program skips a line whose name it doesn't know, and after
an `&` in column 64 it takes the next line for a continuation, whatever its name. Only comments and
blank lines are passed over.

This page uses three terms:
- A line is *in its columns* if its name is in place, it has no tab, it has nothing but an `&` outside
  its name and fields, and each field, taken alone, is blank or holds one valid number with no gap.
  That number has to end in the field's last column, or have a point and no exponent.
- A line is *sound* if colcheck finds no fault in it. A line can be in its columns and still be
  reported, as when two numbers touch and could be one.
- A *slip* is a few spaces that were added to a line, or dropped from it, in one place.

## Checking and repairing a model

Build the program, and check the sample model:

    stet build -o tmp/colcheck
    tmp/colcheck check examples/frame.dat

The report ends like this:

    examples/frame.dat:12: 2150.0 straddles joint (columns 6-10) and fx (columns 11-20)
      fields         [-j-][---fx---][---fy---][---fz---]                       &
      typed     LOAD    2150.0
      read      LOAD joint=21 fx=50 fy=0 fz=0
      meant     LOAD joint=2 fx=150 fy=0 fz=0
      ruled out joint 21 isn't in the model
      ruled out joint 215 isn't in the model
      ruled out joint 2150 isn't in the model
      repair    LOAD     2     150.0

    examples/frame.dat:13: -250.0 straddles fx (columns 11-20) and fy (columns 21-30)
      fields         [-j-][---fx---][---fy---][---fz---]                       &
      typed     LOAD     3       -250.0
      read      LOAD joint=3 fx=-25 fy=0 fz=0
      meant     LOAD joint=3 fx=-250 fy=0 fz=0
      or        LOAD joint=3 fx=0 fy=-250 fz=0
      or        LOAD joint=3 fx=-25 fy=0 fz=0
      left      more than one repair is plausible

    examples/frame.dat: 5 faulty lines, 4 repairable, 1 left for you

The `read` row is what the old program would get, and `meant` and `or` are the plausible meanings.
Line 12 has only one, since the model has no joint 21, so it can be repaired. Line 13 has three, so
it's left. If a line is in its columns, the values in its fields count as a meaning beside any others,
unless its integers or the model's joints rule them out. NOTES.md says which repairs are plausible.

`repair` prints the same report, and writes a copy with each `repair` row in place of its line:

    tmp/colcheck repair examples/frame.dat tmp/frame.dat

The copy is written even if lines are left, and replaces any file of its name but your original or
your answers. A repair can be wrong, so read the report, and the limits below, before you use it.

`check` exits with 1 if a line is faulty, and `repair` if one is left for you. A wrong command line,
or a file that's refused or can't be read or saved, gives 2.

Two more commands print what the old program reads from every line, and each line type's columns:

    tmp/colcheck show examples/frame.dat
    tmp/colcheck layouts

## Answering the lines that are left

`questions` prints each line that's left, with up to five meanings. It exits with 0, even if there's
nothing to ask.

    tmp/colcheck questions examples/frame.dat > tmp/answers.txt

Edit that file, and delete the star before the meaning that you want:

    * line 13: LOAD     3       -250.0
    *13: LOAD joint=3 fx=-250 fy=0 fz=0
    13: LOAD joint=3 fx=0 fy=-250 fz=0
    *13: LOAD joint=3 fx=-25 fy=0 fz=0

Then make the repaired copy:

    tmp/colcheck repair examples/frame.dat tmp/frame.dat --answers tmp/answers.txt

The report now ends like this:

    examples/frame.dat:13: -250.0 straddles fx (columns 11-20) and fy (columns 21-30)
      fields         [-j-][---fx---][---fy---][---fz---]                       &
      typed     LOAD     3       -250.0
      read      LOAD joint=3 fx=-25 fy=0 fz=0
      answer    LOAD joint=3 fx=0 fy=-250 fz=0
      repair    LOAD     3              -250.0

    examples/frame.dat: 5 faulty lines, 5 repaired in tmp/frame.dat, 0 left for you

`check` and `questions` take `--answers` too. `questions` then leaves out the answered lines. Send
its output to a new file, or your shell will empty the answers before they're read.

An answer is in the form that `show` prints, with its fields in order, so you can also write your
own, as in `13: LOAD joint=3 fy=-2.5E2`. A real that's left out is 0, and values are compared exactly,
as numbers. Answers come in any order, one at most for a line. Blank lines and `*` comments are
ignored, and lines end with LF or CRLF.

An answer has to fit its line. It has to name the line's type, and moving only blanks has to be able
to put the line in its columns with those values, plausibly or not. A line with nothing wrong in it
without the answers fits only the values in its fields. If an answer is malformed, is a line's
second, names no line of data or doesn't fit, the first such one is named, nothing else is printed
or saved, and the exit code is 2.

If a line is in its columns and its fields hold the answer's values, the answer confirms it, and its
touching numbers are no fault. Any other answered line gets each number at the right of its field,
even if two then touch. So pass the same answers when you check the copy, once you've corrected any
that disagree with the model.

An answered line is still left for a broken continuation, a joint that only a faulty JOINT line may
define, or an answer that disagrees with the model. An answer disagrees if it has an integer below 1,
or a joint that's unknown, repeated or defined elsewhere. The other lines are judged as though each
answered line that agrees had been typed correctly, except that one with nothing wrong without the
answers is never repaired.

## Saying how wide your tabs are

If your editor turns spaces into tabs, colcheck has to guess their width, and leaves a line for you
if the guesses disagree. `check`, `repair` and `questions` take `--tabs N`, with or without
`--answers`. N is a whole number from 2 to 8. At width 4, a tab moves on to column 5, 9, 13 and so on.

What you meant then goes by where the characters stand on your screen. No other width is tried, and
a tab isn't taken to mean the next field. A line that would be sound if its tabs were those spaces
is still reported, and has one meaning, the values that you see in its fields. Try it:

    printf 'JOINT\t 7\t\t 6.0\t   3.5\n' > tmp/tabs.dat
    tmp/colcheck repair tmp/tabs.dat tmp/spaces.dat --tabs 4

The report, like this page, shows a tab as →:

    tmp/tabs.dat:1: column 6 has a tab, which is one column wide and isn't a blank
      fields         [-j-][---x----][---y----][---z----]
      typed     JOINT→ 7→→ 6.0→   3.5
      read      JOINT joint=error x=error y=5000000000 z=0
      meant     JOINT joint=7 x=6 y=3.5 z=0
      repair    JOINT    7       6.0       3.5

    tmp/tabs.dat: 1 faulty line, 1 repaired in tmp/spaces.dat, 0 left for you

An indent may have been put before a line that already had its tabs. So the line is also seen at your
width with the blanks before its name deleted. If it's then in its columns, or may have no fault in
your model, those values are a plausible meaning beside any others, but never alone. With three
spaces before it, the line above is left, as either x=0 y=6 z=3.5 or x=6 y=3.5 z=0.

**A wrong width can give a wrong repair.** With `--tabs 8` and no indent, that line is repaired to
x=0 y=6 z=3.5.

## Limits

- Lines have to end with LF or CRLF. `check`, `repair` and `questions` refuse a file with a carriage
  return, even in a comment, that's neither just before a line feed nor the file's last byte. They
  name the first such line, counting by line feeds, and print no report and save nothing. `show`
  takes any file.
- Numbers that touch may be reported though they're right. A file can't always say whether `512.5`
  across a boundary is one number or two.
- A slip in a line whose numbers aren't at the right of their fields may be repaired wrongly. So may
  a line with several slips, with one of more than five spaces, or with both a slip and a tab. An
  indent and tabs are undone together, in either order, but not if the editor has put in tabs both
  before and after the indent.
- Tabs or an indent may change which joint a faulty JOINT line is taken to mean. A line that had no
  fault, and whose numbers touch, may then be repaired wrongly too. After `JOINT  12   5`, which is
  repaired to joint 125, `LOAD   125-2.5e0` has no fault, though it isn't in its columns. But
  `JOINT  12→5` is repaired to joint 12, and the load, if it's indented by a space, is then repaired
  onto joint 12 as well, with exit code 0.
- If a line's joint touches the next number and has no JOINT line, the line may be repaired onto a
  joint that has one, or pass as sound if it's read as such a joint.
- A wrong name, such as `joint`, or a byte order mark hides a JOINT line. That line is reported, but
  one whose numbers touch can be moved to another joint, as `LOAD    2150.0` is from 21 to 2. A byte
  order mark also gets a file of answers refused.
- A JOINT line whose numbers touch can be renumbered. `JOINT    10.5` becomes joint 10 if it repeats
  joint 1, and `JOINT  1 0012.0`, which is read as joint 100, becomes joint 1.
- A slip that leaves a sound line can't be seen, as when two spaces move `5.` wholly into the next
  field, or five move `500.0`. If that line is a continuation, and the `&` above it slipped too, it
  counts as repaired with the values in its fields. Such a continuation also refuses its true
  answer, even if `questions` asks about it.
- The repairs assume that only blanks went wrong, so read the report before using the copy. `12..5`
  is left, unless a boundary between its points puts the line in its columns, but `12.5.5` may be
  repaired into two numbers.
- A number that's too wide can be divided. `JOINT 100000` becomes joint 10000 with x=0, and
  `1.2345678-10` can become the two values 1.2345678 and -10.
- Two numbers may be joined where deleting the gap between them puts the line in its columns.
  `PIN 1 2` is left, but `PIN     1 2` is repaired to joint 12.
- A joint that's written as a real, as in `LOAD    1.0   -500.0`, is left if the repair would make a
  value of its `.0`. It passes if the point is just after the joint's field. It may also be taken for
  the first real, if an integer before it has slipped and can be divided in two.
- Answers to JOINT lines that disagree with the model can let another line take a joint. With
  `--tabs 4`, `JOINT→12` loses joint 12 to a later line if its own answer disagrees. They can also
  hide a line that defines a joint again, if two lines above it are answered with that joint.
  The answered lines are left, so the exit code is 1.
- An answer that disagrees with the model can be refused when you check the copy, if the other
  repairs have left nothing wrong in its line. Without the answers, that line then passes as typed.
- A long, unbroken run of digits can be divided in thousands of ways. A thousand such PLATE lines
  can take from several seconds to a minute, and from 400 MB to 3 GB.

## What's proved, and what's only tested

These are proved, for every run that doesn't panic:
- A repair only moves blanks. Apart from spaces and tabs, the copy has the same bytes in the same
  order as your model, and the program writes no file in any other way.
- A line is changed only if a fault was found in it, and either you answered it or just one plausible
  repair was found. Every other line is saved byte for byte, under the same line number.
- Your answers never change a line in which no fault is found without them. A tab counts as a fault,
  even if the line looks right with `--tabs`.
- A continuation is never changed if its only fault is found to be that the line before doesn't
  announce it.
- A file with a carriage return that doesn't end a line is never checked, and nothing is saved once
  it has been read. The search for one finds the first such line, and finds none in any other file.
- The masks put the character in each of a line's 64 columns in the right class.
- If a line passes the comparison with its field boundaries, no field has a gap in its number, and
  only a number with a point and no exponent stops short. Two numbers touch only if the second fills
  its field, and the first is an integer, the second begins with a sign, or each has a point.

Two things are checked on every run. The copy mustn't be the original file or the answers, and it's
proved that nothing is saved unless that check has passed. Each line that's fitted to an answer is
also read back, and the program stops unless it has the answer's values.

Moving blanks can still change a value, and **it isn't proved that a repair has the values you
meant.** Finding the faults and the plausible repairs is only tested, with or without `--tabs`. That
includes leaving a line's name and `&` out of the comparison, and reporting a line that fails it,
unless its numbers merely touch and have no other meaning. Reading your answers, the report, the
exit codes, and that a repair is made at all and as it's shown, are only tested too.

The tests check these rules on examples and on small random models, apart from the limits above:
- **The values shown as read are the old program's.** They agree with a separate reader in Python on
  50,000 random lines, but haven't been compared with a FORTRAN compiler.
- **Faults are reported.** That covers every tab and broken continuation, and a real that straddles
  two real fields with no sign at the boundary. It also covers a slip of up to five spaces that
  changes a value in a correct line with each number at the right of its field, unless the line has
  a decimal that's no longer than the slip.
- **A correct model keeps its values.** Its copy is read exactly as it is, wherever its decimals lie
  in their fields. A sound continuation is saved as typed, whatever is wrong with the line before.
- **A damaged line is repaired to its original values, or left.** That's tested for one slip of up to
  five spaces in a line with each number at the right of its field, even if the model's joints are
  wrong. It's also tested for a correct line that's retyped as a list, with one to three spaces
  between its numbers and no field skipped, and for tabs, an indent or both in a correct model, with
  or without `--tabs`.
- **The right `--tabs` undoes an editor's tabs.** A model that had no faults, and each number at the
  right of its field, is wholly repaired, and is then read as it was.
- **Some typos aren't hidden by a repair.** A doubled point is left unless the line is in its
  columns, and a number too many unless deleting one gap puts it there. A first real that's too
  wide, and has a blank before it, changes no integer.
- **A repair leaves a sound line.** It's read as the report says, and uses only joints that the model
  has. If no line is left, the copy defines no joint twice.
- **Answers are followed.** An answered line is left, or is read from the copy as you answered, and
  every meaning in a question fits its line.
- **The copy is whole or missing** if the power or the disk fails.

## How it works

src/checker.stet makes three passes:
1. It scans each line. Vector compares turn the line into 64-bit masks of digits, signs, points and
   blanks (classes.stet), and a few dozen bit operations compare those with all the field boundaries
   at once (columns.stet). Only a line that fails is searched for repairs (candidates.stet), and has
   its slip, indent or tabs undone exactly, in case the search missed that meaning (origins.stet).
2. It weighs those meanings against the model's joints (weighing.stet), starting with the faulty
   JOINT lines (joint_lines.stet).
3. It decides which lines are repaired, and which are left (verdicts.stet).

An answer is fitted to its line in fitting.stet. With `--tabs`, a line's faults come from the line as
it's typed, and its meanings from the line as it looks (screens.stet).

A sound model of a million lines (36 MB) is checked in about 0.06 s, and one with 70,000 slipped
loads in 0.6 s. With an answer for every line, that takes about 4 s and 600 MB. With `--tabs`, a
million lines with tabs take about 2 s and 700 MB, or 30 s and 1.6 GB if they're all indented too.

`stet prove` checks the proofs, and `stet test --scripts` runs the tests. A module's tests lie beside
it. src/commands/ runs the commands on examples, src/drawn/ checks random models, src/helpers/ has
their generators, and the scripts in test/ try the built program.
