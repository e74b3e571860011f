# colcheck

Catches numbers that stray across the fixed columns of a structural model file. The old analysis
program reads blanks as zeros, so a load of `500` that stops one column short becomes 5000.

colcheck finds straddling and misaligned numbers, tabs and broken continuation lines. For each, it
shows what the old program would read and what was probably meant, checking candidate joint numbers
against the rest of the model.

## Running it

    stet build -o tmp/colcheck

    tmp/colcheck check examples/frame.dat                  # report each faulty line
    tmp/colcheck repair examples/frame.dat tmp/frame.dat   # the same, and write a repaired copy
    tmp/colcheck questions examples/frame.dat              # the lines that are left, to answer
    tmp/colcheck show examples/frame.dat                   # what's read from every line
    tmp/colcheck layouts                                   # the columns of each line type

`check` exits with 1 if a line is faulty, and `repair` if one is left for you. A wrong command line,
or a file that's refused or can't be read or saved, gives 2. The first report ends like this:

    examples/frame.dat:12: 2150.0 straddles joint (columns 6-10) and fx (columns 11-20)
      fields         [-j-][---fx---][---fy---][---fz---]                       &
      typed     LOAD    2150.0
      read      LOAD joint=21 fx=50 fy=0 fz=0
      meant     LOAD joint=2 fx=150 fy=0 fz=0
      ruled out joint 21 isn't in the model
      ruled out joint 215 isn't in the model
      ruled out joint 2150 isn't in the model
      repair    LOAD     2     150.0

    examples/frame.dat:13: -250.0 straddles fx (columns 11-20) and fy (columns 21-30)
      fields         [-j-][---fx---][---fy---][---fz---]                       &
      typed     LOAD     3       -250.0
      read      LOAD joint=3 fx=-25 fy=0 fz=0
      meant     LOAD joint=3 fx=-250 fy=0 fz=0
      or        LOAD joint=3 fx=0 fy=-250 fz=0
      or        LOAD joint=3 fx=-25 fy=0 fz=0
      left      more than one repair is plausible

    examples/frame.dat: 5 faulty lines, 4 repairable, 1 left for you

## Saying how wide your tabs are

If your editor turns spaces into tabs, colcheck has to guess their width, and leaves a line for you
if the guesses disagree. `check`, `repair` and `questions` take `--tabs N`, with or without
`--answers`. N is a whole number from 2 to 8. At width 4, a tab moves on to column 5, 9, 13 and so on.

    tmp/colcheck repair m.dat out.dat --tabs 4

What you meant then goes by where the characters stand on your screen. No other width is tried, and
a tab isn't taken to mean the next field. A line that would have nothing wrong if its tabs were those
spaces is still reported, and has one meaning, the values that you see in its fields:

    m.dat:1: column 6 has a tab, which is one column wide and isn't a blank
      fields         [-j-][---x----][---y----][---z----]
      typed     JOINT→ 7→→ 6.0→   3.5
      read      JOINT joint=error x=error y=5000000000 z=0
      meant     JOINT joint=7 x=6 y=3.5 z=0
      repair    JOINT    7       6.0       3.5

An indent may have been put before a line that already had its tabs. So the line is also seen at your
width with the blanks before its name deleted. If it's then in its columns, or may have no fault in
your model, those values are a plausible meaning beside any others, but never alone. With three
spaces before it, the line above is left, as either x=0 y=6 z=3.5 or x=6 y=3.5 z=0.

**A wrong width can give a wrong repair.** With `--tabs 8` and no indent, that line is repaired to
x=0 y=6 z=3.5.

## Answering the lines that are left

`questions` prints each line that's left, with up to five meanings. It exits with 0, even if there's
nothing to ask.

    tmp/colcheck questions examples/frame.dat > tmp/answers.txt

Edit that file, and delete the star before the meaning that you want:

    * line 13: LOAD     3       -250.0
    *13: LOAD joint=3 fx=-250 fy=0 fz=0
    13: LOAD joint=3 fx=0 fy=-250 fz=0
    *13: LOAD joint=3 fx=-25 fy=0 fz=0

Then make the repaired copy:

    tmp/colcheck repair examples/frame.dat tmp/frame.dat --answers tmp/answers.txt

The report now ends like this:

    examples/frame.dat:13: -250.0 straddles fx (columns 11-20) and fy (columns 21-30)
      fields         [-j-][---fx---][---fy---][---fz---]                       &
      typed     LOAD     3       -250.0
      read      LOAD joint=3 fx=-25 fy=0 fz=0
      answer    LOAD joint=3 fx=0 fy=-250 fz=0
      repair    LOAD     3              -250.0

    examples/frame.dat: 5 faulty lines, 5 repaired in tmp/frame.dat, 0 left for you

`check` and `questions` take `--answers` too. `questions` then leaves out the answered lines. Send
its output to a new file, or your shell will empty the answers before they're read.

- **Writing your own.** An answer is in the form that `show` prints, with its fields in order, as in
  `13: LOAD joint=3 fy=-2.5E2`. A real that's left out is 0, and values are compared exactly, as
  numbers. Answers come in any order, one at most for a line. Blank lines and `*` comments are
  ignored, and lines end with LF or CRLF.
- **Fitting.** An answer has to name its line's type, and moving only blanks has to be able to put
  the line in its columns with those values, plausibly or not. A line with nothing wrong in it
  without the answers fits only the values in its fields.
- **Refusals.** If an answer is malformed, is a line's second, names no line of data or doesn't fit,
  the first such one is named, nothing else is printed or saved, and the exit code is 2. `repair`
  won't save over the answers.
- **Confirming.** If a line is in its columns and its fields hold the answer's values, its touching
  numbers are no fault.
- **Repairing.** Any other answered line gets each number at the right of its field, even if two then
  touch, so pass the same answers when you check the copy. It's still left for a broken continuation,
  a joint that only a faulty JOINT line may define, or an answer that doesn't agree with the model:
  one with an integer below 1, or a joint that's unknown, repeated or defined elsewhere.
- **The other lines** are judged as though each answered line that agrees with the model had been
  typed correctly, except that one with nothing wrong without the answers is never repaired.

## The old program's input

A line's name starts in column 1, and only 64 columns are read. A line that begins with `*` is a
comment.

| Columns 1-5 | Integers, 5 columns each | Reals, 10 columns each | Continuation, columns 11-40 |
|-|-|-|-|
| `JOINT` | 6-10: new joint | 11-40: x, y, z | |
| `PIN` | 6-10: joint | | |
| `BEAM` | 6-20: beam, two joints | 21-40: area, modulus | iy, iz, torsion |
| `PLATE` | 6-30: plate, four joints | 31-60: depth, modulus, poisson | |
| `LOAD` | 6-10: joint | 11-40: fx, fy, fz | mx, my, mz |

Blanks in a field are zeros, even in an exponent. A continued line has `&` in column 64, and its
continuation has `&` in column 1. The old program skips a line whose name it doesn't know, and after
an `&` in column 64 it takes the next line for a continuation, whatever its name. Only comments and
blank lines are passed over.

## How it works

Vector compares turn each line into 64-bit masks of digits, signs, points and blanks
(src/classes.stet). A few dozen bit operations compare those with all the field boundaries at once
(src/columns.stet). Only a line that fails is searched for repairs (src/candidates.stet), and has its
slip, indent or tabs undone exactly, in case the search missed that meaning (src/origins.stet).
NOTES.md says which repairs count as plausible. A sound model of a million lines (36 MB) is checked
in about 0.06 s, and one with 70,000 slipped loads in 0.6 s. With an answer for every line
(src/fitting.stet), that takes about 4 s and 600 MB. With `--tabs`, a line's faults come from the line
as it's typed, and its meanings from the line as it looks (src/screens.stet). A million lines with
tabs then take about 2 s and 700 MB, or 30 s and 1.6 GB if they're all indented too.

A line is *in its columns* if its name is in place, it has no tab, it has nothing but an `&` outside
its name and fields, and each field, taken alone, is blank or holds one valid number with no gap,
which ends in the field's last column or has a point and no exponent. Unless its integers or the
model's joints rule them out, the values in such a line's fields count as a plausible meaning beside
any others, so the line is left for you.

## Limits

- Lines have to end with LF or CRLF. `check`, `repair` and `questions` refuse a file with a carriage
  return, even in a comment, that's neither just before a line feed nor the file's last byte. They
  name the first such line, counting by line feeds, and print no report and save nothing. `show`
  takes any file.
- Numbers that touch may be reported though they're right. A file can't always say whether `512.5`
  across a boundary is one number or two.
- A slip in a line whose numbers aren't at the right of their fields may be repaired wrongly. So may
  a line with several slips, with one of more than five spaces, or with both a slip and a tab. An
  indent and tabs are undone together, in either order, but not if the editor has put in tabs both
  before and after the indent.
- Tabs or an indent may change which joint a faulty JOINT line is taken to mean. A line that had no
  fault, and whose numbers touch, may then be repaired wrongly too. After `JOINT  12   5`, which is
  repaired to joint 125, `LOAD   125-2.5e0` has no fault, though it isn't in its columns. But
  `JOINT  12→5` is repaired to joint 12, and the load, if it's indented by a space, is then repaired
  onto joint 12 as well, with exit code 0.
- If a line's joint touches the next number and has no JOINT line, the line may be repaired onto a
  joint that has one, or pass as sound if it's read as such a joint.
- A slip that leaves a sound line can't be seen, as when two spaces move `5.` wholly into the next
  field, or five move `500.0`. If that line is a continuation, and the `&` above it slipped too, it
  counts as repaired with the values in its fields.
- The repairs assume that only blanks went wrong, so read the report before using the copy. `12..5`
  is left, unless a boundary between its points puts the line in its columns, but `12.5.5` may be
  repaired into two numbers.
- Two numbers may still be joined where deleting the gap between them puts the line in its columns.
  `PIN 1 2` is left, but `PIN     1 2` is repaired to joint 12.
- A joint that's written as a real, as in `LOAD    1.0   -500.0`, is left if the repair would make a
  value of its `.0`. It passes if the point is just after the joint's field. It may also be taken for
  the first real, if an integer before it has slipped and can be divided in two.
- A long, unbroken run of digits can be divided in thousands of ways. A thousand such PLATE lines
  can take from several seconds to a minute, and from 400 MB to 3 GB.

## What's proved, and what's tested

Proved, for every run that doesn't panic:
- A repair only moves blanks. Apart from spaces and tabs, the copy has the same bytes in the same
  order as your model, and the program writes no file in any other way.
- A line is changed only if a fault was found in it, and either you answered it or just one plausible
  repair was found. Every other line is saved byte for byte, under the same line number.
- Your answers never change a line in which no fault is found without them. A tab counts as a fault,
  even if the line looks right with `--tabs`.
- A continuation is never changed if its only fault is found to be that the line before doesn't
  announce it.
- A file with a carriage return that doesn't end a line is never checked, and nothing is saved once
  it has been read. The search for one finds the first such line, and finds none in any other file.
- The masks put the character in each of a line's 64 columns in the right class.
- If a line passes the comparison with its field boundaries, no field has a gap in its number, and
  only a number with a point and no exponent stops short. Two numbers touch only if the second fills
  its field, and the first is an integer, the second begins with a sign, or each has a point.

Moving blanks can still change a value, and **it isn't proved that a repair has the values you
meant.** Finding the faults and the plausible repairs is only tested, with or without `--tabs`. That
includes leaving a line's name and `&` out of the comparison, and reporting a line that fails it,
unless its numbers merely touch and have no other meaning. Reading your answers, the report, the
exit codes, and that a repair is made at all and as it's shown, are only tested too.

Checked on every run: the copy isn't the original file or the answers. It's proved that nothing is
saved unless that check has passed. Each line that's fitted to an answer is also read back, and the
program stops unless it has the answer's values.

Only tested:
- The values shown as read come from a plain reader in exact decimals (src/reader.stet). They're
  compared with a separate one in Python on 50,000 random lines, but not with a FORTRAN compiler.
- The comparison also finds unreadable numbers and stray characters, and raises no other alarms. It
  agrees with one that looks at a field at a time.
- In random correct models with each number at the right of its field, a line with one slip of up to
  five spaces is never repaired to anything but its original values. If the slip changes a value,
  it's reported, unless the line has a decimal that's no longer than the slip, such as `5.`. These
  models have numbers of any form, lines in any order, and joints that no line uses.
- In random correct models of any style, a line whose spaces an editor turned into tabs, at a width
  from 2 to 8, is reported, and is either repaired to its original values or left. A line that's
  indented by any amount is repaired to no other values either. The same goes for tabs, an indent or
  both in either order, with or without `--tabs`, in random models with no faults, whose lines
  needn't be in their columns.
- Of two random JOINT lines for one joint, the second is repaired only to its original values after
  tabs and an indent, if it had no fault before.
- With `--tabs` and the editor's width, a random model that had no faults, and each number at the
  right of its field, is wholly repaired, and the copy is read as the model was. In random correct
  models of any style, and in slipped ones, a line with tabs has the faults that it has without the
  option, and the meanings that it had with spaces. If it had nothing wrong, that's just the values
  in its fields, with nothing ruled out. If it's indented, it may also mean what's in its fields once
  the indent is deleted. The option changes nothing for a model with no tabs.
- In random models with each number at the right of its field, and joints that are unknown, repeated,
  left out or defined twice, such a slip or such tabs are still repaired only to the values typed.
- In random correct models, a line that's retyped as a list, with one to three spaces between its
  numbers and no field skipped, is repaired to those numbers or left.
- In random correct models with decimals anywhere in their fields, the repaired copy is read exactly
  as the model is, and a real that's then typed across two real fields is reported. A letter or
  a comma after the joint in some JOINT lines changes nothing that's read from the other lines.
- In random correct models, a line with a doubled point, slipped or not, is reported and left with
  no repair, unless it's in its columns.
- In random correct models, a first real that's too wide, and has a blank before it, changes no
  integer. A line with a number too many is left, unless deleting one gap puts it in its columns. A
  joint that's written as a real pushes no value along, apart from the limits above.
- In small random models whose JOINT lines compete, with or without tabs and answers, the copy
  defines no joint twice if no line is left.
- In random correct models, a sound continuation is saved as typed, whatever damage the line before
  has. If it's reported as unannounced, it has one meaning, and is called repaired just if the copy
  announces it.
- After random damage of any kind, a repaired line is sound, is read as the report says, and uses
  only joints that the model has. Every tab and broken continuation is reported, and so is a run
  across two real fields that has no sign at the boundary and no second point. No repair joins the
  front of a decimal across a blank to an integer.
- Answers are parsed exactly, and each kind of refusal is reported. Fitting agrees with a slow model
  that tries every division of a short line's characters.
- In random models with random answers, an answered line is left, or is read from the copy as it was
  answered, and every meaning in a question fits its line. With one answer at a time, the other lines
  get the reports that they would if its line were retyped, apart from its own continuation.
- Each kind of fault is reported, and the copy is whole or missing if the power or the disk fails.
