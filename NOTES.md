# Notes

## Rules that must always hold
1. A repair only moves blanks, whatever I answer. It never changes, adds, drops or reorders a digit,
   a sign, a decimal point or anything else that I typed. It never changes my original file, a line
   in which nothing is found wrong without my answers, or a continuation with nothing wrong in it,
   whatever is wrong with the line before.
2. A line with two plausible repairs is left for me, exactly as it was, unless I answer it.
3. The values shown as read are exactly what a plain fixed-column reader gets.
4. After a repair, the old program reads the values that I was shown as meant, or as my answer. If
   `repair` exits with 0, it reads every answered line of the copy exactly as I answered.
5. If I type a line's numbers at the right of their fields, one slip of up to five spaces is never
   repaired into values that I didn't mean, unless my answers are wrong. A slip in any other line may
   be. No line is repaired onto a joint that isn't in my model.
6. No straddling number, tab among my data or broken continuation goes unreported. Numbers that
   touch don't straddle once I've confirmed them.
7. If every line is in its columns, and the joints and continuations are in order as read, the
   repaired copy is read exactly as my file is, unless I answer with other values. Numbers that touch
   may still be reported.
8. A line that was correct, or had no fault, before it got tabs at a width from 2 to 8 is repaired to
   its original values or left. So is one that had no fault before it got an indent, or both in either
   order. That holds with or without `--tabs`, unless my answers or my width are wrong.

   There's one exception. If the line wasn't in its columns, its original values needn't count where
   they'd have a fault with the model's joints as they're now taken. So it may be repaired wrongly if
   tabs or an indent also changed the joint that a faulty JOINT line is taken to mean. README.md's
   limits have an example.
9. If my model had no faults, and each number at the right of its field, before my editor put tabs
   in it, then `repair` with that editor's width leaves nothing for me, and the copy is read as the
   model was.
10. A file that's refused leaves any earlier copy as it was.
11. Any meaning that `questions` prints fits its line.
12. Unless I answer the line, no repair takes digits across a blank from the front of a real into a
    joint's number.
13. If `check` or `repair` exits with 0, the checked model or the copy, as read, defines no joint
    twice.

## Other rules
README.md's limits say where these rules give a wrong result. Moving blanks includes replacing a tab,
and changing how many blanks a line has. A slip is undone if it's of up to five spaces, even if it
pushes a number past column 64. A line is *aligned* if it's in its columns, its continuation isn't
broken, and its numbers touch only where the second fills its field and they can't be one real.

Which repairs are plausible:
- The numbers keep their order, each is valid for its field and fits it, and every integer is given
  and is at least 1. Repairs that are read as the same values count as one.
- A number may belong to a field that's up to three columns away, to one that holds more than a third
  of it, or to one that's no farther than that. Without a point, or with an exponent, the distance
  is to the field's last column.
- A number that ends in a real field's last column, and is the only one to begin there, stays,
  unless the line could be a list, with no tab and no gap of over three spaces after its integers.
- Numbers that are listed with up to three spaces between them, or a tab for each field, may go in
  successive fields. A tab is also tried at widths of 1, 4 and 8.
- One gap of up to three spaces inside a number may be closed, though the line may then be left.
- A run of characters may be divided at a sign, between two points, or after an integer if the run
  crosses a boundary. Being too wide is no reason to divide a real anywhere else. The second number
  can't begin with a zero and another digit, unless it's an integer that fills its own columns.
- Digits aren't cut off the front of a real and joined across blanks to an integer, so that gets no
  `ruled out` row either. Undoing a slip may still give that meaning, as below. A sign begins a new
  number here, so `LOAD    1 2-500` may mean joint 12.
- A line with two points side by side has no plausible repair, unless it's in its columns.
- A line may only use joints that a JOINT line defines, above or below it, and each only once.
- A JOINT line with no fault defines the joint that's read from it, even if it isn't in its columns.
- A faulty JOINT line can't mean a joint that's defined elsewhere. If it could mean one that no
  other line could define, and that some line uses in each of its plausible meanings, it isn't taken
  to mean a joint that's unused or that another line could define, except as below. The same goes if
  both lines are in their columns and have that joint in their fields.
- If undoing a slip would put each number at the right of its field, or if removing its indent, tabs
  at a width from 2 to 8, or both in either order, would put the line in its columns, that's a
  plausible meaning beside any others, but never alone. If the rules above don't find it, it's listed
  after those that they do. A JOINT line with no repair may still define its joint, and the need for
  another joint never rules that one out.
- The same goes if removing them gives a line that isn't in its columns, but may have no fault in
  this model, such as `LOAD     10` with joint 1 and no joint 10.
- If the model allows such a line no meaning, it's still listed as ruled out, and the line is left,
  where the line has one repair, no other undoing counts, and the unknown or redefined joint is one
  that a misaligned JOINT line could have meant and no aligned one has.

Lines that are in their columns, as README.md defines them:
- If the rules above don't find the values in the fields, those are listed last, and don't rule out
  the line's other meanings.
- They're ruled out by an integer below 1, or a joint that's unknown, repeated or defined elsewhere.
  Otherwise only a JOINT line's are, if the line is needed for another joint, and the lines that are
  in their columns have that joint in their fields and not this one.
- A line with no other plausible repair is reported and left, with no meaning shown. If it's a JOINT
  line, it may still define the joint in its field.
- A number is valid if the old program can read it, so a point with only blanks after it is a zero.

What's reported:
- Numbers may touch if the second fills its field and they can't be one real, or if the old program
  divides them in the only plausible place. Two reals that touch always need a sign between them, or
  a point each.
- Anything in a column that isn't read is a fault, even past column 64.
- An aligned line with an unknown, repeated or redefined joint is reported, unless answers give it
  the joint, as below. It's repaired only by an answer, and only its first such fault is named. Beam
  and plate numbers needn't be unique.
- Using a joint that a faulty JOINT line may define isn't a fault, but no line is repaired onto it.
- A JOINT line with no plausible repair may define any joint that its digits begin with, unless an
  integer stands apart at the right of its joint field.
- Comments, and lines of only spaces and tabs, are ignored, even between a line and its continuation.
- A line with a tab is reported for its first tab, and not for its columns.
- At most five plausible repairs and five reasons against others are listed, with a count of the rest.
- A column is a byte. Any byte but a tab that isn't printable ASCII is shown as ?.
- Names are in capitals. An exponent begins with E, e or just a sign, and its size isn't checked.

What's repaired:
- A line is repaired only if that leaves nothing wrong with it. So an unanswered one is left, with
  its one meaning, if its numbers would run together at the right of their fields, as `5.` before
  `1000000000` would. An `&` is moved to column 64 only if a continuation follows.
- A line is left, with its one plausible repair shown, if undoing its tabs, its indent, or at most
  one slip from the right of its fields, gives readable values that were ruled out. So if joint 21
  is missing, `LOAD    2 1` isn't repaired onto joint 2. Nor is any line repaired onto a joint that
  only such a JOINT line's repair would define.
- An unanswered line that would otherwise be repaired is left for the first of these that applies:
  - It isn't in its columns, and its repair cuts from an integer a zero that begins with its point,
    such as `.0` or `.0E+00`. No meaning is shown or offered, but its `ruled out` rows are shown.
  - Its repair closes a gap, and deleting that gap's spaces, and nothing else, wouldn't put it in its
    columns. Its meaning is shown and offered. If it has two gaps, each is tried alone.
- A JOINT line that's left for a gap, a decimal point or numbers that would run together still
  defines the joint of its one repair.
- A continuation that would have no fault if the line before announced it is reported only as
  unannounced, even if its numbers touch. Its one meaning is the values in its fields, and it's
  saved byte for byte. If the line before is repaired so as to announce it, it counts as repaired,
  and its `repair` row shows it as typed. Otherwise it's left.
- Any other repaired line has each number at the right of its field, no trailing blanks, and its own
  ending.

Answers, beyond what README.md says of them:
- `questions` prints an empty line after each question.
- Every integer has to be given. Any value may be written as a real, of any length, so `joint=3.0`
  and `fx=1.5-3` are accepted. Spaces and tabs may go around an answer's words, but not around `=`.
- A comment's `*` is in column 1. A carriage return that doesn't end a line makes that line
  malformed, even a comment, which could otherwise hide answers. `--answers` is given at most once.
- A line's type goes by its name, whatever the old program takes it for. No answer fits a line with
  an unknown name, or a continuation of nothing.
- Where several repairs fit, the one with the fewest runs cut and gaps closed is taken, and then the
  one with more characters in the first field where they differ.
- A point with no digits can't be read in its field's last column. So an answer's repair has as few
  of those as it can, before cuts and gaps are counted, and each stops one column short.
- Every answered line that's reported has an `answer` row. A confirmed line with no other fault is
  reported for its joints as an aligned line is. A confirmed continuation that's merely unannounced
  is saved byte for byte.
- An aligned line that's answered with other values is repaired even if other answers have put its
  joints in order. It's then reported with the fault that it had without them.
- An answer that doesn't agree with the model is left for that, even if its continuation is broken.
- The first line that's answered with a joint keeps it, if it had that joint and nothing wrong without
  the answers. Otherwise it gives way to an unanswered line with that joint, above or below, that's
  aligned or had nothing wrong. Any other line gives way to it.
- An answer to a JOINT line can cast doubt on a line whose numbers touch, and which had nothing wrong
  without the answers. That line is reported, and waits for a second round, on the copy. `questions`
  offers at most the values in its fields.
- A line whose answer doesn't agree with the model has its unanswered meanings when the other lines
  are judged, but isn't sure to define any joint. So no line is repaired onto its joint, and
  another JOINT line can take that.

With `--tabs`, in place of what's said above of trying and undoing tabs:
- A line has the meanings that it would have if its tabs were the spaces on my screen, and counts for
  the model's joints as it would then. So a JOINT line that looks right keeps its joint from a later
  line with no tab, and from an answer to any other line, unless it's answered itself.
- The values that an indented line has once its indent is deleted count as an undone indent's do
  above, and are listed last.
- A gap, or a zero that's cut from an integer, is judged by how the line looks, and never leaves one
  that looks right.
- In the repair of a line that looks right, a point with no digits stops one column short.
- A line that looks aligned, and has an integer below 1 or an unknown, repeated or redefined joint,
  has that as its `ruled out` row. It has no meaning, and is repaired only by an answer.
- Answers may give a line with a tab other values, or get it repaired onto another joint, even if it
  looks right.
