// What can be wrong with a line.
import ./cards { Card }
import ./columns
import ./layouts { Field, Layout, mark_column }
import ./numbers
import ./reader

pub type Fault =
  | tab(column: Int)
  | unknown_name
  | misplaced_name
  | straddle(left: Field, right: Field)
  | unreadable(Field)
  | gap(Field)
  | short(Field)
  | stray(column: Int)
  | misplaced_mark(column: Int)
  | dangling_mark
  | swallowed    // The line is read as a continuation, and isn't one.
  | unannounced  // The line is a continuation, and isn't read as one.
  | orphan       // The line is a continuation of nothing that can be continued.
  | not_positive(Field)
  | unknown_joint(number: Int)
  | repeated_joint(number: Int)
  | redefined_joint(number: Int, other_line: Int)
  | needless_joint(number: Int)  // This only ever rules out a candidate.

// Finds the faults that don't depend on the model's joints.
pub fn find(card: Card) -> List<Fault> {
  var faults = List<Fault>()
  if name_fault(card) is some(fault) { faults.push(fault) }

  // After a tab, the columns aren't those that the student sees, so listing flaws would confuse.
  if card.line.text.find('\t') is some(column) {
    faults.push(:tab(column))
  } else if card.layout is some(layout) {
    faults.append(column_faults(card, layout))
  }

  if mark_fault(card) is some(fault) { faults.push(fault) }
  faults
}

fn name_fault(card: Card) -> Fault? {
  if cards.begins_with_mark(card.line.text) {
    if card.layout is none { return :orphan }
    if card.read_as is none { return :unannounced }
  } else {
    if card.read_as is some(layout) and layout.is_continuation() { return :swallowed }
    if card.layout is none { return :unknown_name }
  }

  if card.is_name_misplaced() { :misplaced_name } else { none }
}

fn mark_fault(card: Card) -> Fault? {
  if card.layout is none or not card.has_mark() { return none }
  if card.has_dangling_mark() { return :dangling_mark }
  if card.body_end != mark_column { :misplaced_mark(card.body_end) } else { none }
}

// Names at most one fault in each field, since a straddling number brings the others with it.
pub fn column_faults(card: Card, layout: Layout) -> List<Fault> {
  flaws = card.flaws(layout)
  fields = layout.fields()
  var faults = List<Fault>()
  for index, field in fields {
    mask = columns.mask_of(field)
    if flaws.straddling & mask != 0 {
      faults.push(:straddle(fields[index - 1], field))
    } else if flaws.unreadable & mask != 0 {
      faults.push(:unreadable(field))
    } else if flaws.gaps & mask != 0 {
      faults.push(:gap(field))
    } else if flaws.short & mask != 0 {
      faults.push(:short(field))
    }
  }

  if card.overrun() is some(column) {
    faults.push(:stray(column))
  } else if flaws.stray != 0 {
    faults.push(:stray(flaws.stray.trailing_zeros()))
  }

  faults
}

// Whether each of a line's `faults` is a straddle that could be two numbers that touch.
pub fn may_only_touch(card: Card, faults: [Fault]) -> Bool {
  line = reader.pad(card.line.text)
  faults.all(fault => fault is :straddle(left, right) and could_be_two(line, left, right))
}

// Two reals that touch need a sign or a second point to tell them apart. Counting the meanings
// isn't enough, since 0.1234567 is read alike whether or not it's divided after the zero.
fn could_be_two(line: [u8], left: Field, right: Field) -> Bool {
  (first, second) = (line[left.start..left.end], line[right.start..right.end])
  left.is_integer() or numbers.is_sign(second[0]) or (first.has('.') and second.has('.'))
}
