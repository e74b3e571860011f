// Works out which joints a faulty JOINT line may define. Any other line defines none.
import ./candidates { Candidate }
import ./faults { Fault }
import ./findings { Finding }
import ./joints { Joints }
import ./origins
import ./reader { Reading }

// Until it's weighed, a line also contends for the joints of its origins.
pub fn contended_joints(suspect: Finding) -> List<Int> {
  if suspect.card.layout != :joint { return [] }
  var numbers = possible_joints(suspect)
  for origin in suspect.origins { add_joint(edit numbers, origin.meaning) }
  numbers
}

// The joints that a line may have been meant to define. If it has no plausible repair, its origins
// and its first digits are the best guesses. They keep one typo from being reported on every line
// that uses the joint, and those lines from being repaired onto another.
fn possible_joints(suspect: Finding) -> List<Int> {
  var numbers = List<Int>()
  if suspect.card.layout != :joint or suspect.standing is :accepted { return numbers }
  for candidate in suspect.meant { add_joint(edit numbers, candidate) }
  if suspect.meant.is_empty() {
    for origin in suspect.origins { add_joint(edit numbers, origin.meaning) }
    for number in joints.leading_numbers(suspect.seen()) { _ = numbers.push_unique(number) }
  }

  numbers
}

fn add_joint(edit numbers: List<Int>, meaning: Candidate) {
  if meaning.integers().new_joint() is some(number) { _ = numbers.push_unique(number) }
}

// The joints that the model may use and only this line could define. A joint of its own needn't be
// used at all, so mere guesses at other lines are no reason to give it another. They may only
// confirm a joint that both lines have in their columns.
pub fn needed_joints(suspect: Finding, known: Joints) -> List<Int> {
  numbers = possible_joints(suspect).filter(number => known.depends_on_contender(number))
  is_needed = numbers.any(number => {
    known.is_surely_used(number)
      or (known.is_used_as_read(number) and has_in_field(suspect, number))
  })

  if is_needed { numbers } else { [] }
}

// Whether the line, as it looks, is in its columns and has this joint in its field.
fn has_in_field(suspect: Finding, number: Int) -> Bool {
  seen = suspect.seen()
  seen.is_in_columns() and joints.as_read(seen) == number
}

// The joints that the model needs from a line, and what may excuse its other meanings.
pub type Needs {
  needed: List<Int> = [],
  restored: List<Int> = [],  // Undoing a slip, an indent or tabs gives these, with other values.
  typed: Reading? = none,    // The values in the line's fields, if it's in its columns.
}

// The line's origins have to be sifted first.
pub fn Needs.new(suspect: Finding, take needed: List<Int>) -> Needs {
  if needed.is_empty() { return Needs {} }
  var needs = Needs { needed, typed: suspect.seen().typed_values() }
  for origin in suspect.origins {
    if not origin.is_as_typed() { add_joint(edit needs.restored, origin.meaning) }
  }

  needs
}

// If a JOINT line could mean joints that the model needs and no other line provides, it doesn't
// mean one that the model can do without. But only the joints that are used as read can overrule
// what was typed in its columns. Nothing overrules a restored joint, as the model may simply lack
// the other.
pub fn Needs.objection(self, candidate: Candidate, known: Joints) -> Fault? {
  if @needed.is_empty() { return none }
  number = candidate.integers().new_joint() else panic("a candidate's integers are positive")
  if @needed.has(number) or @restored.has(number) { return none }
  is_as_typed = @typed is some(typed) and typed == candidate.reading()
  is_overruled = not is_as_typed
    or (@needed.any(other => known.is_used_as_read(other)) and not known.is_used_as_read(number))
  if is_overruled { :needless_joint(number) } else { none }
}

// Records the joint that a weighed line defines, or else those that it still may.
pub fn record(suspect: Finding, edit known: Joints) {
  numbers = possible_joints(suspect)
  if numbers is [only] and is_sure_to_define(suspect, only) {
    known.define(only, suspect.card.line.number)
  } else {
    known.add_contender(numbers)
  }
}

// `number` is the line's one possible joint. If another meaning may have been typed, or the line
// mustn't change, it only counts as defining the joint that's in its columns. A line with no fault
// is read as it stands, so it has to count, even if it isn't in its columns.
fn is_sure_to_define(suspect: Finding, number: Int) -> Bool {
  not suspect.meant.is_empty()
    and suspect.standing is not :disputed
    and (not suspect.was_sound or joints.as_read(suspect.card) == number)
    and (not origins.is_any_lost(suspect.origins, suspect.meant)
      or has_in_field(suspect, number)
      or not suspect.is_faulty())
}
