// Checks a whole model.
import ./candidates { Candidate }
import ./cards { Cards }
import ./findings { Finding }
import ./joints { Integers, Joints }
import ./verdicts { Ruling }

// Returns a ruling on each faulty line, in order.
pub fn check(model: [u8]) -> List<Ruling> {
  var known = Joints()
  var suspects = scan(model, edit known)

  // The other lines are weighed against the joints, so the faulty JOINT lines are settled first.
  for suspect in suspects { known.add_contender(possible_joints(suspect)) }
  for edit suspect in suspects {
    if suspect.card.layout == :joint { settle_joint(edit suspect, edit known) }
  }

  for edit suspect in suspects {
    if suspect.card.layout != :joint { weigh(edit suspect, known) }
  }

  suspects.retain(suspect => suspect.is_faulty())
  verdicts.decide_all(suspects, known)
}

// The only pass over the whole model. It returns the misaligned lines, and the aligned ones whose
// joints aren't in order so far, though they may be defined further down.
fn scan(model: [u8], edit known: Joints) -> List<Finding> {
  var suspects = List<Finding>()
  for card in Cards(model) {
    layout = card.layout else {
      suspects.push(Finding.of_misaligned(card))
      continue
    }

    if card.is_aligned() {
      integers = Integers(card.line.text, layout)
      known.note_uses(integers)
      if integers.new_joint() is some(number) { known.define(number, card.line.number) }
      if known.objection(integers, card.line.number) is not none { suspects.push(Finding { card }) }
    } else {
      suspect = Finding.of_misaligned(card)
      for candidate in suspect.meant { known.note_uses(Integers(candidate.text, layout)) }
      suspects.push(suspect)
    }
  }

  suspects
}

// Checks a suspect's joints, or those of its candidates, against the model.
fn weigh(edit suspect: Finding, known: Joints) {
  layout = suspect.card.layout else return
  line = suspect.card.line
  if suspect.card.is_aligned() {
    if known.objection(Integers(line.text, layout), line.number) is some(fault) {
      suspect.faults.push(fault)
    }
  } else {
    suspect.rule_out(candidate => known.objection(Integers(candidate.text, layout), line.number))
  }
}

// A JOINT line can't mean a joint that's defined elsewhere. If it could mean one that the model
// needs and no other line provides, it doesn't mean one that the model can do without.
fn settle_joint(edit suspect: Finding, edit known: Joints) {
  before = possible_joints(suspect)
  weigh(edit suspect, known)
  if before.any(number => known.depends_on_contender(number)) {
    suspect.rule_out(candidate => {
      number = new_joint(candidate)
      if known.depends_on_contender(number) { none } else { :needless_joint(number) }
    })
  }

  after = possible_joints(suspect)
  known.remove_contender(before)
  if after is [only] and not suspect.meant.is_empty() {
    known.define(only, suspect.card.line.number)
  } else {
    known.add_contender(after)
  }
}

// The joints that a line may have been meant to define. If it has no plausible repair, its first
// word is the best guess, which keeps one typo from being reported on every line that uses the
// joint.
fn possible_joints(suspect: Finding) -> List<Int> {
  if suspect.card.layout != :joint { return [] }
  var numbers = List<Int>()
  for candidate in suspect.meant { _ = numbers.push_unique(new_joint(candidate)) }
  if numbers.is_empty() and joints.leading_number(suspect.card.body()) is some(number) {
    numbers.push(number)
  }

  numbers
}

fn new_joint(candidate: Candidate) -> Int {
  Integers(candidate.text, :joint).new_joint() else panic("a candidate's integers are positive")
}
