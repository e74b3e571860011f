// Checks a whole model.
import ./cards { Cards }
import ./findings { Finding }
import ./joints { Integers, Joints }

// Returns a finding for each faulty line, in order.
pub fn check(model: [u8]) -> List<Finding> {
  var known = Joints()
  var suspects = scan(model, edit known)
  for edit suspect in suspects { weigh(edit suspect, known) }
  suspects.retain(suspect => not suspect.faults.is_empty())
  suspects
}

// The only pass over the whole model. It returns the misaligned lines, and the aligned ones whose
// joints aren't in order so far, though they may be defined further down.
fn scan(model: [u8], edit known: Joints) -> List<Finding> {
  var suspects = List<Finding>()
  for card in Cards(model) {
    if card.is_aligned() and card.layout is some(layout) {
      integers = Integers(card.line.text, layout)
      if integers.new_joint() is some(number) { known.define(number, card.line.number) }
      if known.objection(integers, card.line.number) is not none { suspects.push(Finding { card }) }
    } else {
      suspects.push(Finding.of_misaligned(card))
    }
  }

  suspects
}

// Checks a suspect's joints, or those of its candidates, against the model.
fn weigh(edit suspect: Finding, known: Joints) {
  layout = suspect.card.layout else return
  line = suspect.card.line
  if suspect.card.is_aligned() {
    if known.objection(Integers(line.text, layout), line.number) is some(fault) {
      suspect.faults.push(fault)
    }
  } else {
    suspect.rule_out(candidate => known.objection(Integers(candidate.text, layout), line.number))
    if suspect.is_false_alarm(layout) { suspect.faults.clear() }
  }
}
