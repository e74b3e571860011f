// Checks a whole model in three passes. It scans for suspects, weighs them against the model's
// joints, and rules on those that are faulty.
import ./answered_joints
import ./answers { Answers }
import ./cards { Card, Cards }
import ./faults
import ./findings { Finding, are_about }
import ./joints { Integers, Joints }
import ./layouts { Layout }
import ./screens { TabWidth }
import ./verdicts { Ruling, repairs_only_faults }
import ./weighing

// Returns a ruling on each faulty line, in order. Without `tab_width`, several widths are tried.
pub fn check(model: [u8], tab_width: TabWidth? = none) -> List<Ruling> {
  claim are_about(result.map(ruling => ruling.finding), model)
  claim every ruling in result { not ruling.finding.faults.is_empty() }

  var known = Joints()
  var suspects = scan(model, tab_width, Answers.empty(), edit known)
  weighing.weigh_all(edit suspects, edit known)
  rule_on(suspects, known)
}

// The same, given a file of answers. It fails if one of them is refused.
pub fn check_answered(
  model: [u8],
  answers_file: [u8],
  tab_width: TabWidth? = none,
) -> List<Ruling> {
  from model

  claim if succeeds { are_about(result.map(ruling => ruling.finding), model) }
  claim if succeeds {
    every ruling in result { not ruling.finding.faults.is_empty() }
  }

  claim if succeeds {
    any check(checked, width) returned prior {
      checked == model and width == tab_width and repairs_only_faults(result, prior)
    }
  }

  check_with(model, tab_width, Answers(answers_file, model, check(model, tab_width)))
}

// An answer that doesn't agree with the model mustn't settle other lines, so finding one means
// starting again. Those to JOINT lines are tried first, since the rest depend on them.
fn check_with(model: [u8], tab_width: TabWidth?, take given: Answers) -> List<Ruling> {
  from model

  claim are_about(result.map(ruling => ruling.finding), model)
  claim every ruling in result { not ruling.finding.faults.is_empty() }
  claim every ruling in result { is_marked(ruling.finding, old given) }

  loop {
    invariant given.are_same_as(old given)

    var known = Joints()
    answered_joints.define_kept(given, edit known)
    var suspects = scan(model, tab_width, given, edit known)
    for edit suspect in suspects {
      suspect.standing = given.standing(suspect.card.line.number)
      suspect.was_sound = given.was_sound(suspect.card.line.number)
    }

    answered_joints.define_rest(given, suspects, edit known)
    if given.dispute([:joint], known) { continue }

    weighing.weigh_all(edit suspects, edit known)
    if given.dispute(Layout.all, known) { continue }

    for edit suspect in suspects {
      invariant are_about(suspects, model)

      number = suspect.card.line.number
      if given.get(number) is some(answer) {
        suspect.take_answer(answer, given.prior_faults_of(number))
      }
    }

    return rule_on(suspects, known)
  }
}

// Whether the finding records what the answers say of its line.
spec fn is_marked(finding: Finding, given: Answers) -> Bool {
  finding.is_answered() == (given.get(finding.line_number()) is not none)
    and finding.was_sound == given.was_sound(finding.line_number())
}

fn rule_on(take suspects: List<Finding>, known: Joints) -> List<Ruling> {
  from suspects

  claim every model: [u8] {
    if are_about(old suspects, model) { are_about(result.map(ruling => ruling.finding), model) }
  }

  claim every ruling in result {
    not ruling.finding.faults.is_empty()
      and any suspect in old suspects { identical(suspect, ruling.finding) }
  }

  suspects.retain(suspect => suspect.is_faulty())
  verdicts.decide_all(suspects, known)
}

// Passes over the whole model. It returns the answered lines, the misaligned ones, and the aligned
// ones whose joints aren't in order so far, though they may be defined further down. It's inlined
// so that a check with no answers pays nothing for them.
inline fn scan(
  model: [u8],
  tab_width: TabWidth?,
  given: Answers,
  edit known: Joints,
) -> List<Finding> {
  from model

  claim are_about(result, model)
  claim every suspect in result { not suspect.is_answered() }

  var suspects = List<Finding>()
  for card in Cards(model) {
    invariant every suspect in suspects { suspect.line_number() <= _rest.lines.line_number }

    layout = card.layout else {
      suspects.push(Finding.of_misaligned(card, tab_width))
      continue
    }

    answer = given.get(card.line.number)
    if answer is some(accepted) and accepted.objection is none {
      known.note_aligned_uses(accepted.integers())
      suspects.push(Finding { card, faults: faults.find(card) })
    } else if card.is_aligned() {
      is_settled = note_aligned(card, layout, answer is not none, edit known)
      if not is_settled { suspects.push(Finding { card }) }
    } else {
      var suspect = Finding.of_misaligned(card, tab_width)
      note_misaligned(edit suspect, layout, answer is not none, edit known)
      suspects.push(suspect)
    }
  }

  suspects
}

// Records the joints that a line may use. One that looks aligned counts as though it were.
fn note_misaligned(edit suspect: Finding, layout: Layout, is_answered: Bool, edit known: Joints) {
  seen = suspect.seen()
  if seen.is_aligned() {
    is_settled = note_aligned(seen, layout, is_answered, edit known)
    if is_settled { suspect.settle_as_seen(layout) }
  } else {
    for candidate in suspect.meant { known.note_uses(candidate.integers()) }
    if seen.is_in_columns() { known.note_uses_as_read(Integers(seen.line.text, layout)) }
  }
}

// Records the joints of an aligned line. Returns whether it's unanswered, and they're in order.
inline fn note_aligned(card: Card, layout: Layout, is_answered: Bool, edit known: Joints) -> Bool {
  integers = Integers(card.line.text, layout)
  known.note_aligned_uses(integers)
  if is_answered { return false }
  if integers.new_joint() is some(number) { known.define(number, card.line.number) }
  known.objection(integers, card.line.number) is none
}
