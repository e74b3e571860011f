// Checks a whole model.
import ./answered_joints
import ./answers { Answers }
import ./candidates { Candidate }
import ./cards { Card, Cards }
import ./faults { Fault }
import ./findings { Finding, are_about }
import ./joints { Integers, Joints }
import ./layouts { Layout }
import ./origins
import ./reader { Reading }
import ./screens { TabWidth }
import ./verdicts { Ruling, repairs_only_faults }

// Returns a ruling on each faulty line, in order. Without `tab_width`, several widths are tried.
pub fn check(model: [u8], tab_width: TabWidth? = none) -> List<Ruling> {
  claim are_about(result.map(ruling => ruling.finding), model)
  claim every ruling in result { not ruling.finding.faults.is_empty() }

  var known = Joints()
  var suspects = scan(model, tab_width, Answers.empty(), edit known)
  weigh_all(edit suspects, edit known)
  rule_on(suspects, known)
}

// The same, given a file of answers. It fails if one of them is refused.
pub fn check_answered(
  model: [u8],
  answers_file: [u8],
  tab_width: TabWidth? = none,
) -> List<Ruling> {
  from model

  claim if succeeds { are_about(result.map(ruling => ruling.finding), model) }
  claim if succeeds {
    every ruling in result { not ruling.finding.faults.is_empty() }
  }

  claim if succeeds {
    any check(checked, width) returned prior {
      checked == model and width == tab_width and repairs_only_faults(result, prior)
    }
  }

  check_with(model, tab_width, Answers(answers_file, model, check(model, tab_width)))
}

// An answer that doesn't agree with the model mustn't settle other lines, so finding one means
// starting again. Those to JOINT lines are tried first, since the rest depend on them.
fn check_with(model: [u8], tab_width: TabWidth?, take given: Answers) -> List<Ruling> {
  from model

  claim are_about(result.map(ruling => ruling.finding), model)
  claim every ruling in result { not ruling.finding.faults.is_empty() }
  claim every ruling in result { is_marked(ruling.finding, old given) }

  loop {
    invariant given.are_same_as(old given)

    var known = Joints()
    answered_joints.define_kept(given, edit known)
    var suspects = scan(model, tab_width, given, edit known)
    for edit suspect in suspects {
      suspect.standing = given.standing(suspect.card.line.number)
      suspect.was_sound = given.was_sound(suspect.card.line.number)
    }

    answered_joints.define_rest(given, suspects, edit known)
    if given.dispute([:joint], known) { continue }

    weigh_all(edit suspects, edit known)
    if given.dispute(Layout.all, known) { continue }

    for edit suspect in suspects {
      invariant are_about(suspects, model)

      number = suspect.card.line.number
      if given.get(number) is some(answer) {
        suspect.take_answer(answer, given.prior_faults_of(number))
      }
    }

    return rule_on(suspects, known)
  }
}

// Whether the finding records what the answers say of its line.
spec fn is_marked(finding: Finding, given: Answers) -> Bool {
  finding.is_answered() == (given.get(finding.line_number()) is not none)
    and finding.was_sound == given.was_sound(finding.line_number())
}

// What weighing leaves as it was.
spec fn is_only_weighed(now: Finding, was: Finding) -> Bool {
  identical(now.card, was.card)
    and now.standing == was.standing
    and now.was_sound == was.was_sound
    and (not now.card.is_aligned() or identical(now.meant, was.meant))
}

fn weigh_all(edit suspects: List<Finding>, edit known: Joints) {
  claim suspects.size == old suspects.size
  claim every index in 0..suspects.size { is_only_weighed(suspects[index], (old suspects)[index]) }

  // The other lines are weighed against the joints, so the faulty JOINT lines are settled first.
  for suspect in suspects { known.add_contender(joints_before_settling(suspect)) }
  for suspect in suspects { known.note_sure_uses(sure_uses(suspect, known)) }
  for edit suspect in suspects {
    if suspect.card.layout == :joint { settle_joint(edit suspect, edit known) }
  }

  for edit suspect in suspects {
    if suspect.card.layout != :joint { weigh(edit suspect, known) }
  }
}

fn rule_on(take suspects: List<Finding>, known: Joints) -> List<Ruling> {
  from suspects

  claim every model: [u8] {
    if are_about(old suspects, model) { are_about(result.map(ruling => ruling.finding), model) }
  }

  claim every ruling in result {
    not ruling.finding.faults.is_empty()
      and any suspect in old suspects { identical(suspect, ruling.finding) }
  }

  suspects.retain(suspect => suspect.is_faulty())
  verdicts.decide_all(suspects, known)
}

// Passes over the whole model. It returns the answered lines, the misaligned ones, and the aligned
// ones whose joints aren't in order so far, though they may be defined further down. It's inlined
// so that a check with no answers pays nothing for them.
inline fn scan(
  model: [u8],
  tab_width: TabWidth?,
  given: Answers,
  edit known: Joints,
) -> List<Finding> {
  from model

  claim are_about(result, model)
  claim every suspect in result { not suspect.is_answered() }

  var suspects = List<Finding>()
  for card in Cards(model) {
    invariant every suspect in suspects { suspect.line_number() <= _rest.lines.line_number }

    layout = card.layout else {
      suspects.push(Finding.of_misaligned(card, tab_width))
      continue
    }

    answer = given.get(card.line.number)
    if answer is some(accepted) and accepted.objection is none {
      known.note_aligned_uses(accepted.integers())
      suspects.push(Finding { card, faults: faults.find(card) })
    } else if card.is_aligned() {
      is_settled = note_aligned(card, layout, answer is not none, edit known)
      if not is_settled { suspects.push(Finding { card }) }
    } else {
      var suspect = Finding.of_misaligned(card, tab_width)
      note_misaligned(edit suspect, layout, answer is not none, edit known)
      suspects.push(suspect)
    }
  }

  suspects
}

// Records the joints that a line may use. One that looks aligned counts as though it were.
fn note_misaligned(edit suspect: Finding, layout: Layout, is_answered: Bool, edit known: Joints) {
  seen = suspect.seen()
  if seen.is_aligned() {
    is_settled = note_aligned(seen, layout, is_answered, edit known)
    if is_settled { suspect.settle_as_seen(layout) }
  } else {
    for candidate in suspect.meant { known.note_uses(candidate.integers()) }
    if seen.is_in_columns() { known.note_uses_as_read(Integers(seen.line.text, layout)) }
  }
}

// Records the joints of an aligned line. Returns whether it's unanswered, and they're in order.
inline fn note_aligned(card: Card, layout: Layout, is_answered: Bool, edit known: Joints) -> Bool {
  integers = Integers(card.line.text, layout)
  known.note_aligned_uses(integers)
  if is_answered { return false }
  if integers.new_joint() is some(number) { known.define(number, card.line.number) }
  known.objection(integers, card.line.number) is none
}

// Checks a suspect's joints, or those of its candidates, against the model.
fn weigh(edit suspect: Finding, known: Joints) {
  claim is_only_weighed(suspect, old suspect)

  layout = suspect.card.layout else return
  line = suspect.card.line
  if suspect.card.is_aligned() {
    if known.objection(Integers(line.text, layout), line.number) is some(fault) {
      suspect.faults.push(fault)
    }

    return
  }

  if suspect.seen().is_aligned() {
    match known.objection(Integers(suspect.seen().line.text, layout), line.number) {
      some(fault) => suspect.ruled_out.push(fault)
      none => suspect.settle_as_seen(layout)
    }

    return
  }

  suspect.rule_out(candidate => known.objection(candidate.integers(), line.number))
  needed = needed_joints(suspect, known)
  origins.sift(edit suspect.origins, suspect.card, suspect.meant, needed, known)
  restored = restored_joints(suspect)
  typed: Reading? = if needed.is_empty() { none } else { suspect.seen().typed_values() }
  suspect.rule_out(candidate => needless_joint(candidate, typed, needed, restored, known))
  for origin in take origins.missed(suspect.origins, suspect.meant) {
    objection = known.objection(origin.integers(), line.number)
      else needless_joint(origin, typed, needed, restored, known)
    suspect.consider(origin, objection)
  }

  suspect.excuse_if_only_unannounced(layout)
  suspect.settle_if_only_tabbed(layout)
}

// The joints that a misaligned line refers to in every meaning that the model allows.
fn sure_uses(suspect: Finding, known: Joints) -> List<Int> {
  if suspect.meant.is_empty() { return [] }
  var meanings = suspect.meant.map(candidate => candidate.integers())
  for origin in suspect.origins { meanings.push(origin.meaning.integers()) }
  meanings.retain(integers => known.objection(integers, suspect.card.line.number) is none)
  first = meanings.first() else return []
  first.used_joints().filter(number => meanings.all(integers => integers.used_joints().has(number)))
}

// The joints that the model may use and only this line could define. A joint of its own needn't be
// used at all, so mere guesses at other lines are no reason to give it another. They may only
// confirm a joint that both lines have in their columns.
fn needed_joints(suspect: Finding, known: Joints) -> List<Int> {
  numbers = possible_joints(suspect).filter(number => known.depends_on_contender(number))
  typed = typed_joint(suspect)
  is_needed = numbers.any(number => {
    known.is_surely_used(number) or (number == typed and known.is_used_as_read(number))
  })

  if is_needed { numbers } else { [] }
}

// The joints that a JOINT line defines once a slip, an indent or tabs are undone, unless that
// leaves the values in its fields as they are.
fn restored_joints(suspect: Finding) -> List<Int> {
  if suspect.card.layout != :joint { return [] }
  new_joints(
    suspect.origins.filter(origin => not origin.is_as_typed()).map(origin => origin.meaning)
  )
}

// If a JOINT line could mean joints that the model needs and no other line provides, it doesn't
// mean one that the model can do without. But only the joints that are used as read can overrule
// what was typed in its columns. Nothing overrules a restored joint, as the model may simply lack
// the other.
fn needless_joint(
  candidate: Candidate,
  typed: Reading?,
  needed: [Int],
  restored: [Int],
  known: Joints,
) -> Fault? {
  if needed.is_empty() { return none }
  number = candidate.integers().new_joint() else panic("a candidate's integers are positive")
  if restored.has(number) { return none }
  is_overruled = candidate.reading() != typed
    or (needed.any(other => known.is_used_as_read(other)) and not known.is_used_as_read(number))
  if is_overruled and not needed.has(number) { :needless_joint(number) } else { none }
}

// Weighs a JOINT line, and records which joints it may still define.
fn settle_joint(edit suspect: Finding, edit known: Joints) {
  claim is_only_weighed(suspect, old suspect)

  before = joints_before_settling(suspect)
  weigh(edit suspect, known)
  after = possible_joints(suspect)
  known.remove_contender(before)
  if after is [only] and is_sure_to_define(suspect, only) {
    known.define(only, suspect.card.line.number)
  } else {
    known.add_contender(after)
  }
}

// `number` is the line's one possible joint. If another meaning may have been typed, or the line
// mustn't change, it only counts as defining the joint that's in its columns. A line with no fault
// is read as it stands, so it has to count, even if it isn't in its columns.
fn is_sure_to_define(suspect: Finding, number: Int) -> Bool {
  not suspect.meant.is_empty()
    and suspect.standing is not :disputed
    and (not suspect.was_sound or joints.as_read(suspect.card) == number)
    and (not origins.is_any_lost(suspect.origins, suspect.meant)
      or typed_joint(suspect) == number
      or not suspect.is_faulty())
}

// A line contends for the joints of its origins, even before they're candidates.
fn joints_before_settling(suspect: Finding) -> List<Int> {
  var numbers = possible_joints(suspect)
  for number in origin_joints(suspect) { _ = numbers.push_unique(number) }
  numbers
}

// The joints that a line may have been meant to define. If it has no plausible repair, its origins
// and its first digits are the best guesses. They keep one typo from being reported on every line
// that uses the joint, and those lines from being repaired onto another.
fn possible_joints(suspect: Finding) -> List<Int> {
  card = suspect.seen()
  if card.layout != :joint or suspect.standing is :accepted { return [] }
  if not suspect.meant.is_empty() { return new_joints(suspect.meant) }
  var numbers = origin_joints(suspect)
  for number in joints.leading_numbers(card) { _ = numbers.push_unique(number) }
  numbers
}

fn origin_joints(suspect: Finding) -> List<Int> {
  if suspect.card.layout == :joint {
    new_joints(suspect.origins.map(origin => origin.meaning))
  } else {
    []
  }
}

fn new_joints(meanings: [Candidate]) -> List<Int> {
  var numbers = List<Int>()
  for meaning in meanings {
    if meaning.integers().new_joint() is some(number) { _ = numbers.push_unique(number) }
  }

  numbers
}

// The joint in a JOINT line's field, if the line looks as though it's in its columns.
fn typed_joint(suspect: Finding) -> Int? {
  seen = suspect.seen()
  if seen.layout == :joint and seen.is_in_columns() { joints.as_read(seen) } else { none }
}
