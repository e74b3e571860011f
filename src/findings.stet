// What's known about a faulty line.
import ./answers { Answer }
import ./candidates { Candidate }
import ./cards { Card }
import ./faults { Fault }
import ./fitting
import ./layouts { Layout }
import ./origins { Origin }
import ./screens { Screen, TabWidth }

// Whether a line has an answer, and whether that agrees with the model.
pub type Standing = unanswered | accepted | disputed

pub data Finding {
  card: Card,
  screen: Box<Screen>? = none,  // How the line looks, if it has a tab and their width was given.
  faults: List<Fault> = [],
  meant: List<Candidate> = [],  // The plausible repairs.
  origins: List<Origin> = [],   // What the line could have come from.
  ruled_out: List<Fault> = [],  // Why the rest of the model excludes the other candidates.

  // The line is a continuation that would have no fault if the line before announced it.
  is_only_unannounced: Bool = false,
  is_only_tabbed: Bool = false,  // It would have no fault if it were typed as it looks.
  standing: Standing = :unanswered,

  // There are answers, and the line has nothing wrong in it without them. They may cast doubt on
  // its joints, but they never change it.
  was_sound: Bool = false,
}

pub fn Finding.is_answered(self) -> Bool { @standing is not :unanswered }

// The line as the student sees it. Its meanings go by this, and its faults by `card`.
pub fn Finding.seen(self) -> Card {
  if @screen is some(screen) { screen.show(@card) } else { @card }
}

pub spec fn Finding.line_number(self) -> Int { @card.line.number }

// Whether each finding is about a later line of the model than those before it, and no repair is
// offered for a line that's aligned, unless it's answered.
pub spec fn are_about(findings: [Finding], model: [u8]) -> Bool {
  (every finding in findings {
    finding.card.line.is_in(model)
      and (finding.meant.is_empty() or not finding.card.is_aligned() or finding.is_answered())
  })
    and every later in 0..findings.size {
      every earlier in 0..later {
        findings[earlier].line_number() < findings[later].line_number()
      }
    }
}

// Every candidate counts as plausible until it has been weighed against the model.
pub fn Finding.of_misaligned(card: Card, tab_width: TabWidth?) -> Finding {
  claim identical(result.card, card)

  var finding = Finding { card, faults: faults.find(card) }
  layout = card.layout else return finding
  if tab_width is some(width) and card.line.text.has('\t') {
    finding.screen = Box.of(Screen(card, width))
    if finding.seen().is_aligned() { return finding }
  }

  finding.meant = candidates.find(finding.seen(), layout)
  finding.origins = origins.find(card, finding.seen(), layout, tab_width)
  finding
}

pub fn Finding.rule_out(edit self, objection_to: fn(Candidate) -> Fault?) {
  for candidate in take replace(edit @meant, []) {
    objection = objection_to(candidate)
    @consider(candidate, objection)
  }
}

// Adds a meaning, or else the reason why it's ruled out.
pub fn Finding.consider(edit self, take candidate: Candidate, objection: Fault?) {
  match objection {
    some(fault) => { _ = @ruled_out.push_unique(fault) }
    none => @meant.push(candidate)
  }
}

// Leaves a continuation that has no fault of its own with just the meaning that it was typed with.
// Its meanings have to be weighed first, since they decide whether numbers that touch are a fault.
pub fn Finding.excuse_if_only_unannounced(edit self, layout: Layout) {
  if not @faults.has(:unannounced) { return }
  announced = Finding { ..self, faults: faults.find(Card { ..@card, read_as: layout }) }
  if not announced.is_faulty() { @keep_as_only_unannounced(layout) }
}

fn Finding.keep_as_only_unannounced(edit self, layout: Layout) {
  @faults = [:unannounced]
  @settle_on(Candidate { layout, columns: @card.ink(), text: @card.line.text })
  @is_only_unannounced = true
}

// Leaves a line that would have no fault if its tabs were spaces with just the values that are seen
// in its fields.
pub fn Finding.settle_as_seen(edit self, layout: Layout) {
  @settle_on(Candidate(@card, layout, fitting.align_right(@seen(), layout)))
  @is_only_tabbed = true
}

// The same, if the numbers only touch on the screen. The line's meanings have to be weighed first.
pub fn Finding.settle_if_only_tabbed(edit self, layout: Layout) {
  if @screen is none { return }
  spaced = Finding { card: @seen(), faults: faults.find(@seen()), meant: @meant }
  if not spaced.is_faulty() { @settle_as_seen(layout) }
}

fn Finding.settle_on(edit self, take meaning: Candidate) {
  (@meant, @origins, @ruled_out) = ([meaning], [], [])
}

// Puts the answer in place of the line's meanings and reasons, once those have been weighed.
// `prior_faults` are those that it has without any answers.
pub fn Finding.take_answer(edit self, answer: Answer, prior_faults: [Fault]) {
  @settle_on(answer.meaning)
  if answer.objection is some(fault) { @ruled_out.push(fault) }
  if answer.is_confirmation {
    @faults.retain(fault => fault is not :straddle(_, _))
    if @faults.is_empty() { @faults = @ruled_out }
    if @faults[..] is [:unannounced] { @keep_as_only_unannounced(answer.meaning.layout) }
  } else if @faults.is_empty() {
    // The other answers have put an aligned line's joints in order, but it still has to change.
    @faults.extend(prior_faults)
  }
}

pub fn Finding.is_faulty(self) -> Bool {
  not @faults.is_empty() and (@is_answered() or not @is_false_alarm())
}

// Numbers that only touch at a boundary aren't a fault, if they can't be divided anywhere else.
fn Finding.is_false_alarm(self) -> Bool {
  [only] = @meant else return false
  faults.may_only_touch(@card, @faults) and only.keeps_fields_of(@card)
}
