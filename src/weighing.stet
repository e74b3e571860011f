// Weighs the suspects, and their meanings, against the model's joints.
import ./findings { Finding }
import ./joint_lines { Needs }
import ./joints { Integers, Joints }
import ./layouts { Layout }
import ./origins

// What weighing leaves as it was.
pub spec fn is_only_weighed(now: Finding, was: Finding) -> Bool {
  identical(now.card, was.card)
    and now.standing == was.standing
    and now.was_sound == was.was_sound
    and (not now.card.is_aligned() or identical(now.meant, was.meant))
}

pub fn weigh_all(edit suspects: List<Finding>, edit known: Joints) {
  claim suspects.size == old suspects.size
  claim every index in 0..suspects.size { is_only_weighed(suspects[index], (old suspects)[index]) }

  // The other lines are weighed against the joints, so the faulty JOINT lines are settled first.
  for suspect in suspects { known.add_contender(joint_lines.contended_joints(suspect)) }
  for suspect in suspects { known.note_sure_uses(sure_uses(suspect, known)) }
  for edit suspect in suspects {
    if suspect.card.layout == :joint { settle_joint(edit suspect, edit known) }
  }

  for edit suspect in suspects {
    if suspect.card.layout != :joint { weigh(edit suspect, known) }
  }
}

// The joints that a misaligned line refers to in every meaning that the model allows.
fn sure_uses(suspect: Finding, known: Joints) -> List<Int> {
  if suspect.meant.is_empty() { return [] }
  var meanings = suspect.meant.map(candidate => candidate.integers())
  for origin in suspect.origins { meanings.push(origin.meaning.integers()) }
  meanings.retain(integers => known.objection(integers, suspect.card.line.number) is none)
  first = meanings.first() else return []
  first.used_joints().filter(number => meanings.all(integers => integers.used_joints().has(number)))
}

// Weighs a JOINT line, and records which joints it may still define.
fn settle_joint(edit suspect: Finding, edit known: Joints) {
  claim is_only_weighed(suspect, old suspect)

  contended = joint_lines.contended_joints(suspect)
  weigh(edit suspect, known)
  known.remove_contender(contended)
  joint_lines.record(suspect, edit known)
}

fn weigh(edit suspect: Finding, known: Joints) {
  claim is_only_weighed(suspect, old suspect)

  layout = suspect.card.layout else return
  if suspect.card.is_aligned() {
    weigh_as_read(edit suspect, layout, known)
  } else if suspect.seen().is_aligned() {
    weigh_as_seen(edit suspect, layout, known)
  } else {
    weigh_meanings(edit suspect, known)
    suspect.excuse_if_only_unannounced(layout)
    suspect.settle_if_only_tabbed(layout)
  }
}

// An aligned line means what's read from it, so any objection to that is a fault.
fn weigh_as_read(edit suspect: Finding, layout: Layout, known: Joints) {
  line = suspect.card.line
  if known.objection(Integers(line.text, layout), line.number) is some(fault) {
    suspect.faults.push(fault)
  }
}

// A line that only looks aligned means what's seen in its fields, or else nothing.
fn weigh_as_seen(edit suspect: Finding, layout: Layout, known: Joints) {
  line = suspect.seen().line
  match known.objection(Integers(line.text, layout), line.number) {
    some(fault) => suspect.ruled_out.push(fault)
    none => suspect.settle_as_seen(layout)
  }
}

// Rules out the repairs that the model doesn't allow, and adds the origins that it does.
fn weigh_meanings(edit suspect: Finding, known: Joints) {
  line_number = suspect.card.line.number
  suspect.rule_out(candidate => known.objection(candidate.integers(), line_number))

  needed = joint_lines.needed_joints(suspect, known)
  origins.sift(edit suspect.origins, suspect.card, suspect.meant, needed, known)
  needs = Needs(suspect, needed)
  suspect.rule_out(candidate => needs.objection(candidate, known))

  for origin in take origins.missed(suspect.origins, suspect.meant) {
    objection = known.objection(origin.integers(), line_number) else needs.objection(origin, known)
    suspect.consider(origin, objection)
  }
}
