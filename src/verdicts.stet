// Decides which faulty lines are repaired, and which are left for the student.
import ./candidates { Candidate }
import ./classes { columns_between }
import ./columns
import ./findings { Finding }
import ./joints { Joints }
import ./layouts { mark_column }
import ./origins
import ./seams
import ./spacing { Repair, ink, is_line_kept }

pub type Verdict =
  | repair
  // The line is a continuation, and the repair of the line before is all that it needs.
  | announced
  | no_repair
  | ambiguous
  // In these cases there's one plausible repair, but the line would still be faulty after it.
  | broken_continuation
  | doubtful_joint
  | run_together
  // There's one plausible repair, but it might hide a mistake in the line's integers.
  | doubtful_meaning
  // The one repair would take the .0 of an integer for the next value, so it isn't even shown.
  | pointed_integer
  // There's one plausible repair, but the gap that it closes may lie between two numbers.
  | doubtful_gap
  // The line's answer doesn't agree with the model.
  | disputed

pub type Ruling { pub readonly finding: Finding, pub readonly verdict: Verdict }
  claim if @finding.meant.size >= 2 { @verdict is :ambiguous }
  claim if @verdict is :repair { @finding.meant.size == 1 }
  claim if @finding.is_only_unannounced { @verdict is not :repair }
  claim if @finding.was_sound or @finding.standing is :disputed { @verdict is not :repair }

// Whether the line has no fault in the repaired copy.
pub fn Ruling.is_mended(self) -> Bool { @verdict is :repair | :announced }

// The meanings that the student is shown and offered.
pub fn Ruling.meanings(self) -> [Candidate] {
  if @verdict is :pointed_integer { [] } else { @finding.meant }
}

// `findings` have to be in the order of their lines.
pub fn decide_all(take findings: List<Finding>, known: Joints) -> List<Ruling> {
  from findings

  claim identical(result.map(ruling => ruling.finding), old findings)

  var rulings = List<Ruling>()
  for finding in take findings {
    is_announced = rulings.last() is some(previous)
      and previous.verdict is :repair
      and previous.finding.card.continued_on == finding.card.line.number
    verdict = match finding.meant[..] {
      [] => Verdict.no_repair
      [only] => decide(finding, only, is_announced, known)
      else => Verdict.ambiguous
    }

    rulings.push(Ruling { finding, verdict })
  }

  rulings
}

// A repair is made only if it leaves nothing wrong with the line. `is_announced` says that the
// repair of the line before puts its mark in place.
fn decide(finding: Finding, only: Candidate, is_announced: Bool, known: Joints) -> Verdict {
  if finding.standing is :disputed { return :disputed }
  stays_broken = finding.faults.any(fault => {
    fault is :dangling_mark | :swallowed or (fault is :unannounced and not is_announced)
  })

  if stays_broken { return :broken_continuation }
  if finding.is_only_unannounced { return :announced }
  if not known.are_certain(only.integers()) { return :doubtful_joint }
  if finding.was_sound { return :doubtful_meaning }
  if finding.standing is :accepted { return :repair }
  if has_flaws(only) { return :run_together }
  if origins.is_any_lost(finding.origins, finding.meant) { return :doubtful_meaning }
  if finding.is_only_tabbed { return :repair }

  seen = finding.seen()
  if seams.cuts_zero_from_integer(seen, only) and not seen.is_in_columns() {
    return :pointed_integer
  }

  if seams.may_join_two_numbers(seen, only) { :doubtful_gap } else { :repair }
}

fn has_flaws(repaired: Candidate) -> Bool {
  line = classes.classify(repaired.text, repaired.text.size)
  body = line.keeping(columns_between(repaired.layout.keyword.size, mark_column))
  not columns.find_flaws(body, repaired.layout).is_empty()
}

fn repairs(rulings: [Ruling]) -> List<Repair> {
  // Each repair is the one plausible repair of a faulty line.
  claim every repair in result {
    any ruling in rulings {
      ruling.verdict is :repair and is_only_repair(repair, ruling.finding)
    }
  }

  rulings.filter_map(ruling => ruling.repair())
}

// Returns the model with each repair made.
pub fn repaired_copy(model: [u8], rulings: [Ruling]) -> List<u8> {
  proved require findings.are_about(rulings.map(ruling => ruling.finding), model)

  claim ink(result) == ink(model)
  claim spares_other_lines(result, model, rulings)

  spacing.apply(model, repairs(rulings))
}

// A line may only differ if it's answered or isn't aligned, and it has just one meaning, which is
// chosen. A line that's left for the student is the same, byte for byte.
pub spec fn spares_other_lines(saved: [u8], model: [u8], rulings: [Ruling]) -> Bool {
  (every number: Int {
    is_line_kept(model, saved, number) or any ruling in rulings {
      ruling.finding.line_number() == number
        and (ruling.finding.is_answered() or not ruling.finding.card.is_aligned())
    }
  })
    and every ruling in rulings {
      if ruling.finding.meant.size != 1 or ruling.verdict is not :repair {
        is_line_kept(model, saved, ruling.finding.line_number())
      }
    }
}

// Whether the line has something wrong in it, and isn't just an unannounced continuation.
pub spec fn has_own_fault(rulings: [Ruling], number: Int) -> Bool {
  any ruling in rulings {
    ruling.finding.line_number() == number and not ruling.finding.is_only_unannounced
  }
}

// Whether each line that `rulings` repair has a fault of its own in `prior`.
pub spec fn repairs_only_faults(rulings: [Ruling], prior: [Ruling]) -> Bool {
  every ruling in rulings {
    if ruling.verdict is :repair { has_own_fault(prior, ruling.finding.line_number()) }
  }
}

spec fn is_only_repair(repair: Repair, finding: Finding) -> Bool {
  finding.meant.size == 1
    and repair.columns == finding.meant[0].columns
    and repair.start == finding.card.line.start
    and repair.end == repair.start + finding.card.line.text.size
}

fn Ruling.repair(self) -> Repair? {
  if @verdict is not :repair { return none }
  line = @finding.card.line
  Repair { start: line.start, end: line.start + line.text.size, columns: @finding.meant[0].columns }
}
