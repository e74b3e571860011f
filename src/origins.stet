// Works backward from a faulty line to the readable lines that it could have come from. The search
// in candidates.stet goes by what looks likely, so it can miss the one that it did come from.
//
// An origin can get a line left, but never gets one repaired. When one counts is decided here:
// 1. `find` lists them, knowing nothing of the rest of the model.
// 2. `sift` drops any that stops short and would have had a fault in this model.
// 3. `missed` gives those that the search didn't find, to be weighed as meanings beside its own.
// 4. `is_any_lost` says whether the weighing ruled out one that the student may have typed.
import ./candidates { Candidate }
import ./cards { Card }
import ./columns
import ./faults
import ./joints { Joints }
import ./layouts { Layout, mark_column }
import ./lines { blanks }
import ./screens { Screen, TabWidth, max_tab_width, min_tab_width }
import ./slips

pub type Origin { pub readonly meaning: Candidate, kind: Kind }

type Kind =
  // Undoing a slip, an indent or tabs gives this line, which is in its columns.
  | restored
  // Undoing an indent or tabs gives this line, which isn't in its columns but may have no fault.
  | stops_short
  // This is the line itself, which is in its columns. A line that has the same values, and each
  // number at the right of its field, is at most one slip away.
  | typed_at_right
  // This is the line itself, which is in its columns, and nothing else speaks for it.
  | typed

// Whether this is what the line's fields hold as it stands.
pub fn Origin.is_as_typed(self) -> Bool { @kind is :typed | :typed_at_right }

// `seen` is the card as it looks at `tab_width`. Without a width, it's the card itself, and every
// width is tried. Some of the results may be read alike, and their integers may be blank or
// below 1.
pub fn find(card: Card, seen: Card, layout: Layout, tab_width: TabWidth?) -> List<Origin> {
  var origins = if seen.line.text.has('\t') {
    untabbed(seen, layout)
  } else {
    unslipped(seen, layout)
  }

  for origin in unindented(seen, layout) { _ = origins.push_unique(origin) }
  if tab_width is some(width) and before_indent(card, layout, width) is some(origin) {
    _ = origins.push_unique(origin)
  }

  origins
}

// `meant` has the line's meanings that the model allows, and `needed` the joints that the model
// needs from it. A line with one meaning and no origins is repaired, so it mustn't lose them all to
// a guess.
pub fn sift(
  edit origins: List<Origin>,
  card: Card,
  meant: [Candidate],
  needed: [Int],
  known: Joints,
) {
  if not origins.any(origin => origin.kind is :stops_short) { return }
  var kept = origins.filter(origin => {
    origin.kind is not :stops_short or may_have_been_sound(origin.meaning, card, needed, known)
  })

  if kept.is_empty() and meant.size == 1 {
    kept = origins.filter(origin => is_ruled_out_by_guess(origin.meaning, card, known))
  }

  origins = kept
}

// Returns each meaning that `meant` lacks, once. An origin never counts alone, or a real that's too
// wide would pass as two.
pub fn missed(origins: [Origin], meant: [Candidate]) -> List<Candidate> {
  var found = List<Candidate>()
  if meant.is_empty() { return found }
  for origin in origins {
    if not origin.is_among(meant) and not origin.is_among(found) { found.push(origin.meaning) }
  }

  found
}

// Whether undoing a slip, an indent or tabs gives a line that has been ruled out. That may still be
// what the student typed, as a model can have mistakes in its joints too.
pub fn is_any_lost(origins: [Origin], meant: [Candidate]) -> Bool {
  origins.any(origin => origin.kind is not :typed and not origin.is_among(meant))
}

fn Origin.is_among(self, meanings: [Candidate]) -> Bool {
  meanings.any(other => other.columns == @meaning.columns)
    or meanings.any(other => other.is_read_like(@meaning))
}

// An origin that isn't in its columns only counts if it may have had no fault in this model, or
// JOINT, a tab and 150 would always be left as joint 15 with x=0. It had a fault if the model rules
// it out, or surely allows other integers that it could mean.
fn may_have_been_sound(origin: Candidate, card: Card, needed: [Int], known: Joints) -> Bool {
  integers = origin.integers()
  if known.objection(integers, card.line.number) is not none { return false }
  not repairs_of(origin, card).any(repair => {
    rival = repair.integers()
    is_sure = match rival.new_joint() {
      some(number) => needed.has(number) and known.is_surely_used(number)
      none => known.are_certain(rival)
    }

    rival != integers and is_sure and known.objection(rival, card.line.number) is none
  })
}

// A faulty JOINT line may have been settled otherwise before it got tabs or an indent. An origin
// that it now rules out may then have had no fault, if the model allows it no other meaning.
fn is_ruled_out_by_guess(origin: Candidate, card: Card, known: Joints) -> Bool {
  known.objection(origin.integers(), card.line.number) is some(fault)
    and known.rests_on_guess(fault)
    and repairs_of(origin, card).all(repair => {
      known.objection(repair.integers(), card.line.number) is not none
    })
}

// The repairs that the search would find if the card were typed as one of its origins.
fn repairs_of(origin: Candidate, card: Card) -> List<Candidate> {
  body_end = if card.has_mark() { mark_column } else { origin.text.size }
  candidates.find(card.retyped(origin.text, origin.layout.keyword.size, body_end), origin.layout)
}

// Returns the lines with each number at the right of its field that are one slip away, and then the
// line itself if it's in its columns.
fn unslipped(card: Card, layout: Layout) -> List<Origin> {
  slipped = slips.wide_ink(card) else return []
  typed = card.typed_values()
  var origins = List<Origin>()
  var is_at_right = columns.is_right_aligned(card.ink(), layout)
  for ink in slips.undo(slipped, layout) {
    origin = Origin(card, layout, ink, :restored)
    reading = origin.meaning.reading()
    if reading == typed {
      is_at_right = true
    } else if reading.values.all(value => value is not none) {
      origins.push(origin)
    }
  }

  if typed is not none {
    origins.push(
      Origin(card, layout, card.ink(), if is_at_right { :typed_at_right } else { :typed })
    )
  }

  origins
}

// Returns the line as it looks at each tab width at which it may be right.
fn untabbed(card: Card, layout: Layout) -> List<Origin> {
  var origins = List<Origin>()
  for tab_width in min_tab_width..=max_tab_width {
    screen = Screen(card, tab_width)
    if as_origin(screen.show(card), layout) is some(origin) { origins.push(origin) }
  }

  origins
}

// Returns the lines that may have been right before they were indented. Any tabs among the numbers
// may have been put in before the indent, or afterward.
fn unindented(card: Card, layout: Layout) -> List<Origin> {
  if not is_indented(card) { return [] }
  moved = without_indent(card)
  if not moved.line.text.has('\t') { return [as_origin(moved, layout) else return []] }

  var origins = untabbed(moved, layout)
  for tab_width in min_tab_width..=max_tab_width {
    screen = Screen(card, tab_width)
    origins.append(unindented(screen.show(card), layout))
  }

  origins
}

// Returns the line as it looked before its indent, if it had its tabs by then and may have been
// right. That can't be seen in how it looks now, as a tab swallows an indent or widens it.
fn before_indent(card: Card, layout: Layout, tab_width: TabWidth) -> Origin? {
  if not is_indented(card) or not card.line.text.has('\t') { return none }
  moved = without_indent(card)
  screen = Screen(moved, tab_width)
  as_origin(screen.show(moved), layout)
}

fn is_indented(card: Card) -> Bool { blanks.has(card.line.text[0]) }

fn without_indent(card: Card) -> Card {
  indent = card.line.text.skip(0, blanks)
  card.retyped(card.line.text[indent..], card.body_start - indent, card.body_end - indent)
}

// Returns a line that has had its tabs or its indent undone, if it may be right as it now stands.
fn as_origin(card: Card, layout: Layout) -> Origin? {
  if card.is_in_columns() { return Origin(card, layout, card.ink(), :restored) }
  if is_harmlessly_short(card, layout) {
    Origin(card, layout, card.ink(), :stops_short)
  } else {
    none
  }
}

// Whether a line that isn't in its columns would have no fault in some model. That takes a number
// that touches the one before, and that blanks don't scale, such as 0 or 1.5E+00.
fn is_harmlessly_short(card: Card, layout: Layout) -> Bool {
  flaws = card.flaws(layout)
  other_flaws = flaws.unreadable | flaws.gaps | flaws.stray | (flaws.short & ~flaws.straddling)
  if other_flaws != 0 or card.is_name_misplaced() { return false }

  // The search is slow, so it comes last.
  faults.may_only_touch(card, faults.column_faults(card, layout))
    and candidates.find(card, layout).any(repair => repair.keeps_fields_of(card))
}

// Moves the card's name and body to the columns in `ink`.
fn Origin.new(card: Card, layout: Layout, ink: u64, kind: Kind) -> Origin {
  Origin { meaning: Candidate(card, layout, ink | card.mark_mask()), kind }
}
