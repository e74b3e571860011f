// Works backward from a faulty line to the readable lines that it could have come from. The search
// in candidates.stet goes by what looks likely, so it can miss the one that it did come from.
import ./candidates { Candidate }
import ./cards { Card }
import ./columns
import ./faults
import ./layouts { Layout, line_width, mark_column }
import ./lines { blanks }
import ./reader { Reading }
import ./screens { Screen, TabWidth, max_tab_width, min_tab_width }
import ./spacing

// A slip adds or drops up to this many spaces in one place.
const max_slip = 5

// Some of the results may be read alike, and their integers may be blank or below 1.
pub fn find(card: Card, layout: Layout) -> List<Candidate> {
  var origins = if card.line.text.has('\t') {
    untabbed(card, layout)
  } else {
    unslipped(card, layout)
  }

  for origin in unindented(card, layout) { _ = origins.push_unique(origin) }
  origins
}

// Returns the line as it looked before its indent, if it had its tabs by then and may have been
// right. `find` can't see that in how it looks now, as a tab swallows an indent or widens it.
pub fn before_indent(card: Card, layout: Layout, tab_width: TabWidth) -> Candidate? {
  if not is_indented(card) or not card.line.text.has('\t') { return none }
  moved = without_indent(card)
  screen = Screen(moved, tab_width)
  as_origin(screen.show(moved), layout)
}

// The repairs that the search would find if the card were typed as one of its origins.
pub fn repairs_of(origin: Candidate, card: Card) -> List<Candidate> {
  body_end = if card.has_mark() { mark_column } else { origin.text.size }
  candidates.find(card.retyped(origin.text, origin.layout.keyword.size, body_end), origin.layout)
}

// Returns the lines that may have been right before they were indented. Any tabs among the numbers
// may have been put in before the indent, or afterward.
fn unindented(card: Card, layout: Layout) -> List<Candidate> {
  if not is_indented(card) { return [] }
  moved = without_indent(card)
  if not moved.line.text.has('\t') { return [as_origin(moved, layout) else return []] }

  var origins = untabbed(moved, layout)
  for tab_width in min_tab_width..=max_tab_width {
    screen = Screen(card, tab_width)
    origins.append(unindented(screen.show(card), layout))
  }

  origins
}

fn is_indented(card: Card) -> Bool { blanks.has(card.line.text[0]) }

fn without_indent(card: Card) -> Card {
  indent = card.line.text.skip(0, blanks)
  card.retyped(card.line.text[indent..], card.body_start - indent, card.body_end - indent)
}

// Returns a line that has had its tabs or its indent undone, if it may be right as it now stands.
fn as_origin(card: Card, layout: Layout) -> Candidate? {
  stops_short = not card.is_in_columns()
  if stops_short and not is_harmlessly_short(card, layout) { return none }
  Candidate { ..restore(card, layout, card.ink()), stops_short }
}

// Whether a line that isn't in its columns would have no fault in some model. That takes a number
// that touches the one before, and that blanks don't scale, such as 0 or 1.5E+00.
fn is_harmlessly_short(card: Card, layout: Layout) -> Bool {
  flaws = card.flaws(layout)
  other_flaws = flaws.unreadable | flaws.gaps | flaws.stray | (flaws.short & ~flaws.straddling)
  if other_flaws != 0 or card.is_name_misplaced() { return false }

  // The search is slow, so it comes last.
  faults.may_only_touch(card, faults.column_faults(card, layout))
    and candidates.find(card, layout).any(repair => repair.keeps_fields_of(card))
}

// Returns the lines with each number at the right of its field that are one slip away, and then the
// line itself if it's in its columns.
fn unslipped(card: Card, layout: Layout) -> List<Candidate> {
  slipped = wide_ink(card) else return []
  typed: Reading? = if card.is_in_columns() {
    reader.read_line(card.line.text, layout)
  } else {
    none
  }

  var origins = List<Candidate>()
  var is_restored = columns.is_right_aligned(card.ink(), layout)
  for ink in before_slip(slipped, layout) {
    origin = restore(card, layout, ink)
    reading = origin.reading()
    if reading == typed {
      is_restored = true
    } else if reading.values.all(value => value is not none) {
      origins.push(origin)
    }
  }

  if typed is not none {
    origins.push(Candidate { ..restore(card, layout, card.ink()), is_as_typed: true, is_restored })
  }

  origins
}

// Returns the line as it looks at each tab width at which it may be right.
fn untabbed(card: Card, layout: Layout) -> List<Candidate> {
  var origins = List<Candidate>()
  for tab_width in min_tab_width..=max_tab_width {
    screen = Screen(card, tab_width)
    if as_origin(screen.show(card), layout) is some(origin) { origins.push(origin) }
  }

  origins
}

// Moves the card's name and body to the columns in `ink`.
fn restore(card: Card, layout: Layout, ink: u64) -> Candidate {
  mask = ink | card.mark_mask()
  text = spacing.respace(card.line.text, mask)
  Candidate { layout, columns: mask, text, is_as_typed: false, is_restored: true }
}

// The columns that hold the name and the body, even those past the old program's last. Returns none
// if they go on farther than a slip could have pushed them.
fn wide_ink(card: Card) -> i128? {
  var ink = i128(card.ink())
  for column in line_width..card.body_end {
    if card.line.text[column] == ' ' { continue }
    if column >= line_width + max_slip { return none }
    ink |= i128(1) << column
  }

  ink
}

// Tries adding and dropping a few spaces before each of the columns in `ink`, and returns the masks
// in which that puts every number at the right of its field.
fn before_slip(ink: i128, layout: Layout) -> List<u64> {
  var found = List<u64>()
  for column in 0..line_width + max_slip {
    if (ink >> column) & 1 == 0 { continue }
    moved = (ink >> column) << column
    kept = ink - moved
    for distance in 1..=max_slip {
      has_room = distance <= column and kept >> (column - distance) == 0
      if has_room and right_aligned(kept | (moved >> distance), layout) is some(left) {
        found.push(left)
      }

      if right_aligned(kept | (moved << distance), layout) is some(right) { found.push(right) }
    }
  }

  found
}

// Returns `ink` as a mask of 64 columns, if it has each number at the right of its field.
fn right_aligned(ink: i128, layout: Layout) -> u64? {
  mask = try u64.of(ink)
  if columns.is_right_aligned(mask, layout) { mask } else { none }
}
