// Works backward from a faulty line to the readable lines that it could have come from. The search
// in candidates.stet goes by what looks likely, so it can miss the one that it did come from.
import ./candidates { Candidate }
import ./cards { Card }
import ./classes { columns_before, columns_between }
import ./columns
import ./layouts { Layout, line_width }
import ./lines { Line, blanks }
import ./reader { Reading }
import ./slips { max_slip }
import ./spacing

// An editor that turned spaces into tabs may have used any width up to this.
const max_tab_width = 8

// Some of the results may be read alike, and their integers may be blank or below 1.
pub fn find(card: Card, layout: Layout) -> List<Candidate> {
  var origins = if card.line.text.has('\t') { untabbed(card) } else { unslipped(card, layout) }
  if unindented(card) is some(origin) { _ = origins.push_unique(origin) }
  origins
}

// Returns the line without the blanks before its name, if that puts it in its columns.
fn unindented(card: Card) -> Candidate? {
  indent = card.line.text.skip(0, blanks)
  if indent == 0 { return none }

  text = card.line.text[indent..]
  line = Line { ..card.line, text, rest_of_file: text }
  (body_start, body_end) = (card.body_start - indent, card.body_end - indent)
  moved = Card { ..card, line, body_start, body_end }
  if moved.is_in_columns() { restore(card, moved.ink()) } else { none }
}

// Returns the lines with each number at the right of its field that are one slip away, and then the
// line itself if it's in its columns.
fn unslipped(card: Card, layout: Layout) -> List<Candidate> {
  if card.overrun() is some(column) and column < card.body_end { return [] }

  typed: Reading? = if card.is_in_columns() {
    reader.read_line(card.line.text, layout)
  } else {
    none
  }

  var origins = List<Candidate>()
  var is_restored = columns.is_right_aligned(card.ink(), layout)
  for ink in before_slip(card.ink(), layout) {
    origin = restore(card, ink)
    reading = reader.read_line(origin.text, layout)
    if reading == typed {
      is_restored = true
    } else if reading.values.all(value => value is not none) {
      origins.push(origin)
    }
  }

  if typed is not none {
    origins.push(Candidate { ..restore(card, card.ink()), is_as_typed: true, is_restored })
  }

  origins
}

// Returns the line as it looks at each tab width that puts it in its columns.
fn untabbed(card: Card) -> List<Candidate> {
  var origins = List<Candidate>()
  for tab_width in 2..=max_tab_width {
    text = expand_tabs(card.line.text, tab_width)
    body_start = expand_tabs(card.line.text[..card.body_start], tab_width).size
    body_end = expand_tabs(card.line.text[..card.body_end], tab_width).size
    line = Line { ..card.line, text, rest_of_file: text }
    expanded = Card { ..card, line, body_start, body_end }
    if expanded.is_in_columns() { origins.push(restore(card, expanded.ink())) }
  }

  origins
}

fn expand_tabs(line: [u8], tab_width: Int) -> List<u8> {
  var text = List<u8>()
  for byte in line {
    if byte == '\t' {
      text.grow_to((text.size + 1).round_up(tab_width), ' ')
    } else {
      text.push(byte)
    }
  }

  text
}

// Moves the card's name and body to the columns in `ink`.
fn restore(card: Card, ink: u64) -> Candidate {
  mask = ink | card.mark_mask()
  text = spacing.respace(card.line.text, mask)
  Candidate { columns: mask, text, is_as_typed: false, is_restored: true }
}

// Tries adding and dropping a few spaces before each of the columns in `ink`, and returns the masks
// in which that puts every number at the right of its field.
fn before_slip(ink: u64, layout: Layout) -> List<u64> {
  var found = List<u64>()
  for column in 0..line_width {
    if (ink >> column) & 1 == 0 { continue }
    (kept, moved) = (ink & columns_before(column), ink & ~columns_before(column))
    for distance in 1..=max_slip {
      (left, right) = (kept | (moved >> distance), kept | (moved <<% distance))
      fits_left = distance <= column and ink & columns_between(column - distance, column) == 0
      fits_right = moved >> (line_width - distance) == 0
      if fits_left and columns.is_right_aligned(left, layout) { found.push(left) }
      if fits_right and columns.is_right_aligned(right, layout) { found.push(right) }
    }
  }

  found
}
