// Looks at where a repair would cut what was typed together, or join what was typed apart. Either
// may hide a mistake that isn't in the blanks at all.
import ./candidates { Candidate }
import ./cards { Card }
import ./classes { columns_before }
import ./layouts { Field }
import ./lines { blanks }
import ./numbers { Value }
import ./reader

// Whether the repair makes a real of the zero at the end of an integer that's written like 1.0.
pub fn cuts_zero_from_integer(card: Card, repair: Candidate) -> Bool {
  if repair.layout.is_continuation() { return false }
  field = repair.layout.fields().first_where(field => not field.is_integer()) else return false
  real = reader.pad(repair.text)[field.start..field.end].trim()
  real.starts_with(".")
    and numbers.read_real(real) == Value(0)
    and typed_span(card, repair, field) is some((start, _))
    and not blanks.has(card.line.text[start - 1])
}

// Whether the repair closes a gap that isn't all that keeps the line out of its columns.
pub fn may_join_two_numbers(card: Card, repair: Candidate) -> Bool {
  repair.layout.fields().any(field => {
    (start, end) = typed_span(card, repair, field) else return false
    card.line.text[start..end].find(' ') is some(gap) and not is_mended_without(card, start + gap)
  })
}

// Whether deleting the spaces that begin at `gap` puts the line in its columns.
fn is_mended_without(card: Card, gap: Int) -> Bool {
  gap_end = card.line.text.skip(gap, " ")
  text = concat([card.line.text[..gap], card.line.text[gap_end..]])
  card.retyped(text, card.body_start, card.body_end - (gap_end - gap)).is_in_columns()
}

// Where the number that the repair puts in `field` starts and ends in the typed line.
fn typed_span(card: Card, repair: Candidate, field: Field) -> (Int, Int)? {
  first = (repair.columns & columns_before(field.start)).count_ones()
  last = (repair.columns & columns_before(field.end)).count_ones() - 1
  if last < first { return none }
  (offset_of_character(card.line.text, first), offset_of_character(card.line.text, last) + 1)
}

// `index` counts only the characters that aren't blanks.
fn offset_of_character(line: [u8], index: Int) -> Int {
  var offset = line.skip(0, blanks)
  for _ in 0..index { offset = line.skip(offset + 1, blanks) }
  offset
}
