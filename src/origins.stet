// Works backward from a faulty line to the correct lines that it could have come from. The search
// in candidates.stet goes by what looks likely, so it can miss the one that it did come from.
import ./candidates { Candidate }
import ./cards { Card }
import ./classes { columns_before, columns_between }
import ./columns
import ./layouts { Layout, line_width }
import ./reader { Reading }
import ./slips { max_slip }
import ./spacing

// Returns the lines with each number at the right of its field that are one slip away, and then the
// line itself if it's in its columns. Some of them may be read alike.
pub fn find(card: Card, layout: Layout) -> List<Candidate> {
  if card.line.text.has('\t') or (card.overrun() is some(column) and column < card.body_end) {
    return []
  }

  line = card.line.text
  ink = classes.classify(card.line.rest_of_file, card.body_end).ink()
  mark = card.mark_mask()
  typed: Reading? = if card.is_in_columns() { reader.read_line(line, layout) } else { none }
  var origins = List<Candidate>()
  for unslipped in before_slip(ink, layout) {
    text = spacing.respace(line, unslipped | mark)
    reading = reader.read_line(text, layout)
    if reading != typed and is_valid(text, reading) {
      origins.push(Candidate { columns: unslipped | mark, text, is_as_typed: false })
    }
  }

  if typed is not none {
    text = spacing.respace(line, ink | mark)
    origins.push(Candidate { columns: ink | mark, text, is_as_typed: true })
  }

  origins
}

fn is_valid(line: [u8], reading: Reading) -> Bool {
  reading.values.all(value => value is not none) and reading.layout.fields().all(field => {
    not field.is_integer() or (reader.read_integer(line, field) is some(number) and number > 0)
  })
}

// Tries adding and dropping a few spaces before each of the columns in `ink`, and returns the masks
// in which that puts every number at the right of its field.
fn before_slip(ink: u64, layout: Layout) -> List<u64> {
  var found = List<u64>()
  for column in 0..line_width {
    if (ink >> column) & 1 == 0 { continue }
    (kept, moved) = (ink & columns_before(column), ink & ~columns_before(column))
    for distance in 1..=max_slip {
      (left, right) = (kept | (moved >> distance), kept | (moved <<% distance))
      fits_left = distance <= column and ink & columns_between(column - distance, column) == 0
      fits_right = moved >> (line_width - distance) == 0
      if fits_left and columns.is_right_aligned(left, layout) { found.push(left) }
      if fits_right and columns.is_right_aligned(right, layout) { found.push(right) }
    }
  }

  found
}
