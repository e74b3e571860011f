// Finds how to put a line in its columns with the values that the student says it has. Unlike the
// search in candidates.stet, it moves any blanks, however unlikely that is.
import ./cards { Card }
import ./classes { columns_before, columns_between }
import ./layouts { Field, Layout }
import ./lines { blanks }
import ./numbers { Value }
import ./reader { Reading }
import ./spacing

// Returns the columns for the line's characters, or none if moving blanks can't give these values.
pub fn fit(card: Card, wanted: Reading) -> u64? {
  require card.layout == wanted.layout

  claim if result is some(columns) {
    reader.read_line(spacing.respace(card.line.text, columns), wanted.layout) == wanted
  }

  body = try Body(card.body()).place(wanted)
  columns = columns_before(wanted.layout.keyword.size) | body | card.mark_mask()
  if reader.read_line(spacing.respace(card.line.text, columns), wanted.layout) != wanted {
    panic("a line that's fitted to an answer is read as that answer")
  }

  columns
}

// Returns the columns that put each of a sound line's numbers at the right of its own field.
pub fn align_right(card: Card, layout: Layout) -> u64 {
  line = reader.pad(card.line.text)
  var columns = columns_before(layout.keyword.size) | card.mark_mask()
  for field in layout.fields() {
    columns |= at_right(field, line[field.start..field.end].trim())
  }

  columns
}

fn at_right(field: Field, number: [u8]) -> u64 {
  end = if is_bare_point(number) { field.end - 1 } else { field.end }
  columns_between(end - number.size, end)
}

// A line's numbers without their blanks, and for each character, whether blanks came before it.
type Body { characters: List<u8>, follows_gap: List<Bool> }

fn Body.new(text: [u8]) -> Body {
  var body = Body { characters: [], follows_gap: [] }
  for offset, byte in text {
    if blanks.has(byte) { continue }
    body.characters.push(byte)
    body.follows_gap.push(offset == 0 or blanks.has(text[offset - 1]))
  }

  body
}

// A way to put the first `placed` characters in the first few fields, which get `sizes` of them.
data Placement {
  placed: Int = 0,
  sizes: List<Int> = [],
  columns: u64 = 0,
  changes: Int = 0,      // The runs that are cut, and the gaps that are closed.
  bare_points: Int = 0,  // These can't go at the right of their fields, so they're a last resort.
}

fn Placement.cost(self) -> (Int, Int) { (@bare_points, @changes) }

fn Placement.is_better_than(self, other: Placement) -> Bool {
  @cost() < other.cost() or (@cost() == other.cost() and @sizes > other.sizes)
}

// A run of zeros can be divided in millions of ways. So after each field, this keeps only the best
// placement of each number of characters.
fn Body.place(self, wanted: Reading) -> u64? {
  var best: List<Placement> = [Placement {}]
  for index, field in wanted.layout.fields() {
    for start in take replace(edit best, []) {
      for size in 0..=min(field.width(), @characters.size - start.placed) {
        if value_in(field, @characters[start.placed..start.placed + size]) == wanted.values[index] {
          keep_best(edit best, @extended(start, field, size))
        }
      }
    }
  }

  best.first_where(placement => placement.placed == @characters.size)?.columns
}

fn keep_best(edit best: List<Placement>, take placement: Placement) {
  match best.find_where(rival => rival.placed == placement.placed) {
    some(index) => if placement.is_better_than(best[index]) { best[index] = placement }
    none => best.push(placement)
  }
}

// Puts the next `size` characters in `field`.
fn Body.extended(self, start: Placement, field: Field, size: Int) -> Placement {
  var next = Placement { ..start, placed: start.placed + size }
  next.sizes.push(size)
  if size == 0 { return next }

  if not @follows_gap[start.placed] { next.changes += 1 }
  next.changes += @follows_gap[start.placed + 1..next.placed].count(is_gap => is_gap)

  number = @characters[start.placed..next.placed]
  if is_bare_point(number) { next.bare_points += 1 }
  next.columns |= at_right(field, number)
  next
}

// The value of a field that's in its columns and holds just `text`.
fn value_in(field: Field, text: [u8]) -> Value? {
  if field.is_integer() { return Value(try numbers.read_integer(text)) }
  if is_bare_point(text) { Value(0) } else { numbers.read_real(text) }
}

// The old program reads this only if a blank follows, which it takes for a zero.
fn is_bare_point(text: [u8]) -> Bool { text is ['.'] | ['+' | '-', '.'] }
