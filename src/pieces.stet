// The pieces into which the search in candidates.stet divides a line: which fields each could
// belong to, and where one may be cut from the next.
import ./layouts { Field }
import ./numbers

// The search lets a number lie this many columns from its field, and allows this many spaces inside
// a number or between those of a list. slips.stet undoes longer slips.
pub const max_drift = 3

// Some of a line's characters, taken as one number. They lie in the columns from `start` to `end`,
// and `text` leaves out any blanks among them.
pub data Piece { text: [u8], start: Int, end: Int }

// A field is in reach if it's within `max_drift`, or no farther than one that the piece lies in.
pub fn Piece.can_reach(self, field: Field, fields: [Field]) -> Bool {
  slip = @slip_to(field)
  slip <= max_drift or fields.any(other => @lies_in(other) and slip <= @slip_to(other))
}

// More than a third of the piece is in the field.
fn Piece.lies_in(self, field: Field) -> Bool {
  3 * (min(@end, field.end) - max(@start, field.start)) > @end - @start
}

// How many columns the piece has to move for the field to read it as it's written. A gap in it may
// close to either side.
fn Piece.slip_to(self, field: Field) -> Int {
  last_start = field.end - @text.size
  first_start = if ignores_trailing_zeros(@text) { field.start } else { last_start }
  max(max(first_start - (@end - @text.size), @start - last_start), 0)
}

fn ignores_trailing_zeros(text: [u8]) -> Bool {
  (_, some(fraction)) = text.cut('.') else return false
  fraction.all(byte => byte.is_digit())
}

// Whether the piece is a value of the field's kind, and fits in its columns.
pub fn Piece.suits(self, field: Field) -> Bool {
  if @text.size > field.width() { return false }
  if field.is_integer() {
    numbers.read_integer(@text) is some(number) and number > 0
  } else {
    numbers.read_real(@text) is not none
  }
}

pub fn Piece.has_gap(self) -> Bool { @end - @start > @text.size }

pub fn Piece.fills(self, field: Field) -> Bool {
  @start == field.start and @end == field.end and not @has_gap()
}

// Closing a gap and then cutting anywhere could make almost any number. So a piece with a gap may
// touch another only where the second has a visible reason to begin. `field` is the second's.
pub fn gaps_allow_cut(first: Piece, second: Piece, field: Field) -> Bool {
  if numbers.is_sign(second.text[0]) or second.text.size == field.width() { return true }
  not first.has_gap()
    and (not second.has_gap()
      or (second.start == field.start and ignores_trailing_zeros(second.text)))
}

// Whether two pieces that touch could be separate numbers, in neighboring fields. `whole` is the
// unbroken run in which they meet.
pub fn can_split(whole: Piece, second: Piece, first_field: Field, fields: [Field]) -> Bool {
  if numbers.is_sign(second.text[0]) { return true }
  if second.text is ['0', '0'..='9', ..] { return false }
  if whole.text.count(byte => byte == '.') > 1 { return true }

  // They look like one number. Inside a single field, it may follow a joint that was left out.
  if first_field.is_integer() {
    return not fields.any(field => field.start <= whole.start and whole.end <= field.end)
  }

  // Two reals may have lost the few blanks between them. But a number that's too wide for its
  // field mustn't be "repaired" by leaving a digit in the next.
  second.start == first_field.end
    and second.text.size >= first_field.width() - max_drift
    and whole.text.size <= first_field.width()
}

fn reachable(text: Str, first_column: Int) -> List<Text> {
  piece = Piece { text, start: first_column - 1, end: first_column - 1 + text.size }
  fields = layouts.Layout.load.fields()
  fields
    .filter(field => piece.suits(field) and piece.can_reach(field, fields))
    .map(field => field.name)
}

expect reachable("500.0", 17) == ["fx"]
expect reachable("500.0", 18) == ["fx", "fy"]
expect reachable("500.0", 21) == ["fy"]
expect reachable("500", 17) == ["fx"]
expect reachable("500", 23) == ["fx", "fy"]
expect reachable("500", 24) == ["fy"]
expect reachable("500", 42) == []
