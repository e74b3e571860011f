// Works out what each line was meant to be, which isn't always what the old program takes it for.
import ./classes { columns_between }
import ./columns { Flaws }
import ./layouts { Layout, line_width, mark, mark_column }
import ./lines { Line, Lines, blanks }
import ./reader { Reader, Reading }

// A line, seen as a name, a body that holds its numbers, and perhaps a continuation mark.
pub data Card {
  line: Line,
  layout: Layout?,   // What it was meant to be, going by its name.
  read_as: Layout?,  // What the old program takes it for.
  body_start: Size,
  body_end: Size,
  continued_on: Int?,  // The next line's number, if this ends with a mark and that begins with one.
} where body_start <= body_end <= line.text.size

// The card as it would be if its line had other blanks, which put its body at these offsets.
pub fn Card.retyped(self, text: [u8], body_start: Size, body_end: Size) -> Card {
  Card { ..self, line: Line { ..@line, text, rest_of_file: text }, body_start, body_end }
}

pub fn Card.body(self) -> [u8] { @line.text[@body_start..@body_end] }

// The mark, if there is one, is in the column `body_end`.
pub fn Card.has_mark(self) -> Bool { @body_end < @line.text.size }

// The columns that hold the name and the body.
pub fn Card.ink(self) -> u64 { classes.classify(@line.rest_of_file, @body_end).ink() }

// The column that a repair gives the mark, if there is one.
pub fn Card.mark_mask(self) -> u64 {
  if @has_mark() { u64(1) << mark_column } else { 0 }
}

pub fn Card.is_name_misplaced(self) -> Bool {
  @layout is some(layout) and @body_start != layout.keyword.size
}

// A mark that no move would make right, since no continuation of this line follows.
pub fn Card.has_dangling_mark(self) -> Bool {
  @has_mark()
    and not (@continued_on is not none
      and @layout is some(layout)
      and layout.continuation is not none)
}

// Finds the first thing that's typed past the old program's last column.
pub fn Card.overrun(self) -> Int? {
  if @line.text.size <= line_width { return none }
  column = @line.text.skip(line_width, " ")
  if column < @line.text.size { column } else { none }
}

pub fn Card.flaws(self, layout: Layout) -> Flaws {
  line = classes.classify(@line.rest_of_file, @body_end)
  columns.find_flaws(line.keeping(columns_between(@body_start, @body_end)), layout)
}

// The quick test that most lines pass: everything is in its columns, and is read as what it is.
pub fn Card.is_aligned(self) -> Bool {
  layout = @layout else return false
  @read_as == layout
    and not @is_name_misplaced()
    and (not @has_mark() or (@body_end == mark_column and not @has_dangling_mark()))
    and @overrun() is none
    and @flaws(layout).is_empty()
}

// Whether each field, taken alone, is blank or holds a number that's read as it's written, and only
// the name and the mark lie outside them. Such a line may be right even though its numbers touch.
pub fn Card.is_in_columns(self) -> Bool {
  layout = @layout else return false
  flaws = Flaws { ..@flaws(layout), straddling: 0 }
  flaws.is_empty()
    and not @is_name_misplaced()
    and not @line.text.has('\t')
    and not (@has_mark() and layout.fields().any(field => field.start <= @body_end < field.end))
    and not (@overrun() is some(column) and column < @body_end)
}

// The values in the line's fields, if it's in its columns.
pub fn Card.typed_values(self) -> Reading? {
  if @is_in_columns() { reader.read_line(@line.text, try @layout) } else { none }
}

// An iterator over a file's cards.
pub type Cards {
  pub readonly lines: Lines,
  old_program: Reader = Reader(),
  previous: Layout? = none,
}

pub fn Cards.new(file: [u8]) -> Cards { Cards { lines: Lines(file) } }

pub Cards is Iterator {
  fn next(edit self) -> Card? {
    claim @lines.file == old @lines.file
    claim if result is some(card) {
      card.line.is_in(@lines.file)
        and old @lines.line_number < card.line.number == @lines.line_number
    }

    line = try @lines.next()
    read_as = @old_program.advance(line.text)
    (layout, body_start) = if read_as is some(named) and not named.is_continuation() {
      (read_as, named.keyword.size)
    } else {
      find_name(line.text, @previous)
    }

    @previous = layout
    mark_at = find_mark(line.text, body_start)
    Card {
      line,
      layout,
      read_as,
      body_start,
      body_end: mark_at else line.text.size,
      continued_on: if mark_at is none { none } else { @next_continuation() },
    }
  }
}

fn Cards.next_continuation(self) -> Int? {
  next = try @lines.peek()
  if begins_with_mark(next.text) { next.number } else { none }
}

pub fn begins_with_mark(text: [u8]) -> Bool { text.get(text.skip(0, blanks)) == mark }

// Returns the layout that a line names, in whatever columns, and where the name ends.
fn find_name(text: [u8], previous: Layout?) -> (Layout?, Int) {
  if begins_with_mark(text) { return (previous?.continuation, text.skip(0, blanks) + 1) }
  for layout in Layout.all {
    if end_of_keyword(text, layout.keyword) is some(end) { return (layout, end) }
  }

  (none, 0)
}

// Blanks may have slipped in before any of the keyword's letters.
fn end_of_keyword(text: [u8], keyword: [u8]) -> Int? {
  var column = 0
  for letter in keyword {
    column = text.skip(column, blanks)
    if text.get(column) != letter { return none }
    column += 1
  }

  if text.get(column) is some(next) and next.is_letter() { none } else { column }
}

fn find_mark(text: [u8], body_start: Int) -> Int? {
  last = text.trim_end_chars(blanks).size - 1
  if last >= body_start and text[last] == mark { last } else { none }
}

test "a name is recognized wherever it has slipped to" {
  found = Cards(" LOAD 1 &\n\t& 2\nJO INT\nLOADS\n&\nPIN12345").list()
  expect found.map(card => card.layout) == [:load, :load_moments, :joint, none, none, :pin]
  expect found.map(card => card.body_start) == [5, 2, 6, 0, 1, 3]
  expect found.map(card => card.continued_on) == [2, none, none, none, none, none]
  expect found.all(card => card.read_as is none and not card.is_aligned())
}

test "a marked line is aligned only if its continuation follows" {
  marked = "LOAD     1".pad_end(63) + "&"
  expect Cards("{marked}\n* A comment\n&").all(card => card.is_aligned())
  expect not Cards(marked + each("", "\nPIN      1")).any(card => card.is_aligned())
}

test "numbers that touch, or a mark that's outside the fields, leave a line in its columns" {
  line = each("LOAD", "LOAD     10.5", "LOAD     1       2E512.5", "&            5.")
  ending = each("", "&".pad_start(each(41, 64, 70) - line.size))
  expect Cards("LOAD\n{line}{ending}").all(card => card.is_in_columns())
}

test "a misplaced name or mark, a flawed number or a tab takes a line out of its columns" {
  line = each(
    " LOAD    10.5",
    "LOAD1    10.5",
    "LOAD     15",
    "LOAD     10 .5",
    "LOAD     10.5E3",
    "LOAD     10.5.",
    "LOAD     10.5 &",
    "LOAD     10.5".pad_end(each(40, 64)) + "7",
    "LOAD     10.5".pad_end(63) + "&\t",
  )

  expect not Cards(line).any(card => card.is_in_columns())
}
