// A plain fixed-column reader, which does what the old program does. Every value that's shown comes
// from here.
import ./layouts { Field, Layout, line_width, mark, mark_column, name_width }
import ./numbers { Value }

// A field has no value if the old program would stop there with an error.
pub data Reading { layout: Layout, values: List<Value?> }

// Follows which layout the old program uses for each line of a file.
pub type Reader { promised: Layout? = none }

pub fn Reader.new() -> Reader { Reader {} }

// Returns the layout for the next line, or none if the old program would skip it. After a mark, it
// reads a continuation without looking at the name.
pub fn Reader.layout_for(self, line: [u8]) -> Layout? { @promised else named_layout(line) }

// Returns the same as `layout_for`, and moves past the line.
pub fn Reader.advance(edit self, line: [u8]) -> Layout? {
  layout = try @layout_for(line)
  @promised = if line.get(mark_column) == mark { layout.continuation } else { none }
  layout
}

fn named_layout(line: [u8]) -> Layout? {
  layouts.by_keyword(line.first_items(name_width).trim_end_chars(" "))
}

pub fn read_line(line: [u8], layout: Layout) -> Reading {
  Reading { layout, values: layout.fields().map(field => read_field(line, field)) }
}

pub fn read_field(line: [u8], field: Field) -> Value? {
  if field.is_integer() { return Value(try read_integer(line, field)) }
  numbers.read_real(pad(line)[field.start..field.end])
}

pub fn read_integer(line: [u8], field: Field) -> Int? {
  if field.end <= line.size { return numbers.read_integer(line[field.start..field.end]) }
  numbers.read_integer(pad(line)[field.start..field.end])
}

// Returns the columns that the old program sees. A short line is filled up with blanks.
pub fn pad(line: [u8]) -> [u8; line_width] {
  var card = [u8(' '); line_width]
  seen = line.first_items(line_width)
  card[..seen.size].copy_from(seen)
  card
}

test "a mark in the last column makes the next line a continuation, whatever its name" {
  marked = "LOAD".pad_end(63) + "&"
  var reader = Reader()
  expect reader.advance(marked) == :load
  expect reader.advance(marked) == :load_moments
  expect reader.advance("&") is none
  expect reader.advance("LOAD     1 &") == :load
  expect reader.advance("&") is none
  expect reader.advance("PIN".pad_end(63) + "&") == :pin
  expect reader.advance(" PIN") is none
}
