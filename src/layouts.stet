// The line types of the old program, and the columns in which it looks for each value.
//
// In the code, columns count from 0. They count from 1 in everything that a user sees.

// The old program reads this many columns, so a u64 has one bit for each.
pub const line_width = 64
pub const name_width = 5

// A line that has this mark in its last column is continued. The next line begins with it too.
pub const mark: u8 = '&'
pub const mark_column = line_width - 1

pub type Column = Int where 0 <= it < line_width

pub table Kind | description: Str {
  new_joint    | "the number of a new joint"
  joint        | "the number of a joint in the model"
  label        | "a whole number, from 1 up"
  real         | "a real number"
}

// A value's place on a line. The column `end` is the first that isn't part of it.
pub data Field { name: Text, kind: Kind, start: Column, end: Column } where start < end

pub fn Field.width(self) -> Int { @end - @start }
pub fn Field.is_integer(self) -> Bool { @kind is not :real }
pub fn Field.column_range(self) -> Text { "{@start + 1}-{@end}" }

pub table Layout | keyword: Str | title: Str          | continuation: Layout? {
  joint          | "JOINT"      | "JOINT"             | none
  pin            | "PIN"        | "PIN"               | none
  beam           | "BEAM"       | "BEAM"              | :beam_section
  beam_section   | "&"          | "BEAM continuation" | none
  plate          | "PLATE"      | "PLATE"             | none
  load           | "LOAD"       | "LOAD"              | :load_moments
  load_moments   | "&"          | "LOAD continuation" | none
}

// Takes the first and last columns as a user counts them.
fn Field.new(name: Str, kind: Kind, first: Int, last: Int) -> Field {
  Field { name, kind, start: first - 1, end: last }
}

fn define_fields(layout: Layout) -> List<Field> {
  match layout {
    :joint => [
      Field("joint", :new_joint, 6, 10),
      Field("x", :real, 11, 20),
      Field("y", :real, 21, 30),
      Field("z", :real, 31, 40),
    ]
    :pin => [Field("joint", :joint, 6, 10)]
    :beam => [
      Field("beam", :label, 6, 10),
      Field("from", :joint, 11, 15),
      Field("to", :joint, 16, 20),
      Field("area", :real, 21, 30),
      Field("modulus", :real, 31, 40),
    ]
    :beam_section => [
      Field("iy", :real, 11, 20),
      Field("iz", :real, 21, 30),
      Field("torsion", :real, 31, 40),
    ]
    :plate => [
      Field("plate", :label, 6, 10),
      Field("a", :joint, 11, 15),
      Field("b", :joint, 16, 20),
      Field("c", :joint, 21, 25),
      Field("d", :joint, 26, 30),
      Field("depth", :real, 31, 40),
      Field("modulus", :real, 41, 50),
      Field("poisson", :real, 51, 60),
    ]
    :load => [
      Field("joint", :joint, 6, 10),
      Field("fx", :real, 11, 20),
      Field("fy", :real, 21, 30),
      Field("fz", :real, 31, 40),
    ]
    :load_moments => [
      Field("mx", :real, 11, 20),
      Field("my", :real, 21, 30),
      Field("mz", :real, 31, 40),
    ]
  }
}

const fields_by_layout: List<List<Field>> = Layout.all.map(define_fields)

pub fn Layout.fields(self) -> [Field] { fields_by_layout[Int(self)] }

// Finds the line type with this name. A continuation has none of its own.
pub fn by_keyword(keyword: [u8]) -> Layout? {
  for layout in Layout.all {
    if layout.keyword.bytes == keyword and not layout.is_continuation() { return layout }
  }

  none
}

pub fn Layout.is_continuation(self) -> Bool { @keyword[0] == mark }

// Lists the columns of every line type, for a user.
pub fn describe_all() -> Text { Layout.all.map(describe).join("\n") }

fn describe(layout: Layout) -> Text {
  var text =
    "{layout.title}\n" + table_row("1-{name_width}", layout.keyword, "starting in column 1")
  for field in layout.fields() {
    text.add(table_row(field.column_range(), field.name, field.kind.description))
  }

  if layout.continuation is not none {
    text.add(table_row("{mark_column + 1}", "{Char(mark)}", "if a continuation follows"))
  }

  text
}

fn table_row(columns: Str, name: Str, description: Str) -> Text {
  "  {columns.pad_end(7)}{name.pad_end(9)}{description}\n"
}

test "fields lie side by side, between the name and the mark" {
  fields = each(Layout.all).fields()
  expect fields.all(field => name_width <= field.start and field.end <= mark_column)
  for index in 1..fields.size { expect fields[index].start == fields[index - 1].end }
}
