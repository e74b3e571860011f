// Words what the program has found.
import ./answers { Problem, Refusal }
import ./faults { Fault }
import ./layouts { Field, Layout, mark_column, name_width }
import ./reader { Reading }
import ./verdicts { Ruling }

pub fn describe_ruling(file_name: Str, ruling: Ruling) -> Text {
  finding = ruling.finding
  card = finding.card
  line = card.line
  var text = ""
  for fault in finding.faults {
    text.add("{file_name}:{line.number}: {describe_fault(fault, line.text)}\n")
  }

  if (card.layout else card.read_as) is some(layout) { text.add(row("fields", ruler(layout))) }
  text.add(row("typed", printable(line.text)))
  reading = card.read_as.map(layout => reader.read_line(line.text, layout))
  text.add(row("read", describe_reading(reading)))
  text + describe_meanings(ruling) + describe_verdict(ruling) + "\n"
}

fn describe_verdict(ruling: Ruling) -> Text {
  reason = match ruling.verdict {
    :repair | :announced => return row("repair", printable(ruling.finding.meant[0].text))
    :no_repair => "no plausible repair moves only blanks"
    :ambiguous => "more than one repair is plausible"
    :broken_continuation => "the continuation has to be put right first"
    :doubtful_joint => "a faulty JOINT line has to be put right first"
    :run_together => "two numbers would still look like one, so give each a decimal point"
    :doubtful_meaning => "you may have meant what's ruled out, and a repair would hide that"
    :pointed_integer => "an integer can't have a decimal point"
    :doubtful_gap => "the gap may lie between two numbers"
    :disputed => "your answer doesn't agree with the model"
  }

  row("left", reason)
}

// A long run of digits can be divided in thousands of ways, which nobody would read.
const max_listed = 5

fn describe_meanings(ruling: Ruling) -> Text {
  finding = ruling.finding
  first_label = if finding.is_answered() { "answer" } else { "meant" }
  var text = ""
  for index, candidate in ruling.meanings().first_items(max_listed) {
    values = describe_reading(candidate.reading())
    text.add(row(if index == 0 { first_label } else { "or" }, values))
  }

  text.add(count_unlisted("or", ruling.meanings().size))
  for reason in finding.ruled_out.first_items(max_listed) {
    text.add(row("ruled out", describe_fault(reason, finding.card.line.text)))
  }

  text + count_unlisted("ruled out", finding.ruled_out.size)
}

fn count_unlisted(label: Str, total: Int) -> Text {
  if total > max_listed { row(label, "{(total - max_listed).with_commas()} more") } else { "" }
}

// Deleting the star before one of the meanings turns it into an answer.
pub fn describe_question(ruling: Ruling) -> Text {
  finding = ruling.finding
  line = finding.card.line
  var text = "* line {line.number}: {printable(line.text)}\n"
  for candidate in ruling.meanings().first_items(max_listed) {
    reading = candidate.reading()
    fits = not finding.was_sound or reading == reader.read_line(line.text, candidate.layout)
    if fits { text.add("*{line.number}: {describe_reading(reading)}\n") }
  }

  text + "\n"
}

// `repaired` says what became of the lines that have a repair, as in "repairable".
pub fn summary(file_name: Str, rulings: [Ruling], repaired: Str) -> Text {
  if rulings.is_empty() { return "{file_name}: no faults\n" }
  faulty = rulings.size.with_noun("faulty line", "faulty lines")
  repairs = rulings.count(ruling => ruling.is_mended())
  left = rulings.size - repairs
  "{file_name}: {faulty}, {repairs.with_commas()} {repaired}, {left.with_commas()} left for you\n"
}

fn row(label: Str, contents: Str) -> Text { "  {label.pad_end(10)}{contents}\n" }

// Draws each field over its columns, as in [---fx---].
fn ruler(layout: Layout) -> Text {
  var text = ""
  for field in layout.fields() {
    room = field.width() - 2
    name = field.name.first_bytes(if field.name.size <= room { room } else { 1 })
    centered = name.pad_start((room + name.size) / 2, '-').pad_end(room, '-')
    text = "{text.pad_end(field.start)}[{centered}]"
  }

  if layout.continuation is none { text } else { "{text.pad_end(mark_column)}&" }
}

// Shows each byte in one column, and keeps control characters away from the terminal.
fn printable(bytes: [u8]) -> Text {
  var text = ""
  for byte in bytes {
    text.push_char(match byte {
      ' '..='~' => Char(byte)
      '\t' => '→'
      else => '?'
    })
  }

  text
}

fn describe_fault(fault: Fault, line: [u8]) -> Text {
  zeros = "and blanks are read as zeros"
  match fault {
    :tab(column) => "column {column + 1} has a tab, which is one column wide and isn't a blank"
    :unknown_name => "the line doesn't begin with the name of a line type"
    :misplaced_name => "columns 1-{name_width} don't hold the name as it should be"
    :straddle(left, right) =>
      "{word_at(line, right.start)} straddles {place(left)} and {place(right)}"
    :unreadable(field) => "{contents(line, field)} can't be read as {place(field)}"
    :gap(field) => "{contents(line, field)} has a gap in {place(field)}, {zeros}"
    :short(field) => "{contents(line, field)} stops short in {place(field)}, {zeros}"
    :stray(column) => "{word_at(line, column)} uses column {column + 1}, which isn't read"
    :misplaced_mark(column) => "the & is in column {column + 1}, and not in {mark_column + 1}"
    :dangling_mark => "the line ends with &, but no continuation of it follows"
    :swallowed => "the line is read as a continuation, but doesn't begin with &"
    :unannounced =>
      "the line before doesn't announce this continuation with & in column {mark_column + 1}"
    :orphan => "this continuation doesn't follow a line that can be continued"
    :not_positive(field) => "{place(field)} needs a number from 1 up"
    :unknown_joint(number) => "joint {number} isn't in the model"
    :repeated_joint(number) => "joint {number} is connected to itself"
    :redefined_joint(number, other_line) => "joint {number} is also defined on line {other_line}"
    :needless_joint(number) => "the model needs another joint from this line, not joint {number}"
  }
}

pub fn describe_refusal(file_name: Str, refusal: Refusal) -> Text {
  "{file_name}:{refusal.line_number}: {describe_problem(refusal.problem)}"
}

fn describe_problem(problem: Problem) -> Text {
  match problem {
    :stray_return => "the line has a carriage return that doesn't end it"
    :no_line_number => "an answer begins with a line's number and a colon"
    :no_type => "the colon isn't followed by the name of a line type"
    :not_a_field(word, layout) => "{printable(word)} isn't NAME=VALUE for a field of {layout.title}"
    :out_of_order(field) => "{field.name} is repeated or out of order"
    :not_a_number(field) => "the value of {field.name} isn't a number that a field can hold"
    :missing_integer(field) => "{field.name} is missing, and only a real may be left out"
    :repeated(number) => "line {number} already has an answer"
    :no_data(number) => "line {number} isn't a line of data"
    :wrong_type(number, some(layout)) => "line {number} is a {layout.title} line"
    :wrong_type(number, none) => "line {number} isn't of any line type"
    :changes_sound_line(number) =>
      "line {number} has nothing wrong in it, so only the values in its fields fit"
    :out_of_reach(number) => "moving only blanks can't give line {number} these values"
  }
}

fn place(field: Field) -> Text { "{field.name} (columns {field.column_range()})" }

fn contents(line: [u8], field: Field) -> Text {
  printable(reader.pad(line)[field.start..field.end].trim_chars(" "))
}

// Returns the unbroken run of characters that covers `column`.
fn word_at(line: [u8], column: Int) -> Text {
  start = line[..column].find_last(' ').map(blank => blank + 1) else 0
  printable(line[start..column + line[column..].find_or_end(' ')])
}

// `reading` is none for a line that the old program skips.
pub fn describe_reading(reading: Reading?) -> Text {
  found = reading else return "nothing, as the line is skipped"
  var text = "{found.layout.title}"
  for index, field in found.layout.fields() {
    value = found.values[index].map(value => "{value}") else "error"
    text.add(" {field.name}={value}")
  }

  text
}
