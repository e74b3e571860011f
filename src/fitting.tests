import random { Rng }
import ./answers
import ./cards { Cards }

fn card_of(line: [u8]) -> Card { Cards(line).first() else panic("the line has a name") }

fn fitted_to(line: Str, wanted: Reading) -> Text? {
  spacing.respace(line, try fit(card_of(line), wanted)).utf8_lossy()
}

fn fitted(line: Str, values: Str) -> Text? { fitted_to(line, answers.parse_reading(values)) }

expect fitted(" LO AD\t3 -2 5\t0.0", "LOAD joint=3 fy=-250") == "LOAD     3              -250.0"
expect fitted("LOAD 3 &", "LOAD joint=3") == "LOAD     3".pad_end(63) + "&"
expect fitted("LOAD 3 12..5", "LOAD joint=3 fx=12 fy=.5") == "LOAD     3       12.        .5"
expect fitted("LOAD 3", "LOAD joint=0 fx=3") == "LOAD               3"
expect fitted("PIN -3", "PIN joint=-3") == "PIN     -3"

test "nothing fits that would add, drop or reorder a character, or overfill a field" {
  (line, values) = each(
    ("LOAD 3 250", "LOAD joint=3 fx=2500"),
    ("LOAD 3 250 7", "LOAD joint=3 fx=250"),
    ("LOAD 3 250 x", "LOAD joint=3 fx=250"),
    ("LOAD 3 & 250", "LOAD joint=3 fx=250"),
    ("LOAD 3 1 2", "LOAD joint=3 fx=2 fy=1"),
    ("LOAD 3 1234567891.5", "LOAD joint=3 fx=1234567891.5"),
    ("PIN 123456", "PIN joint=123456"),
    ("PIN 3.", "PIN joint=3"),
  )

  expect fitted(line, values) is none
}

test "the fewest cuts and closed gaps win, and then the fuller first field" {
  expect fitted("JOINT 1 6. 0 5", "JOINT joint=1 x=6 z=5")
    == "JOINT    1        6.         0         5"
  expect fitted("JOINT 1 6 .0 5", "JOINT joint=1 x=6 y=5") == "JOINT    1       6.0         5"
  expect fitted("JOINT 1 6.005", "JOINT joint=1 x=6 y=5") == "JOINT    1      6.00         5"
  expect fitted("JOINT 1 6 0.0", "JOINT joint=1 x=6") == "JOINT    1         6       0.0"
}

test "a point with no digits is a last resort, and stops a column short" {
  expect fitted("JOINT 1 6 .", "JOINT joint=1 x=6") == "JOINT    1        6."
  expect fitted("JOINT 1 -. 6", "JOINT joint=1 y=6") == "JOINT    1       -.          6"
}

test "a line that's full of zeros is fitted" {
  expect fitted("PLATE" + "0".repeat(30), "PLATE plate=0 a=0 b=0 c=0 d=0")
    == "PLATE".pad_end(30) + "0".repeat(30)
}

// The rest is a slow model, which tries every division of the characters among the fields.
fn divisions(characters: Str, fields: [Field]) -> List<List<Text>> {
  field = fields.first() else return if characters.is_empty() { [[]] } else { [] }
  var found = List<List<Text>>()
  for size in 0..=min(field.width(), characters.size) {
    first: List<Text> = [characters[..size]]
    for rest in divisions(characters[size..], fields[1..]) { found.push(first + rest) }
  }

  found
}

fn needs_blank(piece: Str) -> Bool {
  piece.ends_with(".") and not piece.bytes.any(byte => byte.is_digit())
}

fn typed_in_columns(layout: Layout, pieces: [Text]) -> Text {
  var line = layout.keyword.pad_end(5)
  for index, field in layout.fields() {
    piece = pieces[index] + if needs_blank(pieces[index]) { " " } else { "" }
    line.add(piece.pad_start(field.width()))
  }

  line.trim_end()
}

// How many characters come before each break between pieces.
fn breaks(pieces: [Text]) -> Set<Int> {
  Set.of(List.filled_by(pieces.size + 1, count => pieces[..count].sum(piece => piece.size)))
}

fn rank(pieces: [Text], runs: [Text]) -> (Int, Int, List<Int>) {
  cuts = breaks(pieces).difference(breaks(runs))
  closed_gaps = breaks(runs).difference(breaks(pieces))
  (
    pieces.count(piece => needs_blank(piece)),
    cuts.size + closed_gaps.size,
    pieces.map(piece => -piece.size),
  )
}

fn random_run(edit rng: Rng) -> Text {
  alphabet = "000000115..-E"
  List.filled_by(rng.between(1, 3), _ => alphabet[rng.below(alphabet.size)]).utf8_lossy()
}

test "values fit just if some division is in its columns with them, and the best is taken" (
  seed: u64,
) {
  var rng = random.new(seed)
  layout = each(Layout.load, :beam)
  runs = List.filled_by(rng.between(1, 4), _ => random_run(edit rng))
  line = "{layout.keyword} {runs.join(if rng.chance(0.5) { "\t" } else { "     " })}"

  var best = Map<Reading, Text?>()
  for pieces in divisions(runs.join(""), layout.fields()).sorted_by(pieces => rank(pieces, runs)) {
    typed = typed_in_columns(layout, pieces)
    edit expected = best.get_or_insert(reader.read_line(typed, layout), none)
    if expected is none and card_of(typed).is_in_columns() { expected = typed }
  }

  for reading, expected in best {
    if not reading.values.has(none) { expect (line, fitted_to(line, reading)) == (line, expected) }
  }
}
