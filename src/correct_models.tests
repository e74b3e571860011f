// Types random, correct models in every style that the old program reads, and checks what the whole
// checker makes of them.
import random { Rng }
import ./cards { Cards }
import ./checker
import ./damaged_models { Forms, right_aligned_model, slip }
import ./helpers/outcomes { line_index, readings, saved }
import ./layouts { Field, Layout }
import ./reader

// A model has only some of these, so a wrong division may name a joint that it has or one it lacks.
const joint_numbers = [1, 2, 10, 11, 12, 21, 100, 101, 105, 110, 125, 1000, 1005, 10000]

const decimals: List<Text> = [
  "0.0", "0.0054", "00.5", "05.", ".5", "1.", "5.0", "12.5", "10.0", "-250.0", "+1.5", "210000.",
  "12345.678", "1234.56789",
]

// Blanks after these would scale them, so they have to end in their field's last column.
const other_reals: List<Text> = ["0", "5", "-1500", "2.1E5", "1.5-3", "123456789", "1000000000"]

fn random_real(edit rng: Rng, field: Field) -> Text {
  width = field.width()
  decimal = decimals[rng.below(decimals.size)]
  match rng.below(5) {
    0 => " ".repeat(width)
    1 => other_reals[rng.below(other_reals.size)].pad_start(width)
    2 => decimal.pad_start(rng.between(decimal.size, width)).pad_end(width)
    else => decimal.pad_end(width)
  }
}

// A real that touches the number before it is often one of `short`, at the left of its field.
pub fn random_line(edit rng: Rng, layout: Layout, integers: [Int], short: [Text] = []) -> Text {
  var line = layout.keyword.pad_end(layout.fields()[0].start)
  for index, field in layout.fields() {
    line.add(
      if field.is_integer() {
        "{integers[index]}".pad_start(field.width())
      } else if not short.is_empty() and rng.chance(0.6) and not line.ends_with(" ") {
        short[rng.below(short.size)].pad_end(field.width())
      } else {
        random_real(edit rng, field)
      }
    )
  }

  line.trim_end()
}

// Its lines come in any order, and some of its joints may be unused.
pub fn correct_model(edit rng: Rng) -> Text {
  joints = rng.sample(joint_numbers, rng.between(5, 9))
  var entries = List<Text>()
  for number in joints { entries.push(random_line(edit rng, :joint, [number])) }
  for layout in rng.sample([Layout.pin, :beam, :beam, :plate, :load, :load], rng.between(0, 6)) {
    var entry = random_line(edit rng, layout, rng.sample(joints, 5))
    if layout.continuation is some(continuation) and rng.chance(0.5) {
      entry = "{entry.pad_end(63)}&\n{random_line(edit rng, continuation, [])}"
    }

    entries.push(entry)
  }

  rng.shuffle(edit entries)
  entries.join("\n")
}

test "the repaired copy of a correct model is read exactly as the model is" (seed: u64) {
  var rng = random.new(seed)
  model = correct_model(edit rng)
  (original, result) = (readings(model), readings(saved(model)))
  for index, typed in model.lines() { expect (typed, result[index]) == (typed, original[index]) }
}

test "if a correct line is given any meanings, just one is what's read from it" (seed: u64) {
  var rng = random.new(seed)
  model = correct_model(edit rng)
  original = readings(model)
  for ruling in checker.check(model) {
    (meant, reading) = (ruling.finding.meant, try original[line_index(ruling)])
    expect meant.is_empty()
      or meant.count(candidate => reader.read_line(candidate.text, reading.layout) == reading) == 1
  }
}

// Adds something that no move of blanks can mend, anywhere after the joint's number.
fn add_typo(edit rng: Rng, edit line: List<u8>) {
  at = rng.between(10, if rng.chance(0.8) { line.size } else { 70 })
  line.grow_to(at + 1, ' ')
  line[at] = "O,l#"[rng.below(4)]
}

test "JOINT lines with typos, slipped or not, change nothing that's read from the others" (
  seed: u64,
) {
  var rng = random.new(seed)
  for _ in 0..5 {
    model = correct_model(edit rng)
    var lines = model.lines().map(line => copy line.bytes)
    for edit line in lines {
      if not line.starts_with("JOINT") or rng.chance(0.6) { continue }
      add_typo(edit rng, edit line)
      if rng.chance(0.5) { slip(edit rng, edit line, 8) }
    }

    damaged = lines.join("\n")
    expect readings(saved(damaged)) == readings(damaged)
  }
}

test "a real that's typed across two real fields of a correct model is reported" (seed: u64) {
  var rng = random.new(seed)
  model = correct_model(edit rng)
  for index, reading in readings(model) {
    reals = (try reading).layout.fields().filter(field => not field.is_integer())
    if reals.is_empty() { continue }

    second = rng.between(1, reals.size - 1)
    (left, right) = (reals[second - 1], reals[second])
    real = if rng.chance(0.2) { "1234567891.5" } else { decimals[rng.below(decimals.size)][..] }
    overhang = rng.between(max(1, real.size - left.width()), min(real.size - 1, right.width()))
    across = real.pad_start(left.width() + overhang).pad_end(right.end - left.start)

    var lines = model.lines().map(line => line.pad_end(right.end))
    lines[index] = "{lines[index][..left.start]}{across}{lines[index][right.end..]}"
    damaged = lines.join("\n")
    expect (lines[index], checker.check(damaged).map(line_index).has(index)) == (lines[index], true)
  }
}

test "a line with any of its points doubled is reported and left, unless it's in its columns" (
  seed: u64,
  forms: Forms,
) {
  var rng = random.new(seed)
  for model in [
    right_aligned_model(edit rng, forms).join("\n"),
    correct_model(edit rng).into_bytes(),
  ] {
    var lines = model.lines().map(line => copy line)
    for edit line in lines {
      points = List.filled_by(line.size, at => at).filter(at => line[at] == '.')
      line.insert(rng.choice(points) else continue, '.')
      if rng.chance(0.5) { slip(edit rng, edit line, 5) }
    }

    damaged = lines.join("\n")
    rulings = checker.check(damaged)
    for card in Cards(damaged) {
      if not card.line.text.contains("..") or card.is_in_columns() { continue }
      typed = card.line.text.utf8_lossy()
      ruling = rulings.first_where(ruling => ruling.finding.card.line.number == card.line.number)
      expect (typed, ruling?.verdict) == (typed, :no_repair)
    }
  }
}
