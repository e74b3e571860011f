// Gives the lines of random, correct models a mistake that isn't in their blanks.
import random { Rng }
import ../cards { Cards }
import ../checker
import ../helpers/outcomes { line_index, readings, saved }
import ../helpers/random_damage { slip }
import ../helpers/random_lines { Forms, decimals, random_digits }
import ../helpers/random_models { any_style_model, right_aligned_model }
import ../layouts { Layout }
import ../reader { Reading }
import ../verdicts

// Adds something that no move of blanks can mend, anywhere after the joint's number.
fn add_typo(edit rng: Rng, edit line: List<u8>) {
  at = rng.between(10, if rng.chance(0.8) { line.size } else { 70 })
  line.grow_to(at + 1, ' ')
  line[at] = "O,l#"[rng.below(4)]
}

test "JOINT lines with typos, slipped or not, change nothing that's read from the others" (
  seed: u64,
) {
  var rng = random.new(seed)
  for _ in 0..5 {
    model = any_style_model(edit rng)
    var lines = model.lines().map(line => copy line.bytes)
    for edit line in lines {
      if not line.starts_with("JOINT") or rng.chance(0.6) { continue }
      add_typo(edit rng, edit line)
      if rng.chance(0.5) { slip(edit rng, edit line, 8) }
    }

    damaged = lines.join("\n")
    expect readings(saved(damaged)) == readings(damaged)
  }
}

test "a real that's typed across two real fields of a correct model is reported" (seed: u64) {
  var rng = random.new(seed)
  model = any_style_model(edit rng)
  for index, reading in readings(model) {
    reals = (try reading).layout.fields().filter(field => not field.is_integer())
    if reals.is_empty() { continue }

    second = rng.between(1, reals.size - 1)
    (left, right) = (reals[second - 1], reals[second])
    real = if rng.chance(0.2) { "1234567891.5" } else { decimals[rng.below(decimals.size)][..] }
    overhang = rng.between(max(1, real.size - left.width()), min(real.size - 1, right.width()))
    across = real.pad_start(left.width() + overhang).pad_end(right.end - left.start)

    var lines = model.lines().map(line => line.pad_end(right.end))
    lines[index] = "{lines[index][..left.start]}{across}{lines[index][right.end..]}"
    damaged = lines.join("\n")
    expect (lines[index], checker.check(damaged).map(line_index).has(index)) == (lines[index], true)
  }
}

test "a line with any of its points doubled is reported and left, unless it's in its columns" (
  seed: u64,
  forms: Forms,
) {
  var rng = random.new(seed)
  for model in [
    right_aligned_model(edit rng, forms).join("\n"),
    any_style_model(edit rng).into_bytes(),
  ] {
    var lines = model.lines().map(line => copy line)
    for edit line in lines {
      points = List.filled_by(line.size, at => at).filter(at => line[at] == '.')
      line.insert(rng.choice(points) else continue, '.')
      if rng.chance(0.5) { slip(edit rng, edit line, 5) }
    }

    damaged = lines.join("\n")
    rulings = checker.check(damaged)
    for card in Cards(damaged) {
      if not card.line.text.contains("..") or card.is_in_columns() { continue }
      typed = card.line.text.utf8_lossy()
      ruling = rulings.first_where(ruling => ruling.finding.card.line.number == card.line.number)
      expect (typed, ruling?.verdict) == (typed, :no_repair)
    }
  }
}

// What's read from line `index` if it's retyped as `typed` and repaired, or none if it isn't.
fn repair_of(model: [List<u8>], index: Int, typed: Str) -> Reading? {
  var lines = copy model
  lines[index] = copy typed.bytes
  damaged = lines.join("\n")
  rulings = checker.check(damaged)
  ruling = try rulings.first_where(ruling => line_index(ruling) == index)
  if ruling.is_mended() { readings(verdicts.repaired_copy(damaged, rulings))[index] } else { none }
}

fn count_integers(layout: Layout) -> Int { layout.fields().count(field => field.is_integer()) }

test "integers that stand apart in their columns are kept, however wide the next real is" (
  seed: u64,
) {
  var rng = random.new(seed)
  model = right_aligned_model(edit rng, :common)
  for index, line_reading in readings(model.join("\n")) {
    original = try line_reading
    count = count_integers(original.layout)
    field = original.layout.fields().get(count) else continue
    line = model[index].utf8_lossy().pad_end(field.end)
    var real = random_digits(edit rng, rng.between(9, 12))
    real.insert(rng.between(1, 4), ".")
    typed = "{line[..field.start]}{" ".repeat(rng.between(1, 3))}{real}{line[field.end..]}"
    result = repair_of(model, index, typed) else continue
    expect (typed, copy result.values[..count]) == (typed, copy original.values[..count])
  }
}

// The numbers in a line's fields, with 0.0 for each that's blank.
fn numbers_in(line: [u8], layout: Layout) -> List<Text> {
  layout.fields().map(field => {
    number = reader.pad(line)[field.start..field.end].trim().utf8_lossy()
    if number.is_empty() { "0.0" } else { number }
  })
}

// Types the numbers apart from each other, as a list or about where the fields are.
fn typed_apart(edit rng: Rng, layout: Layout, numbers: [Text]) -> Text {
  is_list = rng.chance(0.5)
  var line = "{layout.keyword}"
  for index, number in numbers {
    line.add(" ".repeat(rng.between(1, 3)))
    if not is_list and layout.fields().get(index) is some(field) {
      line = line.pad_end(field.end - number.size)
    }

    line.add(number)
  }

  line
}

// Whether deleting some one run of spaces puts the line in its columns.
fn has_one_gap_too_many(previous: [u8], line: Str) -> Bool {
  for at in 1..line.size {
    if line[at] != ' ' or line[at - 1] == ' ' { continue }
    closed = concat([previous, "\n", line[..at], line[at..].trim_start()])
    if Cards(closed).last() is some(card) and card.is_in_columns() { return true }
  }

  false
}

test "a line with a number too many is left, unless deleting one gap puts it in its columns" (
  seed: u64,
  forms: Forms,
) {
  var rng = random.new(seed)
  model = right_aligned_model(edit rng, forms)
  for index, reading in readings(model.join("\n")) {
    layout = (try reading).layout
    var numbers = numbers_in(model[index], layout)
    numbers.insert(rng.between(0, numbers.size), ["1", "2", "5", "25", "0", ".5"][rng.below(6)])
    typed = typed_apart(edit rng, layout, numbers)
    if has_one_gap_too_many(model.get(index - 1) else [], typed) { continue }
    expect (typed, repair_of(model, index, typed)) == (typed, none)
  }
}

test "a joint that's written as a real pushes no value along, unless the line is in its columns" (
  seed: u64,
  forms: Forms,
) {
  var rng = random.new(seed)
  model = right_aligned_model(edit rng, forms)
  for index, reading in readings(model.join("\n")) {
    layout = (try reading).layout
    if layout.is_continuation() { continue }
    var numbers = numbers_in(model[index], layout)
    while numbers.last() == "0.0" { _ = numbers.pop() }
    count = count_integers(layout)
    numbers[count - 1].add([".0", ".000", ".0E+00", ".0e0", ".0+0"][rng.below(5)])
    typed = typed_apart(edit rng, layout, numbers)
    if Cards(typed).all(card => card.is_in_columns()) { continue }

    // A repair may still divide the integers elsewhere, which README.md lists as a limit.
    original = try reading
    result = repair_of(model, index, typed) else original
    if result.values[..count] == original.values[..count] {
      expect (typed, result) == (typed, original)
    }
  }
}
