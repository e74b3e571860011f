// Types random, correct models in every style that the old program reads, and checks what the whole
// checker makes of them.
import random { Rng }
import ./cards { Cards }
import ./checker
import ./helpers/outcomes { line_index, readings, saved }
import ./helpers/random_damage { slip }
import ./helpers/random_lines { Forms, decimals }
import ./helpers/random_models { any_style_model, right_aligned_model }
import ./reader

test "the repaired copy of a correct model is read exactly as the model is" (seed: u64) {
  var rng = random.new(seed)
  model = any_style_model(edit rng)
  (original, result) = (readings(model), readings(saved(model)))
  for index, typed in model.lines() { expect (typed, result[index]) == (typed, original[index]) }
}

test "if a correct line is given any meanings, just one is what's read from it" (seed: u64) {
  var rng = random.new(seed)
  model = any_style_model(edit rng)
  original = readings(model)
  for ruling in checker.check(model) {
    (meant, reading) = (ruling.finding.meant, try original[line_index(ruling)])
    expect meant.is_empty()
      or meant.count(candidate => reader.read_line(candidate.text, reading.layout) == reading) == 1
  }
}

// Adds something that no move of blanks can mend, anywhere after the joint's number.
fn add_typo(edit rng: Rng, edit line: List<u8>) {
  at = rng.between(10, if rng.chance(0.8) { line.size } else { 70 })
  line.grow_to(at + 1, ' ')
  line[at] = "O,l#"[rng.below(4)]
}

test "JOINT lines with typos, slipped or not, change nothing that's read from the others" (
  seed: u64,
) {
  var rng = random.new(seed)
  for _ in 0..5 {
    model = any_style_model(edit rng)
    var lines = model.lines().map(line => copy line.bytes)
    for edit line in lines {
      if not line.starts_with("JOINT") or rng.chance(0.6) { continue }
      add_typo(edit rng, edit line)
      if rng.chance(0.5) { slip(edit rng, edit line, 8) }
    }

    damaged = lines.join("\n")
    expect readings(saved(damaged)) == readings(damaged)
  }
}

test "a real that's typed across two real fields of a correct model is reported" (seed: u64) {
  var rng = random.new(seed)
  model = any_style_model(edit rng)
  for index, reading in readings(model) {
    reals = (try reading).layout.fields().filter(field => not field.is_integer())
    if reals.is_empty() { continue }

    second = rng.between(1, reals.size - 1)
    (left, right) = (reals[second - 1], reals[second])
    real = if rng.chance(0.2) { "1234567891.5" } else { decimals[rng.below(decimals.size)][..] }
    overhang = rng.between(max(1, real.size - left.width()), min(real.size - 1, right.width()))
    across = real.pad_start(left.width() + overhang).pad_end(right.end - left.start)

    var lines = model.lines().map(line => line.pad_end(right.end))
    lines[index] = "{lines[index][..left.start]}{across}{lines[index][right.end..]}"
    damaged = lines.join("\n")
    expect (lines[index], checker.check(damaged).map(line_index).has(index)) == (lines[index], true)
  }
}

test "a line with any of its points doubled is reported and left, unless it's in its columns" (
  seed: u64,
  forms: Forms,
) {
  var rng = random.new(seed)
  for model in [
    right_aligned_model(edit rng, forms).join("\n"),
    any_style_model(edit rng).into_bytes(),
  ] {
    var lines = model.lines().map(line => copy line)
    for edit line in lines {
      points = List.filled_by(line.size, at => at).filter(at => line[at] == '.')
      line.insert(rng.choice(points) else continue, '.')
      if rng.chance(0.5) { slip(edit rng, edit line, 5) }
    }

    damaged = lines.join("\n")
    rulings = checker.check(damaged)
    for card in Cards(damaged) {
      if not card.line.text.contains("..") or card.is_in_columns() { continue }
      typed = card.line.text.utf8_lossy()
      ruling = rulings.first_where(ruling => ruling.finding.card.line.number == card.line.number)
      expect (typed, ruling?.verdict) == (typed, :no_repair)
    }
  }
}
