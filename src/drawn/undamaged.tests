// Checks random, correct models just as they were typed.
import random
import ../checker
import ../helpers/outcomes { line_index, readings, saved }
import ../helpers/random_damage { correct_and_slipped }
import ../helpers/random_models { any_style_model }
import ../reader

test "a sound model has no faults" (seed: u64) {
  (sound, _) = correct_and_slipped(seed, :common, 1)
  expect checker.check(sound).is_empty()
}

test "the repaired copy of a correct model is read exactly as the model is" (seed: u64) {
  var rng = random.new(seed)
  model = any_style_model(edit rng)
  (original, result) = (readings(model), readings(saved(model)))
  for index, typed in model.lines() { expect (typed, result[index]) == (typed, original[index]) }
}

test "if a correct line is given any meanings, just one is what's read from it" (seed: u64) {
  var rng = random.new(seed)
  model = any_style_model(edit rng)
  original = readings(model)
  for ruling in checker.check(model) {
    (meant, reading) = (ruling.finding.meant, try original[line_index(ruling)])
    expect meant.is_empty()
      or meant.count(candidate => reader.read_line(candidate.text, reading.layout) == reading) == 1
  }
}
