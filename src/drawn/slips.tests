// Adds or drops a few spaces in the lines of random models.
import random
import ../checker
import ../helpers/outcomes {
  expect_original_values, expect_repairs_to_restore, line_index, readings, saved,
}
import ../helpers/random_damage { correct_and_slipped, slip }
import ../helpers/random_lines { Forms, right_aligned_line }
import ../helpers/random_models { model_with_wrong_joints, prefixed_joints, right_aligned_model }
import ../layouts { Layout }
import ../reader

test "a slip is never repaired to anything but the original values" (seed: u64, forms: Forms) {
  for offset in 0..u64(10) {
    (correct, slipped) = correct_and_slipped(seed *% 10 +% offset, forms, 5)
    expect_original_values(correct, slipped)
  }
}

// Only five spaces in a PLATE line reach that far, which random slips seldom draw.
test "a slip that pushes a number past column 64 is repaired only to the original values" (
  seed: u64,
  forms: Forms,
) {
  var rng = random.new(seed)
  integers = rng.sample(prefixed_joints, 5)
  joints = integers[1..].map(number => "JOINT{"{number}".pad_start(5)}\n").join("")
  line = right_aligned_line(edit rng, forms, :plate, integers)
  slipped = List.filled_by(line.size, at => "{line[..at]}     {line[at..]}\n").join("")
  expect_original_values(joints + "{line}\n".repeat(line.size), joints + slipped)
}

test "a repair that just undoes a slip is never refused for its gap" (seed: u64, forms: Forms) {
  (correct, slipped) = correct_and_slipped(seed, forms, 3)
  refused = checker.check(slipped).filter(ruling => ruling.verdict is :doubtful_gap)
  expect refused.all(ruling => {
    ruling.finding.meant[0].text != correct.lines()[line_index(ruling)].trim_end()
  })
}

test "a JOINT line keeps its values even if the model lacks some other joints" (seed: u64) {
  for offset in 0..u64(5) {
    var rng = random.new(seed *% 5 +% offset)
    var model = right_aligned_model(edit rng, :common)
    model = model.filter(line => not line.starts_with("JOINT") or rng.chance(0.6))
    original = readings(model.join("\n"))
    for edit line in model { slip(edit rng, edit line, 5) }

    slipped = model.join("\n")
    result = readings(saved(slipped))
    for ruling in checker.check(slipped) {
      if ruling.verdict is :repair and ruling.finding.card.layout == :joint {
        expect result[line_index(ruling)] == original[line_index(ruling)]
      }
    }
  }
}

test "whatever is wrong with the joints, a slip is repaired to the values typed, or left" (
  seed: u64,
  forms: Forms,
) {
  var rng = random.new(seed)
  for _ in 0..5 {
    var model = model_with_wrong_joints(edit rng, forms)
    original = model.join("\n")
    for edit line in model {
      if rng.chance(0.5) { slip(edit rng, edit line, 5) }
    }

    slipped = model.join("\n")
    expect_repairs_to_restore(original, slipped, checker.check(slipped))
  }
}

// Each of the common decimals has at least three characters.
test "a slip of one or two spaces that changes a common value is reported" (seed: u64) {
  (sound, slipped) = correct_and_slipped(seed, :common, 2)
  (original, result) = (readings(sound), readings(slipped))
  reported = checker.check(slipped).map(line_index)
  for index, typed in slipped.utf8_lossy().lines() {
    if not reported.has(index) { expect (typed, result[index]) == (typed, original[index]) }
  }
}

// Whether the line has a decimal that a slip of `most` spaces can move wholly out of its field.
fn has_short_decimal(line: [u8], layout: Layout, most: Int) -> Bool {
  padded = reader.pad(line)
  layout.fields().any(field => {
    number = padded[field.start..field.end].trim()
    number.has('.') and number.size <= most
  })
}

test "a slip that changes a value is reported, unless it's as long as one of the line's decimals" (
  seed: u64,
  forms: Forms,
) {
  for round in 0..10 {
    most = 1 + round % 5
    (correct, slipped) = correct_and_slipped(seed *% 10 +% u64(round), forms, most)
    (original, result) = (readings(correct), readings(slipped))
    reported = checker.check(slipped).map(line_index)
    for index, line in correct.lines() {
      if reported.has(index) or result[index] == original[index] { continue }
      typed = slipped.lines()[index].utf8_lossy()
      expect (typed, has_short_decimal(line, (try original[index]).layout, most)) == (typed, true)
    }
  }
}

test "a decimal that slips wholly into the next field leaves a sound line" {
  decimal = each("5.", ".5", "5.0")
  expect checker.check("JOINT    1{" ".repeat(10)}{decimal}").is_empty()
}
