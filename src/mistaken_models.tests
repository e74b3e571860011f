// Gives slips or tabs to random models that also have mistakes in their integers.
import random { Rng }
import ./checker
import ./damaged_models { Forms, joint_numbers, right_aligned_model, slip }
import ./helpers/outcomes { expect_repairs_to_restore, readings }
import ./tabbed_models { edited }

// Each number is at the right of its field, but a joint may be unknown, repeated, defined twice,
// left out or below 1.
fn mistaken_model(edit rng: Rng, forms: Forms) -> List<List<u8>> {
  var model = right_aligned_model(edit rng, forms)
  for index, reading in readings(model.join("\n")) {
    for field in (reading else panic("a correct line is read")).layout.fields() {
      if not field.is_integer() or rng.chance(0.7) { continue }
      mistake: Text = if rng.chance(0.2) {
        ["", "", "0", "-12"][rng.below(4)]
      } else {
        "{joint_numbers[rng.below(joint_numbers.size)]}"
      }

      model[index][field.start..field.end].copy_from(mistake.pad_start(field.width()))
    }
  }

  model
}

test "whatever is wrong with the joints, a slip is repaired to the values typed, or left" (
  seed: u64,
  forms: Forms,
) {
  var rng = random.new(seed)
  for _ in 0..5 {
    var model = mistaken_model(edit rng, forms)
    original = model.join("\n")
    for edit line in model {
      if rng.chance(0.5) { slip(edit rng, edit line, 5) }
    }

    slipped = model.join("\n")
    expect_repairs_to_restore(original, slipped, checker.check(slipped))
  }
}

test "so is a line whose spaces an editor turned into tabs" (seed: u64, forms: Forms) {
  var rng = random.new(seed)
  for _ in 0..5 {
    original = mistaken_model(edit rng, forms).join("\n")
    tabbed = edited(edit rng, original)
    expect_repairs_to_restore(original, tabbed, checker.check(tabbed))
  }
}
