// Draws lines that may or may not be faulty, and checks what has to follow if no fault is found.
import random { Rng }
import ./checker
import ./correct_models { random_line }
import ./damaged_models { expect_original_values }
import ./layouts { Layout }
import ./tabbed_models { edited, edited_at, indented }

// These aren't in their columns if they stop short, though blanks leave most of them as they are.
const short_reals: List<Text> = [
  "0", "0", "-0", "+0", "00", "0E5", "0.0E+01", "1.500E+00", "-2.5e0", "5E0", "2.5-0", "5",
  "-1.5E1",
]

const joint_numbers = [1, 2, 10, 11, 12, 20, 100]

// A model in which no fault is found. Each entry is kept only if it leaves the model so.
fn sound_model(edit rng: Rng) -> Text {
  joints = rng.sample(joint_numbers, 4)
  var model = ""
  for index, layout in [Layout.joint, :joint, :joint, :joint, :beam, :load, :load, :load] {
    for _ in 0..3 {
      integers = if layout is :joint { [joints[index]] } else { rng.sample(joints, 3) }
      var entry = random_line(edit rng, layout, integers, short_reals)
      if layout.continuation is some(continuation) and rng.chance(0.3) {
        entry = "{entry.pad_end(63)}&\n{random_line(edit rng, continuation, [], short_reals)}"
      }

      if checker.check(model + entry).is_empty() {
        model.add("{entry}\n")
        break
      }
    }
  }

  model
}

test "a line that had no fault before its tabs is repaired to its values, or left" (seed: u64) {
  var rng = random.new(seed)
  model = sound_model(edit rng)
  for tab_width in 2..=8 {
    expect_original_values(model, edited_at(edit rng, model, tab_width))
  }
}

test "so is one that had no fault before its indent" (seed: u64) {
  var rng = random.new(seed)
  model = sound_model(edit rng)
  for _ in 0..5 { expect_original_values(model, indented(edit rng, model)) }
}

test "so is one that got both, in either order" (seed: u64) {
  var rng = random.new(seed)
  model = sound_model(edit rng)
  (tabbed, moved) = (edited(edit rng, model), indented(edit rng, model).replace("\t", " "))
  expect_original_values(model, indented(edit rng, tabbed))
  expect_original_values(model, edited(edit rng, moved))
}
