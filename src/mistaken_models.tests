// Gives slips or tabs to random models that also have mistakes in their integers.
import random
import ./checker
import ./helpers/outcomes { expect_repairs_to_restore }
import ./helpers/random_damage { with_tabs_of_any_width }
import ./helpers/random_lines { Forms }
import ./helpers/random_models { model_with_wrong_joints }

test "whatever is wrong with the joints, tabs are repaired to the values typed, or left" (
  seed: u64,
  forms: Forms,
) {
  var rng = random.new(seed)
  for _ in 0..5 {
    original = model_with_wrong_joints(edit rng, forms).join("\n")
    tabbed = with_tabs_of_any_width(edit rng, original)
    expect_repairs_to_restore(original, tabbed, checker.check(tabbed))
  }
}
