// Turns the spaces of random models into tabs, or indents their lines, as an editor would.
import random { Rng }
import ../checker
import ../helpers/outcomes {
  expect_original_values, expect_repairs_to_restore, line_index, readings, saved,
}
import ../helpers/random_damage { with_indents, with_tabs, with_tabs_of_any_width }
import ../helpers/random_lines { Forms }
import ../helpers/random_models {
  any_style_model, faultless_model, model_with_wrong_joints, right_aligned_model, rival_joint_lines,
}
import ../screens { TabWidth }

fn expect_tabs_undone(edit rng: Rng, model: [u8]) {
  tabbed = with_tabs_of_any_width(edit rng, model)
  expect_original_values(model, tabbed)

  reported = checker.check(tabbed).map(line_index)
  for index, line in tabbed.lines() {
    if line.has('\t') { expect reported.has(index) }
  }
}

test "a right-aligned line with tabs is repaired to its original values, or left" (
  seed: u64,
  forms: Forms,
) {
  var rng = random.new(seed)
  for _ in 0..5 {
    model = right_aligned_model(edit rng, forms).join("\n")
    expect_tabs_undone(edit rng, model)
  }
}

test "a line of any style with tabs is repaired to its original values, or left" (seed: u64) {
  var rng = random.new(seed)
  for _ in 0..5 {
    model = any_style_model(edit rng)
    expect_tabs_undone(edit rng, model)
  }
}

test "a correct line with any indent is repaired to its original values, or left" (
  seed: u64,
  forms: Forms,
) {
  var rng = random.new(seed)
  for model in [
    right_aligned_model(edit rng, forms).join("\n"),
    any_style_model(edit rng).into_bytes(),
  ] {
    expect_original_values(model, with_indents(edit rng, model))
  }
}

test "whatever is wrong with the joints, tabs are repaired to the values typed, or left" (
  seed: u64,
  forms: Forms,
) {
  var rng = random.new(seed)
  for _ in 0..5 {
    original = model_with_wrong_joints(edit rng, forms).join("\n")
    tabbed = with_tabs_of_any_width(edit rng, original)
    expect_repairs_to_restore(original, tabbed, checker.check(tabbed))
  }
}

// `tab_width` is the editor's, which the student may give or not.
fn expect_original_either_way(model: [u8], damaged: [u8], tab_width: TabWidth) {
  expect_original_values(model, damaged)
  expect_original_values(model, damaged, tab_width)
}

test "a line that had no fault before its tabs is repaired to its values, or left" (seed: u64) {
  var rng = random.new(seed)
  model = faultless_model(edit rng)
  for tab_width in 2..=8 {
    expect_original_either_way(model, with_tabs(edit rng, model, tab_width), tab_width)
  }
}

test "a line that had no fault before its indent is repaired to its values, or left" (
  seed: u64,
  tab_width: TabWidth,
) {
  var rng = random.new(seed)
  model = faultless_model(edit rng)
  for _ in 0..5 {
    expect_original_either_way(model, with_indents(edit rng, model), tab_width)
  }
}

test "a line that got tabs and an indent, in either order, is repaired to its values, or left" (
  seed: u64,
  forms: Forms,
) {
  var rng = random.new(seed)
  for tab_width in 2..=8 {
    model = match rng.below(3) {
      0 => faultless_model(edit rng).into_bytes()
      1 => any_style_model(edit rng).into_bytes()
      else => right_aligned_model(edit rng, forms).join("\n")
    }

    tabbed = with_tabs(edit rng, model, tab_width)
    expect_original_either_way(model, with_indents(edit rng, tabbed), tab_width)

    moved = with_indents(edit rng, model).replace("\t", " ")
    expect_original_either_way(model, with_tabs(edit rng, moved, tab_width), tab_width)
  }
}

test "tabs and an indent change no values of a sound JOINT line whose joint a faulty one names" (
  seed: u64,
  any_width: TabWidth,
) {
  tab_width: TabWidth? = each(none, any_width)
  var rng = random.new(seed)
  for _ in 0..30 {
    model = rival_joint_lines(edit rng)
    if checker.check(model).map(line_index).has(1) { continue }

    tabbed = with_tabs(edit rng, model, any_width).utf8_lossy()
    for _ in 0..20 {
      damaged = tabbed.lines().map(line => " ".repeat(rng.below(4)) + line).join("\n")
      result = saved(damaged, tabs: tab_width)
      if result.lines()[1] == damaged.lines()[1] { continue }
      expect (damaged, readings(result)[1]) == (damaged, readings(model)[1])
    }
  }
}
