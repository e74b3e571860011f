// Turns the spaces of random, correct models into tabs, or indents their lines, as an editor would.
import random { Rng }
import ./checker
import ./correct_models { correct_model }
import ./damaged_models { Forms, expect_original_values, line_index, right_aligned_model }

// A tab replaces each run of at least `least_spaces` that ends at a tab stop.
fn with_tabs(line: [u8], tab_width: Int, least_spaces: Int) -> List<u8> {
  var tabbed = List<u8>()
  for chunk in line.chunks(tab_width) {
    kept = chunk.trim_end_chars(" ")
    is_replaced = chunk.size == tab_width and tab_width - kept.size >= least_spaces
    tabbed.extend(if is_replaced { kept } else { chunk })
    if is_replaced { tabbed.push('\t') }
  }

  tabbed
}

expect with_tabs("LOAD     1 2.5  ", 4, 2) == "LOAD\t 1 2.5\t".bytes

// An editor with any tab width from 2 to 8 changes some of the lines, or all of them.
pub fn edited(edit rng: Rng, model: [u8]) -> List<u8> {
  (tab_width, least_spaces) = (rng.between(2, 8), rng.between(1, 2))
  share = if rng.chance(0.5) { 0.3 } else { 1.0 }
  var lines = List<List<u8>>()
  for line in model.lines() {
    lines.push(if rng.chance(share) { with_tabs(line, tab_width, least_spaces) } else { copy line })
  }

  lines.join("\n")
}

fn expect_tabs_undone(edit rng: Rng, model: [u8]) {
  tabbed = edited(edit rng, model)
  expect_original_values(model, tabbed)

  reported = checker.check(tabbed).map(line_index)
  for index, line in tabbed.lines() {
    if line.has('\t') { expect reported.has(index) }
  }
}

test "a right-aligned line with tabs is repaired to its original values, or left" (
  seed: u64,
  forms: Forms,
) {
  var rng = random.new(seed)
  for _ in 0..5 {
    model = right_aligned_model(edit rng, forms).join("\n")
    expect_tabs_undone(edit rng, model)
  }
}

test "so is a line with decimals anywhere in their fields" (seed: u64) {
  var rng = random.new(seed)
  for _ in 0..5 {
    model = correct_model(edit rng)
    expect_tabs_undone(edit rng, model)
  }
}

test "so is a line of either style that's indented by any spaces and tabs" (
  seed: u64,
  forms: Forms,
) {
  var rng = random.new(seed)
  for model in [
    right_aligned_model(edit rng, forms).join("\n"),
    correct_model(edit rng).into_bytes(),
  ] {
    var lines = model.lines().map(line => copy line)
    for edit line in lines {
      if rng.chance(0.5) { continue }
      for _ in 0..rng.between(1, 12) {
        line.insert(0, if rng.chance(0.1) { '\t' } else { ' ' })
      }
    }

    expect_original_values(model, lines.join("\n"))
  }
}
