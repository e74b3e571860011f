// Draws lines that may or may not be faulty, and checks what has to follow if no fault is found.
import random
import ./checker
import ./helpers/outcomes { expect_original_values, line_index, readings, saved }
import ./helpers/random_answers { drawn_answers, written }
import ./helpers/random_damage { crowded_model, with_indents, with_tabs }
import ./helpers/random_lines { Forms }
import ./helpers/random_models {
  any_style_model, faultless_model, right_aligned_model, rival_joint_lines,
}
import ./numbers { Value }
import ./screens { TabWidth }
import ./verdicts

// `tab_width` is the editor's, which the student may give or not.
fn expect_original_either_way(model: [u8], damaged: [u8], tab_width: TabWidth) {
  expect_original_values(model, damaged)
  expect_original_values(model, damaged, tab_width)
}

test "a line that had no fault before its tabs is repaired to its values, or left" (seed: u64) {
  var rng = random.new(seed)
  model = faultless_model(edit rng)
  for tab_width in 2..=8 {
    expect_original_either_way(model, with_tabs(edit rng, model, tab_width), tab_width)
  }
}

test "a line that had no fault before its indent is repaired to its values, or left" (
  seed: u64,
  tab_width: TabWidth,
) {
  var rng = random.new(seed)
  model = faultless_model(edit rng)
  for _ in 0..5 {
    expect_original_either_way(model, with_indents(edit rng, model), tab_width)
  }
}

test "a line that got tabs and an indent, in either order, is repaired to its values, or left" (
  seed: u64,
  forms: Forms,
) {
  var rng = random.new(seed)
  for tab_width in 2..=8 {
    model = match rng.below(3) {
      0 => faultless_model(edit rng).into_bytes()
      1 => any_style_model(edit rng).into_bytes()
      else => right_aligned_model(edit rng, forms).join("\n")
    }

    tabbed = with_tabs(edit rng, model, tab_width)
    expect_original_either_way(model, with_indents(edit rng, tabbed), tab_width)

    moved = with_indents(edit rng, model).replace("\t", " ")
    expect_original_either_way(model, with_tabs(edit rng, moved, tab_width), tab_width)
  }
}

test "tabs and an indent change no values of a sound JOINT line whose joint a faulty one names" (
  seed: u64,
  any_width: TabWidth,
) {
  tab_width: TabWidth? = each(none, any_width)
  var rng = random.new(seed)
  for _ in 0..30 {
    model = rival_joint_lines(edit rng)
    if checker.check(model).map(line_index).has(1) { continue }

    tabbed = with_tabs(edit rng, model, any_width).utf8_lossy()
    for _ in 0..20 {
      damaged = tabbed.lines().map(line => " ".repeat(rng.below(4)) + line).join("\n")
      result = saved(damaged, tabs: tab_width)
      if result.lines()[1] == damaged.lines()[1] { continue }
      expect (damaged, readings(result)[1]) == (damaged, readings(model)[1])
    }
  }
}

// The joints that the old program reads from a model's JOINT lines.
fn joints_as_read(model: [u8]) -> List<Value> {
  readings(model).filter_map(reading => {
    if reading is some(line) and line.layout is :joint { line.values[0] } else { none }
  })
}

// A model with no faults is its own copy, so this covers `check` too.
test "if no line is left, the copy defines no joint twice" (seed: u64, any_width: TabWidth) {
  tab_width: TabWidth? = each(none, any_width)
  var rng = random.new(seed)
  for round in 0..u64(10) {
    var model = crowded_model(edit rng)
    if rng.chance(0.3) { model = with_tabs(edit rng, model, any_width) }
    rulings = if rng.chance(0.7) {
      checker.check(model, tab_width)
    } else {
      answered = written(drawn_answers(seed +% round, model, tab_width))
      checker.check_answered(model, answered, tab_width)
    }

    if not rulings.all(ruling => ruling.is_mended()) { continue }
    defined = joints_as_read(verdicts.repaired_copy(model, rulings))
    expect (model.utf8_lossy(), Set.of(defined).size) == (model.utf8_lossy(), defined.size)
  }
}

test "a line can be repaired onto any joint of a model with no faults" (seed: u64) {
  var rng = random.new(seed)
  for _ in 0..10 {
    model = crowded_model(edit rng)
    if not checker.check(model).is_empty() { continue }
    for joint in joints_as_read(model) {
      pinned = "{model.utf8_lossy()}\nPIN\t{joint}"
      expect (pinned, checker.check(pinned).last()?.verdict) == (pinned, :repair)
    }
  }
}
