// Checks small random models whose JOINT lines compete for a few joints.
import random
import ../checker
import ../helpers/outcomes { readings }
import ../helpers/random_answers { drawn_answers, written }
import ../helpers/random_damage { crowded_model, with_tabs }
import ../numbers { Value }
import ../screens { TabWidth }
import ../verdicts

// The joints that the old program reads from a model's JOINT lines.
fn joints_as_read(model: [u8]) -> List<Value> {
  readings(model).filter_map(reading => {
    if reading is some(line) and line.layout is :joint { line.values[0] } else { none }
  })
}

// A model with no faults is its own copy, so this covers `check` too.
test "if no line is left, the copy defines no joint twice" (seed: u64, any_width: TabWidth) {
  tab_width: TabWidth? = each(none, any_width)
  var rng = random.new(seed)
  for round in 0..u64(10) {
    var model = crowded_model(edit rng)
    if rng.chance(0.3) { model = with_tabs(edit rng, model, any_width) }
    rulings = if rng.chance(0.7) {
      checker.check(model, tab_width)
    } else {
      answered = written(drawn_answers(seed +% round, model, tab_width))
      checker.check_answered(model, answered, tab_width)
    }

    if not rulings.all(ruling => ruling.is_mended()) { continue }
    defined = joints_as_read(verdicts.repaired_copy(model, rulings))
    expect (model.utf8_lossy(), Set.of(defined).size) == (model.utf8_lossy(), defined.size)
  }
}

test "a line can be repaired onto any joint of a model with no faults" (seed: u64) {
  var rng = random.new(seed)
  for _ in 0..10 {
    model = crowded_model(edit rng)
    if not checker.check(model).is_empty() { continue }
    for joint in joints_as_read(model) {
      pinned = "{model.utf8_lossy()}\nPIN\t{joint}"
      expect (pinned, checker.check(pinned).last()?.verdict) == (pinned, :repair)
    }
  }
}
