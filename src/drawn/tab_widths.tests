// Turns the spaces of random models into tabs, and checks them with the editor's width.
import random
import ../checker
import ../helpers/outcomes { described, line_index, readings }
import ../helpers/random_damage { Damage, correct_and_slipped, drawn_model, with_tabs }
import ../helpers/random_lines { Forms }
import ../helpers/random_models { any_style_model, right_aligned_model }
import ../layouts { Layout }
import ../reader { Reading }
import ../screens { TabWidth }
import ../verdicts { Ruling }

test "with the editor's width, a sound, right-aligned model is wholly restored" (
  seed: u64,
  forms: Forms,
) {
  var rng = random.new(seed)
  for tab_width in 2..=8 {
    model = right_aligned_model(edit rng, forms).join("\n")
    if not checker.check(model).is_empty() { continue }
    tabbed = with_tabs(edit rng, model, tab_width)
    rulings = checker.check(tabbed, tab_width)
    saved = verdicts.repaired_copy(tabbed, rulings)
    expect rulings.all(ruling => ruling.is_mended())
    expect readings(saved) == readings(model)
    for index, line in model.lines() { expect saved.lines()[index].trim_end() == line.trim_end() }
  }
}

fn meanings(ruling: Ruling) -> List<Reading> {
  layout = ruling.finding.card.layout else return []
  ruling.finding.meant.map(candidate => reader.read_line(candidate.text, layout))
}

// What's in a tabbed line's fields on the screen, once its indent is deleted.
fn read_unindented(line: Str, layout: Layout, tab_width: TabWidth) -> Reading {
  var seen = ""
  for part in line.trim_start().split('\t') {
    seen = (seen + part).pad_end((seen.size + part.size + 1).round_up(tab_width))
  }

  reader.read_line(seen, layout)
}

// The model as it was before the editor changed it says what each line should mean. An indented
// line may have one more meaning, since its tabs may have come first.
fn expect_meant_as_spaced(model: [u8], tabbed: [u8], tab_width: TabWidth) {
  (spaced, guessed) = (checker.check(model), checker.check(tabbed))
  rulings = checker.check(tabbed, tab_width)
  for index, typed in tabbed.utf8_lossy().lines() {
    if not typed.has('\t') { continue }
    ruling = rulings.first_where(ruling => line_index(ruling) == index) else panic("it has a tab")
    expect guessed.first_where(other => line_index(other) == index)?.finding.faults
      == ruling.finding.faults

    if spaced.first_where(other => line_index(other) == index) is some(faulty) {
      var expected = meanings(faulty)
      if typed != typed.trim_start() and 0 < expected.size < meanings(ruling).size {
        _ = expected.push_unique(read_unindented(typed, expected[0].layout, tab_width))
      }

      expect (typed, meanings(ruling)) == (typed, expected)
    } else {
      reading = readings(model)[index] else panic("a sound line is read")
      expect (typed, meanings(ruling)) == (typed, [reading])
      expect ruling.finding.ruled_out.is_empty()
    }
  }
}

test "with the editor's width, a line has the faults of its tabs and the meanings of its spaces" (
  seed: u64,
  forms: Forms,
  tab_width: TabWidth,
) {
  var rng = random.new(seed)
  for model in [any_style_model(edit rng).into_bytes(), correct_and_slipped(seed, forms, 5).1] {
    expect_meant_as_spaced(model, with_tabs(edit rng, model, tab_width), tab_width)
  }
}

test "with the editor's width, a correct line of any style is repaired only to its own values" (
  seed: u64,
  tab_width: TabWidth,
) {
  var rng = random.new(seed)
  model = any_style_model(edit rng)
  tabbed = with_tabs(edit rng, model, tab_width)
  rulings = checker.check(tabbed, tab_width)
  (intended, result) = (readings(model), readings(verdicts.repaired_copy(tabbed, rulings)))
  for ruling in rulings {
    if ruling.is_mended() {
      expect result[line_index(ruling)] == intended[line_index(ruling)]
    }
  }
}

test "a tab width changes nothing if the model has no tabs" (
  seed: u64,
  forms: Forms,
  damage: Damage,
  tab_width: TabWidth,
) {
  model = drawn_model(seed, forms, damage).replace("\t", " ")
  expect described(checker.check(model, tab_width)) == described(checker.check(model))
}
