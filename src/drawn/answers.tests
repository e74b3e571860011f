// Answers some lines of random models, rightly or wrongly, and checks what the whole checker does.
import random
import ../answers
import ../cards { Cards }
import ../checker
import ../helpers/outcomes { described, line_index, readings }
import ../helpers/random_answers { drawn_answers, faulty_indexes, written }
import ../helpers/random_damage { Damage, drawn_model, with_tabs }
import ../helpers/random_lines { Forms }
import ../helpers/random_models { right_aligned_model }
import ../reader { Reading }
import ../report
import ../screens { TabWidth }
import ../verdicts

// Given a width, an editor turns spaces into tabs.
fn tabbed(seed: u64, take model: List<u8>, tab_width: TabWidth?) -> List<u8> {
  width = tab_width else return model
  var rng = random.new(seed)
  with_tabs(edit rng, model, width)
}

test "an answered line is left, or read as answered, and no line with nothing wrong changes" (
  seed: u64,
  forms: Forms,
  damage: Damage,
  any_width: TabWidth,
) {
  tab_width: TabWidth? = each(none, any_width)
  model = tabbed(seed, drawn_model(seed, forms, damage), tab_width)
  drawn = drawn_answers(seed, model, tab_width)
  rulings = checker.check_answered(model, written(drawn), tab_width)
  saved = verdicts.repaired_copy(model, rulings)
  (faulty, read_after) = (faulty_indexes(model, tab_width), readings(saved))
  left = rulings.filter(ruling => not ruling.is_mended()).map(line_index)
  for index, card in Cards(saved).list() {
    if left.has(index) or not faulty.has(index) { expect card.line.text == model.lines()[index] }
    if drawn.get(index) is some(reading) and not left.has(index) {
      expect read_after[index] == reading
      expect card.is_in_columns() or not faulty.has(index)
    }
  }
}

test "every meaning in a question fits its line, whatever has been answered" (
  seed: u64,
  forms: Forms,
  damage: Damage,
  any_width: TabWidth,
) {
  tab_width: TabWidth? = each(none, any_width)
  model = tabbed(seed, drawn_model(seed, forms, damage), tab_width)
  answered = each("", written(drawn_answers(seed, model, tab_width)))
  rulings = checker.check_answered(model, answered, tab_width)
  asked = rulings.filter(ruling => not ruling.is_mended() and not ruling.finding.is_answered())
  questions = asked.map(ruling => report.describe_question(ruling))
  for choice in 1..=5 {
    var with_choices = ""
    for question in questions {
      for index, row in question.lines() {
        with_choices.add("{if index == choice { row.trim_prefix("*") } else { row }}\n")
      }
    }

    _ = checker.check_answered(model, with_choices, tab_width)
  }
}

test "an empty file of answers changes nothing" (seed: u64, forms: Forms, damage: Damage) {
  model = drawn_model(seed, forms, damage)
  expect described(checker.check_answered(model, "")) == described(checker.check(model))
}

fn expect_judged_as_retyped(model: [u8], index: Int, reading: Reading) {
  rulings = checker.check_answered(model, written(Map.of_pairs([(index, reading)])))
  answered = rulings.first_where(ruling => line_index(ruling) == index) else return
  var rows = model.lines()
  rows[index] = answered.finding.meant[0].text
  retyped = rows.join("\n")

  // A line whose numbers touch can't be typed so that it's beyond doubt.
  if answered.verdict is :disputed or not Cards(retyped).list()[index].is_aligned() { return }

  // Its continuation is still reported for a mark that was out of place.
  apart = [index, (answered.finding.card.continued_on else 0) - 1]
  actual = rulings.filter(ruling => not apart.has(line_index(ruling)))
  expected = checker.check(retyped).filter(ruling => not apart.has(line_index(ruling)))
  expect actual.map(line_index) == expected.map(line_index)
  for at, ruling in expected {
    if ruling.verdict is :repair and not faulty_indexes(model).has(line_index(ruling)) {
      expect actual[at].verdict == :doubtful_meaning
    } else {
      expect described([actual[at]]) == described([ruling])
    }
  }
}

test "the other lines are judged as though an answered line had been typed correctly" (
  seed: u64,
  forms: Forms,
  damage: Damage,
) {
  model = drawn_model(seed, forms, damage)
  for index, reading in drawn_answers(seed, model) {
    expect_judged_as_retyped(model, index, reading)
  }
}

// Random answers almost never draw this.
test "a line that had nothing wrong isn't repaired, though it would be if an answer were typed" {
  expect_judged_as_retyped(
    "JOINT     12\nLOAD    1250.0",
    0,
    answers.parse_reading("JOINT joint=1 x=2"),
  )
}

test "what show prints for a correct model confirms all of it" (seed: u64) {
  model = drawn_model(seed, :common, :undamaged)
  expect checker.check_answered(model, shown(model)).is_empty()
}

fn shown(model: [u8]) -> Text {
  var text = ""
  for index, reading in readings(model) {
    text.add("{index + 1}: {report.describe_reading(reading)}\n")
  }

  text
}

test "however a model's blanks are scrambled, its own values restore it" (seed: u64, forms: Forms) {
  var rng = random.new(seed)
  model = right_aligned_model(edit rng, forms).join("\n")
  var scrambled = ""
  for line in model.lines() {
    for byte in line.filter(byte => byte != ' ') {
      scrambled.add("{["", "", "", " ", "\t", "       "][rng.below(6)]}{Char(byte)}")
    }

    scrambled.add("\t\n")
  }

  rulings = checker.check_answered(scrambled, shown(model))
  expect rulings.all(ruling => ruling.verdict is :repair)
  expect readings(verdicts.repaired_copy(scrambled, rulings)) == readings(model)
}
