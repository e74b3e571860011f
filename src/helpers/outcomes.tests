// What the whole checker makes of a model, in the forms that tests compare.
import ../checker
import ../lines { Lines }
import ../reader { Reader, Reading }
import ../report
import ../screens { TabWidth }
import ../verdicts { Ruling, Verdict }

// What the old program reads from each line. A drawn model has no comments or blank lines, so a
// line's reading has the line's index.
pub fn readings(model: [u8]) -> List<Reading?> {
  var old_program = Reader()
  Lines(model).map(line => {
    old_program.advance(line.text).map(layout => reader.read_line(line.text, layout))
  })
}

pub fn line_index(ruling: Ruling) -> Int { ruling.finding.card.line.number - 1 }

// What `check` finds, given the same options.
pub fn rulings_on(model: [u8], answered: Str? = none, tabs: TabWidth? = none) -> List<Ruling> {
  from model

  if answered is some(file) {
    checker.check_answered(model, file, tabs)
  } else {
    checker.check(model, tabs)
  }
}

// Each reported line's number and verdict.
pub fn judged(model: [u8], answered: Str? = none, tabs: TabWidth? = none) -> List<(Int, Verdict)> {
  rulings_on(model, answered, tabs).map(ruling => (ruling.finding.card.line.number, ruling.verdict))
}

// The copy that `repair` saves.
pub fn saved(model: [u8], answered: Str? = none, tabs: TabWidth? = none) -> Text {
  verdicts.repaired_copy(model, rulings_on(model, answered, tabs)).into_text()
    else panic("the model is text")
}

// Each line's report.
pub fn described(rulings: [Ruling]) -> List<Text> {
  rulings.map(ruling => report.describe_ruling("in", ruling))
}

// The report's rows, with one space between words, but not those that only show a line as it was.
pub fn reported(rulings: [Ruling]) -> List<Text> {
  rows = described(rulings).join("").lines().map(row => row.words().list().join(" "))
  rows.filter(row => row.cut(' ').0 is not "" | "fields" | "typed" | "read")
}

// Just the rows that give the lines' meanings, what's ruled out, and why any line is left.
pub fn outline(rulings: [Ruling]) -> List<Text> {
  reported(rulings).filter(row => row.cut(' ').0 is "meant" | "or" | "ruled" | "left")
}

// Each line that `rulings` repair in `damaged` is then read as it is in `original`.
pub fn expect_repairs_to_restore(original: [u8], damaged: [u8], rulings: [Ruling]) {
  (intended, result) = (readings(original), readings(verdicts.repaired_copy(damaged, rulings)))
  for ruling in rulings {
    (index, typed) = (line_index(ruling), ruling.finding.card.line.text.utf8_lossy())
    if ruling.verdict is :repair { expect (typed, result[index]) == (typed, intended[index]) }
  }
}

// The same, and each line that has any meanings has its original values among them. A wrong repair
// needs every other meaning to be ruled out too, so it's far rarer than its cause, which is that
// the original values were missed or ruled out.
pub fn expect_original_values(original: [u8], damaged: [u8], tab_width: TabWidth? = none) {
  (rulings, intended) = (checker.check(damaged, tab_width), readings(original))
  expect_repairs_to_restore(original, damaged, rulings)
  for ruling in rulings {
    (meant, typed) = (ruling.finding.meant, ruling.finding.card.line.text.utf8_lossy())

    // A slip that leaves a sound line can't be seen, even if it's reported for the line before.
    if ruling.finding.is_only_unannounced {
      expect is_sound_continuation(typed)
      expect meant.map(candidate => candidate.text.utf8_lossy()) == [typed]
      continue
    }

    reading = intended[line_index(ruling)] else panic("a correct line is read")
    count = meant.count(candidate => reader.read_line(candidate.text, reading.layout) == reading)
    if not meant.is_empty() { expect (typed, count) == (typed, 1) }
  }
}

// Whether the line is a continuation that has no fault once it's announced.
fn is_sound_continuation(line: [u8]) -> Bool {
  announced = concat(["JOINT    1\n", "LOAD     1".pad_end(63), "&\n", line])
  line.starts_with("&") and checker.check(announced).is_empty()
}
