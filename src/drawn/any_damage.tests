// Mangles random models in every way at once, and checks what has to hold whatever went wrong.
import ../cards { Cards }
import ../checker
import ../faults
import ../helpers/outcomes { line_index, readings, saved }
import ../helpers/random_damage { correct_and_slipped, mangled_model }
import ../helpers/random_lines { Forms }
import ../layouts { Layout }
import ../numbers { Value }
import ../reader
import ../report
import ../screens { TabWidth }

test "after any damage, repaired lines are sound and read as shown, and no others change" (
  seed: u64,
  forms: Forms,
  any_width: TabWidth,
) {
  tab_width: TabWidth? = each(none, any_width)
  model = mangled_model(seed, forms)
  result = saved(model, tabs: tab_width)
  (rulings, read_after) = (checker.check(model, tab_width), readings(result))
  (before, after) = (model.lines(), result.bytes.lines())
  expect before.size == after.size
  for index, line in after {
    if rulings.first_where(ruling => line_index(ruling) == index) is some(ruling)
        and ruling.is_mended() {
      expect line == ruling.finding.meant[0].text
      expect read_after[index] == reader.read_line(line, try ruling.finding.card.layout)
    } else {
      expect line == before[index]
    }
  }

  left = rulings.filter(ruling => not ruling.is_mended()).map(line_index)
  expect checker.check(result, tab_width).all(ruling => left.has(line_index(ruling)))
}

test "the quick test passes just the lines in which no fault is found" (seed: u64, forms: Forms) {
  model = mangled_model(seed, forms)
  for card in Cards(model) { expect card.is_aligned() == faults.find(card).is_empty() }
}

test "after any damage, the printed report says what's read from each repaired line" (
  seed: u64,
  forms: Forms,
) {
  model = mangled_model(seed, forms)
  (before, after) = (readings(model), readings(saved(model)))
  for ruling in checker.check(model) {
    rows = report.describe_ruling("in", ruling).lines().map(row => row.words().list().join(" "))
    index = line_index(ruling)
    expect rows.has("read {report.describe_reading(before[index])}")
    expect rows.any(row => row.starts_with("repair ")) == ruling.is_mended()
    if ruling.is_mended() {
      expect rows.filter(row => row.starts_with("meant ") or row.starts_with("or "))
        == ["meant {report.describe_reading(after[index])}"]
    }
  }
}

test "after any damage, no line is repaired onto a joint that's missing or in doubt" (
  seed: u64,
  forms: Forms,
  any_width: TabWidth,
) {
  tab_width: TabWidth? = each(none, any_width)
  model = mangled_model(seed, forms)
  (rulings, result) = (checker.check(model, tab_width), readings(saved(model, tabs: tab_width)))
  var defined = List<Value?>()
  for index, reading in result {
    match rulings.first_where(ruling => line_index(ruling) == index) {
      some(ruling) if ruling.verdict is not :repair => {
        // A JOINT line that's left still has a joint, if all its meanings agree on that.
        finding = ruling.finding
        meant = finding.meant.map(candidate => reader.read_line(candidate.text, :joint).values[0])
        if finding.card.layout == :joint and meant.all(joint => joint == meant[0]) {
          defined.extend(meant.first_items(1))
        }
      }
      else => if reading is some(line) and line.layout is :joint { defined.push(line.values[0]) }
    }
  }

  for ruling in rulings {
    if ruling.verdict is not :repair { continue }
    reading = try result[line_index(ruling)]
    for index, field in reading.layout.fields() {
      if field.kind is :joint { expect defined.has(reading.values[index]) }
    }
  }
}

// The index of the field that each of a line's characters is in, leaving out its spaces.
fn fields_of_characters(line: [u8], layout: Layout) -> List<Int?> {
  columns = List.filled_by(line.size, column => column).filter(column => line[column] != ' ')
  columns.map(column => layout.fields().find_where(field => field.start <= column < field.end))
}

test "after any damage, no repair joins the front of a decimal to the integer before it" (
  seed: u64,
  forms: Forms,
) {
  model = each(mangled_model(seed, forms), correct_and_slipped(seed, forms, 3).1)
  for ruling in checker.check(model) {
    if ruling.verdict is not :repair { continue }
    (typed, layout) = (ruling.finding.card.line.text.utf8_lossy(), try ruling.finding.card.layout)
    homes = fields_of_characters(ruling.finding.meant[0].text, layout)
    var passed = 0
    for word in typed.words() {
      if word.has('.') and numbers.parse(word) is not none and homes[passed] == homes[passed - 1] {
        expect (typed, layout.fields()[try homes[passed]].kind) == (typed, :real)
      }

      passed += word.size
    }
  }
}

fn announces_continuation(line: [u8]) -> Bool {
  (line.starts_with("BEAM ") or line.starts_with("LOAD ")) and line.get(63) == '&'
}

// This looks at characters, and shares nothing with the masks or the cards.
fn expect_plainly_sound(previous: [u8], line: [u8], next: [u8], layout: Layout) {
  expect not line.has('\t')
  expect line.starts_with("&") == layout.is_continuation()
  expect line[1..].has('&') == (announces_continuation(line) and next.trim().starts_with("&"))
  if line.starts_with("&") { expect previous.get(63) == '&' }

  (padded, fields) = (reader.pad(line), layout.fields())
  for index, field in fields {
    number = padded[field.start..field.end]
    expect not number.trim().has(' ')
    if number.trim() != "." {
      expect numbers.read_real(number) is some(value) and value == numbers.read_real(number.trim())
    }

    if index == 0 or fields[index - 1].is_integer() { continue }
    left = padded[fields[index - 1].start..field.start]
    if not left.ends_with(" ") and not number.starts_with(" ") {
      expect numbers.is_sign(number[0]) or (left.has('.') and number.has('.'))
    }
  }
}

test "after any damage, every tab, broken continuation and straddling real is reported" (
  seed: u64,
  forms: Forms,
) {
  model = mangled_model(seed, forms)
  (lines, reported) = (model.lines(), checker.check(model).map(line_index))
  for index, reading in readings(model) {
    if reported.has(index) { continue }
    (previous, next) = (lines.get(index - 1) else [], lines.get(index + 1) else [])
    expect_plainly_sound(previous, lines[index], next, (try reading).layout)
  }
}

test "comments, blank lines and CR LF change no repair, and are kept" (seed: u64, forms: Forms) {
  model = mangled_model(seed, forms)
  between = each("\r\n", "\n*\tLOAD  1 &\n", "\r\n \t\r\n\n")
  expect saved(model.replace("\n", between)) == saved(model).replace("\n", between)
}
