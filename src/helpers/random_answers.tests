// Draws answers to a model's lines.
import random { Rng }
import ../cards { Card, Cards }
import ../checker
import ../lines { blanks }
import ../reader { Reading }
import ../report
import ../screens { TabWidth }
import ./outcomes { line_index }

// Deals the line's characters out to its fields at random. Returns none if no try is readable.
fn any_meaning(edit rng: Rng, card: Card) -> Reading? {
  layout = try card.layout
  characters = card.body().filter(byte => not blanks.has(byte)).utf8_lossy()
  for _ in 0..30 {
    var line = layout.keyword.pad_end(layout.fields()[0].start), placed = 0
    for field in layout.fields() {
      size = if field.is_integer() { rng.between(1, 3) } else { rng.between(0, 10) }
      piece = characters[placed..].first_bytes(size)
      line.add(piece.pad_start(field.width()))
      placed += piece.size
    }

    reading = reader.read_line(line, layout)
    if placed == characters.size and not reading.values.has(none) { return reading }
  }

  none
}

// The lines that have a fault of their own.
pub fn faulty_indexes(model: [u8], tab_width: TabWidth? = none) -> List<Int> {
  checker.check(model, tab_width)
    .filter(ruling => not ruling.finding.is_only_unannounced)
    .map(line_index)
}

// Answers that fit, by their lines' indexes. Some are plausible, and some aren't.
pub fn drawn_answers(seed: u64, model: [u8], tab_width: TabWidth? = none) -> Map<Int, Reading> {
  var rng = random.new(~seed), drawn = Map<Int, Reading>()
  (faulty, rulings) = (faulty_indexes(model, tab_width), checker.check(model, tab_width))
  for index, card in Cards(model).list() {
    layout = card.layout else continue
    if rng.chance(0.6) { continue }
    if not faulty.has(index) {
      drawn[index] = reader.read_line(card.line.text, layout)
    } else if rng.chance(0.3) {
      drawn[index] = any_meaning(edit rng, card) else continue
    } else {
      ruling = rulings.first_where(ruling => line_index(ruling) == index) else panic("it's faulty")
      drawn[index] = reader.read_line((rng.choice(ruling.finding.meant) else continue).text, layout)
    }
  }

  drawn
}

pub fn written(drawn: Map<Int, Reading>) -> Text {
  drawn.map((index, reading) => "{index + 1}: {report.describe_reading(reading)}\n").join("")
}
