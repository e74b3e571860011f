// Retypes the lines of random, correct models as lists of numbers that ignore the columns.
import random { Rng }
import ../helpers/outcomes { expect_original_values, readings }
import ../helpers/random_lines { Forms }
import ../helpers/random_models { right_aligned_model }
import ../layouts { Layout }
import ../reader

// Puts one to three spaces before each number, or just before each real. Returns none if the line
// has a mark, or a blank field before a number, since a list can't show that.
fn listed(edit rng: Rng, line: [u8], layout: Layout) -> List<u8>? {
  if line.has('&') { return none }
  (padded, fields) = (reader.pad(line), layout.fields())
  kept = if rng.chance(0.7) { 0 } else { fields.count(field => field.is_integer()) }
  var numbers = fields[kept..].map(field => padded[field.start..field.end].trim())
  while numbers.last() is some([]) { _ = numbers.pop() }
  if numbers.any(number => number.is_empty()) { return none }

  var text = copy padded[..if kept == 0 { layout.keyword.size } else { fields[kept - 1].end }]
  most = rng.between(1, 3)
  for number in numbers {
    text.grow_by(rng.between(1, most), ' ')
    text.extend(number)
  }

  text
}

test "a line of listed numbers is repaired to those numbers, or left" (seed: u64, forms: Forms) {
  var rng = random.new(seed)
  model = right_aligned_model(edit rng, forms)
  original = model.join("\n")
  for index, reading in readings(original) {
    var lines = copy model
    lines[index] = listed(edit rng, model[index], (try reading).layout) else continue
    expect_original_values(original, lines.join("\n"))
  }
}
