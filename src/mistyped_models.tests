// Retypes one line at a time of random, correct models, with a mistake that isn't in its blanks.
import random { Rng }
import ./checker
import ./damaged_models { Forms, line_index, random_digits, readings, right_aligned_model }
import ./layouts { Layout }
import ./reader { Reading }
import ./verdicts

// What's read from line `index` if it's retyped as `typed` and repaired, or none if it isn't.
fn repair_of(model: [List<u8>], index: Int, typed: Str) -> Reading? {
  var lines = copy model
  lines[index] = copy typed.bytes
  damaged = lines.join("\n")
  rulings = checker.check(damaged)
  ruling = try rulings.first_where(ruling => line_index(ruling) == index)
  if ruling.is_mended() { readings(verdicts.repaired_copy(damaged, rulings))[index] } else { none }
}

fn count_integers(layout: Layout) -> Int { layout.fields().count(field => field.is_integer()) }

test "integers that stand apart in their columns are kept, however wide the next real is" (
  seed: u64,
) {
  var rng = random.new(seed)
  model = right_aligned_model(edit rng, :common)
  for index, line_reading in readings(model.join("\n")) {
    original = try line_reading
    count = count_integers(original.layout)
    field = original.layout.fields().get(count) else continue
    line = model[index].utf8_lossy().pad_end(field.end)
    var real = random_digits(edit rng, rng.between(9, 12))
    real.insert(rng.between(1, 4), ".")
    typed = "{line[..field.start]}{" ".repeat(rng.between(1, 3))}{real}{line[field.end..]}"
    result = repair_of(model, index, typed) else continue
    expect (typed, copy result.values[..count]) == (typed, copy original.values[..count])
  }
}
