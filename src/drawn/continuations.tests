// Damages the lines above the continuations of random, correct models.
import random { Rng }
import ../checker
import ../helpers/outcomes { line_index, readings }
import ../helpers/random_damage { slip }
import ../helpers/random_lines { Forms }
import ../helpers/random_models { any_style_model, right_aligned_model }
import ../report
import ../verdicts

// The line may lose its mark or its name, or get slips, tabs and typos.
fn damage(edit rng: Rng, edit line: List<u8>) {
  if rng.chance(0.2) { _ = line.pop() }
  while rng.chance(0.6) { slip(edit rng, edit line, 8) }
  while rng.chance(0.2) {
    line.insert(rng.below(line.size + 1), "\t&5.x"[rng.below(5)])
  }
}

fn expect_sound_continuations_kept(edit rng: Rng, model: [u8]) {
  (intended, faulty) = (readings(model), checker.check(model).map(line_index))
  var lines = model.lines().map(line => copy line)
  sound = List
    .filled_by(lines.size, index => index)
    .filter(index => lines[index].starts_with("&") and not faulty.has(index))
  for index in sound {
    damage(edit rng, edit lines[index - 1])
    lines[index].grow_by(rng.below(3), ' ')
  }

  damaged = lines.join("\n")
  rulings = checker.check(damaged)
  saved = verdicts.repaired_copy(damaged, rulings)
  for index in sound {
    typed = lines[index].utf8_lossy()
    expect saved.lines()[index].utf8_lossy() == typed

    ruling = rulings.first_where(ruling => line_index(ruling) == index) else {
      expect readings(damaged)[index] == intended[index]
      continue
    }

    if ruling.finding.faults == [:orphan] { continue }
    expect ruling.finding.faults == [:unannounced]
    outcome = if readings(saved)[index] is none {
      "  left      the continuation has to be put right first"
    } else {
      "  repair    {typed}"
    }

    expect report.describe_ruling("in", ruling).lines()[4..]
      == ["  meant     {report.describe_reading(intended[index])}", outcome, ""]
  }
}

test "whatever is wrong with the line before, a sound continuation has one meaning and is kept" (
  seed: u64,
  forms: Forms,
) {
  var rng = random.new(seed)
  for _ in 0..5 {
    right_aligned = right_aligned_model(edit rng, forms).join("\n")
    expect_sound_continuations_kept(edit rng, right_aligned)
    any_style = any_style_model(edit rng)
    expect_sound_continuations_kept(edit rng, any_style)
  }
}
