// Draws one line of a model, in either of two styles.
import random { Rng }
import ../layouts { Field, Layout }

// Numbers in the common forms make a sound model. In any form, two that touch may look like one.
pub type Forms = common | any_form

const common_reals: List<Text> = [
  "", "", "0", "5", "50", "-250", "0.0", "5.0", "500.0", "-12.5", "125.", ".125", "2.1E5", "1.5E-3",
  "12345.678", "-1234.5678",
]

pub const decimals: List<Text> = [
  "0.0", "0.0054", "00.5", "05.", ".5", "1.", "5.0", "12.5", "10.0", "-250.0", "+1.5", "210000.",
  "12345.678", "1234.56789",
]

// Blanks after these would scale them, so they have to end in their field's last column.
const other_reals: List<Text> = ["0", "5", "-1500", "2.1E5", "1.5-3", "123456789", "1000000000"]

// These aren't in their columns if they stop short, though blanks leave most of them as they are.
pub const short_reals: List<Text> = [
  "0", "0", "-0", "+0", "00", "0E5", "0.0E+01", "1.500E+00", "-2.5e0", "5E0", "2.5-0", "5",
  "-1.5E1",
]

pub fn random_digits(edit rng: Rng, count: Int) -> Text {
  var digits = ""
  for _ in 0..count { digits.push("00125"[rng.below(5)]) }
  digits
}

// Its sign, point and exponent are each optional, and it's often blank, tiny or full.
fn any_real(edit rng: Rng, width: Int) -> Text {
  if rng.chance(0.4) { return ["", "", "", "5.", ".5", "1.5"][rng.below(6)] }
  sign = ["", "", "-", "+"][rng.below(4)]
  exponent = if rng.chance(0.3) { ["E5", "e-2", "E+10", "-3", "+12"][rng.below(5)] } else { "" }
  point = if rng.chance(0.7) { "." } else { "" }
  room = width - sign.size - point.size - exponent.size
  digits = random_digits(edit rng, if rng.chance(0.4) { room } else { rng.between(1, room) })
  whole = rng.between(0, digits.size)
  "{sign}{digits[..whole]}{point}{digits[whole..]}{exponent}"
}

// Each number is at the right of its field.
pub fn right_aligned_line(edit rng: Rng, forms: Forms, layout: Layout, integers: [Int]) -> Text {
  var line = layout.keyword.pad_end(layout.fields()[0].start)
  for index, field in layout.fields() {
    is_common = forms is :common or rng.chance(if field.is_integer() { 0.9 } else { 0.3 })
    value: Text = match (field.is_integer(), is_common) {
      (true, true) => "{integers[index]}"
      (true, false) => integers[index].zero_pad(rng.between(1, field.width()))
      (false, true) => common_reals[rng.below(common_reals.size)]
      (false, false) => any_real(edit rng, field.width())
    }

    line.add(value.pad_start(field.width()))
  }

  line
}

fn any_style_real(edit rng: Rng, field: Field) -> Text {
  width = field.width()
  decimal = decimals[rng.below(decimals.size)]
  match rng.below(5) {
    0 => " ".repeat(width)
    1 => other_reals[rng.below(other_reals.size)].pad_start(width)
    2 => decimal.pad_start(rng.between(decimal.size, width)).pad_end(width)
    else => decimal.pad_end(width)
  }
}

// A decimal may be anywhere in its field. A real that touches the number before it is often one of
// `short`, at the left of its field.
pub fn any_style_line(edit rng: Rng, layout: Layout, integers: [Int], short: [Text] = []) -> Text {
  var line = layout.keyword.pad_end(layout.fields()[0].start)
  for index, field in layout.fields() {
    line.add(
      if field.is_integer() {
        "{integers[index]}".pad_start(field.width())
      } else if not short.is_empty() and rng.chance(0.6) and not line.ends_with(" ") {
        short[rng.below(short.size)].pad_end(field.width())
      } else {
        any_style_real(edit rng, field)
      }
    )
  }

  line.trim_end()
}
