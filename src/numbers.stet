// How the old program turns one field's characters into a number.

// An exact decimal, digits * 10^exponent. Each number has only one form, so == compares values.
pub type Value { digits: Int, exponent: Int }

pub fn Value.new(digits: Int, exponent: Int = 0) -> Value {
  if digits == 0 { return Value { digits: 0, exponent: 0 } }
  var value = Value { digits, exponent }
  while value.digits % 10 == 0 {
    value.digits /= 10
    value.exponent += 1
  }

  value
}

// A value is written out in full up to this power of ten, so that an extra zero is easy to see.
const largest_plain_exponent = 12

pub Value is Shown {
  fn text(self) -> Text {
    sign = if @digits < 0 { "-" } else { "" }
    digits = "{@digits.abs()}"
    if @exponent.abs() > largest_plain_exponent {
      "{sign}{with_point(digits, digits.size - 1)}E{@exponent + digits.size - 1}"
    } else if @exponent < 0 {
      "{sign}{with_point(digits.pad_start(1 - @exponent, '0'), -@exponent)}"
    } else {
      "{sign}{digits}{"0".repeat(@exponent)}"
    }
  }
}

fn with_point(digits: Str, places: Int) -> Text {
  if places == 0 { return digits }
  point = digits.size - places
  "{digits[..point]}.{digits[point..]}"
}

pub fn is_sign(byte: u8) -> Bool { byte is '+' | '-' }
pub fn is_exponent_letter(byte: u8) -> Bool { byte is 'E' | 'e' }

// Reads a field as FORTRAN 66's I format does. Blanks are zeros, even at the end.
pub fn read_integer(field: [u8]) -> Int? {
  text = field.trim_start_chars(" ")
  if text.is_empty() { 0 } else { read_signed(text) }
}

const exponent_starts = ascii_set("Ee+-")

// Reads a field as FORTRAN 66's Fw.0 format does. Blanks are zeros, even in an exponent, and an
// exponent that has a sign needs no E.
pub fn read_real(field: [u8]) -> Value? {
  text = field.trim_start_chars(" ")
  if text.is_empty() { return Value(0) }

  (sign, unsigned) = split_sign(text)
  mantissa_end = unsigned.find_in_or_end(exponent_starts)
  (whole, after_point) = unsigned[..mantissa_end].cut('.')
  fraction = after_point else []
  if whole.is_empty() and fraction.is_empty() { return none }

  digits = (try read_digits(whole)) * 10.pow(fraction.size) + (try read_digits(fraction))
  Value(sign * digits, (try read_exponent(unsigned[mantissa_end..])) - fraction.size)
}

fn read_exponent(text: [u8]) -> Int? {
  first = text.first() else return 0
  read_signed(if is_exponent_letter(first) { text[1..] } else { text })
}

fn read_signed(text: [u8]) -> Int? {
  (sign, digits) = split_sign(text)
  if digits.is_empty() { none } else { sign * (try read_digits(digits)) }
}

fn split_sign(text: [u8]) -> (Int, [u8]) {
  match text {
    ['-', ..] => (-1, text[1..])
    ['+', ..] => (1, text[1..])
    else => (1, text)
  }
}

// No field has more than ten columns, so the total fits.
fn read_digits(text: [u8]) -> Int? {
  var total = 0
  for byte in text {
    digit = if byte == ' ' { 0 } else { try byte.to_digit(10) }
    total = total * 10 + digit
  }

  total
}

expect read_integer("   12") == 12
expect read_integer("  12 ") == 120
expect read_integer("- 1 2") == -102
expect read_integer("     ") == 0

test "an integer has only a sign and digits" {
  expect read_integer(each("  1.0", "    -", "  1-2", "  1E2", "\t   1", "   1O")) is none
}

test "reals are read and shown exactly" {
  (field, shown) = each(
    ("       500", "500"),
    ("      500 ", "5000"),
    ("   500.   ", "500"),
    ("    12 5.0", "1205"),
    ("    -.0125", "-0.0125"),
    ("     2.1E5", "210000"),
    ("    2.1E5 ", "2.1E50"),
    ("     1.5-3", "0.0015"),
    ("1e-5      ", "1E-5000000"),
    ("      -0.0", "0"),
    ("          ", "0"),
  )

  expect "{try read_real(field)}" == shown
}

test "a malformed real isn't read" {
  expect read_real(each("1.2.3", ".", "-", "E5", "1E", "1E+", "1E2.0", "--1", "1,5", "1E -2"))
    is none
}
