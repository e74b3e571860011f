// How the old program turns one field's characters into a number.

// An exact decimal, digits * 10^exponent. Each number has only one form, so == compares values.
pub type Value { digits: Int, exponent: Int }

pub fn Value.new(digits: Int, exponent: Int = 0) -> Value {
  if digits == 0 { return Value { digits: 0, exponent: 0 } }
  var value = Value { digits, exponent }
  while value.digits % 10 == 0 {
    value.digits /= 10
    value.exponent += 1
  }

  value
}

// A value is written out in full up to this power of ten, so that an extra zero is easy to see.
const largest_plain_exponent = 12

pub Value is Shown {
  fn text(self) -> Text {
    sign = if @digits < 0 { "-" } else { "" }
    digits = "{@digits.abs()}"
    if @exponent.abs() > largest_plain_exponent {
      "{sign}{with_point(digits, digits.size - 1)}E{@exponent + digits.size - 1}"
    } else if @exponent < 0 {
      "{sign}{with_point(digits.pad_start(1 - @exponent, '0'), -@exponent)}"
    } else {
      "{sign}{digits}{"0".repeat(@exponent)}"
    }
  }
}

fn with_point(digits: Str, places: Int) -> Text {
  if places == 0 { return digits }
  point = digits.size - places
  "{digits[..point]}.{digits[point..]}"
}

pub fn is_sign(byte: u8) -> Bool { byte is '+' | '-' }
pub fn is_exponent_letter(byte: u8) -> Bool { byte is 'E' | 'e' }

// Reads a field as FORTRAN 66's I format does. Blanks are zeros, even at the end.
pub fn read_integer(field: [u8]) -> Int? {
  text = field.trim_start_chars(" ")
  if text.is_empty() { 0 } else { read_signed(text) }
}

const exponent_starts = ascii_set("Ee+-")

// Reads a field as FORTRAN 66's Fw.0 format does. Blanks are zeros, even in an exponent, and an
// exponent that has a sign needs no E.
pub fn read_real(field: [u8]) -> Value? {
  text = field.trim_start_chars(" ")
  if text.is_empty() { return Value(0) }

  (sign, unsigned) = split_sign(text)
  mantissa_end = unsigned.find_in_or_end(exponent_starts)
  (whole, after_point) = unsigned[..mantissa_end].cut('.')
  fraction = after_point else []
  if whole.is_empty() and fraction.is_empty() { return none }

  digits = (try read_digits(whole)) * 10.pow(fraction.size) + (try read_digits(fraction))
  Value(sign * digits, (try read_exponent(unsigned[mantissa_end..])) - fraction.size)
}

fn read_exponent(text: [u8]) -> Int? {
  first = text.first() else return 0
  read_signed(if is_exponent_letter(first) { text[1..] } else { text })
}

fn read_signed(text: [u8]) -> Int? {
  (sign, digits) = split_sign(text)
  if digits.is_empty() { none } else { sign * (try read_digits(digits)) }
}

fn split_sign(text: [u8]) -> (Int, [u8]) {
  match text {
    ['-', ..] => (-1, text[1..])
    ['+', ..] => (1, text[1..])
    else => (1, text)
  }
}

// No field has more than ten columns, so the total fits.
fn read_digits(text: [u8]) -> Int? {
  var total = 0
  for byte in text {
    digit = if byte == ' ' { 0 } else { try byte.to_digit(10) }
    total = total * 10 + digit
  }

  total
}

// Reads a number that isn't in a field, so it has no blanks and may be of any length. Returns none
// if it's malformed, or too precise or too large for a Value, and so for any field.
pub fn parse(text: [u8]) -> Value? {
  (sign, unsigned) = split_sign(text)
  mantissa_end = unsigned.find_in_or_end(exponent_starts)
  (whole, after_point) = unsigned[..mantissa_end].cut('.')
  digits = concat([whole, after_point else []])
  exponent: [u8] = match unsigned.get(mantissa_end) {
    none => "0"
    some(first) if is_exponent_letter(first) => unsigned[mantissa_end + 1..]
    some(_) => unsigned[mantissa_end..]
  }

  if not is_digits(digits) or not is_digits(split_sign(exponent).1) { return none }
  significant = digits.trim_end_chars("0")
  if significant.is_empty() { return Value(0) }
  power = try (try exponent.to_int()).checked_add(whole.size - significant.size)
  Value(sign * (try significant.to_int()), power)
}

fn is_digits(text: [u8]) -> Bool { not text.is_empty() and text.all(byte => byte.is_digit()) }

expect read_integer("   12") == 12
expect read_integer("  12 ") == 120
expect read_integer("- 1 2") == -102
expect read_integer("     ") == 0

test "an integer has only a sign and digits" {
  expect read_integer(each("  1.0", "    -", "  1-2", "  1E2", "\t   1", "   1O")) is none
}

test "reals are read and shown exactly" {
  (field, shown) = each(
    ("       500", "500"),
    ("      500 ", "5000"),
    ("   500.   ", "500"),
    ("    12 5.0", "1205"),
    ("    -.0125", "-0.0125"),
    ("     2.1E5", "210000"),
    ("    2.1E5 ", "2.1E50"),
    ("     1.5-3", "0.0015"),
    ("1e-5      ", "1E-5000000"),
    ("      -0.0", "0"),
    ("          ", "0"),
  )

  expect "{try read_real(field)}" == shown
}

test "a malformed real isn't read" {
  expect read_real(each("1.2.3", ".", "-", "E5", "1E", "1E+", "1E2.0", "--1", "1,5", "1E -2"))
    is none
}

test "a number is parsed exactly, however it's written" {
  zeros = "0".repeat(30)
  text = each("2.1E8", "+210000000", "21e+7", ".21+9", "{zeros}21{zeros}E-23", "0.{zeros}21E39")
  expect parse(text) == Value(21, 7)
  expect parse("-0E1{zeros}") == Value(0)
}

test "a number that's malformed, or beyond any field, isn't parsed" {
  expect parse(
    each("", ".", "-", "E5", "0E", "0E+", "1E2.0", "--1", "1.2.3", "1 2", "1_0", "error")
  ) is none
  expect parse(each("1.00000000000000000001", "10E9223372036854775807", "1E-99999999999999999999"))
    is none
}

test "whatever a field holds is parsed alike as it's typed and as it's shown" (picks: [u8; 10]) {
  alphabet = "0001259999.E+-"
  field = picks.map(pick => alphabet[Int(pick) % alphabet.size])[each(0..10)..]
  expect parse(field) == read_real(field)
  if read_real(field) is some(value) { expect parse("{value}") == value }
}

expect parse("{Value(9999999, 12)}") == Value(9999999, 12)
