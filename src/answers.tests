import random
import ./checker
import ./helpers/outcomes { readings }
import ./helpers/random_lines { Forms }
import ./helpers/random_models { right_aligned_model }
import ./report

expect split_answer(" 13: PIN") == (13, " PIN".bytes)
expect split_answer(each("13", ": PIN", "-1: PIN", "1 3: PIN", " *13: PIN")) is none

test "a real that's left out is 0, and values are compared as numbers" {
  expect parse_reading(" LOAD\tjoint=3.0  fy=-2.5E2 ")
    == parse_reading("LOAD joint=3 fx=0 fy=-250 fz=0")
  expect report.describe_reading(parse_reading("LOAD continuation"))
    == "LOAD continuation mx=0 my=0 mz=0"
}

test "each way in which values are malformed is named" {
  expect parse_reading(each("", "load joint=3", "PIN continuation", "& mx=1")) fails :no_type
  expect parse_reading("LOAD joint=3 " + each("mx=1", "fx", "fx = 1", "* note")) fails :not_a_field(
    _, :load,
  )
  expect parse_reading("LOAD " + each("fx=1 joint=3", "joint=3 fx=1 fx=1")) fails :out_of_order(_)
  expect parse_reading("LOAD joint=3 fx=" + each("", "error", "1=1")) fails :not_a_number(_)
  expect parse_reading(each("LOAD fx=1", "BEAM beam=1 to=2")) fails :missing_integer(_)
}

test "whatever show prints for a correct line is read back" (seed: u64, forms: Forms) {
  var rng = random.new(seed)
  for reading in readings(right_aligned_model(edit rng, forms).join("\n")) {
    expect parse_reading(report.describe_reading(reading)) == reading
  }
}

const sample = """
  JOINT    3
  * A comment
  LOAD     3       -250.0
  &                500   5.
  LOAD     35.0
  WALL     3
  """

fn refusal(file: Str) -> Text? {
  _ = Answers(file, sample, checker.check(sample)) catch e {
    return report.describe_refusal("a", e)
  }

  none
}

test "answers come in any order, among comments and blank lines" {
  expect refusal("* mine\r\n3: LOAD joint=3 fz=-250\r\n \t\n\n1: JOINT joint=3\r") is none
}

test "the first answer that's refused is named, with the reason" {
  sound = "has nothing wrong in it, so only the values in its fields fit"
  (answer, reason) = each(
    ("* mine\r3: LOAD joint=3 fy=-250", "the line has a carriage return that doesn't end it"),
    ("LOAD joint=3", "an answer begins with a line's number and a colon"),
    ("6: WALL joint=3", "the colon isn't followed by the name of a line type"),
    ("3: LOAD joint=3 \u{1b}=1", "?=1 isn't NAME=VALUE for a field of LOAD"),
    ("3: LOAD joint=3 fy=-250 fx=0", "fx is repeated or out of order"),
    ("3: LOAD joint=3 fy=error", "the value of fy isn't a number that a field can hold"),
    ("3: LOAD fy=-250", "joint is missing, and only a real may be left out"),
    ("1: JOINT joint=3", "line 1 already has an answer"),
    ("0: JOINT joint=3", "line 0 isn't a line of data"),
    ("2: JOINT joint=3", "line 2 isn't a line of data"),
    ("7: JOINT joint=3", "line 7 isn't a line of data"),
    ("3: JOINT joint=3 y=-250", "line 3 is a LOAD line"),
    ("4: BEAM continuation iy=500 iz=5", "line 4 is a LOAD continuation line"),
    ("6: PIN joint=3", "line 6 isn't of any line type"),
    ("4: LOAD continuation mx=5005", "line 4 {sound}"),
    ("5: LOAD joint=3 fy=5", "line 5 {sound}"),
    ("3: LOAD joint=3 fx=-2500", "moving only blanks can't give line 3 these values"),
  )

  expect refusal("1: JOINT joint=3\n\n{answer}\nnonsense\n\r\r\n") == "a:3: {reason}"
}
