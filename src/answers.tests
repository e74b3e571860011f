import random
import ./damaged_models { Forms, readings, right_aligned_model }
import ./report

expect split_answer(" 13: PIN") == (13, " PIN".bytes)
expect split_answer(each("13", ": PIN", "-1: PIN", "1 3: PIN", " *13: PIN")) is none

test "a real that's left out is 0, and values are compared as numbers" {
  expect parse_reading(" LOAD\tjoint=3.0  fy=-2.5E2 ")
    == parse_reading("LOAD joint=3 fx=0 fy=-250 fz=0")
  expect report.describe_reading(parse_reading("LOAD continuation"))
    == "LOAD continuation mx=0 my=0 mz=0"
}

test "each way in which values are malformed is named" {
  expect parse_reading(each("", "load joint=3", "PIN continuation", "& mx=1")) fails :no_type
  expect parse_reading("LOAD joint=3 " + each("mx=1", "fx", "fx = 1", "* note")) fails :not_a_field(
    _, :load,
  )
  expect parse_reading("LOAD " + each("fx=1 joint=3", "joint=3 fx=1 fx=1")) fails :out_of_order(_)
  expect parse_reading("LOAD joint=3 fx=" + each("", "error", "1=1")) fails :not_a_number(_)
  expect parse_reading(each("LOAD fx=1", "BEAM beam=1 to=2")) fails :missing_integer(_)
}

test "whatever show prints for a correct line is read back" (seed: u64, forms: Forms) {
  var rng = random.new(seed)
  for reading in readings(right_aligned_model(edit rng, forms).join("\n")) {
    expect parse_reading(report.describe_reading(reading)) == reading
  }
}
