// Reads the student's answers, each of which gives the values that one line was meant to have.
import ./layouts { Field, Layout }
import ./numbers { Value }
import ./reader { Reading }

// Why an answer is refused.
pub type Problem =
  | no_line_number
  | no_type
  | not_a_field(word: List<u8>, Layout)
  | out_of_order(Field)
  | not_a_number(Field)
  | missing_integer(Field)

// Takes "13: LOAD joint=3" apart at its colon.
fn split_answer(text: [u8]) -> (Int, [u8])? {
  (digits, rest) = text.cut(':')
  (try Int.of(try digits.trim().parse_digits(10)), try rest)
}

// Reads values in the form that `show` prints, such as "LOAD joint=3 fy=-250".
pub fn parse_reading(text: [u8]) -> Reading {
  words = text.words().list()
  title_size = if words.get(1) is some(word) and word == "continuation".bytes { 2 } else { 1 }
  title = words.first_items(title_size).join(" ")
  layout = Layout.all.first_where(layout => layout.title.bytes == title) else fail Problem.no_type

  fields = layout.fields()
  var values: List<Value?> = fields.map(field => if field.is_integer() { none } else { Value(0) })
  var next_field = 0
  for word in words[title_size..] {
    (name, some(number)) = word.cut('=') else fail Problem.not_a_field(word, layout)
    index = fields.find_where(field => field.name.bytes == name)
      else fail Problem.not_a_field(word, layout)
    if index < next_field { fail Problem.out_of_order(fields[index]) }
    values[index] = numbers.parse(number) else fail Problem.not_a_number(fields[index])
    next_field = index + 1
  }

  if values.find(none) is some(index) { fail Problem.missing_integer(fields[index]) }
  Reading { layout, values }
}
