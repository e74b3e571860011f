// Keeps track of the model's joints, and checks a line's joint numbers against them.
import ./cards { Card }
import ./faults { Fault }
import ./layouts { Field, Layout }
import ./lines { blanks }
import ./reader

// A joint's number has five columns.
const max_joint = 99_999
const max_integer_fields = 5

// The values of a line's integer fields, which come first in every layout.
pub type Integers { layout: Layout, values: [Int; max_integer_fields], count: Int }

// The line's integer fields have to be readable.
pub fn Integers.new(line: [u8], layout: Layout) -> Integers {
  var integers = Integers { layout, values: [0; max_integer_fields], count: 0 }
  for index, field in layout.fields() {
    if not field.is_integer() { break }
    integers.values[index] = reader.read_integer(line, field) else panic("the field is readable")
    integers.count += 1
  }

  integers
}

fn Integers.fields(self) -> [Field] { @layout.fields()[..@count] }

// The joint that the line defines, if any.
pub fn Integers.new_joint(self) -> Int? {
  if @layout is :joint and @values[0] > 0 { @values[0] } else { none }
}

// The joints that the line refers to.
pub fn Integers.used_joints(self) -> List<Int> {
  var numbers = List<Int>()
  for index, field in @fields() {
    if field.kind is :joint { numbers.push(@values[index]) }
  }

  numbers
}

// The joint that a JOINT line defines as it stands. Its integer field has to be readable, as it is
// if the line is sound or in its columns.
pub fn as_read(card: Card) -> Int? {
  if card.layout == :joint { Integers(card.line.text, :joint).new_joint() } else { none }
}

// The joint numbers that a JOINT line's body could begin with. Unless one stands apart at the right
// of its field, it may have a gap in it, or run into the next number.
pub fn leading_numbers(card: Card) -> List<Int> {
  (text, field) = (card.line.text, Layout.joint.fields()[0])
  first = card.body().words().first() else return []
  if text.skip(card.body_start, " ") + first.size == field.end and to_joint(first) is some(number) {
    return [number]
  }

  characters = card.body().filter(byte => not blanks.has(byte))
  var numbers = List<Int>()
  for size in 1..=min(field.width(), characters.size) {
    if to_joint(characters[..size]) is some(number) { numbers.push(number) }
  }

  numbers
}

fn to_joint(text: [u8]) -> Int? {
  number = try text.to_int()
  if 1 <= number <= max_joint { number } else { none }
}

data Joint {
  defined_on: Int? = none,        // The line that certainly defines it.
  contenders: Int = 0,            // How many faulty lines may have been meant to define it.
  was_in_doubt: Bool = false,     // One of them may have, and no aligned line does.
  is_used: Bool = false,          // Some line refers to it, or may have been meant to.
  is_surely_used: Bool = false,   // Some line refers to it, whichever way that line was meant.
  is_used_as_read: Bool = false,  // A line that's in its columns has it in a field.
}

pub type Joints { by_number: List<Joint> }

pub fn Joints.new() -> Joints { Joints { by_number: List.filled(max_joint + 1, Joint {}) } }

// The first line to define a joint keeps it.
pub fn Joints.define(edit self, number: Int, line_number: Int) {
  edit joint = @by_number[number]
  if joint.defined_on is none { joint.defined_on = line_number }
}

pub fn Joints.add_contender(edit self, numbers: [Int]) {
  for number in numbers {
    edit joint = @by_number[number]
    joint.contenders += 1
    if joint.defined_on is none { joint.was_in_doubt = true }
  }
}

pub fn Joints.remove_contender(edit self, numbers: [Int]) {
  for number in numbers { @by_number[number].contenders -= 1 }
}

pub fn Joints.note_uses(edit self, integers: Integers) {
  for index, field in integers.fields() {
    number = integers.values[index]
    if field.kind is :joint and number > 0 { @by_number[number].is_used = true }
  }
}

// An aligned line has only one meaning, which is what's read from it.
pub fn Joints.note_aligned_uses(edit self, integers: Integers) {
  for index, field in integers.fields() {
    number = integers.values[index]
    if field.kind is not :joint or number <= 0 { continue }
    edit joint = @by_number[number]
    (joint.is_used, joint.is_surely_used, joint.is_used_as_read) = (true, true, true)
  }
}

pub fn Joints.note_sure_uses(edit self, numbers: [Int]) {
  for number in numbers { @by_number[number].is_surely_used = true }
}

pub fn Joints.is_surely_used(self, number: Int) -> Bool { @by_number[number].is_surely_used }

// The integers have to be those in the fields of a line that's in its columns.
pub fn Joints.note_uses_as_read(edit self, integers: Integers) {
  for index, field in integers.fields() {
    number = integers.values[index]
    if field.kind is :joint and number > 0 { @by_number[number].is_used_as_read = true }
  }
}

pub fn Joints.is_used_as_read(self, number: Int) -> Bool { @by_number[number].is_used_as_read }

// Whether all the joints that a line refers to are certainly defined.
pub fn Joints.are_certain(self, integers: Integers) -> Bool {
  for index, field in integers.fields() {
    if field.kind is :joint and @by_number[integers.values[index]].defined_on is none {
      return false
    }
  }

  true
}

// Whether the model uses a joint that just one faulty line could define.
pub fn Joints.depends_on_contender(self, number: Int) -> Bool {
  joint = @by_number[number]
  joint.is_used and joint.defined_on is none and joint.contenders == 1
}

// Returns the first reason why a line can't have these integers. A joint that a faulty line may
// define gets the benefit of the doubt.
pub fn Joints.objection(self, integers: Integers, line_number: Int) -> Fault? {
  for index, field in integers.fields() {
    number = integers.values[index]
    if number <= 0 { return :not_positive(field) }
    match field.kind {
      :new_joint => if @by_number[number].defined_on is some(other) and other != line_number {
        return :redefined_joint(number, other)
      }
      :joint => {
        joint = @by_number[number]
        if joint.defined_on is none and joint.contenders == 0 { return :unknown_joint(number) }
        if integers.names_joint_before(index, number) { return :repeated_joint(number) }
      }
      :label | :real => {}
    }
  }

  none
}

// Whether an objection only comes from how the misaligned JOINT lines were settled.
pub fn Joints.rests_on_guess(self, objection: Fault) -> Bool {
  objection is :unknown_joint(number) | :redefined_joint(number, _)
    and @by_number[number].was_in_doubt
}

fn Integers.names_joint_before(self, end: Int, number: Int) -> Bool {
  for index, field in @fields()[..end] {
    if @values[index] == number and field.kind is :joint { return true }
  }

  false
}

test "every layout's integer fields come first, and fit the table" {
  fields = each(Layout.all).fields()
  count = fields.count(field => field.is_integer())
  expect count <= max_integer_fields
  expect fields[..count].all(field => field.is_integer() and 10.pow(field.width()) - 1 == max_joint)
}
