// Reads the student's answers, each of which gives the values that one line was meant to have.
import ./candidates { Candidate }
import ./cards { Card, Cards }
import ./faults { Fault }
import ./findings { Standing }
import ./fitting
import ./joints { Integers, Joints }
import ./layouts { Field, Layout }
import ./lines { Lines }
import ./numbers { Value }
import ./reader { Reading }
import ./verdicts { Ruling }

// An answer that fits its line.
pub data Answer {
  meaning: Candidate,
  is_confirmation: Bool,     // The line is sound or in its columns, and has these values as typed.
  objection: Fault? = none,  // Why it doesn't agree with the model, once that has been found.
}

pub fn Answer.integers(self) -> Integers { @meaning.integers() }

// The maps go by the model's line numbers.
pub type Answers {
  by_line: Map<Int, Answer> = Map(),
  prior_faults: Map<Int, List<Fault>> = Map(),  // What's wrong in each line without the answers.

  // The joint of each JOINT line that has nothing wrong but its tabs without the answers.
  seen_joints: Map<Int, Int> = Map(),
}

// Why an answer is refused.
pub type Problem =
  | stray_return
  | no_line_number
  | no_type
  | not_a_field(word: List<u8>, Layout)
  | out_of_order(Field)
  | not_a_number(Field)
  | missing_integer(Field)
  | repeated(line_number: Int)
  | no_data(line_number: Int)
  | wrong_type(line_number: Int, actual: Layout?)
  | changes_sound_line(line_number: Int)
  | out_of_reach(line_number: Int)

// `line_number` is the answer's own, in the file of answers.
pub data Refusal { line_number: Int, problem: Problem }

pub fn Answers.empty() -> Answers { Answers {} }

// Fails for the first answer that's refused. `rulings` are those on the model without any answers.
pub fn Answers.new(file: [u8], model: [u8], rulings: [Ruling]) -> Answers {
  claim if succeeds { lines.has_plain_endings(file) }
  claim if succeeds {
    every number: Int {
      result.was_sound(number) or verdicts.has_own_fault(rulings, number)
    }
  }

  var given = Answers {}
  for ruling in rulings {
    finding = ruling.finding
    if not finding.is_only_unannounced {
      given.prior_faults[finding.card.line.number] = finding.faults
    }

    if finding.is_only_tabbed and joints.as_read(finding.seen()) is some(joint) {
      given.seen_joints[finding.card.line.number] = joint
    }
  }

  named = named_cards(file, model)
  stray_return = lines.find_stray_return(file)
  for line in Lines(file) {
    if stray_return is some(number) and number <= line.number { break }
    given.add(line.text, named) catch problem { fail Refusal { line_number: line.number, problem } }
  }

  if stray_return is some(line_number) { fail Refusal { line_number, problem: :stray_return } }
  given
}

pub fn Answers.get(self, line_number: Int) -> read Answer? {
  // Even a lookup in an empty map, for each line, would slow down a check with no answers.
  if @by_line.is_empty() { none } else { @by_line.get(line_number) }
}

pub fn Answers.standing(self, line_number: Int) -> Standing {
  answer = @get(line_number) else return :unanswered
  if answer.objection is none { :accepted } else { :disputed }
}

// Whether the line has nothing wrong in it without the answers.
pub fn Answers.was_sound(self, line_number: Int) -> Bool { not @prior_faults.has(line_number) }

pub fn Answers.seen_joint(self, line_number: Int) -> Int? { @seen_joints.get(line_number) }

pub fn Answers.prior_faults_of(self, line_number: Int) -> [Fault] {
  @prior_faults.get(line_number) else []
}

// For each joint that an undisputed answer defines, the first line that has such an answer.
pub fn Answers.first_lines_by_joint(self) -> Map<Int, Int> {
  var first_lines = Map<Int, Int>()
  for line_number, answer in @by_line {
    if answer.meaning.layout is not :joint or answer.objection is not none { continue }
    number = answer.integers().new_joint() else continue
    edit first = first_lines.get_or_insert(number, line_number)
    first = min(first, line_number)
  }

  first_lines
}

// Notes why any answers to lines of these types don't agree with the model's joints. Returns
// whether it found any that weren't disputed before.
pub fn Answers.dispute(edit self, types: [Layout], known: Joints) -> Bool {
  claim @are_same_as(old self)

  var is_any_new = false
  for line_number, edit answer in @by_line {
    if answer.objection is not none or not types.has(answer.meaning.layout) { continue }
    answer.objection = known.objection(answer.integers(), line_number)
    if answer.objection is not none { is_any_new = true }
  }

  is_any_new
}

// Whether the same lines are answered, and the same lines were sound.
pub spec fn Answers.are_same_as(self, other: Answers) -> Bool {
  identical(@prior_faults, other.prior_faults)
    and every number: Int { @by_line.has(number) == other.by_line.has(number) }
}

// The model's lines of data whose numbers the answers name.
fn named_cards(file: [u8], model: [u8]) -> Map<Int, Card> {
  wanted = Set.of(Lines(file).filter_map(line => split_answer(line.text)?.0))
  var named = Map<Int, Card>()
  for card in Cards(model) {
    if wanted.has(card.line.number) { named[card.line.number] = card }
  }

  named
}

fn Answers.add(edit self, text: [u8], named: Map<Int, Card>) {
  (line_number, values) = split_answer(text) else fail Problem.no_line_number
  reading = parse_reading(values)
  if @by_line.has(line_number) { fail Problem.repeated(line_number) }
  card = named.get(line_number) else fail Problem.no_data(line_number)
  @by_line[line_number] = Answer(card, reading, @was_sound(line_number))
}

fn Answer.new(card: Card, reading: Reading, was_sound: Bool) -> Answer {
  (line, layout) = (card.line, reading.layout)
  if card.layout != layout { fail Problem.wrong_type(line.number, card.layout) }
  is_in_fields = reader.read_line(line.text, layout) == reading
  if was_sound and not is_in_fields { fail Problem.changes_sound_line(line.number) }
  columns = fitting.fit(card, reading) else fail Problem.out_of_reach(line.number)

  // A line can be sound and not in its columns, if a 0 that stops short touches its joint.
  is_confirmation = is_in_fields and (was_sound or card.is_in_columns())
  Answer { meaning: Candidate(card, layout, columns), is_confirmation }
}

// Takes "13: LOAD joint=3" apart at its colon.
fn split_answer(text: [u8]) -> (Int, [u8])? {
  (digits, rest) = text.cut(':')
  (try Int.of(try digits.trim().parse_digits(10)), try rest)
}

// Reads values in the form that `show` prints, such as "LOAD joint=3 fy=-250".
pub fn parse_reading(text: [u8]) -> Reading {
  words = text.words().list()
  title_size = if words.get(1) is some(word) and word == "continuation".bytes { 2 } else { 1 }
  title = words.first_items(title_size).join(" ")
  layout = Layout.all.first_where(layout => layout.title.bytes == title) else fail Problem.no_type

  fields = layout.fields()
  var values: List<Value?> = fields.map(field => if field.is_integer() { none } else { Value(0) })
  var next_field = 0
  for word in words[title_size..] {
    (name, some(number)) = word.cut('=') else fail Problem.not_a_field(word, layout)
    index = fields.find_where(field => field.name.bytes == name)
      else fail Problem.not_a_field(word, layout)
    if index < next_field { fail Problem.out_of_order(fields[index]) }
    values[index] = numbers.parse(number) else fail Problem.not_a_number(fields[index])
    next_field = index + 1
  }

  if values.find(none) is some(index) { fail Problem.missing_integer(fields[index]) }
  Reading { layout, values }
}
