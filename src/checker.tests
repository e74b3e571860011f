fn with_joints(numbers: [Int], rest: Str) -> Text {
  numbers.map(number => "JOINT{"{number}".pad_start(5)}\n").join("") + rest
}

// The plausible repairs of all the faulty lines.
fn meant(model: Str) -> List<Text> {
  check(model)
    .flat_map(ruling => ruling.finding.meant.map(candidate => candidate.text.utf8_lossy()))
}

test "the model's joints decide where a joint number ends" {
  line = "LOAD    1250.0"
  expect meant(with_joints([1], line)) == ["LOAD     1     250.0"]
  expect meant(with_joints([125], line)) == ["LOAD   125       0.0"]
  expect meant(with_joints([1, 12], line)) == ["LOAD     1     250.0", "LOAD    12      50.0"]

  model = with_joints([2], line)
  [ruling] = check(model) else panic("there's one finding")
  expect ruling.finding.meant.is_empty()
  expect ruling.finding.ruled_out
    == [:unknown_joint(1), :unknown_joint(12), :unknown_joint(125), :unknown_joint(1250)]
}

test "numbers may touch if the old program divides them in the only plausible place" {
  expect check(with_joints([12], "LOAD    1250.0")).is_empty()
}

test "a straddle is reported even if it happens to change no value" {
  expect meant(with_joints([1], "LOAD     1      500.0")) == ["LOAD     1     500.0"]
}

test "a JOINT line doesn't mean a joint that's defined elsewhere" {
  expect meant(with_joints([12], "JOINT   125.")) == ["JOINT    1       25."]
  expect check(with_joints([1], "JOINT   125.")).is_empty()
}

test "a JOINT line means the joint that the model lacks" {
  expect meant("JOINT   125.") == ["JOINT    1       25.", "JOINT   12        5."]
  expect meant("JOINT   125.\nPIN      1") == ["JOINT    1       25."]
  expect meant("PIN 1\nJOINT   125.") == ["PIN      1", "JOINT    1       25."]
}

test "two faulty lines are never settled as the same joint" {
  expect meant("JOINT   1\nJOINT  1") == ["JOINT    1"]
}

test "a faulty JOINT line isn't reported again wherever its joint is used" {
  model = each("JOINT   7", "JOINT    7      1O.0", "JOINT\t7") + "\nPIN      7"
  expect check(model).map(ruling => ruling.finding.card.line.number) == [1]
}

test "a joint that touches the one before and stops short is reported" {
  expect meant(with_joints([125, 1250], "BEAM     2 1250125")) == ["BEAM     2 1250  125"]
}
