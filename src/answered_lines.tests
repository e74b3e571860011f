// Checks what the whole checker makes of small models with answers.
import ./checker
import ./helpers/outcomes { judged, reported, rulings_on, saved }
import ./report

test "an answered line is repaired even if two of its numbers then touch" {
  answered = "1: JOINT joint=1 x=100 y=1234.56789"
  expect saved("JOINT 1 100 1234.56789", answered) == "JOINT    1       1001234.56789"
  expect judged("JOINT    1       1001234.56789", answered) == []
}

test "a line that isn't in its columns is confirmed only if it had nothing wrong" {
  expect judged("JOINT    1\nLOAD     10", "2: LOAD joint=1") == []
  expect judged("JOINT    1\nLOAD     10\nJOINT   10", "2: LOAD joint=1") == [(2, :repair)]
}

test "a confirmed line is reported for any fault but numbers that touch" {
  model = "JOINT    3\nLOAD     3         512.5".pad_end(73) + "&\n&"
  expect reported(rulings_on(model, "2: LOAD joint=3 fx=5 fy=12.5"))[..3] == [
    "in:2: the & is in column 63, and not in 64",
    "answer LOAD joint=3 fx=5 fy=12.5 fz=0",
    "repair LOAD 3 5 12.5 &",
  ]

  expect reported(rulings_on("JOINT    2\nLOAD    2150.0", "2: LOAD joint=21 fx=50")) == [
    "in:2: joint 21 isn't in the model",
    "answer LOAD joint=21 fx=50 fy=0 fz=0",
    "ruled out joint 21 isn't in the model",
    "left your answer doesn't agree with the model",
  ]
}

test "a confirmed continuation needs nothing but to be announced" {
  (line, answered) = ("&              -15005.  ", "3: LOAD continuation mx=-1500 my=5")
  expect judged("JOINT    3\nLOAD 3 &\n{line}", answered) == [(2, :repair), (3, :announced)]
  expect saved("JOINT    3\nLOAD 3 &\n{line}", answered).ends_with(line)
  expect judged("JOINT    3\nLOAD     3\n{line}", answered) == [(3, :broken_continuation)]
}

test "an answered line is left if it's swallowed, or its joint is in doubt" {
  expect judged("JOINT    3\n{"LOAD     3".pad_end(63)}&\nPIN 3", "3: PIN joint=3")
    == [(2, :broken_continuation), (3, :broken_continuation)]
  expect judged("JOINT    7      1O.0\nPIN 7", "2: PIN joint=7")
    == [(1, :no_repair), (2, :doubtful_joint)]
}

test "an answer that doesn't agree with the model is left, with the reason" {
  (values, reason) = each(
    ("beam=0 from=1 to=3 area=3", "beam (columns 6-10) needs a number from 1 up"),
    ("beam=1 from=33 to=0", "joint 33 isn't in the model"),
    ("beam=1 from=3 to=3", "joint 3 is connected to itself"),
  )

  model = "JOINT    3\nBEAM 1 3 3" + each("", " &")
  expect reported(rulings_on(model, "2: BEAM {values}")).last_items(2)
    == ["ruled out {reason}", "left your answer doesn't agree with the model"]
}

test "an aligned line with an unknown joint is repaired, even if an answer defines that joint" {
  model = "JOINT    2\nLOAD    21        50\nJOINT    2         1"
  answered = "2: LOAD joint=2 fx=150" + each("", "\n3: JOINT joint=21")
  expect saved(model, answered).lines()[1] == "LOAD     2       150"
  expect reported(rulings_on(model, answered))[0] == "in:2: joint 21 isn't in the model"
}

test "of two answered lines that define one joint, the earlier keeps it" {
  model = "JOINT 12\n" + each("JOINT 12", "JOINT   12")
  answered = "2: JOINT joint=12\n1: JOINT joint=12"
  expect judged(model, answered) == [(1, :repair), (2, :disputed)]
  expect reported(rulings_on(model, answered)).has("ruled out joint 12 is also defined on line 1")
}

test "a line with nothing wrong keeps its joint from an answer, and a faulty one gives way" {
  expect judged("JOINT 12\nJOINT   12", "1: JOINT joint=12") == [(1, :disputed)]
  expect judged("JOINT   12\nJOINT   12", "1: JOINT joint=12") == [(2, :no_repair)]
  expect judged("JOINT    1\nJOINT    1         2\nJOINT   125.", "2: JOINT joint=12")
    == [(2, :disputed)]
  expect judged("JOINT 7\nJOINT 7", "2: JOINT joint=7") == [(1, :no_repair), (2, :repair)]
}

test "an answer settles the JOINT line that it uses, but only if it agrees with the model" {
  model = "JOINT   1018.0      3.5\nJOINT    5\nBEAM     1    1    0         1        56"
  expect judged(model, "3: BEAM beam=1 from=101 to=5 area=6") == [(1, :repair), (3, :repair)]
  expect judged(model, "3: BEAM beam=1 from=101 to=56") == [(1, :ambiguous), (3, :disputed)]
}

test "no line is repaired onto the joint of a line whose answer doesn't agree" {
  model = "JOINT    1\n JOINT   12\nPIN 12\nPIN     12"
  expect judged(model, "2: JOINT joint=1 x=2" + each("", "\n3: PIN joint=12"))
    == [(2, :disputed), (3, :doubtful_joint)]
}

test "an answer doesn't get another line repaired that had nothing wrong" {
  model = "JOINT     12\nLOAD    1250.0"
  expect judged(model, "") == [(1, :repair)]
  expect judged(model, "1: JOINT joint=1 x=2") == [(1, :repair), (2, :doubtful_meaning)]
}

test "no line is repaired onto a joint that only the repair of a sound line would define" {
  model = "JOINT   125.\nLOAD      12\nJOINT  125"
  expect judged(model, "") == [(2, :repair)]
  expect judged(model, "2: LOAD joint=1 fx=2") == [(1, :doubtful_meaning), (2, :doubtful_joint)]
}

test "a question on a line that had nothing wrong offers only the meaning that fits" {
  model = "JOINT   12\nJOINT     17\nLOAD    1250.0"
  expect judged(model, "") == [(2, :repair)]

  doubted = checker.check_answered(model, "2: JOINT joint=1 x=7")[1]
  expect doubted.verdict == :ambiguous
  expect report.describe_question(doubted)
    == "* line 3: LOAD    1250.0\n*3: LOAD joint=12 fx=50 fy=0 fz=0\n\n"
}

test "an answer closes any gap" {
  expect saved("JOINT   12\nPIN 1 2", "2: PIN joint=12") == "JOINT   12\nPIN     12"
}

test "an answer cuts a zero from an integer" {
  expect saved("JOINT 1.0 5.0", "1: JOINT joint=1 y=5") == "JOINT    1        .0       5.0"
}
