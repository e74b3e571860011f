import ./checker

fn messages(model: Str) -> List<Text> {
  checker.check(model).flat_map(ruling => {
    ruling.finding.faults.map(fault => describe_fault(fault, ruling.finding.card.line.text))
  })
}

fn marked(line: Str) -> Text { line.pad_end(63) + "&" }

test "each fault in a line is named" {
  (line, message) = each(
    ("JOINT    1      500.0", "500.0 straddles x (columns 11-20) and y (columns 21-30)"),
    ("JOINT    1      500", "500 stops short in x (columns 11-20), and blanks are read as zeros"),
    ("JOINT    1    2.1E5", "2.1E5 stops short in x (columns 11-20), and blanks are read as zeros"),
    ("JOINT    1    12 5.0", "12 5.0 has a gap in x (columns 11-20), and blanks are read as zeros"),
    ("JOINT    1      1O.5", "1O.5 can't be read as x (columns 11-20)"),
    ("JOINT    1      \u{1b}[2J", "?[2J can't be read as x (columns 11-20)"),
    ("JOINT\t1", "column 6 has a tab, which is one column wide and isn't a blank"),
    ("JOINT    1".pad_end(40) + "7.5", "7.5 uses column 41, which isn't read"),
    ("JOINT    1".pad_end(64) + "7.5", "7.5 uses column 65, which isn't read"),
    (" JOINT   1", "columns 1-5 don't hold the name as it should be"),
    ("WALL     1", "the line doesn't begin with the name of a line type"),
  )

  expect messages(line) == [message]
}

test "each break in a continuation is named" {
  joint = "JOINT    1\n"
  dangling = "the line ends with &, but no continuation of it follows"
  unannounced = "the line before doesn't announce this continuation with & in column 64"
  expect messages(joint + marked("LOAD     1") + "\n&") == []
  expect messages(joint + marked("LOAD     1")) == [dangling]
  expect messages(joint + marked("LOAD     1") + "\nPIN      1")
    == [dangling, "the line is read as a continuation, but doesn't begin with &"]
  expect messages(joint + "LOAD     1\n&") == [unannounced]
  expect messages(joint + "LOAD     1 &\n&")
    == ["the & is in column 12, and not in 64", unannounced]
  expect messages(marked("JOINT    1") + "\n&")
    == [dangling, "this continuation doesn't follow a line that can be continued"]
}

test "joint numbers are checked against the whole model" {
  (line, expected) = each(
    ("BEAM     1    1    2", ""),
    ("BEAM     1    1   20", "joint 20 isn't in the model"),
    ("BEAM     1    2    2", "joint 2 is connected to itself"),
    ("BEAM     1    2", "to (columns 16-20) needs a number from 1 up"),
    ("JOINT   -1", "joint (columns 6-10) needs a number from 1 up"),
    ("JOINT    1", "joint 1 is also defined on line 1"),
    ("JOINT99999", ""),
  )

  expect messages("JOINT    1\n{line}\nJOINT    2").join("; ") == expected
}

test "only the first few of many candidates are listed" {
  model = "PLATE  12345678912345678912.3456789.12345678.9123"
  [ruling] = checker.check(model) else panic("there's one faulty line")
  rows = describe_meanings(ruling).lines()
  expect rows.size == 6
  expect rows[5] == "  ruled out {ruling.finding.ruled_out.size - 5} more"
}

test "each reason for leaving a line with one plausible repair is given" {
  (lines, reason) = each(
    ("LOAD     1 &", "the continuation has to be put right first"),
    ("LOAD    1 2", "you may have meant what's ruled out, and a repair would hide that"),
    ("JOINT    7      1O.0\nPIN 7", "a faulty JOINT line has to be put right first"),
    (
      "LOAD 1 100 1234.56789",
      "two numbers would still look like one, so give each a decimal point",
    ),
  )

  model = "JOINT    1\n{lines}"
  expect checker.check(model).last().map(describe_verdict) == "  left      {reason}\n"
}

test "a question shows the line and its first five meanings as the report does" {
  [ruling] = checker.check("JOINT\t12345 1 2 3") else panic("there's one faulty line")
  expect ruling.finding.meant.size > 5

  meanings = describe_meanings(ruling).lines()[..5].map(row => "*1: {row[12..]}\n")
  expect describe_question(ruling) == "* line 1: JOINT→12345 1 2 3\n{meanings.join("")}\n"
}
