// Runs the real main on a simulated machine. The tests here are of the commands themselves, and
// those in commands/ use the same helpers on each kind of line.
import server/scenarios { CommandResult, check_all_or_nothing, read_file, run_command }

// Runs a test's commands on a machine that has `model` in the file "in".
pub fn with_model(model: Str, scene: fn()) {
  scenarios.run(main, autostart: false, files: [("in", model)], scene)
}

// The same as `with_model`, with `answered` in the file "a.txt".
pub fn with_answers(model: Str, answered: Str, scene: fn()) {
  scenarios.run(main, autostart: false, files: [("in", model), ("a.txt", answered)], scene)
}

// `check` prints `stdout`, and exits with 1.
pub fn expect_faults(model: Str, stdout: Str, options: Str = "") {
  expect_run("check in {options}", model, none, CommandResult { exit_code: 1, stdout }, none)
}

// `repair` prints `stdout`, exits with 1, and changes only the lines that have a `repair` row.
pub fn expect_some_left(model: Str, stdout: Str, options: Str = "", answered: Str? = none) {
  result = CommandResult { exit_code: 1, stdout }
  expect_run("repair in out {options}", model, answered, result, with_repair_rows(model, stdout))
}

// The same, but it exits with 0.
pub fn expect_none_left(model: Str, stdout: Str, options: Str = "", answered: Str? = none) {
  result = CommandResult { stdout }
  expect_run("repair in out {options}", model, answered, result, with_repair_rows(model, stdout))
}

// `questions` prints `stdout`, and exits with 0.
pub fn expect_questions(model: Str, stdout: Str, options: Str = "", answered: Str? = none) {
  expect_run("questions in {options}", model, answered, CommandResult { stdout }, none)
}

// `saved` is what the command leaves in the file "out".
fn expect_run(command: Str, model: Str, answered: Str?, result: CommandResult, saved: Text?) {
  match answered {
    some(file) =>
      with_answers(model, file, () => expect_result("{command} --answers a.txt", result, saved))
    none => with_model(model, () => expect_result(command, result, saved))
  }
}

fn expect_result(command: Str, result: CommandResult, saved: Text?) {
  expect run_command(command) == result
  expect read_file("out") == saved
}

// The model with each of a report's `repair` rows in place of its line.
pub fn with_repair_rows(model: Str, printed: Str) -> Text {
  var rows = model.split('\n').list(), index = 0
  for row in printed.lines() {
    if row.split(':').get(1)?.to_int() is some(number) { index = number - 1 }
    if row.strip_prefix("  repair    ") is some(repaired) { rows[index] = repaired }
  }

  rows.join("\n")
}

test "layouts lists each line type's columns" with scenarios {
  stdout = """
    JOINT
      1-5    JOINT    starting in column 1
      6-10   joint    the number of a new joint
      11-20  x        a real number
      21-30  y        a real number
      31-40  z        a real number

    PIN
      1-5    PIN      starting in column 1
      6-10   joint    the number of a joint in the model

    BEAM
      1-5    BEAM     starting in column 1
      6-10   beam     a whole number, from 1 up
      11-15  from     the number of a joint in the model
      16-20  to       the number of a joint in the model
      21-30  area     a real number
      31-40  modulus  a real number
      64     &        if a continuation follows

    BEAM continuation
      1-5    &        starting in column 1
      11-20  iy       a real number
      21-30  iz       a real number
      31-40  torsion  a real number

    PLATE
      1-5    PLATE    starting in column 1
      6-10   plate    a whole number, from 1 up
      11-15  a        the number of a joint in the model
      16-20  b        the number of a joint in the model
      21-25  c        the number of a joint in the model
      26-30  d        the number of a joint in the model
      31-40  depth    a real number
      41-50  modulus  a real number
      51-60  poisson  a real number

    LOAD
      1-5    LOAD     starting in column 1
      6-10   joint    the number of a joint in the model
      11-20  fx       a real number
      21-30  fy       a real number
      31-40  fz       a real number
      64     &        if a continuation follows

    LOAD continuation
      1-5    &        starting in column 1
      11-20  mx       a real number
      21-30  my       a real number
      31-40  mz       a real number

    """
  with_model("", () => { expect run_command("layouts") == CommandResult { stdout } })
}

test "show prints what the old program reads" with scenarios {
  model = """
    * A comment
    LOAD     1      500      2.5E3
    PIN    1.0
    WALL     1
    """
  stdout = """
    2: LOAD joint=1 fx=5000 fy=2500 fz=0
    3: PIN joint=error
    4: nothing, as the line is skipped

    """
  with_model(model, () => { expect run_command("show in") == CommandResult { stdout } })
}

test "check shows a faulty line, what's read from it and what was meant" with scenarios {
  stdout = """
    in:2: 500 stops short in fx (columns 11-20), and blanks are read as zeros
      fields         [-j-][---fx---][---fy---][---fz---]                       &
      typed     LOAD     1      500
      read      LOAD joint=1 fx=5000 fy=0 fz=0
      meant     LOAD joint=1 fx=500 fy=0 fz=0
      repair    LOAD     1       500

    in: 1 faulty line, 1 repairable, 0 left for you

    """
  expect_faults("JOINT    1\nLOAD     1      500\n", stdout)
}

test "the report lists five meanings, and counts the rest" with scenarios {
  model = """
    JOINT\t12345 1 2 3

    """
  stdout = """
    in:1: column 6 has a tab, which is one column wide and isn't a blank
      fields         [-j-][---x----][---y----][---z----]
      typed     JOINT→12345 1 2 3
      read      JOINT joint=error x=5010203000 y=0 z=0
      meant     JOINT joint=123 x=45 y=1 z=23
      or        JOINT joint=123 x=45 y=12 z=3
      or        JOINT joint=1234 x=5 y=1 z=23
      or        JOINT joint=1234 x=5 y=12 z=3
      or        JOINT joint=12345 x=1 y=2 z=3
      or        6 more
      left      more than one repair is plausible

    in: 1 faulty line, 0 repairable, 1 left for you

    """
  expect_faults(model, stdout)
}

test "a sound model exits with 0, and a missing one with 2" with scenarios {
  with_model(each("", "JOINT    1\r\nPIN      1"), () => {
    expect run_command("check in") == CommandResult { stdout: "in: no faults\n" }
    expect run_command("check x")
      == CommandResult { exit_code: 2, stderr: "colcheck: \"x\": no such file or folder\n" }
  })
}

test "repair mends the clear lines in a copy, and leaves the rest as they are" with scenarios {
  rest = "\r\n*\tA comment \nLOAD     1       1250.0  \nLOAD     1 2.5"
  with_model("JOINT\t1" + rest, () => {
    run = run_command("repair in out")
    expect run.exit_code == 1
    expect run.stdout.ends_with("in: 2 faulty lines, 1 repaired in out, 1 left for you\n")
    expect read_file("out") == "JOINT    1" + rest
    expect read_file("in") == "JOINT\t1" + rest
  })
}

test "repair exits with 0 if nothing is left" with scenarios {
  with_model("JOINT 1\n", () => {
    expect run_command("repair in out").exit_code == 0
    expect run_command("check out") == CommandResult { stdout: "out: no faults\n" }
  })
}

test "repair won't replace the original" with scenarios {
  stderr = "colcheck: the repaired copy would replace the original\n"
  with_model("JOINT 1\n", () => {
    expect run_command("repair in ./in") == CommandResult { exit_code: 2, stderr }
    expect read_file("in") == "JOINT 1\n"
  })
}

test "whatever fails, the repaired copy is whole or missing" with scenarios {
  with_model("JOINT 1\n", () => check_all_or_nothing("repair in out"))
}
