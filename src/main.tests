// Runs the real main on a simulated machine. The tests here are of the commands themselves, and
// those in commands/ use the same helpers on each kind of line.
import server/scenarios { CommandResult, check_all_or_nothing, read_file, run_command }

// Runs a test's commands on a machine that has `model` in the file "in".
pub fn with_model(model: Str, scene: fn()) {
  scenarios.run(main, autostart: false, files: [("in", model)], scene)
}

// The same as `with_model`, with `answered` in the file "a.txt".
pub fn with_answers(model: Str, answered: Str, scene: fn()) {
  scenarios.run(main, autostart: false, files: [("in", model), ("a.txt", answered)], scene)
}

// `check` prints `stdout`, and exits with 1.
pub fn expect_faults(model: Str, stdout: Str, options: Str = "") {
  expect_run("check in {options}", model, none, CommandResult { exit_code: 1, stdout }, none)
}

// `repair` prints `stdout`, exits with 1, and changes only the lines that have a `repair` row.
pub fn expect_some_left(model: Str, stdout: Str, options: Str = "", answered: Str? = none) {
  result = CommandResult { exit_code: 1, stdout }
  expect_run("repair in out {options}", model, answered, result, with_repair_rows(model, stdout))
}

// The same, but it exits with 0.
pub fn expect_none_left(model: Str, stdout: Str, options: Str = "", answered: Str? = none) {
  result = CommandResult { stdout }
  expect_run("repair in out {options}", model, answered, result, with_repair_rows(model, stdout))
}

// `questions` prints `stdout`, and exits with 0.
pub fn expect_questions(model: Str, stdout: Str, options: Str = "", answered: Str? = none) {
  expect_run("questions in {options}", model, answered, CommandResult { stdout }, none)
}

// `saved` is what the command leaves in the file "out".
fn expect_run(command: Str, model: Str, answered: Str?, result: CommandResult, saved: Text?) {
  match answered {
    some(file) =>
      with_answers(model, file, () => expect_result("{command} --answers a.txt", result, saved))
    none => with_model(model, () => expect_result(command, result, saved))
  }
}

fn expect_result(command: Str, result: CommandResult, saved: Text?) {
  expect run_command(command) == result
  expect read_file("out") == saved
}

// The model with each of a report's `repair` rows in place of its line.
pub fn with_repair_rows(model: Str, printed: Str) -> Text {
  var rows = model.split('\n').list(), index = 0
  for row in printed.lines() {
    if row.split(':').get(1)?.to_int() is some(number) { index = number - 1 }
    if row.strip_prefix("  repair    ") is some(repaired) { rows[index] = repaired }
  }

  rows.join("\n")
}

test "layouts lists each line type's columns" with scenarios {
  stdout = """
    JOINT
      1-5    JOINT    starting in column 1
      6-10   joint    the number of a new joint
      11-20  x        a real number
      21-30  y        a real number
      31-40  z        a real number

    PIN
      1-5    PIN      starting in column 1
      6-10   joint    the number of a joint in the model

    BEAM
      1-5    BEAM     starting in column 1
      6-10   beam     a whole number, from 1 up
      11-15  from     the number of a joint in the model
      16-20  to       the number of a joint in the model
      21-30  area     a real number
      31-40  modulus  a real number
      64     &        if a continuation follows

    BEAM continuation
      1-5    &        starting in column 1
      11-20  iy       a real number
      21-30  iz       a real number
      31-40  torsion  a real number

    PLATE
      1-5    PLATE    starting in column 1
      6-10   plate    a whole number, from 1 up
      11-15  a        the number of a joint in the model
      16-20  b        the number of a joint in the model
      21-25  c        the number of a joint in the model
      26-30  d        the number of a joint in the model
      31-40  depth    a real number
      41-50  modulus  a real number
      51-60  poisson  a real number

    LOAD
      1-5    LOAD     starting in column 1
      6-10   joint    the number of a joint in the model
      11-20  fx       a real number
      21-30  fy       a real number
      31-40  fz       a real number
      64     &        if a continuation follows

    LOAD continuation
      1-5    &        starting in column 1
      11-20  mx       a real number
      21-30  my       a real number
      31-40  mz       a real number

    """
  with_model("", () => { expect run_command("layouts") == CommandResult { stdout } })
}

test "show prints what the old program reads" with scenarios {
  model = """
    * A comment
    LOAD     1      500      2.5E3
    PIN    1.0
    WALL     1
    """
  stdout = """
    2: LOAD joint=1 fx=5000 fy=2500 fz=0
    3: PIN joint=error
    4: nothing, as the line is skipped

    """
  with_model(model, () => { expect run_command("show in") == CommandResult { stdout } })
}

test "check shows a faulty line, what's read from it and what was meant" with scenarios {
  stdout = """
    in:2: 500 stops short in fx (columns 11-20), and blanks are read as zeros
      fields         [-j-][---fx---][---fy---][---fz---]                       &
      typed     LOAD     1      500
      read      LOAD joint=1 fx=5000 fy=0 fz=0
      meant     LOAD joint=1 fx=500 fy=0 fz=0
      repair    LOAD     1       500

    in: 1 faulty line, 1 repairable, 0 left for you

    """
  expect_faults("JOINT    1\nLOAD     1      500\n", stdout)
}

test "a sound model exits with 0, and a missing one with 2" with scenarios {
  with_model(each("", "JOINT    1\r\nPIN      1"), () => {
    expect run_command("check in") == CommandResult { stdout: "in: no faults\n" }
    expect run_command("check x")
      == CommandResult { exit_code: 2, stderr: "colcheck: \"x\": no such file or folder\n" }
  })
}

test "repair mends the clear lines in a copy, and leaves the rest as they are" with scenarios {
  rest = "\r\n*\tA comment \nLOAD     1       1250.0  \nLOAD     1 2.5"
  with_model("JOINT\t1" + rest, () => {
    run = run_command("repair in out")
    expect run.exit_code == 1
    expect run.stdout.ends_with("in: 2 faulty lines, 1 repaired in out, 1 left for you\n")
    expect read_file("out") == "JOINT    1" + rest
    expect read_file("in") == "JOINT\t1" + rest
  })
}

test "repair exits with 0 if nothing is left" with scenarios {
  with_model("JOINT 1\n", () => {
    expect run_command("repair in out").exit_code == 0
    expect run_command("check out") == CommandResult { stdout: "out: no faults\n" }
  })
}

test "repair won't replace the original" with scenarios {
  stderr = "colcheck: the repaired copy would replace the original\n"
  with_model("JOINT 1\n", () => {
    expect run_command("repair in ./in") == CommandResult { exit_code: 2, stderr }
    expect read_file("in") == "JOINT 1\n"
  })
}

test "whatever fails, the repaired copy is whole or missing" with scenarios {
  with_model("JOINT 1\n", () => check_all_or_nothing("repair in out"))
}

const tabbed_joint = "JOINT\t 7\t\t 6.0\t   3.5\nPIN      7\n"

test "without --tabs, a line that two widths explain is left" with scenarios {
  stdout = """
    in:1: column 6 has a tab, which is one column wide and isn't a blank
      fields         [-j-][---x----][---y----][---z----]
      typed     JOINT→ 7→→ 6.0→   3.5
      read      JOINT joint=error x=error y=5000000000 z=0
      meant     JOINT joint=7 x=6 y=3.5 z=0
      or        JOINT joint=7 x=0 y=6 z=3.5
      left      more than one repair is plausible

    in: 1 faulty line, 0 repairable, 1 left for you

    """
  expect_faults(tabbed_joint, stdout)
}

test "with --tabs, a line that two widths explain has the one meaning that's on the screen"
    with scenarios {
  stdout = """
    in:1: column 6 has a tab, which is one column wide and isn't a blank
      fields         [-j-][---x----][---y----][---z----]
      typed     JOINT→ 7→→ 6.0→   3.5
      read      JOINT joint=error x=error y=5000000000 z=0
      meant     JOINT joint=7 x=6 y=3.5 z=0
      repair    JOINT    7       6.0       3.5

    in: 1 faulty line, 1 repairable, 0 left for you

    """
  expect_faults(tabbed_joint, stdout, "--tabs 4")
}

test "with a wrong --tabs, a line that two widths explain gets the repair for that width"
    with scenarios {
  stdout = """
    in:1: column 6 has a tab, which is one column wide and isn't a blank
      fields         [-j-][---x----][---y----][---z----]
      typed     JOINT→ 7→→ 6.0→   3.5
      read      JOINT joint=error x=error y=5000000000 z=0
      meant     JOINT joint=7 x=0 y=6 z=3.5
      repair    JOINT    7                 6.0       3.5

    in: 1 faulty line, 1 repaired in out, 0 left for you

    """
  expect_none_left(tabbed_joint, stdout, "--tabs 8")
}

test "a continued line with tabs is reported as it's read, and repaired as it looks"
    with scenarios {
  model = [
    "JOINT    1       0.0       0.0\n",
    "JOINT \t 2\t\t\t 0.0\t\t\t 3.5\n",
    "BEAM\t\t 1\t\t1 \t 2\t\t\t73.5\t\t 29000\t\t\t\t\t\t\t\t\t\t\t &\n",
    "& \t\t\t\t\t\t\t 604\t\t\t\t\t\t\t\t20.1\n",
  ].join("")
  stdout = """
    in:2: column 7 has a tab, which is one column wide and isn't a blank
      fields         [-j-][---x----][---y----][---z----]
      typed     JOINT → 2→→→ 0.0→→→ 3.5
      read      JOINT joint=error x=error y=3.5 z=0
      meant     JOINT joint=2 x=0 y=3.5 z=0
      repair    JOINT    2       0.0       3.5

    in:3: column 5 has a tab, which is one column wide and isn't a blank
    in:3: the & is in column 43, and not in 64
      fields         [-b-][-f-][to-][--area--][modulus-]                       &
      typed     BEAM→→ 1→→1 → 2→→→73.5→→ 29000→→→→→→→→→→→ &
      read      nothing, as the line is skipped
      meant     BEAM beam=1 from=1 to=2 area=73.5 modulus=29000
      repair    BEAM     1    1    2      73.5     29000                       &

    in:4: the line before doesn't announce this continuation with & in column 64
    in:4: column 3 has a tab, which is one column wide and isn't a blank
      fields              [---iy---][---iz---][torsion-]
      typed     & →→→→→→→ 604→→→→→→→→20.1
      read      nothing, as the line is skipped
      meant     BEAM continuation iy=604 iz=0 torsion=20.1
      repair    &                604                20.1

    in: 3 faulty lines, 3 repaired in out, 0 left for you

    """
  shown = """
    1: JOINT joint=1 x=0 y=0 z=0
    2: JOINT joint=2 x=0 y=3.5 z=0
    3: BEAM beam=1 from=1 to=2 area=73.5 modulus=29000
    4: BEAM continuation iy=604 iz=0 torsion=20.1

    """
  with_model(model, () => {
    expect run_command("repair in out --tabs 2") == CommandResult { stdout }
    expect read_file("out") == with_repair_rows(model, stdout)
    expect run_command("show out") == CommandResult { stdout: shown }
  })
}

const tabbed_and_slipped = "JOINT\t 3\t\t 6.0\t   3.5\nLOAD     3       -250.0\n"

test "questions doesn't ask about a line that --tabs settles" with scenarios {
  stdout = """
    * line 2: LOAD     3       -250.0
    *2: LOAD joint=3 fx=-250 fy=0 fz=0
    *2: LOAD joint=3 fx=0 fy=-250 fz=0
    *2: LOAD joint=3 fx=-25 fy=0 fz=0


    """
  expect_questions(tabbed_and_slipped, stdout, "--tabs 4")
}

test "--tabs and --answers go together" with scenarios {
  stdout = """
    in:1: column 6 has a tab, which is one column wide and isn't a blank
      fields         [-j-][---x----][---y----][---z----]
      typed     JOINT→ 3→→ 6.0→   3.5
      read      JOINT joint=error x=error y=5000000000 z=0
      meant     JOINT joint=3 x=6 y=3.5 z=0
      repair    JOINT    3       6.0       3.5

    in:2: -250.0 straddles fx (columns 11-20) and fy (columns 21-30)
      fields         [-j-][---fx---][---fy---][---fz---]                       &
      typed     LOAD     3       -250.0
      read      LOAD joint=3 fx=-25 fy=0 fz=0
      answer    LOAD joint=3 fx=0 fy=-250 fz=0
      repair    LOAD     3              -250.0

    in: 2 faulty lines, 2 repaired in out, 0 left for you

    """
  expect_none_left(tabbed_and_slipped, stdout, "--tabs 4", answered: "2: LOAD joint=3 fy=-250\n")
}

test "a width that isn't from 2 to 8, or a second one, is a wrong command line" with scenarios {
  with_model(tabbed_joint, () => {
    for command in ["check in", "repair in out", "questions in"] {
      for width in ["9", "1", "0", "-4", "4.0", "four", "", "4 --tabs 4", "99999999999999999999"] {
        run = run_command("{command} --tabs {width}")
        expect run is CommandResult { exit_code: 2, stdout: "", .. }
        expect run.stderr.lines()[0].contains("--tabs")
      }
    }

    expect read_file("out") is none
  })
}

test "tabs or an indent don't move a sound line's load to another axis" with scenarios {
  model = """
    JOINT    1
    LOAD\t    10\t\t-500.0
         LOAD     11.500E+00     -500.0

    """
  stdout = """
    in:2: column 5 has a tab, which is one column wide and isn't a blank
      fields         [-j-][---fx---][---fy---][---fz---]                       &
      typed     LOAD→    10→→-500.0
      read      nothing, as the line is skipped
      meant     LOAD joint=1 fx=0 fy=0 fz=-500
      or        LOAD joint=1 fx=0 fy=-500 fz=0
      ruled out joint 10 isn't in the model
      left      more than one repair is plausible

    in:3: columns 1-5 don't hold the name as it should be
    in:3: 11.500E+00 straddles fx (columns 11-20) and fy (columns 21-30)
    in:3: -500.0 straddles fy (columns 21-30) and fz (columns 31-40)
      fields         [-j-][---fx---][---fy---][---fz---]                       &
      typed          LOAD     11.500E+00     -500.0
      read      nothing, as the line is skipped
      meant     LOAD joint=1 fx=1.5 fy=0 fz=-500
      or        LOAD joint=1 fx=1.5 fy=-500 fz=0
      left      more than one repair is plausible

    in: 2 faulty lines, 0 repaired in out, 2 left for you

    """
  expect_some_left(model, stdout)
}

const tabbed_and_indented = "   JOINT\t 5\t\t24.0\t   0.0\nPIN      5\n"

test "with --tabs, an indent doesn't move a joint to another axis" with scenarios {
  stdout = """
    in:1: columns 1-5 don't hold the name as it should be
    in:1: column 9 has a tab, which is one column wide and isn't a blank
      fields         [-j-][---x----][---y----][---z----]
      typed        JOINT→ 5→→24.0→   0.0
      read      nothing, as the line is skipped
      meant     JOINT joint=5 x=0 y=24 z=0
      or        JOINT joint=5 x=24 y=0 z=0
      left      more than one repair is plausible

    in: 1 faulty line, 0 repaired in out, 1 left for you

    """
  expect_some_left(tabbed_and_indented, stdout, "--tabs 4")
}

test "with --tabs, questions offers the values that a line had before its indent" with scenarios {
  stdout = """
    * line 1:    JOINT→ 5→→24.0→   0.0
    *1: JOINT joint=5 x=0 y=24 z=0
    *1: JOINT joint=5 x=24 y=0 z=0


    """
  expect_questions(tabbed_and_indented, stdout, "--tabs 4")
}

test "with --tabs, an answer restores the values that a line had before its indent" with scenarios {
  stdout = """
    in:1: columns 1-5 don't hold the name as it should be
    in:1: column 9 has a tab, which is one column wide and isn't a blank
      fields         [-j-][---x----][---y----][---z----]
      typed        JOINT→ 5→→24.0→   0.0
      read      nothing, as the line is skipped
      answer    JOINT joint=5 x=24 y=0 z=0
      repair    JOINT    5      24.0       0.0

    in: 1 faulty line, 1 repaired in out, 0 left for you

    """
  expect_none_left(
    tabbed_and_indented,
    stdout,
    "--tabs 4",
    answered: "1: JOINT joint=5 x=24 y=0 z=0\n",
  )
}

test "with --tabs, an indent doesn't move a load to another axis" with scenarios {
  model = """
    JOINT  202
        LOAD   202    -250.0\t -1500

    """
  stdout = """
    in:2: columns 1-5 don't hold the name as it should be
    in:2: column 25 has a tab, which is one column wide and isn't a blank
      fields         [-j-][---fx---][---fy---][---fz---]                       &
      typed         LOAD   202    -250.0→ -1500
      read      nothing, as the line is skipped
      meant     LOAD joint=202 fx=0 fy=-250 fz=-1500
      or        LOAD joint=202 fx=-250 fy=-1500 fz=0
      left      more than one repair is plausible

    in: 1 faulty line, 0 repaired in out, 1 left for you

    """
  expect_some_left(model, stdout, "--tabs 8")
}

test "with --tabs, an indent doesn't move a continuation's moments to another axis" with scenarios {
  model = """
    JOINT    1
    LOAD     1                                                     &
        &\t\t\t8356.   1.04E-5

    """
  stdout = """
    in:3: columns 1-5 don't hold the name as it should be
    in:3: column 6 has a tab, which is one column wide and isn't a blank
      fields              [---mx---][---my---][---mz---]
      typed         &→→→8356.   1.04E-5
      read      LOAD continuation mx=error my=error mz=0
      meant     LOAD continuation mx=0 my=8356 mz=0.0000104
      or        LOAD continuation mx=8356 my=0.0000104 mz=0
      left      more than one repair is plausible

    in: 1 faulty line, 0 repaired in out, 1 left for you

    """
  expect_some_left(model, stdout, "--tabs 5")
}

test "an indent that a tab swallows is repaired, and an undone one is never the only meaning"
    with scenarios {
  model = """
     JOINT\t 5\t\t24.0\t   0.0
            JOINT\t 6\t\t30.0\t   0.0

    """
  stdout = """
    in:1: columns 1-5 don't hold the name as it should be
    in:1: column 7 has a tab, which is one column wide and isn't a blank
      fields         [-j-][---x----][---y----][---z----]
      typed      JOINT→ 5→→24.0→   0.0
      read      nothing, as the line is skipped
      meant     JOINT joint=5 x=24 y=0 z=0
      repair    JOINT    5      24.0       0.0

    in:2: columns 1-5 don't hold the name as it should be
    in:2: column 14 has a tab, which is one column wide and isn't a blank
      fields         [-j-][---x----][---y----][---z----]
      typed             JOINT→ 6→→30.0→   0.0
      read      nothing, as the line is skipped
      left      no plausible repair moves only blanks

    in: 2 faulty lines, 1 repaired in out, 1 left for you

    """
  expect_some_left(model, stdout, "--tabs 4")
}

test "the report lists five meanings, and counts the rest" with scenarios {
  model = """
    JOINT\t12345 1 2 3

    """
  stdout = """
    in:1: column 6 has a tab, which is one column wide and isn't a blank
      fields         [-j-][---x----][---y----][---z----]
      typed     JOINT→12345 1 2 3
      read      JOINT joint=error x=5010203000 y=0 z=0
      meant     JOINT joint=123 x=45 y=1 z=23
      or        JOINT joint=123 x=45 y=12 z=3
      or        JOINT joint=1234 x=5 y=1 z=23
      or        JOINT joint=1234 x=5 y=12 z=3
      or        JOINT joint=12345 x=1 y=2 z=3
      or        6 more
      left      more than one repair is plausible

    in: 1 faulty line, 0 repairable, 1 left for you

    """
  expect_faults(model, stdout)
}
