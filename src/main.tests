// These tests run the real main on a simulated machine.
import server/scenarios { CommandResult, check_all_or_nothing, read_file, run_command }

// Runs a test's commands on a machine that has `model` in the file "in".
fn with_model(model: Str, scene: fn()) {
  scenarios.run(main, autostart: false, files: [("in", model)], scene)
}

test "layouts lists each line type's columns" with scenarios {
  load = """
    LOAD
      1-5    LOAD     starting in column 1
      6-10   joint    the number of a joint in the model
      11-20  fx       a real number
      21-30  fy       a real number
      31-40  fz       a real number
      64     &        if a continuation follows
    """
  with_model("", () => { expect run_command("layouts").stdout.contains(load) })
}

test "show prints what the old program reads" with scenarios {
  model = """
    * A comment
    LOAD     1      500      2.5E3
    PIN    1.0
    WALL     1
    """
  stdout = """
    2: LOAD joint=1 fx=5000 fy=2500 fz=0
    3: PIN joint=error
    4: nothing, as the line is skipped

    """
  with_model(model, () => { expect run_command("show in") == CommandResult { stdout } })
}

test "check shows a faulty line, what's read from it and what was meant" with scenarios {
  stdout = """
    in:2: 500 stops short in fx (columns 11-20), and blanks are read as zeros
      fields         [-j-][---fx---][---fy---][---fz---]                       &
      typed     LOAD     1      500
      read      LOAD joint=1 fx=5000 fy=0 fz=0
      meant     LOAD joint=1 fx=500 fy=0 fz=0
      repair    LOAD     1       500

    in: 1 faulty line, 1 repairable, 0 left for you

    """
  with_model("JOINT    1\nLOAD     1      500\n", () => {
    expect run_command("check in") == CommandResult { exit_code: 1, stdout }
  })
}

test "a sound model exits with 0, and a missing one with 2" with scenarios {
  with_model(each("", "JOINT    1\r\nPIN      1"), () => {
    expect run_command("check in") == CommandResult { stdout: "in: no faults\n" }
    expect run_command("check x")
      == CommandResult { exit_code: 2, stderr: "colcheck: \"x\": no such file or folder\n" }
  })
}

test "repair mends the clear lines in a copy, and leaves the rest as they are" with scenarios {
  rest = "\r\n*\tA comment \nLOAD     1       1250.0  \nLOAD     1 2.5"
  with_model("JOINT\t1" + rest, () => {
    run = run_command("repair in out")
    expect run.exit_code == 1
    expect run.stdout.ends_with("in: 2 faulty lines, 1 repaired in out, 1 left for you\n")
    expect read_file("out") == "JOINT    1" + rest
    expect read_file("in") == "JOINT\t1" + rest
  })
}

test "repair exits with 0 if nothing is left" with scenarios {
  with_model("JOINT 1\n", () => {
    expect run_command("repair in out").exit_code == 0
    expect run_command("check out") == CommandResult { stdout: "out: no faults\n" }
  })
}

test "repair won't replace the original" with scenarios {
  stderr = "colcheck: the repaired copy would replace the original\n"
  with_model("JOINT 1\n", () => {
    expect run_command("repair in ./in") == CommandResult { exit_code: 2, stderr }
    expect read_file("in") == "JOINT 1\n"
  })
}

test "whatever fails, the repaired copy is whole or missing" with scenarios {
  with_model("JOINT 1\n", () => check_all_or_nothing("repair in out"))
}
