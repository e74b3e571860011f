// These tests run the real main on a simulated machine.
import server/scenarios { CommandResult, run_command }

// Runs a test's commands on a machine that has `model` in the file "in".
fn with_model(model: Str, scene: fn()) {
  scenarios.run(main, autostart: false, files: [("in", model)], scene)
}

test "layouts lists each line type's columns" with scenarios {
  load = """
    LOAD
      1-5    LOAD     starting in column 1
      6-10   joint    the number of a joint in the model
      11-20  fx       a real number
      21-30  fy       a real number
      31-40  fz       a real number
      64     &        if a continuation follows
    """
  with_model("", () => { expect run_command("layouts").stdout.contains(load) })
}

test "show prints what the old program reads" with scenarios {
  model = """
    * A comment
    LOAD     1      500      2.5E3
    PIN    1.0
    WALL     1
    """
  stdout = """
    2: LOAD joint=1 fx=5000 fy=2500 fz=0
    3: PIN joint=error
    4: nothing, as the line is skipped

    """
  with_model(model, () => { expect run_command("show in") == CommandResult { stdout } })
}
