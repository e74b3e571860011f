// These tests run the real main on a simulated machine.
import server/scenarios { run_command }

// Runs a test's commands on a machine that has `model` in the file "in".
fn with_model(model: Str, scene: fn()) {
  scenarios.run(main, autostart: false, files: [("in", model)], scene)
}

test "layouts lists each line type's columns" with scenarios {
  load = """
    LOAD
      1-5    LOAD     starting in column 1
      6-10   joint    the number of a joint in the model
      11-20  fx       a real number
      21-30  fy       a real number
      31-40  fz       a real number
      64     &        if a continuation follows
    """
  with_model("", () => { expect run_command("layouts").stdout.contains(load) })
}
