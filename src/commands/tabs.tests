// Runs the commands on lines with tabs, with and without --tabs.
import server/scenarios { CommandResult, read_file, run_command }
import ../main { expect_faults, expect_none_left, expect_questions, with_model, with_repair_rows }

const tabbed_joint = "JOINT\t 7\t\t 6.0\t   3.5\nPIN      7\n"

test "without --tabs, a line that two widths explain is left" with scenarios {
  stdout = """
    in:1: column 6 has a tab, which is one column wide and isn't a blank
      fields         [-j-][---x----][---y----][---z----]
      typed     JOINT→ 7→→ 6.0→   3.5
      read      JOINT joint=error x=error y=5000000000 z=0
      meant     JOINT joint=7 x=6 y=3.5 z=0
      or        JOINT joint=7 x=0 y=6 z=3.5
      left      more than one repair is plausible

    in: 1 faulty line, 0 repairable, 1 left for you

    """
  expect_faults(tabbed_joint, stdout)
}

test "with --tabs, a line that two widths explain has the one meaning that's on the screen"
    with scenarios {
  stdout = """
    in:1: column 6 has a tab, which is one column wide and isn't a blank
      fields         [-j-][---x----][---y----][---z----]
      typed     JOINT→ 7→→ 6.0→   3.5
      read      JOINT joint=error x=error y=5000000000 z=0
      meant     JOINT joint=7 x=6 y=3.5 z=0
      repair    JOINT    7       6.0       3.5

    in: 1 faulty line, 1 repairable, 0 left for you

    """
  expect_faults(tabbed_joint, stdout, "--tabs 4")
}

test "with a wrong --tabs, a line that two widths explain gets the repair for that width"
    with scenarios {
  stdout = """
    in:1: column 6 has a tab, which is one column wide and isn't a blank
      fields         [-j-][---x----][---y----][---z----]
      typed     JOINT→ 7→→ 6.0→   3.5
      read      JOINT joint=error x=error y=5000000000 z=0
      meant     JOINT joint=7 x=0 y=6 z=3.5
      repair    JOINT    7                 6.0       3.5

    in: 1 faulty line, 1 repaired in out, 0 left for you

    """
  expect_none_left(tabbed_joint, stdout, "--tabs 8")
}

test "a continued line with tabs is reported as it's read, and repaired as it looks"
    with scenarios {
  model = [
    "JOINT    1       0.0       0.0\n",
    "JOINT \t 2\t\t\t 0.0\t\t\t 3.5\n",
    "BEAM\t\t 1\t\t1 \t 2\t\t\t73.5\t\t 29000\t\t\t\t\t\t\t\t\t\t\t &\n",
    "& \t\t\t\t\t\t\t 604\t\t\t\t\t\t\t\t20.1\n",
  ].join("")
  stdout = """
    in:2: column 7 has a tab, which is one column wide and isn't a blank
      fields         [-j-][---x----][---y----][---z----]
      typed     JOINT → 2→→→ 0.0→→→ 3.5
      read      JOINT joint=error x=error y=3.5 z=0
      meant     JOINT joint=2 x=0 y=3.5 z=0
      repair    JOINT    2       0.0       3.5

    in:3: column 5 has a tab, which is one column wide and isn't a blank
    in:3: the & is in column 43, and not in 64
      fields         [-b-][-f-][to-][--area--][modulus-]                       &
      typed     BEAM→→ 1→→1 → 2→→→73.5→→ 29000→→→→→→→→→→→ &
      read      nothing, as the line is skipped
      meant     BEAM beam=1 from=1 to=2 area=73.5 modulus=29000
      repair    BEAM     1    1    2      73.5     29000                       &

    in:4: the line before doesn't announce this continuation with & in column 64
    in:4: column 3 has a tab, which is one column wide and isn't a blank
      fields              [---iy---][---iz---][torsion-]
      typed     & →→→→→→→ 604→→→→→→→→20.1
      read      nothing, as the line is skipped
      meant     BEAM continuation iy=604 iz=0 torsion=20.1
      repair    &                604                20.1

    in: 3 faulty lines, 3 repaired in out, 0 left for you

    """
  shown = """
    1: JOINT joint=1 x=0 y=0 z=0
    2: JOINT joint=2 x=0 y=3.5 z=0
    3: BEAM beam=1 from=1 to=2 area=73.5 modulus=29000
    4: BEAM continuation iy=604 iz=0 torsion=20.1

    """
  with_model(model, () => {
    expect run_command("repair in out --tabs 2") == CommandResult { stdout }
    expect read_file("out") == with_repair_rows(model, stdout)
    expect run_command("show out") == CommandResult { stdout: shown }
  })
}

const tabbed_and_slipped = "JOINT\t 3\t\t 6.0\t   3.5\nLOAD     3       -250.0\n"

test "questions doesn't ask about a line that --tabs settles" with scenarios {
  stdout = """
    * line 2: LOAD     3       -250.0
    *2: LOAD joint=3 fx=-250 fy=0 fz=0
    *2: LOAD joint=3 fx=0 fy=-250 fz=0
    *2: LOAD joint=3 fx=-25 fy=0 fz=0


    """
  expect_questions(tabbed_and_slipped, stdout, "--tabs 4")
}

test "--tabs and --answers go together" with scenarios {
  stdout = """
    in:1: column 6 has a tab, which is one column wide and isn't a blank
      fields         [-j-][---x----][---y----][---z----]
      typed     JOINT→ 3→→ 6.0→   3.5
      read      JOINT joint=error x=error y=5000000000 z=0
      meant     JOINT joint=3 x=6 y=3.5 z=0
      repair    JOINT    3       6.0       3.5

    in:2: -250.0 straddles fx (columns 11-20) and fy (columns 21-30)
      fields         [-j-][---fx---][---fy---][---fz---]                       &
      typed     LOAD     3       -250.0
      read      LOAD joint=3 fx=-25 fy=0 fz=0
      answer    LOAD joint=3 fx=0 fy=-250 fz=0
      repair    LOAD     3              -250.0

    in: 2 faulty lines, 2 repaired in out, 0 left for you

    """
  expect_none_left(tabbed_and_slipped, stdout, "--tabs 4", answered: "2: LOAD joint=3 fy=-250\n")
}

test "a width that isn't from 2 to 8, or a second one, is a wrong command line" with scenarios {
  with_model(tabbed_joint, () => {
    for command in ["check in", "repair in out", "questions in"] {
      for width in ["9", "1", "0", "-4", "4.0", "four", "", "4 --tabs 4", "99999999999999999999"] {
        run = run_command("{command} --tabs {width}")
        expect run is CommandResult { exit_code: 2, stdout: "", .. }
        expect run.stderr.lines()[0].contains("--tabs")
      }
    }

    expect read_file("out") is none
  })
}
