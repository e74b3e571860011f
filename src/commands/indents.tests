// Runs the commands on indented lines, most of which have tabs too.
import server/scenarios
import ../main { expect_none_left, expect_questions, expect_some_left }

test "tabs or an indent don't move a sound line's load to another axis" with scenarios {
  model = """
    JOINT    1
    LOAD\t    10\t\t-500.0
         LOAD     11.500E+00     -500.0

    """
  stdout = """
    in:2: column 5 has a tab, which is one column wide and isn't a blank
      fields         [-j-][---fx---][---fy---][---fz---]                       &
      typed     LOAD→    10→→-500.0
      read      nothing, as the line is skipped
      meant     LOAD joint=1 fx=0 fy=0 fz=-500
      or        LOAD joint=1 fx=0 fy=-500 fz=0
      ruled out joint 10 isn't in the model
      left      more than one repair is plausible

    in:3: columns 1-5 don't hold the name as it should be
    in:3: 11.500E+00 straddles fx (columns 11-20) and fy (columns 21-30)
    in:3: -500.0 straddles fy (columns 21-30) and fz (columns 31-40)
      fields         [-j-][---fx---][---fy---][---fz---]                       &
      typed          LOAD     11.500E+00     -500.0
      read      nothing, as the line is skipped
      meant     LOAD joint=1 fx=1.5 fy=0 fz=-500
      or        LOAD joint=1 fx=1.5 fy=-500 fz=0
      left      more than one repair is plausible

    in: 2 faulty lines, 0 repaired in out, 2 left for you

    """
  expect_some_left(model, stdout)
}

const tabbed_and_indented = "   JOINT\t 5\t\t24.0\t   0.0\nPIN      5\n"

test "with --tabs, an indent doesn't move a joint to another axis" with scenarios {
  stdout = """
    in:1: columns 1-5 don't hold the name as it should be
    in:1: column 9 has a tab, which is one column wide and isn't a blank
      fields         [-j-][---x----][---y----][---z----]
      typed        JOINT→ 5→→24.0→   0.0
      read      nothing, as the line is skipped
      meant     JOINT joint=5 x=0 y=24 z=0
      or        JOINT joint=5 x=24 y=0 z=0
      left      more than one repair is plausible

    in: 1 faulty line, 0 repaired in out, 1 left for you

    """
  expect_some_left(tabbed_and_indented, stdout, "--tabs 4")
}

test "with --tabs, questions offers the values that a line had before its indent" with scenarios {
  stdout = """
    * line 1:    JOINT→ 5→→24.0→   0.0
    *1: JOINT joint=5 x=0 y=24 z=0
    *1: JOINT joint=5 x=24 y=0 z=0


    """
  expect_questions(tabbed_and_indented, stdout, "--tabs 4")
}

test "with --tabs, an answer restores the values that a line had before its indent" with scenarios {
  stdout = """
    in:1: columns 1-5 don't hold the name as it should be
    in:1: column 9 has a tab, which is one column wide and isn't a blank
      fields         [-j-][---x----][---y----][---z----]
      typed        JOINT→ 5→→24.0→   0.0
      read      nothing, as the line is skipped
      answer    JOINT joint=5 x=24 y=0 z=0
      repair    JOINT    5      24.0       0.0

    in: 1 faulty line, 1 repaired in out, 0 left for you

    """
  expect_none_left(
    tabbed_and_indented,
    stdout,
    "--tabs 4",
    answered: "1: JOINT joint=5 x=24 y=0 z=0\n",
  )
}

test "with --tabs, an indent doesn't move a load to another axis" with scenarios {
  model = """
    JOINT  202
        LOAD   202    -250.0\t -1500

    """
  stdout = """
    in:2: columns 1-5 don't hold the name as it should be
    in:2: column 25 has a tab, which is one column wide and isn't a blank
      fields         [-j-][---fx---][---fy---][---fz---]                       &
      typed         LOAD   202    -250.0→ -1500
      read      nothing, as the line is skipped
      meant     LOAD joint=202 fx=0 fy=-250 fz=-1500
      or        LOAD joint=202 fx=-250 fy=-1500 fz=0
      left      more than one repair is plausible

    in: 1 faulty line, 0 repaired in out, 1 left for you

    """
  expect_some_left(model, stdout, "--tabs 8")
}

test "with --tabs, an indent doesn't move a continuation's moments to another axis" with scenarios {
  model = """
    JOINT    1
    LOAD     1                                                     &
        &\t\t\t8356.   1.04E-5

    """
  stdout = """
    in:3: columns 1-5 don't hold the name as it should be
    in:3: column 6 has a tab, which is one column wide and isn't a blank
      fields              [---mx---][---my---][---mz---]
      typed         &→→→8356.   1.04E-5
      read      LOAD continuation mx=error my=error mz=0
      meant     LOAD continuation mx=0 my=8356 mz=0.0000104
      or        LOAD continuation mx=8356 my=0.0000104 mz=0
      left      more than one repair is plausible

    in: 1 faulty line, 0 repaired in out, 1 left for you

    """
  expect_some_left(model, stdout, "--tabs 5")
}

test "an indent that a tab swallows is repaired, and an undone one is never the only meaning"
    with scenarios {
  model = """
     JOINT\t 5\t\t24.0\t   0.0
            JOINT\t 6\t\t30.0\t   0.0

    """
  stdout = """
    in:1: columns 1-5 don't hold the name as it should be
    in:1: column 7 has a tab, which is one column wide and isn't a blank
      fields         [-j-][---x----][---y----][---z----]
      typed      JOINT→ 5→→24.0→   0.0
      read      nothing, as the line is skipped
      meant     JOINT joint=5 x=24 y=0 z=0
      repair    JOINT    5      24.0       0.0

    in:2: columns 1-5 don't hold the name as it should be
    in:2: column 14 has a tab, which is one column wide and isn't a blank
      fields         [-j-][---x----][---y----][---z----]
      typed             JOINT→ 6→→30.0→   0.0
      read      nothing, as the line is skipped
      left      no plausible repair moves only blanks

    in: 2 faulty lines, 1 repaired in out, 1 left for you

    """
  expect_some_left(model, stdout, "--tabs 4")
}
