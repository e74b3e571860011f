// Runs `questions`, and the commands that are given answers.
import server/scenarios { CommandResult, read_file, run_command, write_file }
import ../main { expect_none_left, expect_questions, expect_some_left, with_answers }

test "questions lists each line that's left, with its meanings" with scenarios {
  model = """
    JOINT    3
    LOAD     3       -250.0
    LOAD     3      500
    LOAD     3     12..5

    """
  stdout = """
    * line 2: LOAD     3       -250.0
    *2: LOAD joint=3 fx=-250 fy=0 fz=0
    *2: LOAD joint=3 fx=0 fy=-250 fz=0
    *2: LOAD joint=3 fx=-25 fy=0 fz=0

    * line 4: LOAD     3     12..5


    """
  expect_questions(model, stdout)
}

test "questions prints nothing if no line is left" with scenarios {
  expect_questions(each("", "JOINT 1\n"), "")
}

test "questions leaves out the answered lines" with scenarios {
  model = """
    JOINT    3
    LOAD     3       -250.0                                        &
    &              -15005.

    """
  answered = "2: LOAD joint=3 fx=-250\n"
  stdout = """
    * line 3: &              -15005.
    *3: LOAD continuation mx=-15005 my=0 mz=0
    *3: LOAD continuation mx=-1500 my=5 mz=0


    """
  expect_questions(model, stdout, answered: answered)
}

test "questions doesn't ask again about an answered line that's left" with scenarios {
  expect_questions("PIN 7\n", "", answered: "1: PIN joint=7\n")
}

test "answered lines are repaired, with the fewest cuts and closed gaps" with scenarios {
  model = """
    JOINT    3       12.0       0.0
    JOINT   11       6     .0      10.5       0.0
    LOAD     3       -250.0

    """
  answered = "* mine\r\n3: LOAD joint=3 fy=-2.5E2\r\n\r\n1: JOINT joint=3 x=12\r\n2: JOINT joint=11 x=6 y=10.5 z=0\r\n"
  stdout = """
    in:1: 12.0 straddles x (columns 11-20) and y (columns 21-30)
    in:1: 0.0 straddles y (columns 21-30) and z (columns 31-40)
      fields         [-j-][---x----][---y----][---z----]
      typed     JOINT    3       12.0       0.0
      read      JOINT joint=3 x=12 y=0 z=0
      answer    JOINT joint=3 x=12 y=0 z=0
      repair    JOINT    3      12.0       0.0

    in:2: 6 stops short in x (columns 11-20), and blanks are read as zeros
    in:2: 0.0 uses column 43, which isn't read
      fields         [-j-][---x----][---y----][---z----]
      typed     JOINT   11       6     .0      10.5       0.0
      read      JOINT joint=11 x=600 y=0 z=10.5
      answer    JOINT joint=11 x=6 y=10.5 z=0
      repair    JOINT   11       6.0      10.5       0.0

    in:3: -250.0 straddles fx (columns 11-20) and fy (columns 21-30)
      fields         [-j-][---fx---][---fy---][---fz---]                       &
      typed     LOAD     3       -250.0
      read      LOAD joint=3 fx=-25 fy=0 fz=0
      answer    LOAD joint=3 fx=0 fy=-250 fz=0
      repair    LOAD     3              -250.0

    in: 3 faulty lines, 3 repaired in out, 0 left for you

    """
  expect_none_left(model, stdout, answered: answered)
}

test "answering a JOINT line settles a line that uses its joint" with scenarios {
  model = """
    JOINT   1018.0      3.5
    LOAD    1015.0

    """
  answered = "1: JOINT joint=101 x=8 y=3.5 z=0\n"
  stdout = """
    in:1: 1018.0 straddles joint (columns 6-10) and x (columns 11-20)
      fields         [-j-][---x----][---y----][---z----]
      typed     JOINT   1018.0      3.5
      read      JOINT joint=10 x=18 y=3.5 z=0
      answer    JOINT joint=101 x=8 y=3.5 z=0
      repair    JOINT  101       8.0       3.5

    in:2: 1015.0 straddles joint (columns 6-10) and fx (columns 11-20)
      fields         [-j-][---fx---][---fy---][---fz---]                       &
      typed     LOAD    1015.0
      read      LOAD joint=10 fx=15 fy=0 fz=0
      meant     LOAD joint=101 fx=5 fy=0 fz=0
      ruled out joint 10 isn't in the model
      ruled out joint 1015 isn't in the model
      repair    LOAD   101       5.0

    in: 2 faulty lines, 2 repaired in out, 0 left for you

    """
  expect_none_left(model, stdout, answered: answered)
}

test "numbers that touch are no fault once they're confirmed" with scenarios {
  model = """
    JOINT    10.0       0.0
    JOINT   100.0       3.5
    LOAD    10         512.5      -250.0

    """
  answered = """
    1: JOINT joint=1 x=0 y=0 z=0
    2: JOINT joint=10 x=0 y=3.5 z=0
    3: LOAD joint=10 fx=5 fy=12.5 fz=-250

    """
  stdout = "in: no faults\n"
  with_answers(model, answered, () => {
    expect run_command("check in --answers a.txt") == CommandResult { stdout }
  })
}

test "an answered line is left for an unknown joint or a broken continuation" with scenarios {
  model = """
    JOINT    2
    LOAD     2       -250.0                                       &
    &                500   5.
    LOAD    2150.0
    LOAD     2       -250.0                                        &

    """
  answered = """
    2: LOAD joint=2 fx=-250
    4: LOAD joint=215
    5: LOAD joint=2 fy=-250

    """
  stdout = """
    in:2: -250.0 straddles fx (columns 11-20) and fy (columns 21-30)
    in:2: the & is in column 63, and not in 64
      fields         [-j-][---fx---][---fy---][---fz---]                       &
      typed     LOAD     2       -250.0                                       &
      read      LOAD joint=2 fx=-25 fy=0 fz=0
      answer    LOAD joint=2 fx=-250 fy=0 fz=0
      repair    LOAD     2    -250.0                                           &

    in:3: the line before doesn't announce this continuation with & in column 64
      fields              [---mx---][---my---][---mz---]
      typed     &                500   5.
      read      nothing, as the line is skipped
      meant     LOAD continuation mx=500 my=5 mz=0
      repair    &                500   5.

    in:4: 2150.0 straddles joint (columns 6-10) and fx (columns 11-20)
      fields         [-j-][---fx---][---fy---][---fz---]                       &
      typed     LOAD    2150.0
      read      LOAD joint=21 fx=50 fy=0 fz=0
      answer    LOAD joint=215 fx=0 fy=0 fz=0
      ruled out joint 215 isn't in the model
      left      your answer doesn't agree with the model

    in:5: -250.0 straddles fx (columns 11-20) and fy (columns 21-30)
    in:5: the line ends with &, but no continuation of it follows
      fields         [-j-][---fx---][---fy---][---fz---]                       &
      typed     LOAD     2       -250.0                                        &
      read      LOAD joint=2 fx=-25 fy=0 fz=0
      answer    LOAD joint=2 fx=0 fy=-250 fz=0
      left      the continuation has to be put right first

    in: 4 faulty lines, 2 repaired in out, 2 left for you

    """
  expect_some_left(model, stdout, answered: answered)
}

test "if an answer is refused, nothing is printed or saved" with scenarios {
  (model, answered, message) = each(
    (
      "JOINT    3\nLOAD     3       -250.0\n",
      "* mine\n1: JOINT joint=3\n2: LOAD joint=3 fx=-2500\nnonsense\n",
      "a.txt:3: moving only blanks can't give line 2 these values",
    ),
    (
      "JOINT    3\nLOAD     3    -250.0\n",
      "2: LOAD joint=3 fy=-250\n",
      "a.txt:1: line 2 has nothing wrong in it, so only the values in its fields fit",
    ),
  )

  with_answers(model, answered, () => {
    write_file("out", "earlier")
    expect run_command(each("check in", "repair in out", "questions in") + " --answers a.txt")
      == CommandResult { exit_code: 2, stderr: "colcheck: {message}\n" }
    expect read_file("out") == "earlier"
  })
}

test "repair won't replace the answers" with scenarios {
  stderr = "colcheck: the repaired copy would replace the answers\n"
  with_answers("JOINT 1\n", "* mine\n", () => {
    expect run_command("repair in ./a.txt --answers a.txt")
      == CommandResult { exit_code: 2, stderr }
    expect read_file("a.txt") == "* mine\n"
  })
}

test "a file of answers that's missing, or is one of two, isn't passed over" with scenarios {
  with_answers("JOINT 1\n", "", () => {
    expect run_command("repair in out --answers x" + each("", " --answers a.txt"))
      is CommandResult { exit_code: 2, stdout: "", .. }
    expect read_file("out") is none
  })
}
