// Runs the commands on models with broken continuations.
import server/scenarios
import ../main { expect_faults, expect_none_left }

test "a sound continuation counts as repaired, as typed, once the & above it is" with scenarios {
  model = """
    JOINT    3
    LOAD     3     500.0                                          &
    &                500   5.

    """
  stdout = """
    in:2: the & is in column 63, and not in 64
      fields         [-j-][---fx---][---fy---][---fz---]                       &
      typed     LOAD     3     500.0                                          &
      read      LOAD joint=3 fx=500 fy=0 fz=0
      meant     LOAD joint=3 fx=500 fy=0 fz=0
      repair    LOAD     3     500.0                                           &

    in:3: the line before doesn't announce this continuation with & in column 64
      fields              [---mx---][---my---][---mz---]
      typed     &                500   5.
      read      nothing, as the line is skipped
      meant     LOAD continuation mx=500 my=5 mz=0
      repair    &                500   5.

    in: 2 faulty lines, 2 repaired in out, 0 left for you

    """
  expect_none_left(model, stdout)
}

test "a sound continuation that nothing announces has one meaning, and is left" with scenarios {
  model = """
    JOINT    3
    LOAD     3     500.0
    &                500   5.

    """
  stdout = """
    in:3: the line before doesn't announce this continuation with & in column 64
      fields              [---mx---][---my---][---mz---]
      typed     &                500   5.
      read      nothing, as the line is skipped
      meant     LOAD continuation mx=500 my=5 mz=0
      left      the continuation has to be put right first

    in: 1 faulty line, 0 repairable, 1 left for you

    """
  expect_faults(model, stdout)
}

test "a continuation of nothing, an unknown name and a line that an & swallows are left"
    with scenarios {
  model = """
    JOINT    1
    &              250.0
    WALL     1
    LOAD     1     500.0                                           &
    PIN      1

    """
  stdout = """
    in:2: this continuation doesn't follow a line that can be continued
      typed     &              250.0
      read      nothing, as the line is skipped
      left      no plausible repair moves only blanks

    in:3: the line doesn't begin with the name of a line type
      typed     WALL     1
      read      nothing, as the line is skipped
      left      no plausible repair moves only blanks

    in:4: the line ends with &, but no continuation of it follows
      fields         [-j-][---fx---][---fy---][---fz---]                       &
      typed     LOAD     1     500.0                                           &
      read      LOAD joint=1 fx=500 fy=0 fz=0
      meant     LOAD joint=1 fx=500 fy=0 fz=0
      left      the continuation has to be put right first

    in:5: the line is read as a continuation, but doesn't begin with &
      fields         [-j-]
      typed     PIN      1
      read      LOAD continuation mx=0 my=0 mz=0
      meant     PIN joint=1
      left      the continuation has to be put right first

    in: 4 faulty lines, 0 repairable, 4 left for you

    """
  expect_faults(model, stdout)
}
