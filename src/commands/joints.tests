// Runs the commands on models whose joints are in doubt, repeated or defined twice.
import server/scenarios
import ../main { expect_faults, expect_some_left }

test "a beam numbered 0, or with one joint at both ends, is left" with scenarios {
  model = """
    JOINT    1
    JOINT    2       6.0
    BEAM     0    1    2
    BEAM     2    2    2

    """
  stdout = """
    in:3: beam (columns 6-10) needs a number from 1 up
      fields         [-b-][-f-][to-][--area--][modulus-]                       &
      typed     BEAM     0    1    2
      read      BEAM beam=0 from=1 to=2 area=0 modulus=0
      left      no plausible repair moves only blanks

    in:4: joint 2 is connected to itself
      fields         [-b-][-f-][to-][--area--][modulus-]                       &
      typed     BEAM     2    2    2
      read      BEAM beam=2 from=2 to=2 area=0 modulus=0
      left      no plausible repair moves only blanks

    in: 2 faulty lines, 0 repairable, 2 left for you

    """
  expect_faults(model, stdout)
}

test "no line is repaired onto the joint of a JOINT line that has a typo" with scenarios {
  model = """
    JOINT    7      1O.0
    PIN 7

    """
  stdout = """
    in:1: 1O.0 can't be read as x (columns 11-20)
      fields         [-j-][---x----][---y----][---z----]
      typed     JOINT    7      1O.0
      read      JOINT joint=7 x=error y=0 z=0
      left      no plausible repair moves only blanks

    in:2: 7 uses column 5, which isn't read
      fields         [-j-]
      typed     PIN 7
      read      nothing, as the line is skipped
      meant     PIN joint=7
      left      a faulty JOINT line has to be put right first

    in: 2 faulty lines, 0 repaired in out, 2 left for you

    """
  expect_some_left(model, stdout)
}

test "a JOINT line that's left because its numbers would run together still supplies its joint"
    with scenarios {
  model = """
    JOINT  13        500 1234567.89
    PIN    13

    """
  stdout = """
    in:1: 13 stops short in joint (columns 6-10), and blanks are read as zeros
    in:1: 1234567.89 straddles y (columns 21-30) and z (columns 31-40)
      fields         [-j-][---x----][---y----][---z----]
      typed     JOINT  13        500 1234567.89
      read      JOINT joint=130 x=500 y=1234567.8 z=9000000000
      meant     JOINT joint=13 x=500 y=1234567.89 z=0
      left      two numbers would still look like one, so give each a decimal point

    in:2: 13 stops short in joint (columns 6-10), and blanks are read as zeros
      fields         [-j-]
      typed     PIN    13
      read      PIN joint=130
      meant     PIN joint=13
      repair    PIN     13

    in: 2 faulty lines, 1 repaired in out, 1 left for you

    """
  expect_some_left(model, stdout)
}

test "a joint isn't defined again after a line whose x is a zero that stops short" with scenarios {
  model = """
    JOINT    10
    JOINT   10       6.0
    JOINT    1-2.5

    """
  stdout = """
    in:3: 1-2.5 straddles joint (columns 6-10) and x (columns 11-20)
      fields         [-j-][---x----][---y----][---z----]
      typed     JOINT    1-2.5
      read      JOINT joint=1 x=-2.5 y=0 z=0
      ruled out joint 1 is also defined on line 1
      left      no plausible repair moves only blanks

    in: 1 faulty line, 0 repaired in out, 1 left for you

    """
  expect_some_left(model, stdout)
}

test "a line whose x is a zero that stops short keeps its joint, and lines are repaired onto it"
    with scenarios {
  model = """
    JOINT    10
    JOINT   10       6.0
    JOINT   1        3.0
    PIN     1

    """
  stdout = """
    in:3: 1 stops short in joint (columns 6-10), and blanks are read as zeros
      fields         [-j-][---x----][---y----][---z----]
      typed     JOINT   1        3.0
      read      JOINT joint=10 x=3 y=0 z=0
      ruled out joint 1 is also defined on line 1
      left      no plausible repair moves only blanks

    in:4: 1 stops short in joint (columns 6-10), and blanks are read as zeros
      fields         [-j-]
      typed     PIN     1
      read      PIN joint=10
      meant     PIN joint=1
      repair    PIN      1

    in: 2 faulty lines, 1 repaired in out, 1 left for you

    """
  expect_some_left(model, stdout)
}
