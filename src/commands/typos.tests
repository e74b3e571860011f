// Runs the commands on lines with a mistake that isn't in their blanks.
import server/scenarios
import ../main { expect_faults, expect_questions, expect_some_left }

test "a real that's too wide doesn't pass as two" with scenarios {
  model = """
    JOINT    3
    LOAD     3 1234567891.5

    """
  stdout = """
    in:2: 1234567891.5 straddles fx (columns 11-20) and fy (columns 21-30)
      fields         [-j-][---fx---][---fy---][---fz---]                       &
      typed     LOAD     3 1234567891.5
      read      LOAD joint=3 fx=123456789 fy=1.5 fz=0
      left      no plausible repair moves only blanks

    in: 1 faulty line, 0 repairable, 1 left for you

    """
  expect_faults(model, stdout)
}

test "a real that's too wide doesn't move a load or a beam to another joint" with scenarios {
  model = """
    JOINT    1
    JOINT    2       3.0
    JOINT   10       6.0
    JOINT   11       9.0
    BEAM     1    2    1 0.005381234     2.1E8
    LOAD     1 1414.213562

    """
  stdout = """
    in:5: 0.005381234 straddles area (columns 21-30) and modulus (columns 31-40)
    in:5: 2.1E8 uses column 41, which isn't read
      fields         [-b-][-f-][to-][--area--][modulus-]                       &
      typed     BEAM     1    2    1 0.005381234     2.1E8
      read      BEAM beam=1 from=2 to=1 area=0.0053812 modulus=34000002.1
      left      no plausible repair moves only blanks

    in:6: 1414.213562 straddles fx (columns 11-20) and fy (columns 21-30)
      fields         [-j-][---fx---][---fy---][---fz---]                       &
      typed     LOAD     1 1414.213562
      read      LOAD joint=1 fx=1414.2135 fy=6200000000 fz=0
      left      no plausible repair moves only blanks

    in: 2 faulty lines, 0 repaired in out, 2 left for you

    """
  expect_some_left(model, stdout)
}

test "a real that's too wide doesn't renumber a joint" with scenarios {
  model = """
    JOINT    5 0.866025404
    PIN      5

    """
  stdout = """
    in:1: 0.866025404 straddles x (columns 11-20) and y (columns 21-30)
      fields         [-j-][---x----][---y----][---z----]
      typed     JOINT    5 0.866025404
      read      JOINT joint=5 x=0.8660254 y=400000000 z=0
      left      no plausible repair moves only blanks

    in: 1 faulty line, 0 repaired in out, 1 left for you

    """
  expect_some_left(model, stdout)
}

test "a doubled point is left, unless the line is in its columns" with scenarios {
  model = """
    JOINT    3
    LOAD     3     12..5
    LOAD     3       12..5

    """
  stdout = """
    in:2: 12..5 can't be read as fx (columns 11-20)
      fields         [-j-][---fx---][---fy---][---fz---]                       &
      typed     LOAD     3     12..5
      read      LOAD joint=3 fx=error fy=0 fz=0
      left      no plausible repair moves only blanks

    in: 1 faulty line, 0 repaired in out, 1 left for you

    """
  expect_some_left(model, stdout)
}

test "a gap is closed only if deleting it would put the line in its columns" with scenarios {
  model = """
    JOINT    1
    JOINT    2       3.0
    JOINT   12       6.0
    PIN 1 2
    PIN     1 2
    LOAD 1 0.0 -500.0 0.0 25
    LOAD     1       5.0                                           &
    &        1   12500.0

    """
  stdout = """
    in:4: 2 stops short in joint (columns 6-10), and blanks are read as zeros
    in:4: 1 uses column 5, which isn't read
      fields         [-j-]
      typed     PIN 1 2
      read      nothing, as the line is skipped
      meant     PIN joint=12
      left      the gap may lie between two numbers

    in:5: 1 stops short in joint (columns 6-10), and blanks are read as zeros
    in:5: 2 uses column 11, which isn't read
      fields         [-j-]
      typed     PIN     1 2
      read      PIN joint=10
      meant     PIN joint=12
      repair    PIN     12

    in:6: 1 0.0 can't be read as joint (columns 6-10)
    in:6: -500.0 0. can't be read as fx (columns 11-20)
    in:6: 0.0 straddles fx (columns 11-20) and fy (columns 21-30)
      fields         [-j-][---fx---][---fy---][---fz---]                       &
      typed     LOAD 1 0.0 -500.0 0.0 25
      read      LOAD joint=error fx=error fy=25000000 fz=0
      meant     LOAD joint=1 fx=0 fy=-500 fz=0.025
      left      the gap may lie between two numbers

    in:8: 1 uses column 10, which isn't read
      fields              [---mx---][---my---][---mz---]
      typed     &        1   12500.0
      read      LOAD continuation mx=12500 my=0 mz=0
      meant     LOAD continuation mx=112500 my=0 mz=0
      left      the gap may lie between two numbers

    in: 4 faulty lines, 1 repaired in out, 3 left for you

    """
  expect_some_left(model, stdout)
}

test "a joint that's written as a real doesn't push the values along" with scenarios {
  model = """
    JOINT    1
    JOINT    2       3.0
    BEAM     1    1   2.0   0.0054
    LOAD    1.0   -500.0
    LOAD 1.0E+00 5.0

    """
  stdout = """
    in:3: 2. can't be read as to (columns 16-20)
    in:3: 2.0 straddles to (columns 16-20) and area (columns 21-30)
      fields         [-b-][-f-][to-][--area--][modulus-]                       &
      typed     BEAM     1    1   2.0   0.0054
      read      BEAM beam=1 from=1 to=error area=0.0054 modulus=0
      left      an integer can't have a decimal point

    in:4: 1. can't be read as joint (columns 6-10)
    in:4: 1.0 straddles joint (columns 6-10) and fx (columns 11-20)
      fields         [-j-][---fx---][---fy---][---fz---]                       &
      typed     LOAD    1.0   -500.0
      read      LOAD joint=error fx=error fy=0 fz=0
      left      an integer can't have a decimal point

    in:5: 1.0E+ can't be read as joint (columns 6-10)
    in:5: 1.0E+00 straddles joint (columns 6-10) and fx (columns 11-20)
      fields         [-j-][---fx---][---fy---][---fz---]                       &
      typed     LOAD 1.0E+00 5.0
      read      LOAD joint=error fx=5 fy=0 fz=0
      left      an integer can't have a decimal point

    in: 3 faulty lines, 0 repaired in out, 3 left for you

    """
  expect_some_left(model, stdout)
}

test "questions offers a meaning that closes a gap, but none that cuts a zero from an integer"
    with scenarios {
  model = """
    JOINT    1
    JOINT    2       3.0
    BEAM 1 1 2 0.0054 2.1E8 3
    LOAD    1.0   -500.0

    """
  stdout = """
    * line 3: BEAM 1 1 2 0.0054 2.1E8 3
    *3: BEAM beam=1 from=1 to=2 area=0.0054 modulus=2.1E83

    * line 4: LOAD    1.0   -500.0


    """
  expect_questions(model, stdout)
}
