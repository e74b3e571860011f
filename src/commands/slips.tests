// Runs the commands on lines that have gained or lost a few spaces.
import server/scenarios
import ../main { expect_some_left }

test "a slip of four spaces doesn't move a joint's coordinates" with scenarios {
  model = """
    JOINT       23      12.0      14.0
    PIN     23

    """
  stdout = """
    in:1: 23 stops short in x (columns 11-20), and blanks are read as zeros
      fields         [-j-][---x----][---y----][---z----]
      typed     JOINT       23      12.0      14.0
      read      JOINT joint=0 x=23000000 y=12 z=14
      meant     JOINT joint=23 x=0 y=12 z=14
      or        JOINT joint=23 x=12 y=14 z=0
      left      more than one repair is plausible

    in: 1 faulty line, 0 repaired in out, 1 left for you

    """
  expect_some_left(model, stdout)
}

test "a load that a long slip explains is left, and the next is still repaired" with scenarios {
  model = """
    JOINT    3
    LOAD     3          500.0    -250.0
    LOAD     3      500

    """
  stdout = """
    in:2: 500.0    - can't be read as fy (columns 21-30)
    in:2: -250.0 straddles fy (columns 21-30) and fz (columns 31-40)
      fields         [-j-][---fx---][---fy---][---fz---]                       &
      typed     LOAD     3          500.0    -250.0
      read      LOAD joint=3 fx=0 fy=error fz=250
      meant     LOAD joint=3 fx=0 fy=500 fz=-250
      or        LOAD joint=3 fx=500 fy=-250 fz=0
      left      more than one repair is plausible

    in:3: 500 stops short in fx (columns 11-20), and blanks are read as zeros
      fields         [-j-][---fx---][---fy---][---fz---]                       &
      typed     LOAD     3      500
      read      LOAD joint=3 fx=5000 fy=0 fz=0
      meant     LOAD joint=3 fx=500 fy=0 fz=0
      repair    LOAD     3       500

    in: 2 faulty lines, 1 repaired in out, 1 left for you

    """
  expect_some_left(model, stdout)
}

test "a slip is undone even if it pushed a number past column 64" with scenarios {
  model = """
    JOINT    1
    JOINT    2
    JOINT    3
    JOINT    4
    PLATE    1    1    2    3    4          .1525         1 704.05002

    """
  stdout = """
    in:5: 1 704. has a gap in poisson (columns 51-60), and blanks are read as zeros
    in:5: 704.05002 uses column 65, which isn't read
      fields         [-p-][-a-][-b-][-c-][-d-][-depth--][modulus-][poisson-]
      typed     PLATE    1    1    2    3    4          .1525         1 704.05002
      read      PLATE plate=1 a=1 b=2 c=3 d=4 depth=0 modulus=0.1525 poisson=10704
      meant     PLATE plate=1 a=1 b=2 c=3 d=4 depth=0 modulus=0.1525 poisson=1704.05002
      or        PLATE plate=1 a=1 b=2 c=3 d=4 depth=0.1525 modulus=1 poisson=704.05002
      left      more than one repair is plausible

    in: 1 faulty line, 0 repaired in out, 1 left for you

    """
  expect_some_left(model, stdout)
}

test "a line is left if undoing a slip gives a joint that's missing" with scenarios {
  model = """
    JOINT    2
    LOAD    2 1

    """
  stdout = """
    in:2: 2 stops short in joint (columns 6-10), and blanks are read as zeros
    in:2: 1 stops short in fx (columns 11-20), and blanks are read as zeros
      fields         [-j-][---fx---][---fy---][---fz---]                       &
      typed     LOAD    2 1
      read      LOAD joint=20 fx=1000000000 fy=0 fz=0
      meant     LOAD joint=2 fx=1 fy=0 fz=0
      ruled out joint 21 isn't in the model
      left      you may have meant what's ruled out, and a repair would hide that

    in: 1 faulty line, 0 repaired in out, 1 left for you

    """
  expect_some_left(model, stdout)
}
