// Runs the commands on lines whose numbers touch, or may be one number across a boundary.
import server/scenarios
import ../main { expect_faults, expect_none_left, expect_some_left }

test "repair leaves decimals that start in their fields' first columns" with scenarios {
  model = """
    JOINT    10.0       0.0
    JOINT   100.0       3.5
    JOINT   116.0       3.5
    BEAM     1    1   100.0054    210000.
    BEAM     2   10   110.0054    210000.

    """
  stdout = """
    in:1: 10.0 straddles joint (columns 6-10) and x (columns 11-20)
      fields         [-j-][---x----][---y----][---z----]
      typed     JOINT    10.0       0.0
      read      JOINT joint=1 x=0 y=0 z=0
      meant     JOINT joint=1 x=0 y=0 z=0
      or        JOINT joint=10 x=0 y=0 z=0
      left      more than one repair is plausible

    in:2: 100.0 straddles joint (columns 6-10) and x (columns 11-20)
      fields         [-j-][---x----][---y----][---z----]
      typed     JOINT   100.0       3.5
      read      JOINT joint=10 x=0 y=3.5 z=0
      meant     JOINT joint=10 x=0 y=3.5 z=0
      or        JOINT joint=100 x=0 y=3.5 z=0
      left      more than one repair is plausible

    in:4: 100.0054 straddles to (columns 16-20) and area (columns 21-30)
      fields         [-b-][-f-][to-][--area--][modulus-]                       &
      typed     BEAM     1    1   100.0054    210000.
      read      BEAM beam=1 from=1 to=10 area=0.0054 modulus=210000
      meant     BEAM beam=1 from=1 to=10 area=0.0054 modulus=210000
      or        BEAM beam=1 from=1 to=100 area=0.0054 modulus=210000
      left      more than one repair is plausible

    in:5: 110.0054 straddles to (columns 16-20) and area (columns 21-30)
      fields         [-b-][-f-][to-][--area--][modulus-]                       &
      typed     BEAM     2   10   110.0054    210000.
      read      BEAM beam=2 from=10 to=11 area=0.0054 modulus=210000
      meant     BEAM beam=2 from=10 to=1 area=10.0054 modulus=210000
      or        BEAM beam=2 from=10 to=11 area=0.0054 modulus=210000
      ruled out joint 110 isn't in the model
      left      more than one repair is plausible

    in: 4 faulty lines, 0 repaired in out, 4 left for you

    """
  expect_some_left(model, stdout)
}

test "repair leaves two reals that touch and could be one" with scenarios {
  model = """
    JOINT    3
    LOAD     3         512.5      -250.0

    """
  stdout = """
    in:2: 512.5 straddles fx (columns 11-20) and fy (columns 21-30)
      fields         [-j-][---fx---][---fy---][---fz---]                       &
      typed     LOAD     3         512.5      -250.0
      read      LOAD joint=3 fx=5 fy=12.5 fz=-250
      meant     LOAD joint=3 fx=0 fy=512.5 fz=-250
      or        LOAD joint=3 fx=5 fy=12.5 fz=-250
      left      more than one repair is plausible

    in: 1 faulty line, 0 repaired in out, 1 left for you

    """
  expect_some_left(model, stdout)
}

test "a continuation may mean what its fields hold" with scenarios {
  model = """
    JOINT    3
    LOAD     3                                                     &
    &              -15005.

    """
  stdout = """
    in:3: -15005. straddles mx (columns 11-20) and my (columns 21-30)
      fields              [---mx---][---my---][---mz---]
      typed     &              -15005.
      read      LOAD continuation mx=-1500 my=5 mz=0
      meant     LOAD continuation mx=-15005 my=0 mz=0
      or        LOAD continuation mx=-1500 my=5 mz=0
      left      more than one repair is plausible

    in: 1 faulty line, 0 repairable, 1 left for you

    """
  expect_faults(model, stdout)
}

test "what the fields hold is listed after the repairs" with scenarios {
  model = """
    JOINT    3
    LOAD     3       -250.0

    """
  stdout = """
    in:2: -250.0 straddles fx (columns 11-20) and fy (columns 21-30)
      fields         [-j-][---fx---][---fy---][---fz---]                       &
      typed     LOAD     3       -250.0
      read      LOAD joint=3 fx=-25 fy=0 fz=0
      meant     LOAD joint=3 fx=-250 fy=0 fz=0
      or        LOAD joint=3 fx=0 fy=-250 fz=0
      or        LOAD joint=3 fx=-25 fy=0 fz=0
      left      more than one repair is plausible

    in: 1 faulty line, 0 repairable, 1 left for you

    """
  expect_faults(model, stdout)
}

test "a JOINT line in its columns is renumbered if only the other joint is used" with scenarios {
  model = """
    JOINT   1018.0      3.5
    PIN    101

    """
  stdout = """
    in:1: 1018.0 straddles joint (columns 6-10) and x (columns 11-20)
      fields         [-j-][---x----][---y----][---z----]
      typed     JOINT   1018.0      3.5
      read      JOINT joint=10 x=18 y=3.5 z=0
      meant     JOINT joint=101 x=8 y=3.5 z=0
      ruled out the model needs another joint from this line, not joint 10
      ruled out the model needs another joint from this line, not joint 1018
      repair    JOINT  101       8.0       3.5

    in: 1 faulty line, 1 repaired in out, 0 left for you

    """
  expect_none_left(model, stdout)
}

test "a line is repaired if its fields hold an unknown joint, or a number that stops short"
    with scenarios {
  model = """
    JOINT    2
    LOAD    2150.0
    LOAD     2      500

    """
  stdout = """
    in:2: 2150.0 straddles joint (columns 6-10) and fx (columns 11-20)
      fields         [-j-][---fx---][---fy---][---fz---]                       &
      typed     LOAD    2150.0
      read      LOAD joint=21 fx=50 fy=0 fz=0
      meant     LOAD joint=2 fx=150 fy=0 fz=0
      ruled out joint 21 isn't in the model
      ruled out joint 215 isn't in the model
      ruled out joint 2150 isn't in the model
      repair    LOAD     2     150.0

    in:3: 500 stops short in fx (columns 11-20), and blanks are read as zeros
      fields         [-j-][---fx---][---fy---][---fz---]                       &
      typed     LOAD     2      500
      read      LOAD joint=2 fx=5000 fy=0 fz=0
      meant     LOAD joint=2 fx=500 fy=0 fz=0
      repair    LOAD     2       500

    in: 2 faulty lines, 2 repaired in out, 0 left for you

    """
  expect_none_left(model, stdout)
}
