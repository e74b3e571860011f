// Checks what the whole checker makes of small models whose tabs have a given width.
import ./checker
import ./helpers/outcomes { judged, outline, saved }

fn at_width_4(model: Str) -> List<Text> { outline(checker.check(model, 4)) }

const no_repair = "left no plausible repair moves only blanks"

test "with a tab width, no other width is tried" {
  line = "JOINT\t 7\t\t 6.0\t   3.5"
  expect saved(line, tabs: 4) == "JOINT    7       6.0       3.5"
  expect saved(line, tabs: 8) == "JOINT    7                 6.0       3.5"
}

test "with a tab width, a tab doesn't mean the next field" {
  expect saved("JOINT    7\t\t6.0", tabs: 8) == "JOINT    7                 6.0"
  expect saved("JOINT    7\t\t6.0", tabs: 2) == "JOINT    7       6.0"
}

test "a line that looks aligned has one meaning, even if it could be a list" {
  expect at_width_4("JOINT\t12  12345678") == ["meant JOINT joint=12 x=12345678 y=0 z=0"]
}

test "numbers that may touch on the screen have one meaning, and nothing is ruled out" {
  expect at_width_4("LOAD\t1250.0\nJOINT   12") == ["meant LOAD joint=12 fx=50 fy=0 fz=0"]
  expect saved("LOAD\t1250.0\nJOINT   12", tabs: 4) == "LOAD    12      50.0\nJOINT   12"
}

test "each number stays in the field that it's seen in, and a bare point stays readable" {
  expect saved("JOINT\t 7\t\t\t0.0\t\t\t.\t", tabs: 4) == "JOINT    7                 0.0        ."
}

test "a line that looks right is left if its repair would run two numbers together" {
  expect at_width_4("JOINT\t 7\t5.\t\t1000000000") == [
    "meant JOINT joint=7 x=5 y=1000000000 z=0",
    "left two numbers would still look like one, so give each a decimal point",
  ]
}

test "a line that looks right is left if its joint is in doubt, or its continuation is broken" {
  expect at_width_4("PIN\t\t 7\nJOINT    7      1O.0")
    == ["meant PIN joint=7", "left a faulty JOINT line has to be put right first", no_repair]
  expect at_width_4("JOINT    7\nLOAD     7\n&\t\t\t\t 500") == [
    "meant LOAD continuation mx=500 my=0 mz=0",
    "left the continuation has to be put right first",
  ]
}

test "a line that looks aligned isn't divided anew to mend its joint" {
  expect at_width_4("JOINT    2\nLOAD\t21") == ["ruled out joint 21 isn't in the model", no_repair]
  expect at_width_4("JOINT   12\nJOINT\t12")
    == ["ruled out joint 12 is also defined on line 1", no_repair]
}

test "a JOINT line that looks right keeps its joint from a later line" {
  rulings = checker.check("JOINT\t12\nJOINT   12", 4)
  expect outline(rulings) == ["meant JOINT joint=12 x=0 y=0 z=0", no_repair]
  expect rulings[1].finding.faults == [:redefined_joint(12, 1)]
}

test "a line that looks wrong is judged by how it looks" {
  expect saved("JOINT    2\nLOAD\t 2\t\t500", tabs: 4) == "JOINT    2\nLOAD     2       500"
  expect saved("JOINT    2\nLOAD\t2150.0", tabs: 4) == "JOINT    2\nLOAD     2     150.0"
  expect at_width_4("JOINT    2\nLOAD\t 2\t\t -250.0") == [
    "meant LOAD joint=2 fx=-250 fy=0 fz=0",
    "or LOAD joint=2 fx=0 fy=-250 fz=0",
    "or LOAD joint=2 fx=-25 fy=0 fz=0",
    "left more than one repair is plausible",
  ]
}

test "a gap is closed if deleting it on the screen would put the line in its columns" {
  expect saved("JOINT   12\nPIN\t\t1 2", tabs: 4) == "JOINT   12\nPIN     12"
  expect at_width_4("JOINT   12\nPIN\t1 2")
    == ["meant PIN joint=12", "left the gap may lie between two numbers"]
}

test "a zero is cut from an integer if the line looks right, and not if it has slipped" {
  expect saved("JOINT\t 7.0", tabs: 4) == "JOINT    7        .0"
  expect saved("JOINT\t 7.0E+00", tabs: 4) == "JOINT    7    .0E+00"
  expect at_width_4("JOINT\t7.0") == ["left an integer can't have a decimal point"]
}

test "an indent of spaces or tabs is deleted as it's typed, and no other width is tried" {
  line = "JOINT\t 7\t\t 6.0\t   3.5"
  expect at_width_4(" {line}") == ["meant JOINT joint=7 x=6 y=3.5 z=0"]
  expect at_width_4("\t   {line}") == [no_repair]
  expect at_width_4("JOINT  202\n\t LOAD   202\t  -250.0\t -1500") == [
    "meant LOAD joint=202 fx=0 fy=-250 fz=-1500",
    "or LOAD joint=202 fx=-250 fy=-1500 fz=0",
    "left more than one repair is plausible",
  ]
}

test "an unindented line that isn't in its columns counts only if it may have no fault" {
  line = "   JOINT\t 50\t\t\t24.0"
  meant = "meant JOINT joint=50 x=0 y=24 z=0"
  expect at_width_4(line)
    == [meant, "or JOINT joint=5 x=0 y=24 z=0", "left more than one repair is plausible"]
  expect at_width_4("{line}\n" + each("JOINT    5", "PIN     50")) == [meant]
}

test "a line is left if it's in its columns without its indent, and the joints rule that out" {
  expect at_width_4("JOINT    1\n   LOAD\t12.5") == [
    "meant LOAD joint=1 fx=2.5 fy=0 fz=0",
    "ruled out joint 12 isn't in the model",
    "left you may have meant what's ruled out, and a repair would hide that",
  ]
}

test "an answer may give other values to a line that looks right" {
  expect saved("JOINT\t12", "1: JOINT joint=1 x=2", tabs: 4) == "JOINT    1         2"
}

test "an answer repairs a line that looks right, even if its numbers then run together" {
  expect judged("JOINT\t 7\t5.\t\t1000000000", "1: JOINT joint=7 x=5 y=1E9", tabs: 4)
    == [(1, :repair)]
}

test "a JOINT line that looks right keeps its joint from another line's answer" {
  line = each("JOINT\t 7", "JOINT\t 7-3.5")
  far_off = "JOINT               7"
  expect judged("{far_off}\n{line}", "1: JOINT joint=7", tabs: 4) == [(1, :disputed), (2, :repair)]
  expect judged("{line}\nJOINT 7", "2: JOINT joint=7", tabs: 4) == [(1, :repair), (2, :disputed)]
}

test "a JOINT line with tabs gives up its joint if it would be faulty with spaces too" {
  model = "JOINT 7\n" + each("JOINT    7-3.5", "JOINT\t 7-3.5")
  expect judged(model, each("", "1: JOINT joint=7"), tabs: 4) == [(1, :repair), (2, :no_repair)]
}

test "an answered JOINT line that looks right keeps its joint, and takes none from a sound line" {
  expect judged("JOINT\t12\nJOINT   12", "1: JOINT joint=12", tabs: 4)
    == [(1, :repair), (2, :no_repair)]
  expect judged("JOINT\t12\nJOINT    1", "1: JOINT joint=1 x=2", tabs: 4) == [(1, :disputed)]
}

test "no line is repaired onto the joint of a line that looks right, if its answer is disputed" {
  expect judged("JOINT    1\nJOINT\t12\nPIN\t\t12\nPIN     12", "2: JOINT joint=1 x=2", tabs: 4)
    == [(2, :disputed), (3, :doubtful_joint)]
}

test "a line that looks right is judged anew if an answer takes its joint away" {
  model = "JOINT     12\nLOAD\t1250.0"
  expect saved(model, tabs: 4) == "JOINT   12\nLOAD    12      50.0"
  expect outline(checker.check_answered(model, "1: JOINT joint=1 x=2", 4))[..2]
    == ["meant LOAD joint=1 fx=250 fy=0 fz=0", "ruled out joint 12 isn't in the model"]
  expect judged(model, "1: JOINT joint=1 x=2", tabs: 4) == [(1, :repair), (2, :repair)]
}

test "a JOINT line that had no fault isn't renumbered if a faulty one takes its joint" {
  (faulty, sound) = ("J OINT   10", "JOINT   10+1.5             0.0-0")
  expect checker.check("{faulty}\n{sound}").map(ruling => ruling.finding.card.line.number) == [1]
  expect outline(checker.check("   J OINT\t10\n {sound}", 6)[1..]) == [
    "meant JOINT joint=1 x=0 y=1.5 z=0",
    "ruled out joint 10 is also defined on line 1",
    "left you may have meant what's ruled out, and a repair would hide that",
  ]
}
