import ./faults { Fault }

fn with_joints(numbers: [Int], rest: Str) -> Text {
  numbers.map(number => "JOINT{"{number}".pad_start(5)}\n").join("") + rest
}

// The plausible repairs of all the faulty lines.
fn meant(model: Str) -> List<Text> {
  check(model)
    .flat_map(ruling => ruling.finding.meant.map(candidate => candidate.text.utf8_lossy()))
}

test "the model's joints decide where a joint number ends" {
  line = "LOAD    1250.0"
  expect meant(with_joints([1], line)) == ["LOAD     1     250.0"]
  expect meant(with_joints([125], line)) == ["LOAD   125       0.0"]
  expect meant(with_joints([1, 12], line)) == ["LOAD     1     250.0", "LOAD    12      50.0"]

  model = with_joints([2], line)
  [ruling] = check(model) else panic("there's one finding")
  expect ruling.finding.meant.is_empty()
  expect ruling.finding.ruled_out
    == [:unknown_joint(1), :unknown_joint(12), :unknown_joint(125), :unknown_joint(1250)]
}

test "numbers may touch if the old program divides them in the only plausible place" {
  expect check(with_joints([12], "LOAD    1250.0")).is_empty()
}

test "a straddle is reported even if it happens to change no value" {
  expect meant(with_joints([1], "LOAD     1      500.0")) == ["LOAD     1     500.0"]
}

test "a real that has only a zero on the wrong side of a boundary is reported and repaired" {
  model = each("JOINT    1         0.1234567", "JOINT    5 12345.678        +02215.205")
  expect check(model).map(ruling => ruling.verdict) == [:repair]
}

test "a JOINT line doesn't mean a joint that's defined elsewhere" {
  expect meant(with_joints([12], "JOINT   125.")) == ["JOINT    1       25."]
  expect check(with_joints([1], "JOINT   125.")).is_empty()
}

test "a JOINT line means the joint that the model lacks" {
  expect meant("JOINT   125.") == ["JOINT    1       25.", "JOINT   12        5."]
  expect meant("JOINT   125.\nPIN      1") == ["JOINT    1       25."]
  expect meant("PIN 1\nJ OINT  125.") == ["PIN      1", "JOINT    1       25."]
}

test "a guess at another line doesn't renumber a joint that no line uses" {
  // The beam could end at joint 1, which only the line before it could define.
  model = with_joints([10, 15], "J OINT   12\nBEAM     1   10   1 5")
  expect meant(model)[..2] == ["JOINT    1         2", "JOINT   12"]
  expect check(model).map(ruling => ruling.verdict) == [:ambiguous, :ambiguous]
}

test "a faulty line settles a JOINT line if the model leaves it just one joint" {
  expect meant("J OINT  255.\nLOAD    2150.0") == ["JOINT    2       55.", "LOAD     2     150.0"]
}

test "a JOINT line that slipped isn't renumbered to supply a joint that's missing" {
  expect meant(" JOINT   12\nPIN      1") == ["JOINT    1         2", "JOINT   12"]
}

test "two faulty lines are never settled as the same joint" {
  expect meant("JOINT   1\nJOINT  1") == ["JOINT    1"]
}

test "a faulty JOINT line isn't reported again wherever its joint is used" {
  model = each("JOINT   7", "JOINT    7      1O.0", "JOINT\t7") + "\nPIN      7"
  expect check(model).map(ruling => ruling.finding.card.line.number) == [1]
}

test "a faulty JOINT line whose joint stands apart in its field excuses no other joint" {
  model = "JOINT   12      3O.0\nPIN      1\nPIN    123"
  expect check(model).map(ruling => ruling.finding.card.line.number) == [1, 2, 3]
}

test "a joint that touches the one before and stops short is reported" {
  expect meant(with_joints([125, 1250], "BEAM     2 1250125")) == ["BEAM     2 1250  125"]
}

test "a joint that's typed in its columns gives way only to one that's used as read" {
  line = "JOINT   125."
  both: List<Text> = ["JOINT    1       25.", "JOINT   12        5."]
  expect meant("PIN 1\n{line}")[1..] == both
  expect meant("{line}\nPIN      1\nPIN     12") == both

  // Another line could define joint 12, but that's no reason to take it from this one.
  expect meant("{line}\nJOINT 12\nPIN      1\nPIN     12")[..2] == both
}

test "what the fields hold is ruled out like any other meaning" {
  (model, reason) = each(
    ("JOINT    2\nLOAD    2100.0", Fault.unknown_joint(21)),
    ("JOINT   10\nJOINT  100\nBEAM     1   10   1000.5", :repeated_joint(10)),
    ("JOINT   10\nJOINT  100\nJOINT   1000.5", :redefined_joint(10, 1)),
    ("JOINT   1000.5\nPIN    100", :needless_joint(10)),
  )

  [ruling] = check(model) else panic("there's one finding")
  expect ruling.verdict is :repair
  expect ruling.finding.ruled_out.last() == reason
}

test "what the fields hold doesn't rule out the repairs that were found" {
  expect meant("JOINT   1000.5\nPIN     10")
    == ["JOINT  100       0.5", "JOINT 1000        .5", "JOINT   1000.5"]
}

test "a JOINT line in its columns may define its joint even if it has no repair" {
  model = with_joints([100, 1000], "JOINT   1000.5\nLOAD    100.5")
  expect check(model).map(ruling => ruling.verdict) == [:no_repair, :ambiguous]
}

test "a line that one slip explains isn't repaired in another way" {
  slipped = "JOINT   55      25.001021+0     2.1E5"
  expect meant(slipped).has("JOINT   55         25.001021+0     2.1E5")
  expect check(slipped).map(ruling => ruling.verdict) == [:ambiguous]

  // The only other way would be to make joint 55.
  expect check("JOINT    5 5220201.150  02502.12        2.").map(ruling => ruling.verdict)
    == [:no_repair]
}

test "undoing a slip is never the only meaning, so a real that's too wide isn't divided" {
  expect meant(with_joints([1], "LOAD     1          3.141592654")) == []
}

test "two lines that slipped alike don't confirm each other's joint" {
  // Both are read as joint 112, and were typed as joints 1 and 11.
  model = with_joints([11], "JOINT  112345.6789\nLOAD   1123456.7891")
  expect meant(model).has("JOINT    112345.6789")
}

test "a JOINT line with no repair may still define the joint that it had before a slip" {
  model = "JOINT    1\nJOINT1 2505         25001021000\nPIN  12505"
  expect check(model).map(ruling => ruling.finding.card.line.number) == [2]
}

test "a line whose tabs may be two columns wide isn't repaired as if they were one" {
  expect meant(with_joints([10], "LOAD\t\t10\t\t\t\t\t\t\t\t125."))
    == ["LOAD    10      125.", "LOAD    10                125."]
}

test "a line with more characters than there are columns is reported and left" {
  model = with_joints([1], "LOAD     1" + each("1", " 1", "\t1").repeat(each(65, 5000)))
  expect check(model).map(ruling => ruling.verdict) == [:no_repair]
}

test "a fault later in a JOINT line doesn't move a correct line onto another joint" {
  faulty = each("JOINT   216.0       3,5", "JOINT   216.0       3.5".pad_end(45) + "apex")
  others = each("JOINT    2\nLOAD    2150.0", "JOINT    215.0\nPIN     21")
  model = "{faulty}\n{others}"
  expect verdicts.repaired_copy(model, check(model)).utf8_lossy() == model
}

test "listed numbers aren't run together because one happens to end a field" {
  (line, listed) = each(
    ("JOINT 56 -234 2.10E8 -7510.1", "JOINT   56      -234    2.10E8   -7510.1"),
    ("JOINT  434  60338  2.7055  -33", "JOINT  434     60338    2.7055       -33"),
    ("JOINT 19 1.51E-4 7.5 -3332", "JOINT   19   1.51E-4       7.5     -3332"),
  )

  expect meant(line).has(listed)
}

test "a joint that zeros make as wide as its field isn't divided among them" {
  model = with_joints([5, 25], "BEAM    1200025    5 0.5 2.1E5")
  expect meant(model).has("BEAM    1200025    5       0.5     2.1E5")
}

test "an indented line's loads aren't repaired into the next fields" {
  line = "LOAD    26    315.96      -9.9"
  expect meant(with_joints([26], "    {line}")).has(line)
  expect meant(with_joints([26], "        {line}")) == []
}

test "an indented JOINT line isn't renumbered to supply a joint that's missing" {
  expect meant(" JOINT  125.\nPIN      1") == ["JOINT    1       25.", "JOINT  125."]
}

test "undoing a slip may still join a real's first digit to a joint, beside another meaning" {
  expect meant(with_joints([1, 12], "LOAD    1 2123456.7-3"))
    == ["LOAD     1 2123456.7        -3", "LOAD    12123456.7-3"]
}

test "a zero that stops short is a meaning of a tabbed line only if that line may have been sound" {
  expect meant("JOINT\t\t10\nJOINT\t10       6.0")[..2] == ["JOINT   10", "JOINT    10"]
  expect meant(each("JOINT    1\nJOINT\t\t10", "JOINT\t\t10\nPIN     10")) == ["JOINT   10"]

  model = with_joints(each([20, 2], [20, 3]), "LOAD\t  20")
  expect check(model).map(ruling => (ruling.verdict, ruling.finding.ruled_out.size))
    == [(:repair, 0)]
}

test "a line with both tabs and an indent keeps its own values among its meanings" {
  expect meant("\tJOINT\t\t 2\t\t\t\t\t -250.0\t\t0.0")
    == ["JOINT    2    -250.0       0.0", "JOINT    2           -250.0   0.0"]
}
