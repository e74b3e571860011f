import ./checker

// The verdicts on some lines, in a model that has joint 1.
fn verdicts_on(lines: Str) -> List<Verdict> {
  checker.check("JOINT    1\n{lines}").map(ruling => ruling.verdict)
}

expect verdicts_on("LOAD     1      500") == [:repair]
expect verdicts_on("LOAD     1       1250.0") == [:ambiguous]
expect verdicts_on("LOAD     1     5OO.0") == [:no_repair]
expect verdicts_on("LOAD      1       1001234.56789") == [:no_repair]
expect verdicts_on("LOAD 1 100 1234.56789") == [:run_together]

test "a line isn't repaired onto a joint that's in doubt" {
  expect verdicts_on("JOINT    7      1O.0\nPIN 7") == [:no_repair, :doubtful_joint]
  expect verdicts_on("JOINT    7       1250.0\nPIN 7") == [:ambiguous, :repair]
}

test "a JOINT line that's left for a gap, a point or numbers that run together defines its joint" {
  expect verdicts_on("JOINT  1 2       6.0\nPIN 12") == [:doubtful_gap, :repair]
  expect verdicts_on("JOINT   2.0\nPIN 2") == [:pointed_integer, :repair]
  expect verdicts_on("JOINT  13        500 1234567.89\nPIN 13") == [:run_together, :repair]
}

test "moving a mark into its column mends the continuation" {
  expect verdicts_on("LOAD     1 &\n* A comment\n &             250.0") == [:repair, :repair]
}

test "a mark isn't moved to where it would swallow the next line" {
  expect verdicts_on("LOAD     1 &\nPIN      1") == [:broken_continuation]
}

test "a continuation isn't called repaired while it would still be skipped" {
  expect verdicts_on("LOAD    1\n&") == [:repair, :broken_continuation]
  expect verdicts_on("LOAD     1       1250.0 &\n&") == [:ambiguous, :broken_continuation]
  expect verdicts_on("LOAD    1".pad_end(63) + "&\n&\nLOAD     1\n&")
    == [:repair, :broken_continuation]
}

test "a slip isn't repaired in a way that hides a mistake in the line's joints" {
  lines = each(
    "LOAD     12              -500.0",  // There's no joint 12.
    "LOAD    1 2",
    "LOAD    12345.6789",                        // Two spaces were dropped.
    "JOINT   25\n JOINT   25",                   // The joint is defined twice.
    "JOINT   12\nBEAM      1   12   12",         // The beam ends where it starts.
    "JOINT    2\nBEAM      1   12",              // It has only one end.
    "JOINT   12\nBEAM\t11   15   12 1582.0766",  // There's no joint 15.
  )

  expect verdicts_on(lines) == [:doubtful_meaning]
}

test "a second definition of a joint doesn't supply another to repair a line onto" {
  expect verdicts_on("JOINT   25\n JOINT   25\nPIN 2") == [:doubtful_meaning, :doubtful_joint]
}

test "a continuation whose numbers only touch needs nothing but to be announced" {
  line = each("&          -1234.567-25.5", "&                12..5  ")
  expect verdicts_on("LOAD     1".pad_end(63) + "&\n{line}") == []
  expect verdicts_on("LOAD     1 &\n{line}") == [:repair, :announced]
  expect verdicts_on("LOAD     1\n{line}") == [:broken_continuation]
}

test "a continuation with a fault of its own is still repaired or left for that" {
  expect verdicts_on("LOAD     1 &\n&               500") == [:repair, :repair]
  expect verdicts_on("LOAD     1 &\n&              -15005.") == [:repair, :ambiguous]
}

test "two integers aren't joined to make room for a real that's too wide" {
  expect not verdicts_on("JOINT    5\nJOINT   15\nBEAM     5   25   15  55.01005050").has(:repair)
}

test "a gap is closed if it's all that keeps the line out of its columns" {
  lines = each("LOAD     1    - 500.0", "LOAD     1 -   500.0", "JOINT   12\nPIN     1 2")
  expect verdicts_on(lines) == [:repair]
  expect verdicts_on("LOAD     1    - 500.0".pad_end(64) + "&\n&") == [:repair, :announced]
}

test "a gap isn't closed if the line has a second gap, a slip, an indent or a tab as well" {
  line = each(
    "LOAD     1    - 500.0    - 250.0",
    "LOAD     1     - 500",
    " LOAD    1    - 500.0",
    "LOAD     1    - 500.0\t",
  )

  expect verdicts_on(line) == [:doubtful_gap]
}

test "a line is judged by the gap that its repair closes, though another gives the same values" {
  // The repair would make 5. and 012345.678.
  expect verdicts_on("LOAD     1        50       5.  0 12345.678") == [:doubtful_gap]
}

test "a line that's left for a gap doesn't announce its continuation" {
  expect verdicts_on("LOAD 1 0.0 -500.0 0.0 25 &\n&") == [:doubtful_gap, :broken_continuation]
}

test "a broken continuation or a doubtful joint is named before a gap" {
  expect verdicts_on("LOAD 1 0.0 -500.0 0.0 25 &") == [:broken_continuation]
  expect verdicts_on("JOINT   12      1O.0\nPIN 1 2") == [:no_repair, :doubtful_joint]
}

test "a zero that begins with its point isn't cut from an integer, whatever gap is closed" {
  line = each(
    "LOAD    1.00 5.0",
    "LOAD\t1.0\t5.0",
    "LOAD     1.0E+05    5.0 0",
    "JOINT   2.0",
    "LOAD    1.0 0.0 -500.0 25",
  )

  expect verdicts_on(line) == [:pointed_integer]
}

test "a real is cut from an integer unless it's a zero like .0 in a line out of its columns" {
  expect verdicts_on(each("LOAD    1.5", "LOAD    10.0", "LOAD 1 .0 5.0", "LOAD    1-.0"))
    == [:repair]
  expect verdicts_on("LOAD     1.0".pad_end(50) + "&\n&.0 5.0") == [:repair, :repair]
}

test "a broken continuation or a second meaning is named before a zero cut from an integer" {
  expect verdicts_on("LOAD    1.0 5.0 &") == [:broken_continuation]
  expect verdicts_on("JOINT   10\nLOAD    10.0 5.0") == [:ambiguous]
}

test "a joint that's written as a real may still pass for one, if another can be divided" {
  expect verdicts_on("JOINT 1250\nJOINT    5\nBEAM    12   12505  5.000") == [:repair]
}
