import ./checker

// The verdicts on some lines, in a model that has joint 1.
fn verdicts_on(lines: Str) -> List<Verdict> {
  checker.check("JOINT    1\n{lines}").map(ruling => ruling.verdict)
}

expect verdicts_on("LOAD     1      500") == [:repair]
expect verdicts_on("LOAD     1       1250.0") == [:ambiguous]
expect verdicts_on("LOAD     1     5OO.0") == [:no_repair]
expect verdicts_on("LOAD      1       1001234.56789") == [:no_repair]
expect verdicts_on("LOAD 1 100 1234.56789") == [:run_together]

test "a line isn't repaired onto a joint that's in doubt" {
  expect verdicts_on("JOINT    7      1O.0\nPIN 7") == [:no_repair, :doubtful_joint]
  expect verdicts_on("JOINT    7       1250.0\nPIN 7") == [:ambiguous, :repair]
}

test "moving a mark into its column mends the continuation" {
  expect verdicts_on("LOAD     1 &\n* A comment\n &             250.0") == [:repair, :repair]
}

test "a mark isn't moved to where it would swallow the next line" {
  expect verdicts_on("LOAD     1 &\nPIN      1") == [:broken_continuation]
}

test "a continuation isn't called repaired while it would still be skipped" {
  expect verdicts_on("LOAD    1\n&") == [:repair, :broken_continuation]
  expect verdicts_on("LOAD     1       1250.0 &\n&") == [:ambiguous, :broken_continuation]
  expect verdicts_on("LOAD    1".pad_end(63) + "&\n&\nLOAD     1\n&")
    == [:repair, :broken_continuation]
}

test "a slip isn't repaired in a way that hides a mistake in the line's joints" {
  lines = each(
    "LOAD     12              -500.0",  // There's no joint 12.
    "LOAD    1 2",
    "LOAD    12345.6789",                        // Two spaces were dropped.
    "JOINT   25\n JOINT   25",                   // The joint is defined twice.
    "JOINT   12\nBEAM      1   12   12",         // The beam ends where it starts.
    "JOINT    2\nBEAM      1   12",              // It has only one end.
    "JOINT   12\nBEAM\t11   15   12 1582.0766",  // There's no joint 15.
  )

  expect verdicts_on(lines) == [:doubtful_meaning]
}

test "a second definition of a joint doesn't supply another to repair a line onto" {
  expect verdicts_on("JOINT   25\n JOINT   25\nPIN 2") == [:doubtful_meaning, :doubtful_joint]
}

test "a continuation whose numbers only touch needs nothing but to be announced" {
  line = each("&          -1234.567-25.5", "&                12..5  ")
  expect verdicts_on("LOAD     1".pad_end(63) + "&\n{line}") == []
  expect verdicts_on("LOAD     1 &\n{line}") == [:repair, :announced]
  expect verdicts_on("LOAD     1\n{line}") == [:broken_continuation]
}

test "a continuation with a fault of its own is still repaired or left for that" {
  expect verdicts_on("LOAD     1 &\n&               500") == [:repair, :repair]
  expect verdicts_on("LOAD     1 &\n&              -15005.") == [:repair, :ambiguous]
}

test "two integers aren't joined to make room for a real that's too wide" {
  expect not verdicts_on("JOINT    5\nJOINT   15\nBEAM     5   25   15  55.01005050").has(:repair)
}
