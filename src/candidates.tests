fn repairs_of(line: Str) -> List<Text> {
  card = cards.Cards(line).first() else panic("the line isn't blank")
  layout = card.layout else panic("the line has a name")
  find(card, layout).map(candidate => candidate.text.utf8_lossy())
}

test "a slip, an indent, a list or tabs may leave only one way to put a line right" {
  line = each(
    "LOAD     12     500.0",
    "LOAD   12     500.0",
    " LOAD    12     500.0",
    "LOAD 12 500.0",
    "LOAD12    500.0",
    "LOAD\t12\t500.0",
  )

  expect repairs_of(line) == ["LOAD    12     500.0"]
}

test "full fields that slipped together are moved back together" {
  expect repairs_of("BEAM  100011000210003    0.0125") == ["BEAM 100011000210003    0.0125"]
  expect repairs_of("LOAD      1-1234.5678-2345.6789") == ["LOAD     1-1234.5678-2345.6789"]
}

test "a sign that came apart from its number is put back" {
  expect repairs_of("LOAD     1   - 500.0") == ["LOAD     1    -500.0"]
}

test "a number in the middle of two free fields could be in either" {
  expect repairs_of("LOAD     1       1250.0")
    == ["LOAD     1    1250.0", "LOAD     1              1250.0"]
  expect repairs_of("LOAD     1       1250.0  100.0") == ["LOAD     1    1250.0     100.0"]
}

test "a gap could be in one number or between two" {
  expect repairs_of("LOAD     1    12 5.0")
    == ["LOAD     1        12       5.0", "LOAD     1     125.0"]
}

test "a joint that runs into a free field could end at several digits" {
  expect repairs_of("BEAM      1   12   13")
    == ["BEAM     1    1    2        13", "BEAM     1   12    1         3", "BEAM     1   12   13"]
  expect repairs_of("LOAD    1250.")
    == ["LOAD     1      250.", "LOAD    12       50.", "LOAD   125        0."]
}

test "placings that are read alike count once" {
  expect repairs_of("LOAD     1        0.0") == ["LOAD     1       0.0"]
}

test "moving blanks can't mend a typo, a missing joint or a number that's too wide" {
  line = each(
    "LOAD     1     5OO.0",
    "LOAD      1500.0",
    "LOAD 250.0",
    "BEAM     1   23",
    "LOAD     1          3.141592654",
    "LOAD     1         12345.67890",
    "PIN      1    2",
  )

  expect repairs_of(line) == []
}

test "a gap could be in a number that touches its neighbor" {
  expect repairs_of("LOAD     1-1234.5   678").has("LOAD     1-1234.5678")
}

test "two reals that lost the blank between them could still be two" {
  expect repairs_of("LOAD     1         512345.678")
    == ["LOAD     1         5 12345.678", "LOAD     1          512345.678"]
}

test "points that are side by side are only divided in a line that's in its columns" {
  expect repairs_of(each("LOAD     1     12..5", "LOAD 1 12..5", "LOAD\t1\t12..5")) == []
  expect repairs_of("LOAD     1       12..5") == ["LOAD     1       12.        .5"]
  expect repairs_of("LOAD     1    12.5.5")
    == ["LOAD     1       12.       5.5", "LOAD     1      12.5        .5"]
}

test "a real's first digits aren't joined across blanks to an integer" {
  line = each(
    "LOAD     1 1414.213562",
    "LOAD     1 1.414213562",
    "LOAD     1 14142135623",
    "LOAD     1 1414.213562-500.0",
  )

  expect repairs_of(line) == []
  expect not repairs_of("BEAM     1   1 212345.5").has("BEAM     1   1212345        .5")
}

test "a joint may have a gap if a sign or another integer follows" {
  expect repairs_of("LOAD    1 2-1234.5678").has("LOAD    12-1234.5678")
  expect repairs_of("BEAM     1   1 212345").has("BEAM     1   1212345")
}
