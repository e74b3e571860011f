fn origins_of(line: Str) -> List<Text> {
  card = cards.Cards(line).first() else panic("the line isn't blank")
  layout = card.layout else panic("the line has a name")
  find(card, card, layout, none).map(origin => origin.meaning.text.utf8_lossy())
}

test "a slip is undone wherever it is" {
  line = each(
    "   LOAD    12     500.0",
    "LO AD    12     500.0",
    "LOAD 12     500.0",
    "LOAD12     500.0",
    "     LOAD    12     500.0",
    "LOAD    1   2     500.0",
    "LOAD    12     500 .0",
  )

  expect origins_of(line) == ["LOAD    12     500.0"]
}

test "a line that's in its columns is its own last origin" {
  expect origins_of("LOAD     1       -250.0")
    == ["LOAD     1    -250.0", "LOAD     1       -250.0"]
}

test "no slip explains a long way to move or a typo" {
  expect origins_of(each("PIN1", "PIN            1", "LOAD    12    5OO.0")) == []
}

test "a line may have come from one whose joint is blank or zero" {
  expect origins_of("LOAD          500") == ["LOAD             500"]
  expect origins_of("PIN     0") == ["PIN      0"]
}

test "tabs are undone at each width that puts the line in its columns" {
  expect origins_of("LOAD\t\t12\t\t\t\t\t\t\t\t125.") == ["LOAD    12                125."]
  expect origins_of("JOINT\t 10.0\t\t3.5") == [
    "JOINT    10.0       3.5",
    "JOINT      10.0          3.5",
    "JOINT   10.0         3.5",
    "JOINT    10.0           3.5",
  ]
  expect origins_of("LOAD\t1\t500") == []
}

test "a slip may push a number to column 65, and no farther" {
  line = "PLATE    1    1    2    3    4".pad_end(54) + "0.3125"
  at = each(56, 59)
  expect origins_of("{line[..at]}     {line[at..]}") == [line]
  expect origins_of(line[..at] + " ".repeat(each(6, 100)) + line[at..]) == []
}
