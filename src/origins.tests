fn origins_of(line: Str) -> List<Text> {
  card = cards.Cards(line).first() else panic("the line isn't blank")
  layout = card.layout else panic("the line has a name")
  find(card, layout).map(origin => origin.text.utf8_lossy())
}

test "a slip is undone wherever it is" {
  line = each(
    "   LOAD    12     500.0",
    "LO AD    12     500.0",
    "LOAD 12     500.0",
    "LOAD    1   2     500.0",
    "LOAD    12     500 .0",
  )

  expect origins_of(line) == ["LOAD    12     500.0"]
}

test "a line that's in its columns is its own last origin" {
  expect origins_of("LOAD     1       -250.0")
    == ["LOAD     1    -250.0", "LOAD     1       -250.0"]
}

test "no slip explains a long way to move, a typo or a missing joint" {
  line = each("LOAD12     500.0", "LOAD    12    5OO.0", "LOAD          500", "PIN     0")
  expect origins_of(line) == []
}
