import random
import ./reader

fn flaws_in(line: [u8], layout: Layout) -> Flaws {
  find_flaws(classes.classify(line, line.size).keeping(columns_between(5, 64)), layout)
}

test "numbers in their own columns have no flaws" {
  line = each(
    "LOAD     1       500   -12.5       2.1E5",
    "LOAD 12345-1234.56781234.56789-123456789",
    "LOAD     1 .5       5.",
  )

  expect flaws_in(line, :load).is_empty()
}

test "a number that's one column too wide straddles, though its field is full" {
  expect flaws_in("LOAD     1         12345.67890", :load).straddling != 0
}

test "after finds the later columns of the same field" (columns: u64, layout: Layout) {
  var expected: u64 = 0
  for field in layout.fields() {
    for column in field.start..field.end {
      if (columns >> column) & 1 == 1 { expected |= columns_between(column + 1, field.end) }
    }
  }

  expect Boundaries(layout).after(columns) == expected
}

// The plain versions look at the characters of one field at a time.
fn plainly_short(text: [u8]) -> Bool {
  number = text.trim_chars(" ")
  if number.is_empty() or not text.ends_with(" ") { return false }
  not number.has('.') or number.has('E') or number[1..].has('-')
}

fn plainly_straddles(card: [u8], left: Field, right: Field) -> Bool {
  (first, second) = (card[left.start..left.end], card[right.start..right.end])
  if first.ends_with(" ") or second.starts_with(" ") { return false }
  are_distinct = left.is_integer()
    or (second.starts_with("-") and not first.ends_with("E"))
    or (first.has('.') and second.has('.'))
  second.has(' ') or not are_distinct
}

fn expect_plain_flaws(card: [u8], layout: Layout) {
  flaws = flaws_in(card, layout)
  fields = layout.fields()
  values = reader.read_line(card, layout).values
  for index, field in fields {
    text = card[field.start..field.end]
    mask = mask_of(field)
    expect (flaws.unreadable & mask != 0) == (values[index] is none)
    expect (flaws.gaps & mask != 0) == text.trim_chars(" ").has(' ')
    expect (flaws.short & mask != 0) == plainly_short(text)
    expect (flaws.straddling & mask != 0)
      == (index > 0 and plainly_straddles(card, fields[index - 1], field))
  }

  for column in 5..64 {
    is_read = fields.any(field => field.start <= column < field.end)
    expect ((flaws.stray >> column) & 1 == 1) == (card[column] != ' ' and not is_read)
  }
}

test "the masks agree with the plain versions on random lines" (seed: u64, layout: Layout) {
  var rng = random.new(seed)
  for alphabet in ["        1.", "1111111111111.- ", "  111.-E", " 1.-E\tx"] {
    expect_plain_flaws(List.filled_by(64, _ => alphabet[rng.below(alphabet.size)]), layout)
  }
}

test "the masks agree with the plain versions on every short pattern at a boundary" {
  alphabet = " 1.-E"
  start = each(8, 15, 18)
  for pattern in 0..5.pow(5) {
    var card = reader.pad("LOAD")
    for place in 0..5 { card[start + place] = alphabet[pattern / 5.pow(place) % 5] }
    expect_plain_flaws(card, :load)
  }
}
