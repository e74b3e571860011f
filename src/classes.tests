fn plain_mask(line: [u8], members: Str) -> u64 {
  var mask: u64 = 0
  for column in 0..64 {
    if members.bytes.has(line.get(column) else ' ') { mask |= u64(1) << column }
  }

  mask
}

fn plain_classify(line: [u8]) -> Classes {
  Classes {
    digits: plain_mask(line, "0123456789"),
    signs: plain_mask(line, "+-"),
    points: plain_mask(line, "."),
    exponents: plain_mask(line, "Ee"),
    blanks: plain_mask(line, " "),
  }
}

test "every byte is classified plainly in every column" {
  for first in 0..256 {
    line = List.filled_by(64, column => u8.wrap(first + column))
    expect classify(line, 64) == plain_classify(line)
  }
}

test "what follows a line doesn't count, at any length" {
  text = "-1.5E+3 x".repeat(20).bytes
  for size in 0..=80 {
    for following in [0, 1, 64] {
      expect classify(text[..size + following], size) == plain_classify(text[..size])
    }
  }
}
