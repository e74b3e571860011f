// Sorts a line's characters into classes, all 64 columns at once. This is the vector code.
import masks
import ./layouts { line_width }
import ./reader

// Bit k of a mask is set if column k holds such a character.
pub data Classes { digits: u64, signs: u64, points: u64, exponents: u64, blanks: u64 }

// The columns that hold anything but a blank.
pub fn Classes.ink(self) -> u64 { ~@blanks }

// The columns that hold something that can't be part of a number, such as a tab.
pub fn Classes.others(self) -> u64 { ~(@digits | @signs | @points | @exponents | @blanks) }

// The columns before `end`, which may be past the last one.
pub fn columns_before(end: Size) -> u64 {
  claim every column in 0..64 { has_column(result, column) == (column < end) }

  if end >= line_width { u64.max_value() } else { (u64(1) << end) - 1 }
}

pub fn columns_between(start: Size, end: Size) -> u64 {
  claim every column in 0..64 { has_column(result, column) == (start <= column < end) }

  columns_before(end) & ~columns_before(start)
}

// Classifies the line in the first `size` bytes of `text`. Columns past its end are blank. Pass the
// rest of the file too, so that whole vectors can be loaded without copying the line.
pub fn classify(text: [u8], size: Size) -> Classes {
  require size <= text.size

  claim every column in 0..64 {
    result.describes(column, if column < size { text[column] } else { ' ' })
  }

  block = if text.size >= line_width {
    classify_block(text)
  } else {
    classify_block(reader.pad(text))
  }

  block.keeping(columns_before(size))
}

spec fn Classes.describes(self, column: Int, byte: u8) -> Bool {
  has_column(@digits, column) == ('0' <= byte <= '9')
    and has_column(@signs, column) == (byte is '+' | '-')
    and has_column(@points, column) == (byte == '.')
    and has_column(@exponents, column) == (byte is 'E' | 'e')
    and has_column(@blanks, column) == (byte == ' ')
}

pub spec fn has_column(mask: u64, column: Int) -> Bool {
  0 <= column < 64 and (mask >> column) & 1 == 1
}

// Blanks out all the other columns.
pub fn Classes.keeping(self, columns: u64) -> Classes {
  Classes {
    digits: @digits & columns,
    signs: @signs & columns,
    points: @points & columns,
    exponents: @exponents & columns,
    blanks: @blanks | ~columns,
  }
}

simd fn classify_block(text: [u8]) -> Classes {
  require text.size >= line_width

  Classes {
    digits: masks.bitmask_x64(k => text[k] -% '0' <= 9),
    signs: masks.bitmask_x64(k => (text[k] == '+') | (text[k] == '-')),
    points: masks.bitmask_x64(k => text[k] == '.'),
    exponents: masks.bitmask_x64(k => (text[k] == 'E') | (text[k] == 'e')),
    blanks: masks.bitmask_x64(k => text[k] == ' '),
  }
}
