// Splits a file into the lines that matter to the old program.

pub data Line {
  number: Int,
  start: Size,         // Its offset in the file.
  text: [u8],          // This doesn't include the line ending.
  rest_of_file: [u8],  // This begins with the line, and lets vector loads run past its end.
}

pub const blanks = ascii_set(" \t")

// An iterator that passes over comments and blank lines.
pub type Lines { file: [u8], offset: Size = 0, line_number: Int = 0 }

pub fn Lines.new(file: [u8]) -> Lines { Lines { file } }

pub Lines is Iterator {
  fn next(edit self) -> Line? {
    while @offset < @file.size {
      start = @offset
      var end = start + @file[start..].find_or_end('\n')
      @offset = min(end + 1, @file.size)
      @line_number += 1
      if end > start and @file[end - 1] == '\r' { end -= 1 }

      text = @file[start..end]
      if not is_ignored(text) {
        return Line { number: @line_number, start, text, rest_of_file: @file[start..] }
      }
    }

    none
  }
}

pub fn Lines.peek(self) -> Line? {
  var ahead = copy self
  ahead.next()
}

fn is_ignored(text: [u8]) -> Bool { text is ['*', ..] or text.all(byte => blanks.has(byte)) }

test "comments, blank lines and line endings are left out" {
  found = Lines("* note\r\nab\r\n \t\n\n c").map(line => (line.number, line.start, line.text.size))
  expect found == [(2, 8, 2), (5, 16, 2)]
}
