// Splits a file into the lines that matter to the old program.
import masks
import ./spacing { line_at }

pub data Line {
  number: Int,
  start: Size,         // Its offset in the file.
  text: [u8],          // This doesn't include the line ending.
  rest_of_file: [u8],  // This begins with the line, and lets vector loads run past its end.
}

// Whether this is the file's line with that number, all but its ending.
pub spec fn Line.is_in(self, file: [u8]) -> Bool {
  end = @start + @text.size
  end <= file.size
    and @text == file[@start..end]
    and @rest_of_file == file[@start..]
    and not @text.has('\n')
    and @number == line_at(file, @start)
    and (@start == 0 or file[@start - 1] == '\n')
    and (ends_line(file, end) or (file[end] == '\r' and ends_line(file, end + 1)))
}

spec fn ends_line(file: [u8], offset: Int) -> Bool {
  offset == file.size or file.get(offset) == '\n'
}

// A carriage return that's neither just before a line feed nor the file's last byte.
pub spec fn is_stray_return(file: [u8], offset: Int) -> Bool {
  file.get(offset) == '\r' and not ends_line(file, offset + 1)
}

pub spec fn has_plain_endings(file: [u8]) -> Bool {
  every offset in 0..file.size { not is_stray_return(file, offset) }
}

// Returns the number of the first line that has a stray carriage return.
pub fn find_stray_return(file: [u8]) -> Int? {
  claim (result is none) == has_plain_endings(file)
  claim if result is some(number) {
    any offset in 0..file.size {
      is_stray_return(file, offset)
        and number == line_at(file, offset)
        and every earlier in 0..offset { not is_stray_return(file, earlier) }
    }
  }

  for offset in skip_plain_blocks(file)..file.size - 1 {
    if file[offset] == '\r' and file[offset + 1] != '\n' {
      return file[..offset].count(byte => byte == '\n') + 1
    }
  }

  none
}

// Passes over 64 bytes at a time, since stopping at each line of a CRLF file would be slow.
simd fn skip_plain_blocks(file: [u8]) -> Size {
  claim result <= file.size
  claim every offset in 0..result { not is_stray_return(file, offset) }

  var done: Size = 0
  while file.size - done > 64 {
    block = file[done..done + 65]
    if masks.bitmask_x64(k => (block[k] == '\r') & (block[k + 1] != '\n')) != 0 { break }
    done += 64
  }

  done
}

pub const blanks = ascii_set(" \t")

// An iterator that passes over comments and blank lines.
pub type Lines { pub readonly file: [u8], offset: Size = 0, pub readonly line_number: Int = 0 }
  claim if @offset < @file.size {
    @line_number + 1 == line_at(@file, @offset) and (@offset == 0 or @file[@offset - 1] == '\n')
  }

pub fn Lines.new(file: [u8]) -> Lines { Lines { file } }

pub Lines is Iterator {
  fn next(edit self) -> Line? {
    claim @file == old @file
    claim if result is some(line) {
      line.is_in(@file) and old @line_number < line.number == @line_number
    }

    while @offset < @file.size {
      start = @offset
      var end = start + @file[start..].find_or_end('\n')
      @offset = min(end + 1, @file.size)
      @line_number += 1
      if end > start and @file[end - 1] == '\r' { end -= 1 }

      text = @file[start..end]
      if not is_ignored(text) {
        return Line { number: @line_number, start, text, rest_of_file: @file[start..] }
      }
    }

    none
  }
}

pub fn Lines.peek(self) -> Line? {
  var ahead = copy self
  ahead.next()
}

fn is_ignored(text: [u8]) -> Bool { text is ['*', ..] or text.all(byte => blanks.has(byte)) }

test "comments, blank lines and line endings are left out" {
  found = Lines("* note\r\nab\r\n \t\n\n c").map(line => (line.number, line.start, line.text.size))
  expect found == [(2, 8, 2), (5, 16, 2)]
}

test "a stray carriage return is found wherever it lies in a long file" {
  lines_before = each(0..100)
  file = "*\r\n".repeat(lines_before) + each("\r\r\n", "\r*") + "*\r\n".repeat(each(0, 50))
  expect find_stray_return(file) == lines_before + 1
  expect find_stray_return("*\r\n".repeat(lines_before) + "\r") is none
}
