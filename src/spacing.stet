// Carries out repairs. A repair is only a mask of the columns that a line's characters go to, so it
// has no way to say anything but where the blanks are.

// Everything in a text except its spaces and tabs.
pub spec fn ink(text: [u8]) -> [u8] { text.filter(byte => byte != ' ' and byte != '\t') }

// Deals out the line's characters to `columns`, which has one bit for each of them.
pub fn respace(line: [u8], columns: u64) -> List<u8> {
  claim ink(result) == ink(line)

  var spaced = List<u8>(), unused = columns
  for at, byte in line {
    invariant ink(spaced) == ink(line[..at])

    if byte is ' ' | '\t' { continue }
    if unused == 0 { panic("a repair has a column for every character") }
    spaced.grow_to(unused.trailing_zeros(), ' ')
    spaced.push(byte)
    unused &= unused - 1
  }

  spaced
}

// New columns for the line between two offsets of a file.
pub data Repair { start: Size, end: Size, columns: u64 }

// `repairs` have to be in the order of their lines.
pub fn apply(file: [u8], repairs: [Repair]) -> List<u8> {
  claim ink(result) == ink(file)
  claim if repairs.is_empty() { result == file }

  var repaired = List<u8>(), done: Size = 0
  for repair in repairs {
    invariant done <= file.size and ink(repaired) == ink(file[..done])

    repaired.extend(file[done..repair.start])
    repaired.append(respace(file[repair.start..repair.end], repair.columns))
    done = repair.end
  }

  repaired.extend(file[done..])
  repaired
}

expect respace(" A\t1 2  ", 0b110001) == "A   12".bytes

test "only the repaired lines change, and they keep their endings" {
  repairs = [
    Repair { start: 4, end: 7, columns: 0b11 },
    Repair { start: 9, end: 10, columns: 0b100 },
  ]
  expect apply("a \t\nb c\r\nd", repairs) == "a \t\nbc\r\n  d".bytes
}
