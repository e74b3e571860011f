// Carries out repairs. A repair is only a mask of the columns that a line's characters go to, so it
// has no way to say anything but where the blanks are.
part proofs/spacing

// Everything in a text except its spaces and tabs.
pub spec fn ink(text: [u8]) -> [u8] { text.filter(byte => byte != ' ' and byte != '\t') }

// The number, from 1, of the line that an offset is in.
pub spec fn line_at(file: [u8], offset: Int) -> Int {
  if 0 <= offset <= file.size { file[..offset].count_of('\n') + 1 } else { 0 }
}

// Whether both files have a line with this number and these bytes, or neither has such a line.
pub spec fn is_line_kept(before: [u8], after: [u8], number: Int) -> Bool {
  before.parts('\n').get(number - 1) == after.parts('\n').get(number - 1)
}

// Deals out the line's characters to `columns`, which has one bit for each of them.
pub fn respace(line: [u8], columns: u64) -> List<u8> {
  claim ink(result) == ink(line)
  claim if not line.has('\n') { not result.has('\n') }

  var spaced = List<u8>(), unused = columns
  for at, byte in line {
    invariant ink(spaced) == ink(line[..at])
    invariant if not line.has('\n') { not spaced.has('\n') }

    if byte is ' ' | '\t' { continue }
    if unused == 0 { panic("a repair has a column for every character") }
    spaced.grow_to(unused.trailing_zeros(), ' ')
    spaced.push(byte)
    unused &= unused - 1
  }

  spaced
}

// New columns for the line between two offsets of a file.
pub data Repair { start: Size, end: Size, columns: u64 }

pub spec fn Repair.is_within_line(self, file: [u8]) -> Bool {
  @start <= @end <= file.size and not file[@start..@end].has('\n')
}

// `repairs` have to be in the order of their lines.
pub fn apply(file: [u8], repairs: [Repair]) -> List<u8> {
  proved require every repair in repairs { repair.is_within_line(file) }

  claim ink(result) == ink(file)
  claim if repairs.is_empty() { result == file }
  claim every number: Int {
    is_line_kept(file, result, number)
      or any repair in repairs { line_at(file, repair.start) == number }
  }

  var repaired = List<u8>(), done: Size = 0
  for repair in repairs {
    invariant done <= file.size and ink(repaired) == ink(file[..done])
    invariant repaired.count_of('\n') == file[..done].count_of('\n')

    // The file as it stands so far differs only in the lines that have a repair.
    invariant every number: Int {
      is_line_kept(file, repaired + file[done..], number)
        or any other in repairs { line_at(file, other.start) == number }
    }

    repaired.extend(file[done..repair.start])
    line = file[repair.start..repair.end]
    spaced = respace(line, repair.columns)
    prove repaired.count_of('\n') + 1 == line_at(file, repair.start)
    proof replacing_keeps_other_lines(repaired, line, spaced, file[repair.end..])
    repaired.append(spaced)
    done = repair.end
  }

  repaired.extend(file[done..])
  repaired
}

expect respace(" A\t1 2  ", 0b110001) == "A   12".bytes

test "only the repaired lines change, and they keep their endings" {
  repairs = [
    Repair { start: 4, end: 7, columns: 0b11 },
    Repair { start: 9, end: 10, columns: 0b100 },
  ]
  expect apply("a \t\nb c\r\nd", repairs) == "a \t\nbc\r\n  d".bytes
}
