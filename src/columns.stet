// Compares a line's masks with a layout's field boundaries. All the fields are tested at once, with
// no loop or branch.
part proofs/columns

import ./classes { Classes, columns_before, columns_between, has_column }
import ./layouts { Field, Layout }

// Masks of a layout's columns: all that are read, the first and last of each field, and those of
// the integer fields.
type Boundaries { fields: u64 = 0, firsts: u64 = 0, lasts: u64 = 0, integers: u64 = 0 }

fn Boundaries.new(layout: Layout) -> Boundaries {
  var boundaries = Boundaries {}
  for field in layout.fields() {
    boundaries.fields |= mask_of(field)
    boundaries.firsts |= u64(1) << field.start
    boundaries.lasts |= u64(1) << (field.end - 1)
    if field.is_integer() { boundaries.integers |= mask_of(field) }
  }

  boundaries
}

const boundaries_by_layout: List<Boundaries> = Layout.all.map(layout => Boundaries(layout))

pub fn mask_of(field: Field) -> u64 { columns_between(field.start, field.end) }

// Returns the columns that come after one of `columns` in the same field.
//
// Subtracting a field's first bit flips its bits up to the lowest that is set. Setting its last bit
// beforehand keeps the borrow from reaching the next field.
fn Boundaries.after(self, columns: u64) -> u64 {
  stopped = columns | @lasts
  @fields & ~(stopped ^ (stopped -% @firsts))
}

// Whether `ink` holds the name, an unbroken run at the right of some fields, and nothing else.
pub fn is_right_aligned(ink: u64, layout: Layout) -> Bool {
  bounds = boundaries_by_layout[Int(layout)]
  ink & ~bounds.fields == columns_before(layout.keyword.size) and bounds.after(ink) & ~ink == 0
}

// A field has a flaw if the flaw's mask has any of that field's columns.
pub data Flaws {
  straddling: u64,  // A number runs into the field from the one before.
  unreadable: u64,  // The old program would stop with an error.
  gaps: u64,        // Blanks inside the number are read as zeros.
  short: u64,       // Blanks after the number are read as zeros that scale it.
  stray: u64,       // These columns hold something, and aren't in any field.
}

pub fn Flaws.is_empty(self) -> Bool { @straddling | @unreadable | @gaps | @short | @stray == 0 }

// `line` should have its name and its continuation mark blanked out.
pub fn find_flaws(line: Classes, layout: Layout) -> Flaws {
  claim if result.is_empty() {
    every index in 0..layout.fields().size { keeps_to_field(line, layout, index) }
  } by {
    no_flaw_is_missed(line, layout)
  }

  compare(line, boundaries_by_layout[Int(layout)])
}

// What the comparison has to make sure of, for one field.
pub spec fn keeps_to_field(line: Classes, layout: Layout, index: Int) -> Bool {
  fields = layout.fields()
  field = fields[index]
  is_apart = not has_column(line.ink(), field.start - 1)
    or not has_column(line.ink(), field.start)
    or (index > 0 and may_touch(line, fields[index - 1], field))
  is_apart and has_harmless_blanks(line, field)
}

// The second number fills its field, and the two can't be one real.
spec fn may_touch(line: Classes, first: Field, second: Field) -> Bool {
  line.blanks & columns_between(second.start, second.end) == 0
    and (first.is_integer()
      or (has_column(line.signs, second.start) and not has_column(line.exponents, first.end - 1))
      or (line.points & columns_between(first.start, first.end) != 0
        and line.points & columns_between(second.start, second.end) != 0))
}

// The zeros that blanks are read as change nothing, as they only follow a whole decimal that has no
// exponent.
spec fn has_harmless_blanks(line: Classes, field: Field) -> Bool {
  inside = columns_between(field.start, field.end)
  ink = line.ink() & inside
  every column in 0..64 {
    if has_column(ink, column - 1) and has_column(line.blanks & inside, column) {
      ink & ~columns_before(column) == 0
        and line.points & inside != 0
        and (line.exponents | (line.signs & (ink <<% 1))) & ink == 0
    }
  }
}

inline fn compare(line: Classes, bounds: Boundaries) -> Flaws {
  begun = bounds.after(line.ink())
  blank_zeros = line.blanks & begun
  in_fraction = bounds.after(line.points)
  in_exponent = bounds.after(exponent_starts(line, bounds))
  Flaws {
    straddling: find_straddling(line, bounds),
    unreadable: find_unreadable(line, bounds),
    gaps: line.ink() & bounds.after(blank_zeros),
    short: blank_zeros & bounds.lasts & (in_exponent | ~in_fraction),
    stray: line.ink() & ~bounds.fields,
  }
}

// An exponent starts at an E, or at a sign that isn't the number's first character.
inline fn exponent_starts(line: Classes, bounds: Boundaries) -> u64 {
  line.exponents | (line.signs & bounds.after(line.ink()))
}

// Two fields' contents may touch only if the second is full, so that there's no room for a blank,
// and they can't be taken for one real number.
inline fn find_straddling(line: Classes, bounds: Boundaries) -> u64 {
  touching = line.ink() & bounds.firsts & ((line.ink() & bounds.lasts) <<% 1)
  full = line.ink() & ~bounds.after(line.blanks)

  pointed = line.points | bounds.after(line.points)
  follows_integer = bounds.integers <<% 1
  leading_sign = line.signs & ~(line.exponents <<% 1)
  second_point = bounds.after(touching & (pointed <<% 1)) & pointed
  distinct = bounds.after(touching & (follows_integer | leading_sign)) | second_point

  bounds.after(touching) & bounds.lasts & ~(full & distinct)
}

inline fn find_unreadable(line: Classes, bounds: Boundaries) -> u64 {
  starts = exponent_starts(line, bounds)
  in_exponent = bounds.after(starts)
  after_digit = bounds.after(line.digits | (line.blanks & bounds.after(line.ink())))

  not_integer = (line.points | starts) & bounds.integers
  second_point = line.points & bounds.after(line.points)
  bad_exponent =
    (line.points | line.exponents | (line.signs & ~(line.exponents <<% 1))) & in_exponent
  no_digits = (starts | (line.points & bounds.lasts)) & ~after_digit
  unfinished = (line.signs | line.exponents) & bounds.lasts

  (line.others() | not_integer | second_point | bad_exponent | no_digits | unfinished)
    & bounds.fields
}
