// Finds every way to put a line's numbers in its fields by moving blanks. It knows nothing of the
// rest of the model.
import ./cards { Card }
import ./classes { columns_before, columns_between }
import ./joints { Integers }
import ./layouts { Field, Layout, line_width }
import ./lines { blanks }
import ./numbers
import ./pieces { Piece, max_drift }
import ./reader { Reading }
import ./spacing

// A line as it may have been meant, and the columns of its characters.
pub data Candidate { layout: Layout, columns: u64, text: List<u8> }

pub fn Candidate.new(card: Card, layout: Layout, columns: u64) -> Candidate {
  Candidate { layout, columns, text: spacing.respace(card.line.text, columns) }
}

pub fn Candidate.reading(self) -> Reading { reader.read_line(@text, @layout) }

pub fn Candidate.integers(self) -> Integers { Integers(@text, @layout) }

// Whether two candidates for one line have the same values. Blanks scale none of their numbers, so
// only the fields that hold other characters have to be read.
pub fn Candidate.is_read_like(self, other: Candidate) -> Bool {
  (line, other_line) = (reader.pad(@text), reader.pad(other.text))
  @layout.fields().all(field => {
    line[field.start..field.end].trim() == other_line[field.start..field.end].trim()
      or reader.read_field(line, field) == reader.read_field(other_line, field)
  })
}

// Whether each number stays in the field that it was typed in, and keeps its value.
pub fn Candidate.keeps_fields_of(self, card: Card) -> Bool {
  (typed, meant) = (reader.pad(card.line.text), reader.pad(@text))
  is_divided_alike = @layout.fields().all(field => {
    typed[field.start..field.end].trim() == meant[field.start..field.end].trim()
  })

  // A straddle hides a field's other faults, such as blanks that are read as zeros.
  is_divided_alike and reader.read_line(typed, @layout) == reader.read_line(meant, @layout)
}

// The old program's width, and the two that editors usually have. The search is slow and loose, and
// what it finds may become a repair by itself, so it doesn't guess at rarer widths. origins.stet
// tries them all, since it only takes an exact fit, and only to have a line left.
const usual_tab_widths = [1, 4, 8]

// Each number ends in its field's last column. No two candidates are read as the same values.
pub fn find(card: Card, layout: Layout) -> List<Candidate> {
  // More characters than columns can't be placed, and a huge line would use a lot of memory.
  if card.body().count(byte => not blanks.has(byte)) > line_width { return [] }

  // A doubled point is a typo, and dividing the number there would invent another.
  line = card.line.text
  if line.contains("..") and not card.is_in_columns() { return [] }

  mark = card.mark_mask()
  var candidates = List<Candidate>(), readings = Set<Reading>()
  for tab_width in usual_tab_widths {
    var found = List<u64>()
    Search(card, layout, tab_width)
      .extend(Progress { columns: columns_before(layout.keyword.size) | mark }, edit found)

    for columns in found {
      candidate = Candidate(card, layout, columns)
      if readings.add(candidate.reading()) { candidates.push(candidate) }
    }

    if not line.has('\t') { break }
  }

  candidates
}

// Where the student saw a character, and the blanks that were typed just before it.
data Position { column: Int, spaces: Int, tabs: Int }

// `characters` is the line's body without its blanks, and there's a position for each.
type Search {
  fields: [Field],
  characters: List<u8>,
  positions: List<Position>,
  is_list: Bool = false,
}

fn Search.new(card: Card, layout: Layout, tab_width: Int) -> Search {
  var search = Search { fields: layout.fields(), characters: [], positions: [] }
  var next = Position { column: 0, spaces: 0, tabs: 0 }
  for offset, byte in card.line.text[..card.body_end] {
    if byte == ' ' {
      next.column += 1
      next.spaces += 1
    } else if byte == '\t' {
      next.column = (next.column + 1).round_up(tab_width)
      next.tabs += 1
    } else {
      if offset >= card.body_start {
        search.characters.push(byte)
        search.positions.push(next)
      }

      next = Position { column: next.column + 1, spaces: 0, tabs: 0 }
    }
  }

  search.is_list = is_list(search.positions, search.fields)
  search
}

// Whether the line has no tab, and no wide gap after its integer fields. Its numbers may then be in
// their columns by chance.
fn is_list(positions: [Position], fields: [Field]) -> Bool {
  integers_end = fields.last_where(field => field.is_integer())?.end else 0
  positions.all(position => {
    position.tabs == 0 and (position.spaces <= max_drift or position.column < integers_end)
  })
}

// The characters before `placed` have gone to `columns`, in the fields before `next_field`. The
// latest number began at the character `latest`, and the latest that follows a blank at
// `latest_apart`.
data Progress {
  columns: u64,
  placed: Int = 0,
  latest: Int = 0,
  latest_apart: Int = 0,
  next_field: Int = 0,
}

// Tries each piece that could be the next number in each field that's left.
fn Search.extend(self, progress: Progress, edit found: List<u64>) {
  if progress.placed == @characters.size {
    if not @fields[progress.next_field..].any(field => field.is_integer()) {
      found.push(progress.columns)
    }

    return
  }

  is_touching = @touches_previous(progress.placed)
  for index in progress.next_field..@fields.size {
    field = @fields[index]
    for size in 1..=min(field.width(), @characters.size - progress.placed) {
      if not @can_place(progress, size, index) { continue }
      next = Progress {
        columns: progress.columns | columns_between(field.end - size, field.end),
        placed: progress.placed + size,
        latest: progress.placed,
        latest_apart: if is_touching { progress.latest_apart } else { progress.placed },
        next_field: index + 1,
      }

      @extend(next, edit found)
    }

    if field.is_integer() { break }  // Only a real may be left blank.
  }
}

// Whether the next `size` characters could be the number in field `index`.
fn Search.can_place(self, progress: Progress, size: Int, index: Int) -> Bool {
  (first, end) = (progress.placed, progress.placed + size)
  piece = @piece(first, end)
  field = @fields[index]
  skipped = index - progress.next_field
  if not @hangs_together(first, end) or not piece.suits(field) { return false }

  is_in_reach = piece.can_reach(field, @fields)
  if @touches_previous(first) {
    if skipped > 0 or not @can_cut_before(progress, end, index) { return false }
    if piece.text.all(byte => byte.is_digit()) { return is_in_reach }
  } else if @is_list and skipped == 0 and not piece.has_gap() and not @touches_previous(end) {
    return true
  } else if @settled_field(piece, progress) is some(settled) {
    return index == settled
  }

  is_in_reach or is_listed_for(@positions[first], field, skipped)
}

// Whether a number in field `index` could begin where the latest one ends, with no blank between.
fn Search.can_cut_before(self, progress: Progress, end: Int, index: Int) -> Bool {
  (latest, piece) = (@piece(progress.latest, progress.placed), @piece(progress.placed, end))
  if @fields[index].is_integer() and piece.fills(@fields[index]) { return true }
  if not pieces.gaps_allow_cut(latest, piece, @fields[index]) { return false }
  if @gives_digits_across_gap(progress, index) { return false }
  run = @run_around(progress.placed, progress.latest, end)
  pieces.can_split(run, piece, @fields[index - 1], @fields)
}

// Whether the next number, in field `index`, is what's left of a real whose first digits have been
// joined across blanks to an integer. A sign shows that the real has lost none.
fn Search.gives_digits_across_gap(self, progress: Progress, index: Int) -> Bool {
  @fields[index - 1].is_integer()
    and not @fields[index].is_integer()
    and not numbers.is_sign(@characters[progress.placed])
    and @piece(progress.latest_apart, progress.placed).has_gap()
}

// A number that ends in a real field's last column, and is the only one to begin in that field, is
// where the student meant it to be.
fn Search.settled_field(self, piece: Piece, progress: Progress) -> Int? {
  @fields.find_where(field => {
    is_alone = progress.placed == 0 or @positions[progress.latest].column < field.start
    not field.is_integer() and field.start <= piece.start and piece.end == field.end and is_alone
  })
}

// A student may ignore the columns and list the numbers in order, with a tab for each field or a
// few spaces between them. `skipped` fields lie between this one and the previous number's.
fn is_listed_for(position: Position, field: Field, skipped: Int) -> Bool {
  if position.tabs > 0 { return position.spaces == 0 and position.tabs == skipped + 1 }
  skipped == 0 and position.spaces <= max_drift and position.column < field.start
}

// A number has no blanks in it, or else a few spaces slipped into it at one place.
fn Search.hangs_together(self, first: Int, end: Int) -> Bool {
  inner = @positions[first + 1..end]
  inner.all(position => position.tabs == 0 and position.spaces <= max_drift)
    and inner.count(position => position.spaces > 0) <= 1
}

// The unbroken run of characters that includes `index`, cut off at `first` and `end`.
fn Search.run_around(self, index: Int, first: Int, end: Int) -> Piece {
  var run_start = index, run_end = index + 1
  while run_start > first and @touches_previous(run_start) { run_start -= 1 }
  while run_end < end and @touches_previous(run_end) { run_end += 1 }
  @piece(run_start, run_end)
}

fn Search.touches_previous(self, index: Int) -> Bool {
  0 < index < @positions.size and @positions[index].spaces + @positions[index].tabs == 0
}

fn Search.piece(self, first: Int, end: Int) -> Piece {
  Piece {
    text: @characters[first..end],
    start: @positions[first].column,
    end: @positions[end - 1].column + 1,
  }
}
