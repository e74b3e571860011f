// Undoes a slip, which adds or drops a few spaces in one place.
import ./cards { Card }
import ./columns
import ./layouts { Layout, line_width }

const max_slip = 5

// The columns that hold the name and the body, even those past the old program's last. Returns none
// if they go on farther than a slip could have pushed them.
pub fn wide_ink(card: Card) -> i128? {
  var ink = i128(card.ink())
  for column in line_width..card.body_end {
    if card.line.text[column] == ' ' { continue }
    if column >= line_width + max_slip { return none }
    ink |= i128(1) << column
  }

  ink
}

// Tries adding and dropping a few spaces before each of the columns in `ink`, and returns the masks
// in which that puts every number at the right of its field.
pub fn undo(ink: i128, layout: Layout) -> List<u64> {
  var found = List<u64>()
  for column in 0..line_width + max_slip {
    if (ink >> column) & 1 == 0 { continue }
    moved = (ink >> column) << column
    kept = ink - moved
    for distance in 1..=max_slip {
      has_room = distance <= column and kept >> (column - distance) == 0
      if has_room and right_aligned(kept | (moved >> distance), layout) is some(left) {
        found.push(left)
      }

      if right_aligned(kept | (moved << distance), layout) is some(right) { found.push(right) }
    }
  }

  found
}

// Returns `ink` as a mask of 64 columns, if it has each number at the right of its field.
fn right_aligned(ink: i128, layout: Layout) -> u64? {
  mask = try u64.of(ink)
  if columns.is_right_aligned(mask, layout) { mask } else { none }
}
