// How a line with tabs looks in an editor.
import ./cards { Card }

pub const min_tab_width = 2
pub const max_tab_width = 8

pub type TabWidth = Int where min_tab_width <= it <= max_tab_width

// A card's line with spaces in place of its tabs, and where its body then lies.
pub type Screen { text: List<u8>, body_start: Size, body_end: Size }

pub fn Screen.new(card: Card, tab_width: TabWidth) -> Screen {
  Screen {
    text: expand_tabs(card.line.text, tab_width),
    body_start: expand_tabs(card.line.text[..card.body_start], tab_width).size,
    body_end: expand_tabs(card.line.text[..card.body_end], tab_width).size,
  }
}

// Returns the card that this was made from, as if it had been typed with those spaces. A
// continuation counts as announced, since tabs in the line before may be all that hides its mark.
pub fn Screen.show(self, card: Card) -> Card {
  Card { ..card.retyped(@text, @body_start, @body_end), read_as: card.read_as else card.layout }
}

fn expand_tabs(line: [u8], tab_width: TabWidth) -> List<u8> {
  var text = List<u8>()
  for byte in line {
    if byte == '\t' {
      text.grow_to((text.size + 1).round_up(tab_width), ' ')
    } else {
      text.push(byte)
    }
  }

  text
}

expect expand_tabs("\ta\tbcd\tefgh\t", 4) == "    a   bcd efgh    ".bytes
