// Checks a whole model.
import ./cards { Card, Cards }
import ./faults { Fault }

// A line that has something wrong with it.
pub data Finding { card: Card, faults: List<Fault> }

// Returns the findings in the order of their lines.
pub fn check(model: [u8]) -> List<Finding> {
  var findings = List<Finding>()
  for card in Cards(model) {
    if not card.is_aligned() { findings.push(Finding { card, faults: faults.find(card) }) }
  }

  findings
}
