// Checks a whole model.
import ./cards { Card, Cards }
import ./faults { Fault }
import ./joints { Integers, Joints }

// A line that has something wrong with it.
pub data Finding { card: Card, faults: List<Fault> }

// Returns the findings in the order of their lines.
pub fn check(model: [u8]) -> List<Finding> {
  var model_joints = Joints()
  suspects = scan(model, edit model_joints)
  suspects.filter_map(suspect => judge(suspect, model_joints))
}

// A line that may have something wrong with it.
type Suspect =
  | aligned(Card, Integers)  // Its joints may yet be defined further down.
  | misaligned(Card)

// This is the only pass over the whole model.
fn scan(model: [u8], edit model_joints: Joints) -> List<Suspect> {
  var suspects = List<Suspect>()
  for card in Cards(model) {
    if card.is_aligned() and card.layout is some(layout) {
      integers = Integers(card.line.text, layout)
      if integers.new_joint() is some(number) { model_joints.define(number, card.line.number) }
      if model_joints.objection(integers, card.line.number) is not none {
        suspects.push(:aligned(card, integers))
      }
    } else {
      suspects.push(:misaligned(card))
    }
  }

  suspects
}

fn judge(suspect: Suspect, model_joints: Joints) -> Finding? {
  from suspect

  match suspect {
    :aligned(card, integers) => Finding {
      card,
      faults: [try model_joints.objection(integers, card.line.number)],
    }
    :misaligned(card) => Finding { card, faults: faults.find(card) }
  }
}
