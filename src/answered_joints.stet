// Decides which line has a joint that's named by an answer to a JOINT line. It goes to the first of
// these that there is, and any other line's answer with that joint is then disputed:
// 1. The first line that's answered with it, if that line had it without the answers too.
// 2. The first unanswered line with that joint that's aligned, or looks so.
// 3. An unanswered line that had it without the answers, though its numbers touch.
// 4. The first line that's answered with it.
//
// The first line to define a joint keeps it, and the checker's scan defines those of the second
// kind. So `define_kept` has to come before the scan, and `define_rest` after it.
import ./answers { Answers }
import ./findings { Finding }
import ./joints { Joints }

pub fn define_kept(given: Answers, edit known: Joints) {
  for number, line_number in given.first_lines_by_joint() {
    // A sound line can only be answered with the joint that it has.
    if given.was_sound(line_number) or given.seen_joint(line_number) == number {
      known.define(number, line_number)
    }
  }
}

pub fn define_rest(given: Answers, suspects: [Finding], edit known: Joints) {
  var owners = given.first_lines_by_joint()
  for suspect in suspects {
    if suspect.card.layout != :joint or suspect.is_answered() { continue }
    line_number = suspect.card.line.number
    prior = if suspect.was_sound {
      joints.as_read(suspect.card)
    } else {
      given.seen_joint(line_number)
    }

    if prior is some(number) and owners.has(number) { owners[number] = line_number }
  }

  for number, line_number in owners { known.define(number, line_number) }
}
