// Draws whole models, as a student might have typed them before any blanks went wrong.
import random { Rng }
import ../checker
import ../layouts { Layout }
import ./outcomes { readings }
import ./random_lines { Forms, any_style_line, right_aligned_line, short_reals }

// Many of these begin with another, so that a wrong division often names a real joint.
pub const prefixed_joints = [1, 2, 5, 12, 15, 25, 125, 150, 1250, 12500, 12505]

// These begin with another too, followed by the first digits of a decimal that touches it. A model
// has only some of them, so a wrong division may name a joint that it has or one that it lacks.
const touching_joints = [1, 2, 10, 11, 12, 21, 100, 101, 105, 110, 125, 1000, 1005, 10000]

// Many of these are another and a zero, which could be a real that stops short.
const round_joints = [1, 2, 10, 11, 12, 20, 100]

// A correct model with each number at the right of its field. It has any of the joints, its lines
// come in any order, and some joints may be unused.
pub fn right_aligned_model(edit rng: Rng, forms: Forms) -> List<List<u8>> {
  joints = rng.sample(prefixed_joints, rng.between(4, prefixed_joints.size))
  pinned = if rng.chance(0.7) { 0 } else { rng.between(1, joints.size) }
  var entries = List<Text>()
  for number in joints {
    entries.push(right_aligned_line(edit rng, forms, :joint, [number]))
  }

  for number in joints[..pinned] {
    entries.push(right_aligned_line(edit rng, forms, :pin, [number]))
  }

  for layout in rng.sample([Layout.beam, :beam, :plate, :load, :load, :load], rng.between(0, 6)) {
    label = if layout is :load { [] } else { rng.sample(prefixed_joints, 1) }
    var entry = right_aligned_line(edit rng, forms, layout, label + rng.sample(joints, 4))
    if layout.continuation is some(continuation) and rng.chance(0.5) {
      entry = "{entry.pad_end(63)}&\n{right_aligned_line(edit rng, forms, continuation, [])}"
    }

    entries.push(entry)
  }

  rng.shuffle(edit entries)
  is_trimmed = rng.chance(0.5)
  entries.join("\n")
    .lines()
    .map(line => copy (if is_trimmed { line.trim_end() } else { line }).bytes)
}

// Each number is at the right of its field, but a joint may be unknown, repeated, defined twice,
// left out or below 1.
pub fn model_with_wrong_joints(edit rng: Rng, forms: Forms) -> List<List<u8>> {
  var model = right_aligned_model(edit rng, forms)
  for index, reading in readings(model.join("\n")) {
    for field in (reading else panic("a correct line is read")).layout.fields() {
      if not field.is_integer() or rng.chance(0.7) { continue }
      mistake: Text = if rng.chance(0.2) {
        ["", "", "0", "-12"][rng.below(4)]
      } else {
        "{prefixed_joints[rng.below(prefixed_joints.size)]}"
      }

      model[index][field.start..field.end].copy_from(mistake.pad_start(field.width()))
    }
  }

  model
}

// A correct model in any style that the old program reads, so its numbers may touch and be
// reported. Its lines come in any order, and some of its joints may be unused.
pub fn any_style_model(edit rng: Rng) -> Text {
  joints = rng.sample(touching_joints, rng.between(5, 9))
  var entries = List<Text>()
  for number in joints { entries.push(any_style_line(edit rng, :joint, [number])) }
  for layout in rng.sample([Layout.pin, :beam, :beam, :plate, :load, :load], rng.between(0, 6)) {
    var entry = any_style_line(edit rng, layout, rng.sample(joints, 5))
    if layout.continuation is some(continuation) and rng.chance(0.5) {
      entry = "{entry.pad_end(63)}&\n{any_style_line(edit rng, continuation, [])}"
    }

    entries.push(entry)
  }

  rng.shuffle(edit entries)
  entries.join("\n")
}

// A model in which no fault is found, though its lines needn't be in their columns. Each entry is
// kept only if it leaves the model so.
pub fn faultless_model(edit rng: Rng) -> Text {
  joints = rng.sample(round_joints, 4)
  var model = ""
  for index, layout in [Layout.joint, :joint, :joint, :joint, :beam, :load, :load, :load] {
    for _ in 0..3 {
      integers = if layout is :joint { [joints[index]] } else { rng.sample(joints, 3) }
      var entry = any_style_line(edit rng, layout, integers, short_reals)
      if layout.continuation is some(continuation) and rng.chance(0.3) {
        entry = "{entry.pad_end(63)}&\n{any_style_line(edit rng, continuation, [], short_reals)}"
      }

      if checker.check(model + entry).is_empty() {
        model.add("{entry}\n")
        break
      }
    }
  }

  model
}

// Two JOINT lines for the same joint, either of which may be faulty.
pub fn rival_joint_lines(edit rng: Rng) -> Text {
  joint = rng.sample(round_joints, 1)
  List.filled_by(2, _ => any_style_line(edit rng, :joint, joint, short_reals)).join("\n")
}
