// Damages lines and models with slips, tabs, indents and typos.
import random { Rng }
import ../layouts { Layout }
import ./random_lines { Forms, any_style_line, short_reals }
import ./random_models { any_style_model, right_aligned_model }

// Adds or drops up to `most` spaces in one place. Slips among the joints do the most harm.
pub fn slip(edit rng: Rng, edit line: List<u8>, most: Int) {
  at = rng.below(if rng.chance(0.5) { line.size } else { min(line.size, 20) })
  is_added = rng.chance(0.5)
  for _ in 0..=rng.below(most) {
    if is_added { line.insert(at, ' ') } else if line.get(at) == ' ' { _ = line.remove(at) }
  }
}

// Returns a correct model, and a copy with a slip in some of its lines, or in all of them.
pub fn correct_and_slipped(seed: u64, forms: Forms, most: Int) -> (List<u8>, List<u8>) {
  var rng = random.new(seed)
  var model = right_aligned_model(edit rng, forms)
  correct = model.join("\n")
  share = if rng.chance(0.5) { 0.3 } else { 1.0 }
  for edit line in model {
    if rng.chance(share) { slip(edit rng, edit line, most) }
  }

  (correct, model.join("\n"))
}

// A model that has lost some lines, and has any number of slips, tabs and typos in the others.
pub fn mangled_model(seed: u64, forms: Forms) -> List<u8> {
  typos = "   \t\t&&015.-Ex"
  var rng = random.new(seed)
  var model = right_aligned_model(edit rng, forms).filter(_ => rng.chance(0.9))
  for edit line in model {
    while rng.chance(0.3) { slip(edit rng, edit line, 8) }
    while rng.chance(0.3) {
      line.insert(rng.below(line.size + 1), typos[rng.below(typos.size)])
    }
  }

  model.join("\n")
}

// A few lines that name the same few joints, some of them with a slip.
pub fn crowded_model(edit rng: Rng) -> List<u8> {
  var lines = List<List<u8>>()
  for _ in 0..rng.between(2, 4) {
    layout = if rng.chance(0.9) { Layout.joint } else { :pin }
    typed = any_style_line(edit rng, layout, rng.sample([1, 1, 10, 10, 100], 1), short_reals[..3])
    var line = copy typed.first_bytes(if rng.chance(0.8) { 20 } else { 40 }).bytes
    if rng.chance(0.2) { slip(edit rng, edit line, 3) }
    lines.push(line)
  }

  lines.join("\n")
}

// A tab replaces each run of at least `least_spaces` that ends at a tab stop.
fn tabbed_line(line: [u8], tab_width: Int, least_spaces: Int) -> List<u8> {
  var tabbed = List<u8>()
  for chunk in line.chunks(tab_width) {
    kept = chunk.trim_end_chars(" ")
    is_replaced = chunk.size == tab_width and tab_width - kept.size >= least_spaces
    tabbed.extend(if is_replaced { kept } else { chunk })
    if is_replaced { tabbed.push('\t') }
  }

  tabbed
}

expect tabbed_line("LOAD     1 2.5  ", 4, 2) == "LOAD\t 1 2.5\t".bytes

// An editor turns spaces into tabs in some of the lines, or in all of them.
pub fn with_tabs(edit rng: Rng, model: [u8], tab_width: Int) -> List<u8> {
  least_spaces = rng.between(1, 2)
  share = if rng.chance(0.5) { 0.3 } else { 1.0 }
  var lines = List<List<u8>>()
  for line in model.lines() {
    lines.push(
      if rng.chance(share) { tabbed_line(line, tab_width, least_spaces) } else { copy line }
    )
  }

  lines.join("\n")
}

pub fn with_tabs_of_any_width(edit rng: Rng, model: [u8]) -> List<u8> {
  tab_width = rng.between(2, 8)
  with_tabs(edit rng, model, tab_width)
}

// Puts any spaces and tabs before some of the lines.
pub fn with_indents(edit rng: Rng, model: [u8]) -> List<u8> {
  var lines = model.lines().map(line => copy line)
  for edit line in lines {
    if rng.chance(0.5) { continue }
    for _ in 0..rng.between(1, 12) {
      line.insert(0, if rng.chance(0.1) { '\t' } else { ' ' })
    }
  }

  lines.join("\n")
}

pub type Damage = undamaged | slipped | mangled

pub fn drawn_model(seed: u64, forms: Forms, damage: Damage) -> List<u8> {
  var rng = random.new(seed)
  match damage {
    :undamaged => any_style_model(edit rng).into_bytes()
    :slipped => correct_and_slipped(seed, forms, 5).1
    :mangled => mangled_model(seed, forms)
  }
}
