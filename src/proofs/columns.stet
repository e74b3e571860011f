part of columns

spec fn misses_no_flaw(line: Classes, layout: Layout, index: Int) -> Bool {
  if compare(line, boundaries_by_layout[Int(layout)]).is_empty() {
    keeps_to_field(line, layout, index)
  }
}

proof fn no_flaw_is_missed(line: Classes, layout: Layout) {
  claim every index in 0..layout.fields().size { misses_no_flaw(line, layout, index) }

  // A proof by bits needs each layout's boundaries, and its number of fields, as constants.
  match layout {
    :joint => {
      prove every index in 0..4 { misses_no_flaw(line, :joint, index) } by bits
    }
    :pin => {
      prove every index in 0..1 { misses_no_flaw(line, :pin, index) } by bits
    }
    :beam => {
      prove every index in 0..5 { misses_no_flaw(line, :beam, index) } by bits
    }
    :beam_section => {
      prove every index in 0..3 { misses_no_flaw(line, :beam_section, index) } by bits
    }
    :plate => {
      prove every index in 0..8 { misses_no_flaw(line, :plate, index) } by bits
    }
    :load => {
      prove every index in 0..4 { misses_no_flaw(line, :load, index) } by bits
    }
    :load_moments => {
      prove every index in 0..3 { misses_no_flaw(line, :load_moments, index) } by bits
    }
  }
}
