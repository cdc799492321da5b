// Each motif's colors were mixed by hand from a sequence with this many baths and boil-outs.
test "the ready-made motifs are met, by sequences as short as those they were designed with" {
  for chosen, work in [(5, 2), (4, 1), (5, 2), (5, 2)] {
    found = Design { ..example(), chosen, tolerance: :strict }.plan()
    expect found.flagged.is_empty()
    expect (found.bath_count(), found.boil_out_count()) == work
  }
}
