// Each motif's colors were mixed by hand from a sequence with this many baths and boil-outs.
test "the ready-made motifs are met, by sequences as short as those they were designed with" {
  for chosen, work in [(5, 2), (4, 1), (5, 2), (5, 2)] {
    found = Design { ..example(), chosen, tolerance: :strict }.plan()
    expect found.flagged.is_empty()
    expect (found.bath_count(), found.boil_out_count()) == work
  }
}

fn work_with(chosen: Int, added: [u32]) -> (Int, Int) {
  var stocked = Design { ..example(), chosen }
  for rgb in added { stocked.add_dye("Dye {rgb}", from_hex(rgb)) }
  found = stocked.plan()
  expect found.flagged.is_empty() and stocked.dyes.size == 4 + added.size
  (found.bath_count(), found.boil_out_count())
}

test "dyes that a motif doesn't need don't lengthen its sequence" {
  (sankofa, hibiscus) = (0, 3)
  expect work_with(sankofa, []) == (5, 2)
  expect work_with(sankofa, [0x000000]) == (5, 2)
  expect work_with(hibiscus, []) == (5, 2)
  expect work_with(hibiscus, [0x7a4a26]) == (5, 2)
  expect work_with(hibiscus, [0x7a4a26, 0xd6338a, 0xf7e733, 0x2e8b3d, 0x222226]) == (5, 2)
}

test "nor does a dark dye that comes first on the shelf" {
  dark = Dye { name: "Dark", color: from_hex(each(0x000000, 0x7a4a26, 0x222226)) }
  found = Design { ..example(), chosen: each(0, 3), dyes: [dark] + example().dyes }.plan()
  expect (found.flagged.size, found.bath_count(), found.boil_out_count()) == (0, 5, 2)
}
