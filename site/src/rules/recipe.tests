import ./color { from_hex }
import ./samples { blue, white, yellow }

fn candidates(dyes: [Dye], from: Color, target: Color) -> List<Candidate> {
  var reach = Reach([(Shade(from), target)], :strict)
  for dye in dyes { reach.add(dye) }
  reach.regions[0].candidates
}

fn doses_for(from: Color, target: Color) -> List<List<Int>> {
  found = candidates([yellow, blue], from, target)
  found.sorted_by(candidate => candidate.gap).map(candidate => candidate.doses)
}

// Two dyes make one empty recipe, 12 doses of each alone, and 16 pairs for each of the three ways
// to share the baths: one and one, one and two, or two and one.
test "every recipe of up to three baths is listed" {
  clear = Dye { name: "Clear", color: white }  // Any amount of this leaves white on target.
  expect candidates([], white, white).size == 1
  expect candidates([clear, clear], white, white).size == 1 + 2 * 12 + 3 * 16
}

test "a green needs both dyes on white cloth, but only blue on yellow" {
  expect doses_for(white, from_hex(0x337a29))[0] == [4, 4]
  expect doses_for(yellow.color, from_hex(0x337a29))[0] == [0, 4]
}

test "the best that can be done for a lighter target is to add nothing" {
  expect doses_for(blue.color, white) == [[0, 0]]
}

test "a surplus of one dye doesn't make up for a lack of another" {
  expect baths_beyond([9, 1, 2], [4, 12, 2]) == 2
}
