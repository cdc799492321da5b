const half_yellow = Dip { dye: 0, strength: 2 }
const full_blue = Dip { dye: 1, strength: 4 }
const yellow_then_blue = Schedule { rounds: [[half_yellow, full_blue]] }

test "a route can't skip a bath, or take more of a dye than its recipe has" {
  expect yellow_then_blue.routes([0, 4], false) == [Route { stops: [0], lacking: [0, 4] }]
  expect yellow_then_blue.routes([3, 3], false).map(route => route.lacking) == [[3, 3], [1, 3]]
}

test "a waxed region sits out the first round" {
  route = Route { stops: [0], lacking: [2, 4] }
  expect yellow_then_blue.routes([2, 4], true) == [route]
  expect Schedule {}.open_rounds(route, true) == [1]
}

test "baths go on the end of a round that the region has taken all of, in either order" {
  route = Route { stops: [0], lacking: [2, 4] }
  expect Schedule {}.open_rounds(route, false) == [0, 1]
  expect Schedule {}.placements(7, route, 0).map(schedule => schedule.rounds)
    == [[[full_blue, half_yellow]], [[half_yellow, full_blue]]]
}

test "a region that has to stop early gets its baths in a new round" {
  route = Route { stops: [0], lacking: [0, 4] }
  expect yellow_then_blue.open_rounds(route, false) == [1]
  placed = yellow_then_blue.placements(7, route, 1)[0]
  expect placed.rounds == [[half_yellow, full_blue], [full_blue]]
  expect (placed.stop(7, 0), placed.stop(7, 1), placed.bath_count()) == (0, 1, 3)
}

test "the mixes on offer take the start of each round" {
  both = Schedule { rounds: [[half_yellow, full_blue], [full_blue]] }
  expect both.mixes(2, 99) == [[0, 0], [2, 0], [2, 4], [0, 4], [2, 4], [2, 8]]
  expect both.mixes(2, 4).size == 4
}

test "a schedule's doses are totaled over its rounds" {
  expect Schedule { rounds: [[half_yellow, full_blue], [full_blue]] }.doses(3) == [2, 8, 0]
}

// A color that rode through other regions' baths can have a dose of every dye on the shelf.
test "a region gets its whole dose, in no more ways than three baths would have" (
  picks: List<dye.Strength?>,
) {
  doses = picks.first_items(10).map(pick => 2 * (pick else 0))
  placed = Schedule {}.placements(0, Route { stops: [0], lacking: doses }, 0)
  expect 1 <= placed.size <= 6
  for one in placed {
    expect one.doses(doses.size) == doses and one.stop(0, 0) == one.bath_count()
  }
}
