// A schedule shares baths among regions. Its baths are in rounds, with a boil-out between one round
// and the next. Wax only accumulates within a round, so a region takes the first few baths of each
// round, and is then waxed for the rest of it.
import ./dye { Strength, full_strength }
import ./recipe { most_baths }

// `dye` is a position in the list of dyes.
pub data Dip { dye: Int, strength: Strength }

pub data Schedule {
  rounds: List<List<Dip>> = [[]],
  // For each region that has been placed, how many baths of each round it takes.
  stops: Map<Int, List<Int>> = Map(),
}

pub fn Schedule.bath_count(self) -> Int { @rounds.sum(round => round.size) }

// What a region would take if it stayed bare through every bath.
pub fn Schedule.doses(self, dye_count: Size) -> List<Int> {
  var totals = List.filled(dye_count, 0)
  for round in @rounds {
    for dip in round { totals[dip.dye] += dip.strength }
  }

  totals
}

// A region sits out any round that was added after it was placed.
pub fn Schedule.stop(self, region: Int, round: Int) -> Int {
  stops = @stops.get(region) else panic("the region hasn't been placed")
  stops.get(round) else 0
}

// A way for a region to go through a schedule, and the doses that it would still lack.
pub data Route { stops: List<Int>, lacking: List<Int> }

pub fn Route.is_complete(self) -> Bool { @lacking.all(dose => dose == 0) }

// Every route that takes no more of any dye than `doses`. A region that's waxed already can't take
// a bath until the first round has been boiled out.
pub fn Schedule.routes(self, doses: [Int], is_waxed: Bool) -> List<Route> {
  var routes: List<Route> = [Route { stops: [], lacking: doses }]
  for number, round in @rounds {
    open = if is_waxed and number == 0 { 0 } else { round.size }
    routes = routes.flat_map(route => route.ways_through(round[..open]))
  }

  routes
}

fn Route.ways_through(self, round: [Dip]) -> List<Route> {
  var lacking = copy @lacking
  var ways: List<Route> = [Route { stops: @stops + [0], lacking }]
  for at, dip in round {
    lacking[dip.dye] -= dip.strength
    if lacking[dip.dye] < 0 { break }
    ways.push(Route { stops: @stops + [at + 1], lacking })
  }

  ways
}

// Doses that a region could pick up from these baths, with none added. Their number multiplies with
// each round, so only the first `limit` are found.
pub fn Schedule.mixes(self, dye_count: Size, limit: Size) -> List<List<Int>> {
  var found: List<List<Int>> = [List.filled(dye_count, 0)]
  for round in @rounds {
    for earlier in copy found {
      var doses = copy earlier
      for dip in round {
        if found.size >= limit { return found }
        doses[dip.dye] += dip.strength
        found.push(doses)
      }
    }
  }

  found
}

// The rounds that could take the baths that a route lacks. They're those that it stays bare to the
// end of, and a new one after the last.
pub fn Schedule.open_rounds(self, route: Route, is_waxed: Bool) -> List<Int> {
  var open = List<Int>()
  for number, round in @rounds {
    if route.stops[number] == round.size and not (is_waxed and number == 0) { open.push(number) }
  }

  open + [@rounds.size]
}

// Places a region on a route, and adds the baths that it lacks to an open round. There's a schedule
// for each order of those baths, since the order decides which later regions can share them.
pub fn Schedule.placements(self, region: Int, route: Route, round: Int) -> List<Schedule> {
  orderings(dips_for(route.lacking)).map(dips => {
    var next = copy self, stops = copy route.stops
    if round < @rounds.size {
      next.rounds[round].extend(dips)
      stops[round] += dips.size
    } else {
      next.rounds.push(dips)
      stops.push(dips.size)
    }

    next.stops[region] = stops
    next
  })
}

fn dips_for(doses: [Int]) -> List<Dip> {
  var dips = List<Dip>()
  for position, dose in doses {
    for strength in strengths_for(dose) { dips.push(Dip { dye: position, strength }) }
  }

  dips
}

// Full baths, and then one with what's left over.
pub fn strengths_for(dose: Int) -> List<Strength> {
  var strengths = List<Strength>()
  for given in 0..dose by full_strength { strengths.push(min(dose - given, full_strength)) }
  strengths
}

// A color that's kept from an earlier plan can take far more baths than a recipe does. Ten have
// millions of orders, so those are tried in just one.
fn orderings(dips: [Dip]) -> List<List<Dip>> {
  if dips.size <= 1 or dips.size > most_baths { return [dips.list()] }

  var found = Set<List<Dip>>()
  for at, last in dips {
    for others in orderings(dips[..at] + dips[at + 1..]) { found.add(others + [last]) }
  }

  found.into_list()
}
