// Baths that are shared as widely as they can be, to spare the dye. Any region can join any bath,
// or a part that's split off it, at the price of more boil-outs. So a jar that holds enough for the
// region that needs most has enough for them all, but for what's lost in rounding each bath up.
import ./cloth { Cloth }
import ./dye { Dye, Strength, full_strength }
import ./plan { Plan }
import ./schedule { Dip, Schedule }
import ./stock { Limit }

// A bath, and the regions that are bare in it.
data Share { dip: Dip, regions: Set<Int> }

// The most widely shared bath is first. There's a limit for each dye, and its baths are within it.
pub type Sharing { limits: List<Limit>, shares: List<Share> }

// Takes a plan's baths, but none of a dye that has left the shelf, or whose jar is too short.
pub fn Sharing.new(planned: Plan, dyes: [Dye], limits: [Limit]) -> Sharing {
  var all = Sharing { limits, shares: [] }, now = copy planned.start
  for step in planned.steps {
    if step is :dip(bath) and dyes.find(bath.dye) is some(at) {
      bare = now.regions().filter(region => not now.patches[region].is_waxed)
      all.shares.push(Share {
        dip: Dip { dye: at, strength: bath.strength },
        regions: Set.of(bare),
      })
    }

    now = now.after(step)
  }

  Sharing { limits, shares: all.shares.filter(share => all.fits(share.dip.dye)) }.tidied()
}

fn Sharing.fits(self, at: Int) -> Bool {
  @limits[at].allows(@shares.filter(share => share.dip.dye == at).map(share => share.dip.strength))
}

// Drops the baths that nobody takes, and makes one of two that differ only in strength. That never
// takes more dye, since it's rounded up once and not twice.
fn Sharing.tidied(take self) -> Sharing {
  var kept = List<Share>()
  for share in @shares {
    if share.regions.is_empty() { continue }
    if edit kept.first_where(other => other.can_absorb(share)) is some(twin) {
      twin.dip.strength += share.dip.strength
    } else {
      kept.push(share)
    }
  }

  Sharing { limits: @limits, shares: kept.sorted_by(share => -share.regions.size) }
}

fn Share.can_absorb(self, other: Share) -> Bool {
  @dip.dye == other.dip.dye
    and @dip.strength + other.dip.strength <= full_strength
    and @regions == other.regions
}

pub fn Sharing.doses_of(self, region: Int) -> List<Int> {
  var doses = List.filled(@limits.size, 0)
  for share in @shares {
    if share.regions.has(region) { doses[share.dip.dye] += share.dip.strength }
  }

  doses
}

pub fn Sharing.without(take self, region: Int) -> Sharing {
  for edit share in @shares { share.regions.swap_remove(region) }
  @tidied()
}

// Gives a region these doses in place of its own, or as much of each as the jar allows. Every other
// region keeps its doses.
pub fn Sharing.with_doses(take self, region: Int, doses: [Int]) -> Sharing {
  var next = @without(region)
  for at, wanted in doses {
    for dose in reverse 1..=wanted {
      if (copy next).with_dose(region, at, dose).within_limit(at) is some(given) {
        next = given
        break
      }
    }
  }

  next.tidied()
}

fn Sharing.with_dose(take self, region: Int, at: Int, dose: Int) -> Sharing {
  var lacking = dose
  for edit share in @shares {
    if share.dip.dye == at and share.dip.strength <= lacking {
      share.regions.add(region)
      lacking -= share.dip.strength
    }
  }

  // Any bath that's left is stronger than what's lacking, so it's split in two.
  var regions = Set.of([region])
  if lacking > 0
      and edit @shares.first_where(share => share.dip.dye == at and not share.regions.has(region))
        is some(stronger) {
    stronger.dip.strength -= lacking
    regions.add_all(stronger.regions)
  }

  for strength in schedule.strengths_for(lacking) {
    @shares.push(Share { dip: Dip { dye: at, strength }, regions })
  }

  self
}

// If a dye's baths don't fit, this divides them another way, so that rounding wastes less. Doses of
// ¼, ½ and ¾ can come from a ¼ and a ½, where three baths of ¼ would be rounded up three times.
fn Sharing.within_limit(take self, at: Int) -> Sharing? {
  if @fits(at) { return self }

  var doses = Map<Int, Int>()
  for share in @shares {
    if share.dip.dye != at { continue }
    for region in share.regions { doses.get_or_insert(region, 0) += share.dip.strength }
  }

  baths = try divisions(try doses.values().max(), [], @limits[at])
    .filter(one => doses.all((_, dose) => picks(one, dose) is not none))
    .min_by(one => one.size)
  var shares = baths.map(strength => Share { dip: Dip { dye: at, strength }, regions: Set() })
  for region, dose in doses {
    for pick in try picks(baths, dose) { shares[pick].regions.add(region) }
  }

  Sharing { limits: @limits, shares: @shares.filter(share => share.dip.dye != at) + shares }
}

// Each way to go on from these baths to a dose within the limit, with the strongest first.
fn divisions(dose: Int, so_far: [Strength], limit: Limit) -> List<List<Strength>> {
  if not limit.allows(so_far) { return [] }
  if so_far.sum() == dose { return [so_far.list()] }

  var found = List<List<Strength>>()
  for next in reverse 1..=min(so_far.last() else full_strength, dose - so_far.sum()) {
    found += divisions(dose, so_far + [next], limit)
  }

  found
}

// The positions of some baths that add up to a dose.
fn picks(baths: [Strength], dose: Int, from: Int = 0) -> List<Int>? {
  if dose == 0 { return [] }
  for at in from..baths.size {
    is_repeat = at > from and baths[at] == baths[at - 1]
    if is_repeat or baths[at] > dose { continue }
    if picks(baths, dose - baths[at], from: at + 1) is some(rest) { return [at] + rest }
  }

  none
}

// Wax only accumulates, so a bath can follow another in a round only if it has no region that the
// other lacks. Each bath that follows none starts a round, so this pairs off as many as it can.
pub fn Sharing.schedule(self, start: Cloth) -> Schedule {
  regions = start.regions()

  // The cloth as it is now comes first, since the first round follows on from its wax.
  bare_now = Set.of(regions.filter(region => not start.patches[region].is_waxed))
  bare = [bare_now] + @shares.map(share => share.regions)
  var next = List<Int?>.filled(bare.size, none), firsts: List<Int> = [0]
  for at in 1..bare.size {
    var tried = List.filled(bare.size, false)
    if not follow_on(at, bare, edit next, edit tried) { firsts.push(at) }
  }

  rounds = firsts.map(first => @round_from(first, next))
  Schedule {
    rounds: rounds.map(round => round.map(share => share.dip)),
    stops: Map.of(
      regions,
      region => (region, rounds.map(round => round.count(share => share.regions.has(region)))),
    ),
  }
}

// Finds a bath for this one to follow, if need be by finding another for the one that follows it
// now.
fn follow_on(at: Int, bare: [Set<Int>], edit next: [Int?], edit tried: [Bool]) -> Bool {
  for earlier in reverse 0..at {
    if tried[earlier] or not bare[earlier].has_all(bare[at]) { continue }
    tried[earlier] = true
    if next[earlier] is some(other) and not follow_on(copy other, bare, edit next, edit tried) {
      continue
    }

    next[earlier] = at
    return true
  }

  false
}

fn Sharing.round_from(self, first: Int, next: [Int?]) -> List<Share> {
  var round = List<Share>(), at = first
  loop {
    if at > 0 { round.push(@shares[at - 1]) }
    at = next[at] else return round
  }
}
