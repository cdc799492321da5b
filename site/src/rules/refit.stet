// Alters a plan until it's within the jars. It keeps the baths that there's dye for, and then gives
// each region in turn the best doses that it can have without changing any other's.
import ./brief { Brief, calls_only_for }
import ./cloth { Cloth }
import ./color { Lab }
import ./dye { Dye, Shade }
import ./needs { Need }
import ./plan { Goal, Plan }
import ./ranking
import ./recipe { Reach, Recipe, most_dose, unnoticed_gap }
import ./schedule
import ./sharing { Sharing }
import ./stock { Limit }

// The second time round, a region can share the baths of those that came after it.
const passes = 2

// Adds the dyes that a reach hasn't had yet, each in the doses that its jar allows.
pub fn extend_reach(edit reach: Reach, brief: Brief) {
  for dye in brief.dyes[reach.dye_count()..] {
    limit = brief.supply.limit(dye)
    var dose = most_dose
    while not limit.allows(schedule.strengths_for(dose)) { dose -= 1 }
    reach.add(dye, up_to: dose)
  }
}

// Returns each plan as altered, and one made afresh if they all miss a color that needn't be
// missed. The reach is one that `extend_reach` has given these dyes.
pub fn each_of(brief: Brief, reach: Reach, known: [Plan]) -> List<Plan> {
  claim every one in result {
    brief.is_answered_by(one) and calls_only_for(one.steps, brief.dyes)
  }

  all_needs = needs_within_jars(brief, reach, known)
  limits = brief.dyes.map(dye => brief.supply.limit(dye))
  var altered = List<Plan>()
  for one in known {
    altered.push(reshared(on_target(one, brief.dyes, limits), all_needs, brief))
  }

  sure = sure_doses(reach, limits, brief.goal)
  if altered.all(one => one.flagged.any(region => sure.has(region))) {
    var shared = Sharing(Plan(brief.goal, brief.start, []), brief.dyes, limits)
    for region, doses in sure { shared = shared.with_doses(region, doses) }
    altered.push(reshared(shared, all_needs, brief))
  }

  altered
}

// A region that uses up a jar can leave too little to split its bath for another. These doses
// can't, so every region that has some can be met at once.
fn sure_doses(reach: Reach, limits: [Limit], goal: Goal) -> Map<Int, List<Int>> {
  var found = Map<Int, List<Int>>()
  for region, shortlist in reach.regions {
    best = shortlist.candidates
        .filter(one => one.gap <= goal.tolerance.widest_gap and can_share(one.doses, limits))
        .min_by(one => ranking.work(recipe.baths_for(one.doses), 0) + one.gap)
      else continue
    found[region] = best.doses
  }

  found
}

fn can_share(doses: [Int], limits: [Limit]) -> Bool {
  for at, dose in doses {
    if not limits[at].can_share(dose) { return false }
  }

  true
}

// Splitting a bath can use up the last of a jar, so the regions that can be met go first.
fn needs_within_jars(brief: Brief, reach: Reach, known: [Plan]) -> List<Need> {
  var found = needs.of_regions(brief, reach, [])
  for edit need in found {
    need.candidates += known.filter_map(one => needs.as_planned(one, need.region, brief.dyes))
  }

  found.sorted_by(need => reach.regions[need.region].candidates[0].gap > need.widest_gap)
}

// A plan's baths, for just the regions whose targets it meets.
fn on_target(base: Plan, dyes: [Dye], limits: [Limit]) -> Sharing {
  var shared = Sharing(base, dyes, limits)
  for region in base.flagged { shared = shared.without(region) }
  shared
}

fn reshared(take shared: Sharing, all_needs: [Need], brief: Brief) -> Plan {
  claim brief.is_answered_by(result) and calls_only_for(result.steps, brief.dyes)

  quarters = brief.dyes.map(recipe.quarter_of)
  for _ in 0..passes {
    for need in all_needs { shared = place(need, shared, brief.start, quarters) }
  }

  brief.plan_from(shared.schedule(brief.start))
}

data Option { shared: Sharing, gap: Int }

// Leaving the region as it is comes first, so a color that's on target is never lost.
fn place(need: Need, take so_far: Sharing, start: Cloth, quarters: [Shade]) -> Sharing {
  others = so_far.without(need.region)
  candidates = need.candidates + needs.free_rides(need, others.schedule(start), quarters)
  tried = [so_far] + candidates.map(one => others.with_doses(need.region, one.doses))
  options = tried.map(shared => {
    dyed = Recipe(shared.doses_of(need.region), quarters).color_on(need.patch.shade)
    Option { shared, gap: need.target.gap_to(Lab(dyed)) }
  })

  nearest = options.map(option => option.gap).min() else panic("there are no options")
  widest = if nearest <= need.widest_gap { need.widest_gap } else { nearest + unnoticed_gap }
  best = options.filter(option => option.gap <= widest).min_by(option => option.cost(start))
    else panic("the nearest option was left out")
  best.shared
}

fn Option.cost(self, start: Cloth) -> Int {
  chosen = @shared.schedule(start)
  ranking.work(chosen.bath_count(), chosen.rounds.size) + @gap
}
