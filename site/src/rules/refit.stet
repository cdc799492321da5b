// Proposes plans that are within the jars. Each starts from some baths that there's dye for, and
// shares them out again. Those are a known plan's baths, or if that would miss a color that needn't
// be missed, baths for doses that can always be shared.
import ./brief { Brief, calls_only_for }
import ./cloth { Cloth }
import ./color { Lab }
import ./dye { Dye, Shade }
import ./needs { Need }
import ./plan { Goal, Plan }
import ./ranking
import ./recipe { Reach, Recipe, most_dose, unnoticed_gap }
import ./schedule
import ./sharing { Sharing }
import ./stock { Limit }

// The second time round, a region can share the baths of those that came after it.
const passes = 2

// Adds the dyes that a reach hasn't had yet, each in the doses that its jar allows.
pub fn extend_reach(edit reach: Reach, brief: Brief) {
  for dye in brief.dyes[reach.dye_count()..] {
    limit = brief.supply.limit(dye)
    var dose = most_dose
    while not limit.allows(schedule.strengths_for(dose)) { dose -= 1 }
    reach.add(dye, up_to: dose)
  }
}

// Plans that may fit the jars: each known one as altered, and if need be one that's made afresh.
// The reach is one that `extend_reach` has given the brief's dyes.
pub fn proposals(brief: Brief, reach: Reach, known: [Plan]) -> List<Plan> {
  claim every one in result {
    brief.is_answered_by(one) and calls_only_for(one.steps, brief.dyes)
  }

  all_needs = needs_within_jars(brief, reach, known)
  limits = brief.dyes.map(dye => brief.supply.limit(dye))
  altered = known.map(one => reshared(baths_on_target(one, brief.dyes, limits), all_needs, brief))
  sure = sure_doses(reach, limits, brief.goal)
  if altered.any(one => meets_all(one, sure)) { return altered }
  altered + [reshared(baths_for_doses(sure, brief, limits), all_needs, brief)]
}

// A plan's baths, for just the regions whose targets it meets.
fn baths_on_target(base: Plan, dyes: [Dye], limits: [Limit]) -> Sharing {
  var shared = Sharing(base, dyes, limits)
  for region in base.flagged { shared = shared.without(region) }
  shared
}

// A fresh start, with just the baths that give these regions these doses.
fn baths_for_doses(doses_of: Map<Int, List<Int>>, brief: Brief, limits: [Limit]) -> Sharing {
  var shared = Sharing(Plan(brief.goal, brief.start, []), brief.dyes, limits)
  for region, doses in doses_of { shared = shared.with_doses(region, doses) }
  shared
}

fn meets_all(planned: Plan, sure: Map<Int, List<Int>>) -> Bool {
  not planned.flagged.any(region => sure.has(region))
}

// A region that uses up a jar can leave too little to split its bath for another. These doses
// can't, so every region that has some can be met at once.
fn sure_doses(reach: Reach, limits: [Limit], goal: Goal) -> Map<Int, List<Int>> {
  var found = Map<Int, List<Int>>()
  for region, shortlist in reach.regions {
    best = shortlist.candidates
        .filter(one => one.gap <= goal.tolerance.widest_gap and can_share(one.doses, limits))
        .min_by(one => ranking.work(recipe.baths_for(one.doses), 0) + one.gap)
      else continue
    found[region] = best.doses
  }

  found
}

fn can_share(doses: [Int], limits: [Limit]) -> Bool {
  for at, dose in doses {
    if not limits[at].can_share(dose) { return false }
  }

  true
}

// Splitting a bath can use up the last of a jar, so the regions that can be met go first.
fn needs_within_jars(brief: Brief, reach: Reach, known: [Plan]) -> List<Need> {
  var found = needs.of_regions(brief, reach, [])
  for edit need in found {
    need.candidates += known.filter_map(one => needs.as_planned(one, need.region, brief.dyes))
  }

  found.sorted_by(need => reach.regions[need.region].candidates[0].gap > need.widest_gap)
}

// Gives each region in turn the best doses that it can have without changing any other's.
fn reshared(take shared: Sharing, all_needs: [Need], brief: Brief) -> Plan {
  claim brief.is_answered_by(result) and calls_only_for(result.steps, brief.dyes)

  quarters = brief.dyes.map(recipe.quarter_of)
  for _ in 0..passes {
    for need in all_needs { shared = reshare_region(need, shared, brief.start, quarters) }
  }

  brief.plan_from(shared.schedule(brief.start))
}

data Option { shared: Sharing, gap: Int }

// Leaving the region as it is comes first, so a color that's on target is never lost.
fn reshare_region(need: Need, take so_far: Sharing, start: Cloth, quarters: [Shade]) -> Sharing {
  others = so_far.without(need.region)
  candidates = need.candidates + needs.free_rides(need, others.schedule(start), quarters)
  tried = [so_far] + candidates.map(one => others.with_doses(need.region, one.doses))
  options = tried.map(shared => {
    dyed = Recipe(shared.doses_of(need.region), quarters).color_on(need.patch.shade)
    Option { shared, gap: need.target.gap_to(Lab(dyed)) }
  })

  nearest = options.map(option => option.gap).min() else panic("there are no options")
  widest = if nearest <= need.widest_gap { need.widest_gap } else { nearest + unnoticed_gap }
  best = options.filter(option => option.gap <= widest).min_by(option => option.cost(start))
    else panic("the nearest option was left out")
  best.shared
}

fn Option.cost(self, start: Cloth) -> Int {
  chosen = @shared.schedule(start)
  ranking.work(chosen.bath_count(), chosen.rounds.size) + @gap
}
