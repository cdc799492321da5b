// Alters a plan until it's within the jars. It keeps the baths that there's dye for, and then gives
// each region in turn the best doses that it can have without changing any other's.
import ./cloth { Cloth }
import ./color { Lab }
import ./dye { Dye, Shade }
import ./plan { Goal, Plan }
import ./planner { Need }
import ./recipe { Reach, Recipe, most_dose, unnoticed_gap }
import ./schedule
import ./sharing { Sharing }
import ./stock { Supply }

// The second time round, a region can share the baths of those that came after it.
const passes = 2

// Adds the dyes that a reach hasn't had yet, each in the doses that its jar allows.
pub fn extend_reach(edit reach: Reach, dyes: [Dye], supply: Supply) {
  for one in dyes[reach.dye_count()..] {
    limit = supply.limit(one)
    var dose = most_dose
    while not limit.allows(schedule.strengths_for(dose)) { dose -= 1 }
    reach.add(one, up_to: dose)
  }
}

// Returns each plan as altered. The reach is one that `extend_reach` has given these dyes.
pub fn each_of(
  known: [Plan],
  goal: Goal,
  start: Cloth,
  reach: Reach,
  dyes: [Dye],
  supply: Supply,
) -> List<Plan> {
  claim every one in result {
    one.goal == goal
      and one.start == start
      and start.is_finished_by(one.steps)
      and supply.weighs(one.steps)
  }

  all_needs = needs(known, goal, start, reach, dyes)
  var altered = List<Plan>()
  for one in known {
    chosen = reshared(one, all_needs, dyes, supply).schedule(start)
    altered.push(Plan(goal, start, planner.steps_for(chosen, start, dyes, supply)))
  }

  altered
}

// Splitting a bath can use up the last of a jar, so the regions that can be met go first.
fn needs(known: [Plan], goal: Goal, start: Cloth, reach: Reach, dyes: [Dye]) -> List<Need> {
  var found = planner.needs(goal, start, reach, dyes, [])
  for edit need in found {
    need.candidates += known.filter_map(one => planner.as_planned(one, need.region, dyes))
  }

  found.sorted_by(need => reach.regions[need.region].candidates[0].gap > need.widest_gap)
}

fn reshared(base: Plan, all_needs: [Need], dyes: [Dye], supply: Supply) -> Sharing {
  quarters = dyes.map(recipe.quarter_of)
  var shared = Sharing(base, dyes, dyes.map(one => supply.limit(one)))
  for region in base.flagged { shared = shared.without(region) }
  for _ in 0..passes {
    for need in all_needs { shared = place(need, shared, base.start, quarters) }
  }

  shared
}

data Option { shared: Sharing, gap: Int }

// Leaving the region as it is comes first, so a color that's on target is never lost.
fn place(need: Need, take so_far: Sharing, start: Cloth, quarters: [Shade]) -> Sharing {
  others = so_far.without(need.region)
  candidates = need.candidates + planner.free_rides(need, others.schedule(start), quarters)
  tried = [so_far] + candidates.map(one => others.with_doses(need.region, one.doses))
  options = tried.map(shared => {
    dyed = Recipe(shared.doses_of(need.region), quarters).color_on(need.patch.shade)
    Option { shared, gap: need.target.gap_to(Lab(dyed)) }
  })

  nearest = options.map(option => option.gap).min() else panic("there are no options")
  widest = if nearest <= need.widest_gap { need.widest_gap } else { nearest + unnoticed_gap }
  best = options.filter(option => option.gap <= widest).min_by(option => option.cost(start))
    else panic("the nearest option was left out")
  best.shared
}

fn Option.cost(self, start: Cloth) -> Int {
  chosen = @shared.schedule(start)
  planner.work(chosen.bath_count(), chosen.rounds.size) + @gap
}
