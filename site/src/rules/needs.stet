// What each region needs of the search: its target, and the doses that are worth trying for it.
import ./brief { Brief }
import ./cloth { Patch }
import ./color { Lab }
import ./dye { Dye, Shade }
import ./plan { Plan }
import ./ranking { bath_cost }
import ./recipe { Candidate, Reach, Recipe }
import ./schedule { Schedule }

const most_candidates = 40
const most_mixes = 100

pub data Need {
  region: Int,
  patch: Patch,
  target: Lab,
  widest_gap: Int,
  candidates: List<Candidate>,
}

// The regions that have least darkening to do come first, so that the others can build on their
// baths. Going by doses would put a black region first, as soon as there was a black dye.
pub fn of_regions(brief: Brief, reach: Reach, known: [Plan]) -> List<Need> {
  var found = List<Need>()
  for region, patch in brief.start.patches {
    target = brief.goal.targets[region]
    var candidates = copy reach.regions[region].candidates

    // A free ride may have met a target that no recipe does, and that mustn't be given up.
    if candidates[0].gap > brief.goal.tolerance.widest_gap {
      planned = known.filter_map(one => as_planned(one, region, brief.dyes))
      if not planned.is_empty() { candidates = planned }
    }

    candidates.sort_by(candidate => recipe.baths_for(candidate.doses) * bath_cost + candidate.gap)
    candidates.truncate(most_candidates)
    found.push(Need {
      region,
      patch,
      target: Lab(target),
      widest_gap: brief.goal.tolerance.widest_gap,
      candidates,
    })
  }

  found.sorted_by(
    need => Lab(need.patch.shade.color()).percent_light() - need.target.percent_light()
  )
}

// The doses by which a plan meets a target, unless it misses it, or uses a dye that has since left
// the shelf.
pub fn as_planned(planned: Plan, region: Int, dyes: [Dye]) -> Candidate? {
  if planned.flagged.has(region) { return none }

  var doses = List.filled(dyes.size, 0)
  for bath in planned.baths_on(region) { doses[try dyes.find(bath.dye)] += bath.strength }

  Candidate { doses, gap: planned.gap_at(region) }
}

// A dark target can often be met by staying bare through many baths that are there for other
// regions.
pub fn free_rides(need: Need, so_far: Schedule, quarters: [Shade]) -> List<Candidate> {
  so_far.mixes(quarters.size, most_mixes).filter_map(doses => {
    gap = need.target.gap_to(Lab(Recipe(doses, quarters).color_on(need.patch.shade)))
    if gap <= need.widest_gap { some(Candidate { doses, gap }) } else { none }
  })
}
