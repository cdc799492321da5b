// How the search weighs one plan against another.
import ./plan { Plan }
import ./recipe { unnoticed_gap }

// Work is priced in the same units as a gap, so an extra bath has to gain 10 ΔE over the whole
// motif. A boil-out costs more, since the wax has to be drawn again.
pub const bath_cost = 100
const boil_out_cost = 150

pub fn work(baths: Int, boil_outs: Int) -> Int { baths * bath_cost + boil_outs * boil_out_cost }

// The search's measure of a finished plan, by which the lower of two is the better.
pub fn cost(proposed: Plan) -> Int {
  work(proposed.bath_count(), proposed.boil_out_count()) + proposed.gaps.sum()
}

pub fn rank(option: Plan) -> (Int, Int) { (option.flagged.size, cost(option)) }

// No color that was on target is lost. And unless some color comes nearer, there's no more work,
// counting two boil-outs as three baths.
pub spec fn is_no_worse(after: Plan, before: Plan) -> Bool {
  opaque
  (every region in after.flagged { before.flagged.has(region) })
    and ((any region, gap in before.gaps { after.gaps.get(region) is some(now) and now < gap })
      or 2 * after.bath_count() + 3 * after.boil_out_count()
        <= 2 * before.bath_count() + 3 * before.boil_out_count())
}

pub fn does_no_harm(after: Plan, before: Plan) -> Bool {
  proved require after.goal == before.goal
  claim result == is_no_worse(after, before)

  if after.flagged.any(region => not before.flagged.has(region)) { return false }
  for region, gap in before.gaps {
    if after.gap_at(region) < gap { return true }
  }

  work(after.bath_count(), after.boil_out_count())
    <= work(before.bath_count(), before.boil_out_count())
}

// A flagged color that comes nearer is worth any amount of work.
pub fn improves(next: Plan, best: Plan) -> Bool {
  proved require next.goal == best.goal
  claim if result { is_no_worse(next, best) }

  proof smaller_sum_has_smaller_item(next.gaps, best.gaps)
  if next.flagged.any(region => not best.flagged.has(region)) { return false }
  cost(next) < cost(best) or best.flagged.any(region => {
    not next.flagged.has(region) or next.gap_at(region) + unnoticed_gap < best.gap_at(region)
  })
}

proof fn smaller_sum_has_smaller_item(these: [Int], those: [Int]) {
  require these.size == those.size
  claim if these.sum() < those.sum() {
    any at, that in those { these[at] < that }
  }

  if these.size > 0 {
    smaller_sum_has_smaller_item(these[..these.size - 1], those[..those.size - 1])
  }
}
