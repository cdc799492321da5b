// The few drafts that the search keeps at each step, out of the thousands that it could make.
import ./schedule { Schedule }

// `gap` is the total over the regions that have been placed, and `cost` adds the work to that.
pub data Draft { schedule: Schedule, gap: Int, cost: Int }

// The cheapest draft is first, and no two have the same baths.
pub type Beam { width: Size, pub readonly drafts: List<Draft> } where width > 0

pub fn Beam.new(width: Size) -> Beam { Beam { width, drafts: [] } }

// The search asks this before it makes a draft, which saves making most of them.
pub fn Beam.would_keep(self, cost: Int) -> Bool {
  @drafts.size < @width or cost < @drafts[@width - 1].cost
}

pub fn Beam.add(edit self, take next: Draft) {
  if @drafts.find_where(draft => draft.schedule.rounds == next.schedule.rounds) is some(twin) {
    if @drafts[twin].cost <= next.cost { return }
    @drafts.remove(twin)
  }

  @drafts.insert(@drafts.partition_point(draft => draft.cost <= next.cost), next)
  @drafts.truncate(@width)
}
