import ./schedule { Dip }

test "a beam keeps what sorting every draft would" (offers: List<(u8, u8)>) {
  drafts = offers.map(((dye, cost)) => Draft {
    schedule: Schedule { rounds: [[Dip { dye: dye % 6, strength: 4 }]] },
    gap: 0,
    cost: cost % 8,
  })

  var cheapest = List<Draft>()
  for draft in drafts.sorted_by(one => one.cost) {
    if cheapest.all(other => other.schedule != draft.schedule) { cheapest.push(draft) }
  }

  var kept = Beam(3)
  for draft in drafts {
    if kept.would_keep(draft.cost) { kept.add(draft) }
  }

  expect kept.drafts == cheapest[..min(3, cheapest.size)]
}
