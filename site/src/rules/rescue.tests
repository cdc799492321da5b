import json
import ./color { from_hex }
import ./plan { Goal }
import ./planner
import ./sample_jobs { job_at, picked_misses, weighed_job }
import ./samples {
  Pick, blue, can_reach, dip, distinct_dyes, green, hexes, is_workable, measured, mixed, on_white,
  scattered, scattered_dye, spread, unweighed, white, within_jars, yellow,
}
import ./stock { total }
import ./planner

fn three_colors(done: Int) -> Job {
  steps: List<Step> = [:wax([0]), dip(yellow), :dry, :wax([1]), dip(blue), :dry, :boil_out, :dry]
  job_at([white, yellow.color, green], steps, done)
}

test "a miss that's caught before the bath is simply waxed" {
  current = three_colors(1)
  found = offer(current, [Miss { step: 0, region: 0 }], [yellow, blue])
  expect found.stained.is_empty() and found.revised.preview.steps == current.steps
  expect hexes(found.carry_on.preview.finished) == ["#337a29", "#ffcc33", "#337a29"]
}

test "a stain can't be undone, but once the cloth is dry it's kept from getting worse" {
  found = offer(three_colors(2), [Miss { step: 0, region: 0 }], [yellow, blue])
  expect found.stained == [0] and found.revised.preview.flagged == [0]
  expect found.revised.preview.steps == [:dry, :wax([0, 1]), dip(blue), :dry, :boil_out, :dry]
  expect hexes(found.revised.preview.finished) == ["#ffcc33", "#ffcc33", "#337a29"]
}

test "a region that took its dye too early is kept out of the bath that was meant for it" {
  steps: List<Step> = [
    :wax([0]),
    dip(blue),
    :dry,
    dip(yellow),
    :dry,
    :boil_out,
    :dry,
    :wax([1]),
    dip(blue),
    :dry,
    :boil_out,
    :dry,
  ]
  found =
    offer(job_at([blue.color, green], steps, 3), [Miss { step: 0, region: 0 }], [yellow, blue])
  expect found.carry_on.preview.flagged == [0] and found.revised.preview.flagged.is_empty()
  expect found.revised.preview.steps == [:wax([0]), dip(yellow), :dry, :boil_out, :dry]
}

test "a revision is recommended only if it's better than carrying on" {
  misses = [Miss { step: 0, region: 0 }]
  (early, late) =
    (offer(three_colors(1), misses, [yellow, blue]), offer(three_colors(8), misses, [yellow, blue]))
  expect early.has_revision() and early.favors_revision()
  expect not late.has_revision() and not late.favors_revision()
}

test "a revision records the miss, and accepts only what its preview flagged" {
  next = offer(three_colors(2), [Miss { step: 0, region: 0 }], [yellow, blue]).revised.job
  expect next.accepted == [0]
  expect next.steps[..3] == [:wax([]), dip(yellow), :dry] and next.done == 2
}

test "after any misses, the revised job can be followed, and ends as its preview did" (
  mixes: [[Pick; 2]; 5],
  dye_seeds: [u32; 3],
  slips: [(u8, u8, Bool); 3],
) {
  dyes = dye_seeds.map(scattered_dye)
  targets = mixes.map(mix => mixed(mix.map(pick => some(pick)), dyes))
  var current = job_at(
    targets,
    planner.usual_plan(on_white(Goal { targets, tolerance: :strict }, dyes)).steps,
    0,
  )

  // Carrying on can leave a boil-out with no wax to remove.
  var has_carried_on = false
  for (more_steps, pick, carries_on) in slips {
    for _ in 0..=more_steps % 8 { current.finish_step(current.done) }
    region = Int(pick % 5)
    step = current.steps[..current.done].find_last_where(past => past.waxes(region)) else continue
    found = offer(current, current.misses + [Miss { step, region }], dyes)
    if found.has_revision() or not has_carried_on {
      expect is_workable(found.revised.preview.start, found.revised.preview.steps)
    }

    for option in [found.revised, found.carry_on] {
      expect option.job.plan().finished == option.preview.finished
      expect json.try_decode<Job>(json.encode(option.job)) == option.job
    }

    current = if carries_on { found.carry_on.job } else { found.revised.job }
    has_carried_on = has_carried_on or carries_on
  }
}

test "a stain is put right even though another region still needs more than three baths" {
  shelf: List<u32> = [0xaaa9b6, 0xe6d6f3, 0x87a19b, 0x9e94ef]
  wanted: List<u32> = [0x111433, 0x7a6cd3, 0x96889e, 0x7268a9, 0x466256, 0xa198be]
  dyes = shelf.map(rgb => Dye { name: "Dye {rgb}", color: from_hex(rgb) })
  (targets, cream) = (wanted.map(from_hex), from_hex(0xfaf5e8))
  goal = Goal { targets, tolerance: :strict }
  steps = planner.usual_plan(Brief { goal, start: Cloth(cream, 6), dyes, supply: unweighed }).steps
  found = offer(job_at(targets, steps, 13, undyed: cream), [Miss { step: 8, region: 3 }], dyes)
  expect found.carry_on.preview.flagged == [3] and found.carry_on.preview.baths_on(0).size > 3
  expect found.favors_revision() and found.revised.preview.flagged.is_empty()
}

// There are two rounds of four baths, and `stops` says before which of them each region is waxed,
// if any. The dyes are pale, so that a region that's never waxed needs more than three baths.
test "a revision flags nothing that three baths, or waxing what was missed, would put right" (
  baths: [[u8; 4]; 2],
  stops: [[u8; 4]; 2],
  dye_seeds: [u32; 3],
) {
  dyes = List.filled_by(3, at => Dye {
    name: "Dye {at}",
    color: from_hex((scattered(dye_seeds[at] +% u32(at)).rgba >> 8) | 0x909090),
  })

  var rough = List<Step>()
  for round, picks in baths {
    for at, pick in picks {
      rough.push(:wax([0, 1, 2, 3].filter(region => stops[round][region] % 5 == at)))
      rough.push(dip(dyes[pick % 3]))
    }

    rough.push(:boil_out)
  }

  blank = Cloth(white, 5)
  steps = sequence.tidy(blank, rough)
  step = steps.find_where(one => one.waxes(0)) else return
  for done in [step + 1, step + 3] {
    current = job_at(blank.after_all(steps).colors(), steps, done)
    found = offer(current, [Miss { step, region: 0 }], dyes)
    past = Plan(current.goal, blank, found.revised.job.steps[..done])
    for region in found.revised.preview.flagged {
      scrap = Cloth(white, 1).after_all(past.baths_on(region).map(bath => Step.dip(bath)))
      expect found.stained.has(region)
      expect not can_reach(
        scrap,
        Goal { ..current.goal, targets: [current.goal.targets[region]] },
        dyes,
        3,
      )
    }
  }
}

test "a miss can still be mended after its dyes have left the shelf" {
  current = three_colors(1)
  expect offer(current, [Miss { step: 0, region: 0 }], []).revised.preview.steps == current.steps
}

// The model keeps every step as it was called for, and the ticks beside them.
fn as_they_went(called_for: [Step], ticks: [Miss]) -> List<Step> {
  List.filled_by(called_for.size, step => match called_for[step] {
    :wax(regions) => Step.wax(regions.filter(region => not ticks.has(Miss { step, region })))
    else => called_for[step]
  })
}

fn in_order(steps: [Step]) -> List<Step> {
  steps.map(step => if step is :wax(regions) { Step.wax(regions.sorted()) } else { step })
}

fn could_be_missed(called_for: [Step]) -> List<Miss> {
  var found = List<Miss>()
  for step, one in called_for {
    if one is :wax(regions) { found += regions.map(region => Miss { step, region }) }
  }

  found
}

// In each turn she does some steps, turns over some ticks, makes a choice and reloads.
test "whatever is ticked and unticked, the cloth is what the latest ticks make of the steps" (
  turns: [(u8, List<u8>, Bool); 4],
) {
  var current = three_colors(1)
  var called_for = copy current.steps, ticks = List<Miss>()
  blank = Cloth(white, 3)
  for (more_steps, picks, carries_on) in turns {
    for _ in 0..more_steps % 5 { current.finish_step(current.done) }
    (done, before) = (current.done, copy ticks)
    listed = could_be_missed(called_for[..done])
    for pick in picks {
      miss = listed[pick % listed.size]
      if ticks.has(miss) { ticks.retain(other => other != miss) } else { ticks.push(miss) }
    }

    found = offer(current, ticks, [yellow, blue])
    past = as_they_went(called_for[..done], ticks)
    left = current.steps[done..]
    ending: List<Step> = if blank.after_all(past + left).has_wax() { [:boil_out, :dry] } else { [] }
    expect found.carry_on.preview.steps == left + ending
    for region in found.stained {
      expect ticks.any(miss => miss.region == region and not before.has(miss))
    }

    for option in [found.carry_on, found.revised] {
      finished = blank.after_all(past + option.preview.steps)
      expect in_order(option.job.steps) == in_order(past + option.preview.steps)
      expect option.preview.start == blank.after_all(past) and option.preview.finished == finished
      expect not finished.is_wet and not finished.has_wax()
    }

    chosen = if carries_on { found.carry_on } else { found.revised }
    called_for = called_for[..done] + chosen.preview.steps
    current = json.try_decode<Job>(json.encode(chosen.job)) else panic("it didn't read back")
  }
}

test "a shortage that another dye can make up loses nothing, and the revision is recommended" {
  current = weighed_job([white, green], [yellow, blue], 1)
  dyes = [yellow, blue, Dye { ..blue, name: "Sky" }]
  found = offer(current, [], dyes, measured(dyes, [210, 105, 105]).stock)
  expect found.shortages == [Shortage { dye: blue, lack: 105 }]
  expect found.lost().is_empty() and found.favors_revision()
  expect found.revised.preview.bath_count() == 3
}

test "with every jar empty, the revision only takes the wax off" {
  current = weighed_job([white, green], [yellow, blue], 1)
  found = offer(current, [], [yellow, blue], measured([yellow, blue], [0, 0]).stock)
  expect found.revised.preview.steps == [:boil_out, :dry]
  expect found.lost() == [1] and not found.favors_revision()
}

test "a lower percentage can make the same baths fit" {
  var stock = measured([blue], [200]).stock
  stock.set_percent(blue, 25)
  found = offer(weighed_job([blue.color], [blue], 0), [], [blue], stock)
  expect found.has_revision() and total(found.revised.preview.steps, blue) == 175
}

test "a revision fits the jars, and loses a target only when carrying on is short" (
  mixes: [[Pick; 2]; 5],
  dye_seeds: [u32; 3],
  jar_seeds: [u16; 3],
  steps_done: u8,
  miss_pick: u8?,
) {
  (dyes, holds) = (distinct_dyes(dye_seeds), jar_seeds.map(spread))
  targets = mixes.map(mix => mixed(mix.map(pick => some(pick)), dyes))
  current = weighed_job(targets, dyes, steps_done % 12)
  found = offer(current, picked_misses(current, miss_pick), dyes, measured(dyes, holds).stock)
  revised = found.revised.preview
  expect within_jars(revised.steps, dyes, holds)
  if within_jars(found.carry_on.preview.steps, dyes, holds) {
    expect found.shortages.is_empty() and found.lost().is_empty()
    return
  }

  expect found.has_revision() and is_workable(revised.start, revised.steps)
}
