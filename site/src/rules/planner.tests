import colors { Color }
import ./cloth { Cloth }
import ./color { Tolerance, from_hex }
import ./plan { Goal }
import ./samples {
  Pick, blue, can_reach, dip, dips, dyed, green, hexes, is_workable, mixed, on_white, scattered,
  scattered_dye, unweighed, white, yellow,
}

fn plan_for(targets: [Color], dyes: [Dye]) -> Plan {
  usual_plan(on_white(Goal { targets, tolerance: :strict }, dyes))
}

test "colors that build on each other need only the last boil-out" {
  expect plan_for([green, white, yellow.color], [blue, yellow]).steps
    == [:wax([1]), dip(yellow), :dry, :wax([2]), dip(blue), :dry, :boil_out, :dry]
}

test "pure yellow beside pure blue takes a boil-out between them, and green comes free" {
  found = plan_for([white, yellow.color, blue.color, green], [yellow, blue])
  expect hexes(found.finished) == ["#ffffff", "#ffcc33", "#3399cc", "#337a29"]
  expect (found.bath_count(), found.boil_out_count()) == (2, 2)
}

test "a deep shade is built on the bath for a pale one" {
  expect plan_for([blue.color, from_hex(0x72c6e4)], [blue]).steps
    == [dip(blue, 2), :dry, :wax([1]), dip(blue, 2), :dry, :boil_out, :dry]
}

test "a cloth of one color takes no wax, and one that stays white takes nothing" {
  expect plan_for([blue.color, blue.color], [yellow, blue]).steps == [dip(blue), :dry]
  expect plan_for([white, white], [yellow, blue]).steps.is_empty()
}

test "a color that no dye makes is flagged, and the others are still met" {
  expect plan_for([yellow.color, from_hex(0xff00ff), green], [yellow, blue]).flagged == [1]
  expect plan_for([white, green], []).flagged == [1]
}

test "wax that's on the cloth is used before it's boiled out, even for the darker dye" {
  goal = Goal { targets: [yellow.color, blue.color], tolerance: :strict }
  start = Cloth(white, 2).after(:wax([0]))
  expect usual_plan(Brief { goal, start, dyes: [yellow, blue], supply: unweighed }).steps
    == [dip(blue), :dry, :boil_out, :dry, :wax([1]), dip(yellow), :dry, :boil_out, :dry]
}

test "any plan can be followed, and flags only what no three baths reach" (
  target_seeds: [u32; 5],
  dye_seeds: [u32; 3],
  tolerance: Tolerance,
) {
  (targets, dyes) = (target_seeds.map(scattered), dye_seeds.map(scattered_dye))
  found = usual_plan(on_white(Goal { targets, tolerance }, dyes))
  expect is_workable(found.start, found.steps)
  for region, target in targets {
    if can_reach(Cloth(white, 1), Goal { targets: [target], tolerance }, dyes, 3) {
      expect not found.flagged.has(region)
    } else {
      expect found.flagged.has(region) or found.baths_on(region).size > 3
    }
  }
}

// The baths that one region of a half-finished cloth has had, and those that would finish it. The
// past may include a dye that's no longer on the shelf.
data Story { past: [Pick?; 2], future: [Pick?; 4], is_waxed: Bool }

fn half_finished(undyed: Color, stories: [Story], dyes: [Dye], is_wet: Bool) -> Cloth {
  var now = Cloth(undyed, stories.size)
  regions = now.regions()
  for region, story in stories {
    now = now.after(:wax(regions.filter(other => other != region)))
    now = now.after_all(dips(story.past, dyes)).after(:boil_out)
  }

  now = now.after(:wax(regions.filter(region => stories[region].is_waxed)))
  if is_wet { now } else { now.after(:dry) }
}

test "a plan from a tinted, dyed, waxed or wet cloth flags only what no three baths reach" (
  stories: [Story; 5],
  dye_seeds: [u32; 4],
  tint: u32,
  is_wet: Bool,
  tolerance: Tolerance,
) {
  all_dyes = dye_seeds.map(scattered_dye)
  undyed = from_hex((scattered(tint).rgba >> 8) | 0xc0c0c0)
  scraps = stories.map(story => Cloth(undyed, 1).after_all(dips(story.past, all_dyes)))
  targets =
    List.filled_by(5, at => scraps[at].after_all(dips(stories[at].future, all_dyes)).color_of(0))

  (start, dyes) = (half_finished(undyed, stories, all_dyes, is_wet), all_dyes[..3])
  found = usual_plan(Brief { goal: Goal { targets, tolerance }, start, dyes, supply: unweighed })
  expect is_workable(start, found.steps)
  for region, target in targets {
    if can_reach(scraps[region], Goal { targets: [target], tolerance }, dyes, 3) {
      expect not found.flagged.has(region)
    } else {
      expect found.flagged.has(region) or found.baths_on(region).size > 3
    }
  }
}

// Each region is white or yellow, bare or waxed, and is wanted in one of four colors. Only a yellow
// region that's wanted white or blue is past helping.
test "every small cloth is finished as well as it can be" {
  wanted: List<Color> = [white, blue.color, yellow.color, green]
  subsets: List<List<Int>> = [[], [0], [1], [0, 1]]
  (kept_white, waxed) = (subsets[each(0..4)], subsets[each(0..4)])
  wet = Cloth(white, 2).after_all([:wax(kept_white), dip(yellow), :boil_out, :wax(waxed)])
  start = each(wet, wet.after(:dry))
  for pair in 0..16 {
    picks = [pair / 4, pair % 4]
    goal = Goal { targets: picks.map(pick => wanted[pick]), tolerance: :strict }
    found = usual_plan(Brief { goal, start, dyes: [yellow, blue], supply: unweighed })
    expect is_workable(start, found.steps)
    expect found.flagged
      == [0, 1].filter(region => picks[region] < 2 and not kept_white.has(region))
  }
}

test "targets that were mixed from the dyes are all met" (
  mixes: [[Pick; 3]; 6],
  dye_seeds: [u32; 3],
) {
  dyes = dye_seeds.map(scattered_dye)
  targets = mixes.map(mix => mixed(mix.map(pick => some(pick)), dyes))
  expect plan_for(targets, dyes).flagged.is_empty()
}

test "another dye never costs a color, and takes more work only for a nearer one" (
  mixes: [[Pick?; 4]; 6],
  dye_seeds: [u32; 4],
  tolerance: Tolerance,
) {
  dyes = dye_seeds.map(scattered_dye)
  targets = mixes.map(mix => mixed(mix, dyes[..3]))
  before = usual_plan(on_white(Goal { targets, tolerance }, dyes[..3]))
  after = usual_plan(on_white(Goal { targets, tolerance }, dyes))
  expect after.flagged.all(region => before.flagged.has(region))
  if not [0, 1, 2, 3, 4, 5].any(region => after.gap_at(region) < before.gap_at(region)) {
    expect 2 * after.bath_count() + 3 * after.boil_out_count()
      <= 2 * before.bath_count() + 3 * before.boil_out_count()
  }
}

test "a new dye can meet its target, and keep one that's only met by riding through four baths" {
  pale = Dye { name: "Pale", color: from_hex(0xc0c0c0) }
  grays = [0xc0c0c0, 0x919191, 0x6d6d6d].map(rgb => from_hex(u32(rgb)))
  deep = dyed([dip(pale), dip(pale), dip(pale), dip(yellow)])
  targets = grays + [yellow.color, deep, blue.color]
  expect plan_for(targets, [pale, yellow]).flagged == [5]
  expect plan_for(targets, [pale, yellow, blue]).flagged.is_empty()
}

test "a dye that saves a bath is taken up" {
  ready_mixed = Dye { name: "Green", color: green }
  expect plan_for([green], [yellow, blue]).bath_count() == 2
  expect plan_for([green], [yellow, blue, ready_mixed]).steps == [dip(ready_mixed), :dry]
}

fn nearest_gap(scrap: Cloth, target: Color, dyes: [Dye], baths_left: Int) -> Int {
  var nearest = color.gap(target, scrap.color_of(0))
  if baths_left == 0 { return nearest }
  for next in dyes {
    for strength in 1..=4 {
      dipped = scrap.after(dip(next, strength))
      nearest = min(nearest, nearest_gap(dipped, target, dyes, baths_left - 1))
    }
  }

  nearest
}

test "a lone region gets three baths at most, and if it's flagged, nearly the best color" (
  target_seed: u32,
  dye_seeds: [u32; 3],
) {
  (target, dyes) = (scattered(target_seed), dye_seeds.map(scattered_dye))
  found = plan_for([target], dyes)
  expect found.bath_count() <= 3
  if found.flagged.has(0) {
    expect found.gap_at(0) <= nearest_gap(Cloth(white, 1), target, dyes, 3) + 20
  }
}
