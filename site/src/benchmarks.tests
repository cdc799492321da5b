// How good the search's sequences are, and how soon it ends, on designs like the page's own.
import random
import ./design { example }
import ./rules/brief { Brief }
import ./rules/cloth { Cloth }
import ./rules/color { from_hex }
import ./rules/dye { Bath, Dye }
import ./rules/plan { Goal, Plan }
import ./rules/planner
import ./rules/samples { scattered, unweighed }
import ./sample_designs { example_of, hibiscus, sankofa, stocked }
import ./shelf { most_dyes }

// Each motif's colors were mixed by hand from a sequence with this many baths and boil-outs.
test "the ready-made motifs are met, by sequences as short as those they were designed with" {
  for chosen, work in [(5, 2), (4, 1), (5, 2), (5, 2)] {
    found = example_of(chosen, :strict).plan()
    expect found.flagged.is_empty()
    expect (found.bath_count(), found.boil_out_count()) == work
  }
}

fn work_with(chosen: Int, added: [u32]) -> (Int, Int) {
  var current = example_of(chosen)
  for rgb in added {
    current.add_or_put_back_dye("Dye {rgb}", from_hex(rgb), on_bench: [])
  }

  found = current.plan()
  expect found.flagged.is_empty() and current.shelf.dyes.size == 4 + added.size
  (found.bath_count(), found.boil_out_count())
}

test "dyes that a motif doesn't need don't lengthen its sequence" {
  expect work_with(sankofa, []) == (5, 2)
  expect work_with(sankofa, [0x000000]) == (5, 2)
  expect work_with(hibiscus, []) == (5, 2)
  expect work_with(hibiscus, [0x7a4a26]) == (5, 2)
  expect work_with(hibiscus, [0x7a4a26, 0xd6338a, 0xf7e733, 0x2e8b3d, 0x222226]) == (5, 2)
}

test "a dark dye that comes first on the shelf doesn't lengthen a sequence" {
  dark = Dye { name: "Dark", color: from_hex(each(0x000000, 0x7a4a26, 0x222226)) }
  var dark_first = stocked([dark] + example().shelf.dyes)
  dark_first.chosen = each(sankofa, hibiscus)
  found = dark_first.plan()
  expect (found.flagged.size, found.bath_count(), found.boil_out_count()) == (0, 5, 2)
}

// A dye is added to the example's, for targets that each take one more bath than the last.
fn before_and_after(targets: [u32], added: u32) -> (Plan, Plan) {
  goal = Goal { targets: targets.map(from_hex), tolerance: :strict }
  (start, dyes) = (Cloth(example().cloth_color, targets.size), example().shelf.dyes)
  more = dyes + [Dye { name: "New", color: from_hex(added) }]
  brief = Brief { goal, start, dyes, supply: unweighed }
  (planner.usual_plan(brief), planner.usual_plan(Brief { ..brief, dyes: more }))
}

test "a dye that's nearly one of the targets doesn't lead the search astray" {
  (before, after) = before_and_after([0xeca19d, 0xc82d31, 0xc42711, 0xaf1108, 0x8c0302], 0xf29389)
  expect before.bath_count() == 4 and after.steps == before.steps
}

test "a color that takes more than three baths is still met once there's another dye" {
  (before, after) = before_and_after([0xf8e389, 0xeea711, 0x387e0d, 0x355209, 0x334202], 0xb394c7)
  expect before.flagged.is_empty() and before.baths_on(4).size > 3
  expect after.flagged.is_empty()
}

test "keeping a color that takes more than three baths doesn't stop a new dye from meeting its own" {
  targets: List<u32> = [0xf8e389, 0xeea711, 0x387e0d, 0x355209, 0x334202, 0xaf8eb5]
  (before, after) = before_and_after(targets, 0xb394c7)
  expect before.flagged == [5] and after.flagged.is_empty()
}

// No search can try every sequence for these, so the limit is what this one took when it was last
// improved, with 2 for a bath and 3 for a boil-out. Lower it if the search gets better.
test "twelve designs of eight regions, with a full shelf, take no more work than they did" {
  var current = example(), rng = random.new(5), work = 0
  for number in 0..6 {
    current.add_or_put_back_dye("Dye {number}", scattered(u32(number)), on_bench: [])
  }

  for _ in 0..12 {
    for region in 0..8 {
      baths = List.filled_by(2, _ => Bath {
        dye: current.shelf.dyes[rng.below(10)],
        strength: rng.below(4) + 1,
      })

      current.set_target(region, current.sample(baths))
    }

    found = current.plan()
    expect found.flagged.is_empty()
    work += 2 * found.bath_count() + 3 * found.boil_out_count()
  }

  expect work <= 326
}

test "two blacks are planned from a shelf of pale dyes, without the search hanging" {
  targets: List<u32> = [
    0x4b604f, 0x5f7758, 0x4d8867, 0x5c7876, 0x6f5b3a, 0x657b65, 0x100618, 0x080403,
  ]
  shelf: List<u32> = [
    0xf483db, 0xbbfab1, 0xcbbbf4, 0xa6dc94, 0xf484e3, 0x90eb9d, 0x9f91a1, 0xd7cea1, 0x98e0cb,
    0xaaa9b6,
  ]
  var pale = stocked([])
  for rgb in shelf {
    pale.add_or_put_back_dye("Dye {rgb}", from_hex(rgb), on_bench: [])
  }

  for region, rgb in targets { pale.set_target(region, from_hex(rgb)) }
  expect pale.plan().flagged.is_empty()
}

// Any part of the search that multiplied with the baths would run out of time here.
test "the search ends on pale shelves, however many baths its colors take" {
  set_time_limit(120s)
  var rng = random.new(8), deepest = 0
  for _ in 0..12 {
    var pale = stocked([])
    for number in 0..most_dyes {
      pale.add_or_put_back_dye(
        "Dye {number}",
        from_hex(u32(rng.below(0x1000000)) | 0x808080),
        on_bench: [],
      )
    }

    baths = pale.shelf.dyes.map(dye => Bath { dye, strength: 4 })
    for region in 0..8 {
      mix = if region < 5 { baths[2 * region..2 * region + 2] } else { baths[..region + 3] }
      pale.set_target(region, pale.sample(mix))
    }

    found = pale.plan()
    expect found.flagged.all(region => region >= 5)
    deepest = max(deepest, found.baths_on(7).size)
  }

  expect deepest >= 8
}

// Any part of the refitting that multiplied with the baths would run out of time here. On a cloth
// of one gram, every bath takes 0.1 g, so that's where rounding matters most.
test "a full shelf of short jars is planned in good time, at the lightest and heaviest weights" {
  set_time_limit(120s)
  (weight, most_held) = each((1, 3), (700, 420), (50_000, 30_000))
  var rng = random.new(3)
  for palest in [0x000000, 0x808080, 0x808080] {
    var short = stocked([], :strict)
    short.weight = weight
    for number in 0..most_dyes {
      short.add_or_put_back_dye(
        "Dye {number}",
        from_hex(u32(rng.below(0x1000000) | palest)),
        on_bench: [],
      )
      short.stock.set_holds(short.shelf.dyes[number], rng.below(most_held))
    }

    baths = short.shelf.dyes.map(dye => Bath { dye, strength: 4 })
    for region in 0..8 {
      short.set_target(region, short.sample(baths[region..region + 3]))
    }

    found = short.plans()
    expect not short.stock.fits(found.usual.steps) and short.stock.fits(found.fitted.steps)
    expect found.fitted.bath_count() > 0
  }
}
