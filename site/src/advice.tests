import ./rules/color { Tolerance, from_hex, to_hex }
import ./rules/samples { blue, scattered, white, yellow }
import ./sample_designs { stocked }

test "a suggested dye allows for the color of the cloth, and takes a free name" {
  var tinted = stocked([Dye { ..blue, name: "Sun dye" }])
  tinted.cloth_color = from_hex(0xffff80)
  dye = dye_for(tinted, Region { name: "Sun", target: from_hex(0xcc3380) }, on_bench: [])
    else panic("no dye")
  expect (dye.name, to_hex(dye.color)) == ("Sun dye 2", "#cc33ff")
  expect dye_for(tinted, Region { name: "Sun", target: white }, on_bench: []) is none
}

test "the palette has the cloth and the dyes, and no color twice" {
  var on_white = stocked([yellow, blue])
  on_white.cloth_color = white
  offered = palette(on_white, 12).map(mix => to_hex(mix.color))
  expect offered[0] == "#ffffff" and offered.has("#ffcc33") and offered.has("#3399cc")
  expect Set.of(offered).size == 12
  expect palette(stocked([]), 12).size == 1
}

test "no color from the palette is flagged" {
  for mix in palette(design.example(), 36) {
    var strict = design.example()
    strict.tolerance = :strict
    strict.set_target(0, mix.color)
    expect strict.plan().flagged.is_empty()
  }
}

test "a sky blue isn't too light for cream cloth, since a grayer one is close enough" {
  var current = design.example()
  current.set_target(0, from_hex(0x9fd3fe))
  expect current.plan().flagged == [0]
  dye = dye_for(current, current.motif().regions[0], on_bench: []) else panic("no dye")
  current.add_or_put_back_dye(dye.name, dye.color, on_bench: [])
  expect current.plan().flagged.is_empty()
}

// The slow way, which tries a grid of the dyes that leave one kind of light alone.
fn some_dye_meets(current: Design, target: Color) -> Bool {
  for first in 15..=255 by 8 {
    for second in 15..=255 by 8 {
      (a, b) = (u8(first), u8(second))
      for tried in [colors.rgb(255, a, b), colors.rgb(a, 255, b), colors.rgb(a, b, 255)] {
        outcome = current.sample([Bath { dye: Dye { name: "Dye", color: tried }, strength: 4 }])
        if color.gap(target, outcome) <= current.tolerance.widest_gap { return true }
      }
    }
  }

  false
}

test "a target is called too light only if no dye meets it, and a suggested dye does" (
  tint: u32,
  target_seed: u32,
  tolerance: Tolerance,
) {
  cloth_color = from_hex((scattered(tint).rgba >> 8) | 0xc0c0c0)
  target = from_hex((scattered(target_seed).rgba >> 8) | (0xe0 << (8 * (target_seed % 3))))
  var current = stocked([], tolerance)
  current.cloth_color = cloth_color
  current.set_target(0, target)
  if dye_for(current, current.motif().regions[0], on_bench: []) is some(dye) {
    current.add_or_put_back_dye(dye.name, dye.color, on_bench: [])
    expect not current.plan().flagged.has(0)
  } else {
    expect not some_dye_meets(current, target)
  }
}
