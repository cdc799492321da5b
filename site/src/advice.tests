import ./rules/color { from_hex, to_hex }
import ./rules/samples { blue, white, yellow }

test "a suggested dye allows for the color of the cloth, and takes a free name" {
  tinted = Design {
    ..design.example(),
    cloth_color: from_hex(0xffff80),
    dyes: [Dye { ..blue, name: "Sun dye" }],
  }

  jar = dye_for(tinted, Region { name: "Sun", target: from_hex(0xcc3380) }) else panic("no dye")
  expect (jar.name, to_hex(jar.color)) == ("Sun dye 2", "#cc33ff")
  expect dye_for(tinted, Region { name: "Sun", target: white }) is none
}

test "the palette has the cloth and the dyes, and no color twice" {
  offered = palette(Design { ..design.example(), cloth_color: white, dyes: [yellow, blue] }, 12)
    .map(mix => to_hex(mix.color))
  expect offered[0] == "#ffffff" and offered.has("#ffcc33") and offered.has("#3399cc")
  expect Set.of(offered).size == 12
  expect palette(Design { ..design.example(), dyes: [] }, 12).size == 1
}

test "no color from the palette is flagged" {
  for mix in palette(design.example(), 36) {
    var strict = Design { ..design.example(), tolerance: :strict }
    strict.set_target(0, mix.color)
    expect strict.plan().flagged.is_empty()
  }
}

test "a sky blue isn't too light for cream cloth, since a grayer one is close enough" {
  var current = design.example()
  current.set_target(0, from_hex(0x9fd3fe))
  expect current.plan().flagged == [0]
  jar = dye_for(current, current.motif().regions[0]) else panic("no dye")
  current.add_dye(jar.name, jar.color)
  expect current.plan().flagged.is_empty()
}
