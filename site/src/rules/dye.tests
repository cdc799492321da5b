import ./color { from_hex, to_hex }

fn layer(rgb: u32, strength: Strength) -> Shade {
  Bath { dye: Dye { name: "Dye", color: from_hex(rgb) }, strength }.layer()
}

test "a full bath on white cloth gives the dye's own color" {
  channel = u8(each(0..256))
  gray = colors.rgb(channel, channel, channel)
  expect Shade(gray).color() == gray
  expect Shade(from_hex(0xffffff)).plus(layer(gray.rgba >> 8, 4)).color() == gray
}

// Red is 255 × 51 / 255, green is 204 × 153 / 255, and blue is 51 × 204 / 255.
test "blue over yellow multiplies to green" {
  expect to_hex(layer(0xffcc33, 4).plus(layer(0x3399cc, 4)).color()) == "#337a29"
}

// The square root of 64 / 255 is 128 / 255, and that of 16 / 255 is 64 / 255.
test "a half bath lets through the square root of the light" {
  expect to_hex(layer(0xff4010, 2).color()) == "#ff8040"
}

test "weak baths add up to a strong one" (rgb: u32) {
  expect layer(rgb, 1).plus(layer(rgb, 3)) == layer(rgb, 4)
}
