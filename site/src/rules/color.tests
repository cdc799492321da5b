expect to_hex(from_hex(0x00a1ff)) == "#00a1ff"

test "a color has no gap to itself" (rgb: u32) { expect gap(from_hex(rgb), from_hex(rgb)) == 0 }

// These were worked out from published CIELAB values: red is (53.2, 80.1, 67.2), blue is
// (32.3, 79.2, -107.9) and middle gray is (53.6, 0, 0).
test "gaps agree with the CIE's formula" {
  expect gap(from_hex(0xffffff), from_hex(0x000000)) == 1000
  expect gap(from_hex(0xffffff), from_hex(0x808080)) == 464
  expect gap(from_hex(0xff0000), from_hex(0x0000ff)) == 655
  expect gap(from_hex(0xff0000), from_hex(0x808080)) == 312
  expect gap(from_hex(0x808080), from_hex(0xff0000)) == 312
}
