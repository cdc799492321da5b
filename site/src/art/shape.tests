test "a shape is written as an SVG path" {
  line = straight([(1.0, 1.0), (2.0, 3.0)])
  expect lined(0, 1.0, [line]).path == "M1.0,1.0C1.0,1.0 2.0,3.0 2.0,3.0"
  expect filled(0, [line]).path == "M1.0,1.0C1.0,1.0 2.0,3.0 2.0,3.0Z"
  expect line.scaled(2.0).moved(10.0, 0.0).path() == "M12.0,2.0C12.0,2.0 14.0,6.0 14.0,6.0"
  expect line.ring(4)[1].path() == "M-1.0,1.0C-1.0,1.0 -3.0,2.0 -3.0,2.0"
}
