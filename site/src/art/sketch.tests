const dot = Stroke { region: 1, brush: :fine, repeat: :once, spots: [(10, 20)] }

test "a stroke ignores a tremor, and passes through the spots that it keeps" {
  var stroke = dot
  stroke.extend_to((13, 23))
  stroke.extend_to((16, 20))
  expect stroke.layer()
    == Layer { region: 1, path: "M10.0,20.0C11.0,20.0 15.0,20.0 16.0,20.0", line_width: 4.0 }
}

test "each repeat makes as many copies as it says" (repeat: Repeat) {
  expect Stroke { ..dot, repeat }.layer().path.bytes.count(byte => byte == 'M') == repeat.copies
}

expect Stroke { ..dot, repeat: :mirror }.layer().path.starts_with("M-10.0,20.0")
expect dot.shows() and not Stroke { ..dot, brush: :filled }.shows()
