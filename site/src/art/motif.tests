test "a motif draws every one of its regions, and no others" {
  for motif in ready_made() {
    drawn = Set.of(motif.art.layers().map(layer => layer.region)).into_list().sorted()
    expect drawn == List.filled_by(motif.regions.size, at => at)
  }
}

test "a drawn motif keeps the ground and the regions that were drawn in" {
  regions = ["A", "B", "C", "D"].map(name => Region { name, target: from_hex(0) })
  strokes = [3, 1, 3].map(region => Stroke { region, brush: :fine, repeat: :once, spots: [(0, 0)] })
  own = Motif.drawn("Mine", regions, strokes)
  expect own.regions.map(region => region.name) == ["A", "B", "D"]
  expect own.art.layers().map(layer => layer.region) == [0, 2, 1, 2]
}
