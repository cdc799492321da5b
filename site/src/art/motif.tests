test "a motif draws every one of its regions, and no others" {
  for motif in ready_made() {
    drawn = Set.of(motif.art.layers().map(layer => layer.region)).into_list().sorted()
    expect drawn == List.filled_by(motif.regions.size, at => at)
  }
}
