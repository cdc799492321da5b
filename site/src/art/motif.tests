import ./sketch { Brush }
import ./tracing { Tracing }

test "a motif draws every one of its regions, and no others" {
  for motif in ready_made() {
    drawn = Set.of(motif.art.layers().map(layer => layer.region)).into_list().sorted()
    expect drawn == List.filled_by(motif.regions.size, at => at)
  }
}

test "a drawn motif keeps the ground and the regions that were drawn in" {
  regions = ["A", "B", "C", "D"].map(name => Region { name, target: from_hex(0) })
  strokes = [3, 1, 3].map(region => Stroke {
    region,
    brush: :fine,
    repeat: :once,
    spots: [(i16(region) * 10, 0)],
  })

  own = Motif.drawn("Mine", regions, strokes)
  expect own.regions.map(region => region.name) == ["A", "B", "D"]
  expect own.art.layers().map(layer => layer.region) == [0, 2, 1, 2]
}

// The regions that are on top at the middle of some unit square near the cloth's center, by more
// than `margin`. A negative margin gives them the benefit of the doubt.
fn regions_seen(strokes: [Stroke], margin: F64) -> Set<Int> {
  tracings = strokes.map(stroke => Tracing(stroke.layer(), 8))
  var seen = Set.of([0])
  for row in -16..16 {
    for column in -16..16 {
      for at, tracing in reverse tracings {
        depth = tracing.depth(F64(column) + 0.5, F64(row) + 0.5)
        if depth > margin { seen.add(strokes[at].region) }
        if depth > -margin { break }
      }
    }
  }

  seen
}

// The strokes are crowded together, so that they often hide each other. A speck that's two units
// across has the middle of a square more than 0.25 inside it.
test "a saved drawing has every region that can be seen, and no other" (
  drawn: [(u8, Brush, Bool, [u8; 3]); 4],
) {
  set_time_limit(120s)
  regions = [0, 1, 2, 3].map(at => Region { name: "{at}", target: from_hex(u32(at)) })
  strokes = drawn.map(((pick, brush, is_mirrored, places)) => Stroke {
    region: pick % 4,
    brush,
    repeat: if is_mirrored { :mirror } else { :once },
    spots: places.map(place => (i16(place % 3) * 6 - 6, i16(place / 3 % 3) * 6 - 6)),
  })

  saved = Motif.drawn("Mine", regions, strokes)
  kept = [0, 1, 2, 3].filter(at => saved.regions.has(regions[at]))
  expect Set.of(kept).has_all(regions_seen(strokes, 0.25))
  expect regions_seen(strokes, -0.25).has_all(Set.of(kept))

  // What's kept is painted as it was, in the same order and colors.
  expect saved.regions == kept.map(at => regions[at])
  expect saved.art.layers()[1..].map(layer => (saved.regions[layer.region], layer.path))
    == strokes
      .filter(one => kept.has(one.region))
      .map(one => (regions[one.region], one.layer().path))
}
