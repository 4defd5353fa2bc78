const map_size = vec2(200.0, 100.0)
const name = Lettering("Home", 10)

fn side_chosen(symbol: Spot, barriers: [Line]) -> Spot? {
  var labels = Labels(map_size, [symbol], barriers)
  if not labels.add_beside(name, symbol) { return none }
  (labels.placed[0].center - symbol).map(offset => offset.sign())
}

test "a label goes to the right of its symbol, unless the edge or a barrier is there" {
  expect side_chosen(vec2(100.0, 50.0), []) == vec2(1.0, 0.0)
  expect side_chosen(vec2(190.0, 50.0), []) == vec2(-1.0, 0.0)

  wall = Line { from: vec2(110.0, 0.0), to: vec2(140.0, 100.0) }
  expect side_chosen(vec2(100.0, 50.0), [wall]) == vec2(-1.0, 0.0)
}

test "a symbol that's off the map has no label" { expect side_chosen(vec2(-2.0, 50.0), []) is none }

test "however crowded the map is, no label covers another or a symbol, or leaves the map" (
  places: List<(u8, u8)>,
) {
  markers = places.map(((x, y)) => vec2(F64(x), F64(y) / 2))
  var labels = Labels(map_size, markers, [])
  for marker in markers { _ = labels.add_beside(name, marker) }

  for i, label in labels.placed {
    expect name.width() / 2 < label.center.x < 200 - name.width() / 2 and 5 < label.center.y < 95
    for marker in markers {
      apart = (label.center - marker).abs() - symbols.marker_radius
      expect apart.x > name.width() / 2 or apart.y > name.height / 2
    }

    for earlier in labels.placed[..i] {
      apart = (label.center - earlier.center).abs()
      expect apart.x > name.width() or apart.y > name.height
    }
  }
}
