const map_size = vec2(200.0, 100.0)
const name = Lettering("Home", 10)

fn side_chosen(symbol: Spot, barriers: [Line]) -> Spot? {
  var labels = Labels(map_size, [symbol], barriers)
  if not labels.add_name(name, symbol) { return none }
  (labels.placed[0].center - symbol).map(offset => offset.sign())
}

test "a label goes to the right of its symbol, unless the edge or a barrier is there" {
  expect side_chosen(vec2(100.0, 50.0), []) == vec2(1.0, 0.0)
  expect side_chosen(vec2(190.0, 50.0), []) == vec2(-1.0, 0.0)

  wall = Line { from: vec2(110.0, 0.0), to: vec2(140.0, 100.0) }
  expect side_chosen(vec2(100.0, 50.0), [wall]) == vec2(-1.0, 0.0)
}

test "a symbol that's off the map has no label" { expect side_chosen(vec2(-2.0, 50.0), []) is none }

test "however crowded the map is, no label covers another or a symbol, or leaves the map" (
  places: List<(u8, u8)>,
) {
  markers = places.map(((x, y)) => vec2(F64(x), F64(y) / 2))
  var labels = Labels(map_size, markers, [])
  for marker in markers { _ = labels.add_name(name, marker) }

  for i, label in labels.placed {
    expect name.width() / 2 < label.center.x < 200 - name.width() / 2 and 5 < label.center.y < 95
    for marker in markers {
      apart = (label.center - marker).abs() - symbols.marker_radius
      expect apart.x > name.width() / 2 or apart.y > name.height / 2
    }

    for earlier in labels.placed[..i] {
      apart = (label.center - earlier.center).abs()
      expect apart.x > name.width() or apart.y > name.height
    }
  }
}

// Every half pixel along a line, so that these tests don't rely on the code's own geometry.
fn spots_along(line: Line) -> List<Spot> {
  count = (2 * (line.to - line.from).length()).ceil().to_int_clamped(1, 9999)
  List.filled_by(count + 1, i => line.from.mix(line.to, F64(i) / F64(count)))
}

fn gap_to_text(label: Label, spot: Spot) -> F64 {
  outside = (spot - label.center).abs() - vec2(label.text.width(), label.text.height) / 2
  outside.max(vec2(0.0, 0.0)).length()
}

test "a leader runs from its symbol to its label, and crosses no label, symbol or leader" (
  places: List<(u8, u8)>,
) {
  markers = places.map(((x, y)) => vec2(F64(x), F64(y)) / 2 + vec2(90.0, 40.0))
  var labels = Labels(vec2(300.0, 200.0), markers, [])
  var named = List<Spot>()
  for marker in markers {
    if labels.add_name(name, marker) { named.push(marker) }
  }

  // Barriers' names and contours' numbers come later, and try every gap.
  for i in 0..600 {
    _ = labels.add_at(Lettering("55", 9), vec2(F64(i % 30), F64(i / 30)) * 10)
  }

  for i, label in labels.placed {
    leader = label.leader else continue
    expect (leader.from - named[i]).length() < 6 and gap_to_text(label, leader.to) < 5

    strangers = markers.filter(marker => (marker - named[i]).length() >= 10)
    for spot in spots_along(leader) {
      expect strangers.all(marker => (marker - spot).length() > 9.5)
      for j, other in labels.placed {
        expect gap_to_text(other, spot) > if i == j { 4.0 } else { 6.5 }
        if j != i and other.leader is some(line) { expect line.distance_to(spot) > 3.5 }
      }
    }
  }
}

test "symbols that overlap count as one, and those that are just apart don't" {
  (apart, has_leader) = each((0.0, false), (9.0, false), (11.0, true))
  markers = [vec2(100.0, 50.0), vec2(100.0, 50 - apart), vec2(100.0, 50 + apart)]
  var labels = Labels(map_size, markers, [])
  expect labels.add_name(name, markers[0])
  expect (labels.placed[0].leader is not none) == has_leader
}

test "a leader crosses barriers, and goes as far as it has to" {
  // The walls are too close together for a label, except at the far end of the map.
  walls = List.filled_by(45, i => Line { from: vec2(20 * F64(i), 0), to: vec2(20 * F64(i), 100) })
  var labels = Labels(vec2(1000.0, 100.0), [vec2(10.0, 50.0)], walls)
  expect labels.add_name(name, vec2(10.0, 50.0))
  expect labels.placed[0].center.x > 900 and labels.leaders().size == 1
}

test "a name that draws nothing has no leader" {
  markers = [vec2(100.0, 50.0), vec2(100.0, 80.0)]
  var labels = Labels(map_size, markers, [])
  expect labels.add_name(Lettering("\u{301}", 10), markers[0])
  expect labels.leaders().is_empty()
}
