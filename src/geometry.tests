fn point(x: Coordinate, y: Coordinate) -> Point { Point { x, y } }

const wall = Segment { start: point(0, -10), end: point(0, 10) }

expect point(1, 2).distance_squared(point(4, -2)) == 25

test "a path crosses a wall that stands between its ends" {
  expect crosses(point(-5, 0), point(5, 3), wall)
  expect not crosses(point(-5, 0), point(-1, 0), wall)
  expect not crosses(point(-5, 11), point(5, 11), wall)
}

test "a path through a wall's very end crosses it" {
  expect crosses(point(-5, 5), point(5, 15), wall)
  expect not crosses(point(-5, 5), point(5, 16), wall)
}

test "a path that starts on a wall, or runs along it, doesn't cross it" {
  expect not crosses(point(0, 0), point(5, 0), wall)
  expect not crosses(point(0, -20), point(0, 20), wall)
  expect not crosses(point(0, 0), point(0, 0), wall)
}

test "the farthest corners don't overflow" {
  far = max_coordinate
  diagonal = Segment { start: point(-far, far), end: point(far, -far) }
  expect crosses(point(-far, -far), point(far, far), diagonal)
  expect point(-far, -far).distance_squared(point(far, far)) == 8 * far * far
}

// Solves from + t (to - from) = start + u (end - start) by Cramer's rule.
fn meets_by_algebra(from: Point, to: Point, barrier: Segment) -> Bool {
  (path_x, path_y) = (F64(to.x - from.x), F64(to.y - from.y))
  (wall_x, wall_y) = (F64(barrier.end.x - barrier.start.x), F64(barrier.end.y - barrier.start.y))
  (gap_x, gap_y) = (F64(barrier.start.x - from.x), F64(barrier.start.y - from.y))
  determinant = path_x * wall_y - path_y * wall_x
  if determinant == 0 { return false }

  t = (gap_x * wall_y - gap_y * wall_x) / determinant
  u = (gap_x * path_y - gap_y * path_x) / determinant
  0 < t < 1 and 0 <= u <= 1
}

test "every path and barrier on a small grid agrees with algebra" {
  points = List.filled_by(16, i => point(i % 4, i / 4))
  for from in points {
    for to in points {
      for start in points {
        for end in points {
          barrier = Segment { start, end }
          expect crosses(from, to, barrier) == meets_by_algebra(from, to, barrier)
        }
      }
    }
  }
}

type Near = Int where -6 <= it <= 6
type Ring = List<(Near, Near)> where 3 <= it.size <= 8

// Counts the sides that a ray to the east passes. It's none for a place that's on a side.
fn is_enclosed(place: Point, sides: [Segment]) -> Bool? {
  var is_inside = false
  for side in sides {
    (a_x, a_y) = (side.start.x - place.x, side.start.y - place.y)
    (b_x, b_y) = (side.end.x - place.x, side.end.y - place.y)
    if a_x * b_y == a_y * b_x and a_x * b_x + a_y * b_y <= 0 { return none }
    if (a_y > 0) != (b_y > 0) and (a_x * b_y > a_y * b_x) == (b_y > a_y) {
      is_inside = not is_inside
    }
  }

  is_inside
}

// On so small a grid, many paths go through a corner or along a side.
test "no path gets out of a closed ring of barriers, whatever its shape" (ring: Ring) {
  corners = ring.map(((x, y)) => point(x, y))
  sides = List.filled_by(corners.size, i => {
    Segment { start: corners[i], end: corners[(i + 1) % corners.size] }
  })

  places = List.filled_by(225, i => point(i % 15 - 7, i / 15 - 7))
  outside = places.filter(place => is_enclosed(place, sides) == false)
  for from in places.filter(place => is_enclosed(place, sides) == true) {
    for to in outside { expect sides.any(side => crosses(from, to, side)) }
  }
}

test "a polygon has its sides and what they enclose, whichever way its corners go" (ring: Ring) {
  corners = ring.map(((x, y)) => point(x, y))
  polygon = Polygon { corners: each(corners, corners.reversed()) }

  // With x and y swapped, the model's ray goes north, and so meets other corners than the code's.
  swapped = Polygon { corners: ring.map(((x, y)) => point(y, x)) }.sides()
  for place in List.filled_by(225, i => point(i % 15 - 7, i / 15 - 7)) {
    expect polygon.has(place) == (is_enclosed(point(place.y, place.x), swapped) else true)
  }
}

test "the middle of a five-pointed star is outside it, and its points are inside" {
  star = Polygon {
    corners: [point(0, 10), point(6, -8), point(-10, 3), point(10, 3), point(-6, -8)],
  }

  expect [0, 3, 6, 10, 11].map(y => star.has(point(0, y))) == [false, true, true, true, false]
}

test "a polygon may reach the farthest corners" {
  far = max_coordinate
  half = Polygon { corners: [point(-far, -far), point(far, -far), point(far, far)] }
  expect half.has(point(far, -far)) and half.has(point(7, 7)) and half.has(point(7, 6))
  expect not half.has(point(-far, far)) and not half.has(point(7, 8))
}
