// Places on the ground, in whole decimeters, and the exact test of whether a barrier is in the way.
part proofs/geometry

// This is 100,000 km, so any map grid on Earth fits, and `turn` still can't overflow.
pub const max_coordinate = 1_000_000_000

pub type Coordinate = Int where -max_coordinate <= it <= max_coordinate

// x grows to the east, and y to the north.
pub data Point { x: Coordinate, y: Coordinate }

pub data Segment { start: Point, end: Point }

// Its sides join each corner to the next, and the last to the first. They may cross.
pub data Polygon { corners: List<Point> } where corners.size >= 3

// A rectangle, with its edges.
pub data Bounds { west: Coordinate, south: Coordinate, east: Coordinate, north: Coordinate }

pub spec fn Bounds.has(self, point: Point) -> Bool {
  @west <= point.x <= @east and @south <= point.y <= @north
}

pub fn Bounds.around(points: [Point]) -> Bounds {
  claim every point in points { result.has(point) }

  var west = max_coordinate, south = max_coordinate, east = -max_coordinate, north = -max_coordinate
  for point in points {
    (west, east) = (min(west, point.x), max(east, point.x))
    (south, north) = (min(south, point.y), max(north, point.y))
  }

  Bounds { west, south, east, north }
}

// In square decimeters.
pub fn Point.distance_squared(self, other: Point) -> Int {
  claim 0 <= result <= 8 * max_coordinate * max_coordinate

  east = other.x - @x
  north = other.y - @y
  east * east + north * north
}

// Positive if `point` is left of the line through `from` and `to`, negative if it's to the right,
// and zero if it's on the line.
fn turn(from: Point, to: Point, point: Point) -> Int {
  (to.x - from.x) * (point.y - from.y) - (to.y - from.y) * (point.x - from.x)
}

fn have_opposite_signs(a: Int, b: Int) -> Bool { (a < 0 and b > 0) or (a > 0 and b < 0) }

// Whether the straight path between two points passes from one side of the barrier to the other.
//
// The barrier's own ends count, so that nothing slips through the joint of two barriers. The path's
// ends don't, or a source that's mounted on a wall would be shielded in every direction.
pub fn crosses(from: Point, to: Point, barrier: Segment) -> Bool {
  Segment { start, end } = barrier
  if not have_opposite_signs(turn(start, end, from), turn(start, end, to)) { return false }

  start_side = turn(from, to, start)
  end_side = turn(from, to, end)
  start_side == 0 or end_side == 0 or have_opposite_signs(start_side, end_side)
}

// False if the barrier's shadow misses the bounds by lying wholly beyond one of its three edges,
// which are the barrier itself and the rays past its ends.
pub fn may_cross(from: Point, bounds: Bounds, barrier: Segment) -> Bool {
  Segment { start, end } = barrier
  (right, left) = if turn(start, end, from) > 0 { (start, end) } else { (end, start) }
  bounds.reaches_left_of(left, right)
    and bounds.reaches_left_of(from, right)
    and bounds.reaches_left_of(left, from)
}

// Whether any of it is on the line through `from` and `to`, or to its left.
fn Bounds.reaches_left_of(self, from: Point, to: Point) -> Bool {
  leftmost = Point {
    x: if to.y > from.y { @west } else { @east },
    y: if to.x > from.x { @north } else { @south },
  }

  turn(from, to, leftmost) >= 0
}

pub fn Polygon.sides(self) -> List<Segment> {
  List.filled_by(@corners.size, i => {
    Segment { start: @corners[i], end: @corners[(i + 1) % @corners.size] }
  })
}

// Whether a point is on a side, or a ray to the east from it passes an odd number of them.
pub fn Polygon.has(self, point: Point) -> Bool {
  var is_inside = false, start = @corners[@corners.size - 1]
  for end in @corners {
    (south, north) = if start.y < end.y { (start, end) } else { (end, start) }
    start = end
    if point.y < south.y or point.y > north.y { continue }

    side = turn(south, north, point)
    if side == 0 and min(south.x, north.x) <= point.x <= max(south.x, north.x) { return true }

    // A side's north end is left out, so that a ray through a corner is counted once.
    if side > 0 and point.y < north.y { is_inside = not is_inside }
  }

  is_inside
}

pub proof fn no_crossing_is_ruled_out(from: Point, to: Point, bounds: Bounds, barrier: Segment) {
  require bounds.has(to)

  claim if crosses(from, to, barrier) { may_cross(from, bounds, barrier) }

  // `to` is inside all three edges of the shadow, so the bounds reach inside each of them.
  spec (a, b) = (barrier.start, barrier.end)
  if not crosses(from, to, barrier) { return }
  if turn(a, b, from) > 0 {
    crossing_ends_in_the_shadow(from, to, a, b)
    a_point_on_the_left_is_reached(bounds, b, a, to)
    a_point_on_the_left_is_reached(bounds, from, a, to)
    a_point_on_the_left_is_reached(bounds, b, from, to)
  } else {
    crossing_ignores_the_barriers_direction(from, to, a, b)
    crossing_ends_in_the_shadow(from, to, b, a)
    a_point_on_the_left_is_reached(bounds, a, b, to)
    a_point_on_the_left_is_reached(bounds, from, b, to)
    a_point_on_the_left_is_reached(bounds, a, from, to)
  }
}

pub proof fn crossing_ignores_the_paths_direction(from: Point, to: Point, barrier: Segment) {
  claim crosses(from, to, barrier) == crosses(to, from, barrier)
}

pub proof fn crossing_ignores_the_barriers_direction(from: Point, to: Point, a: Point, b: Point) {
  claim crosses(from, to, Segment { start: a, end: b })
    == crosses(from, to, Segment { start: b, end: a })
}

// The path and the barrier meet where from + t (to - from) = start + u (end - start). Cramer's rule
// gives t and u as fractions, and they cross if 0 < t < 1 and 0 <= u <= 1.
pub proof fn crossing_agrees_with_algebra(from: Point, to: Point, barrier: Segment) {
  spec path_x = to.x - from.x
  spec path_y = to.y - from.y
  spec wall_x = barrier.end.x - barrier.start.x
  spec wall_y = barrier.end.y - barrier.start.y
  spec gap_x = barrier.start.x - from.x
  spec gap_y = barrier.start.y - from.y
  spec whole = path_x * wall_y - path_y * wall_x
  spec t = gap_x * wall_y - gap_y * wall_x
  spec u = gap_x * path_y - gap_y * path_x
  claim crosses(from, to, barrier)
    == ((0 < t < whole and 0 <= u <= whole) or (whole < t < 0 and whole <= u <= 0))
}

// A path that runs straight through the joint of two barriers, from one side of the first to its
// other side, is stopped.
pub proof fn joints_do_not_leak(from: Point, to: Point, joint: Point, far_end: Point) {
  require (joint.x - from.x) * (to.y - joint.y) == (joint.y - from.y) * (to.x - joint.x)
  require is_between(from.x, joint.x, to.x) or is_between(from.y, joint.y, to.y)
  require (far_end.x - from.x) * (to.y - from.y) != (far_end.y - from.y) * (to.x - from.x)

  claim crosses(from, to, Segment { start: joint, end: far_end })
}

spec fn is_between(one: Int, middle: Int, other: Int) -> Bool {
  one < middle < other or other < middle < one
}

// No path gets from inside a pen of three barriers to outside it without crossing one. The
// corners go counterclockwise.
pub proof fn a_pen_does_not_leak(inside: Point, outside: Point, a: Point, b: Point, c: Point) {
  require turn(a, b, inside) > 0, turn(b, c, inside) > 0, turn(c, a, inside) > 0
  require turn(a, b, outside) < 0 or turn(b, c, outside) < 0 or turn(c, a, outside) < 0

  claim crosses(inside, outside, Segment { start: a, end: b })
    or crosses(inside, outside, Segment { start: b, end: c })
    or crosses(inside, outside, Segment { start: c, end: a })

  spec (in_a, in_b, in_c) = (turn(b, c, inside), turn(c, a, inside), turn(a, b, inside))
  spec (out_a, out_b, out_c) = (turn(b, c, outside), turn(c, a, outside), turn(a, b, outside))
  one_side_is_reached_first(in_a, in_b, in_c, out_a, out_b, out_c)
  corner_side_follows_the_order(inside, outside, a, b, c)
  corner_side_follows_the_order(inside, outside, b, c, a)
  corner_side_follows_the_order(inside, outside, c, a, b)
}
