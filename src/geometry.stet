// Places on the ground, in whole decimeters, and the exact test of whether a barrier is in the way.

// This is 100,000 km, so any map grid on Earth fits, and `turn` still can't overflow.
pub const max_coordinate = 1_000_000_000

pub type Coordinate = Int where -max_coordinate <= it <= max_coordinate

// x grows to the east, and y to the north.
pub data Point { x: Coordinate, y: Coordinate }

pub data Segment { start: Point, end: Point }

// In square decimeters.
pub fn Point.distance_squared(self, other: Point) -> Int {
  claim 0 <= result <= 8 * max_coordinate * max_coordinate

  east = other.x - @x
  north = other.y - @y
  east * east + north * north
}

// Positive if `point` is left of the line through `from` and `to`, negative if it's to the right,
// and zero if it's on the line.
fn turn(from: Point, to: Point, point: Point) -> Int {
  (to.x - from.x) * (point.y - from.y) - (to.y - from.y) * (point.x - from.x)
}

fn have_opposite_signs(a: Int, b: Int) -> Bool { (a < 0 and b > 0) or (a > 0 and b < 0) }

// Whether the straight path between two points passes from one side of the barrier to the other.
//
// The barrier's own ends count, so that nothing slips through the joint of two barriers. The path's
// ends don't, or a source that's mounted on a wall would be shielded in every direction.
pub fn crosses(from: Point, to: Point, barrier: Segment) -> Bool {
  Segment { start, end } = barrier
  if not have_opposite_signs(turn(start, end, from), turn(start, end, to)) { return false }

  start_side = turn(from, to, start)
  end_side = turn(from, to, end)
  start_side == 0 or end_side == 0 or have_opposite_signs(start_side, end_side)
}

pub proof fn crossing_ignores_the_paths_direction(from: Point, to: Point, barrier: Segment) {
  claim crosses(from, to, barrier) == crosses(to, from, barrier)
}

pub proof fn crossing_ignores_the_barriers_direction(from: Point, to: Point, a: Point, b: Point) {
  claim crosses(from, to, Segment { start: a, end: b })
    == crosses(from, to, Segment { start: b, end: a })
}

// A path that runs straight through the joint of two barriers, from one side of the first to its
// other side, is stopped.
pub proof fn joints_do_not_leak(from: Point, to: Point, joint: Point, far_end: Point) {
  require (joint.x - from.x) * (to.y - joint.y) == (joint.y - from.y) * (to.x - joint.x)
  require from.x < joint.x < to.x or from.y < joint.y < to.y
  require (far_end.x - from.x) * (to.y - from.y) != (far_end.y - from.y) * (to.x - from.x)

  claim crosses(from, to, Segment { start: joint, end: far_end })
}
