// Why a pen doesn't leak. A path leaves by the side whose line it reaches first, and that side's
// corners are then on either hand of the path.
part of geometry

// `in_a` and `out_a` are the turns of the path's ends about the side that faces corner a. The path
// reaches the side with the least out / in first.
proof fn one_side_is_reached_first(
  in_a: Int,
  in_b: Int,
  in_c: Int,
  out_a: Int,
  out_b: Int,
  out_c: Int,
) {
  require in_a > 0, in_b > 0, in_c > 0
  require out_a < 0 or out_b < 0 or out_c < 0

  claim (out_a < 0 and out_a * in_b <= out_b * in_a and out_a * in_c <= out_c * in_a)
    or (out_b < 0 and out_b * in_c <= out_c * in_b and out_b * in_a <= out_a * in_b)
    or (out_c < 0 and out_c * in_a <= out_a * in_c and out_c * in_b <= out_b * in_c)
}

// Which hand of the path corner a is on says which of its two sides is reached first.
proof fn corner_side_follows_the_order(
  inside: Point,
  outside: Point,
  a: Point,
  b: Point,
  c: Point,
) {
  require turn(a, b, inside) > 0, turn(b, c, inside) > 0, turn(c, a, inside) > 0

  spec order = turn(c, a, inside) * turn(a, b, outside) - turn(a, b, inside) * turn(c, a, outside)
  claim (turn(inside, outside, a) > 0) == (order > 0)
  claim (turn(inside, outside, a) < 0) == (order < 0)

  spec whole = turn(a, b, inside) + turn(b, c, inside) + turn(c, a, inside)

  // This identity is the reason. `whole` is twice the pen's area, so it's positive.
  prove turn(inside, outside, a) * whole == order
  scaling_keeps_the_sign(turn(inside, outside, a), whole, order)
}

proof fn scaling_keeps_the_sign(number: Int, factor: Int, product: Int) {
  require factor > 0, number * factor == product

  claim (number > 0) == (product > 0), (number < 0) == (product < 0)
}

// The next two are why `may_cross` misses nothing.
proof fn crossing_ends_in_the_shadow(from: Point, to: Point, right: Point, left: Point) {
  require turn(right, left, from) > 0, crosses(from, to, Segment { start: right, end: left })

  claim turn(left, right, to) >= 0, turn(from, right, to) >= 0, turn(left, from, to) >= 0
}

proof fn a_point_on_the_left_is_reached(bounds: Bounds, from: Point, to: Point, point: Point) {
  require bounds.has(point), turn(from, to, point) >= 0

  claim bounds.reaches_left_of(from, to)
}
