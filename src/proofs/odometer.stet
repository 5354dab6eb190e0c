// Why a route never outruns its odometer, which lets a scan take long strides. It's enough to show
// that for one millisecond. The lemmas go down from a route to a curve, and then to each round of
// steps between the curve's points.
part of route

pub proof fn Route.never_outruns_odometer(self, from: Int, to: Int, axis: Axis) {
  require from <= to
  claim (@place(to, axis) - @place(from, axis)).abs() <= @reading(to) - @reading(from)
  decreases to - from

  if from < to {
    @never_outruns_odometer(from, to - 1, axis)
    @takes_one_step(to - 1, axis)
  }
}

proof fn Route.takes_one_step(self, time: Int, axis: Axis) {
  claim (@place(time + 1, axis) - @place(time, axis)).abs() <= @reading(time + 1) - @reading(time)

  in_lap = time.floor_mod(@lap)
  index = @curve_index(in_lap)
  curve = @curves[index]
  curve.takes_one_step(in_lap, axis)
  curve.meets_its_ends(axis)
  if in_lap + 1 == @lap {
    prove (time + 1).floor_mod(@lap) == 0 and (time + 1).floor_div(@lap) == time.floor_div(@lap) + 1
    @curves[0].meets_its_ends(axis)
  } else {
    prove (time + 1).floor_mod(@lap) == in_lap + 1
      and (time + 1).floor_div(@lap) == time.floor_div(@lap)
    @finds_curve(in_lap + 1)
    prove @curve_index(in_lap + 1) == if in_lap + 1 < curve.end() { index } else { index + 1 }
    @curves[@curve_index(in_lap + 1)].meets_its_ends(axis)
  }
}

proof fn Curve.meets_its_ends(self, axis: Axis) {
  require @duration > 0
  claim @place_at(@start, axis) == @points[0].along(axis)
  claim @place_at(@end(), axis) == @points[3].along(axis)

  prove @duration * unit / @duration == unit
}

proof fn Curve.takes_one_step(self, in_lap: Int, axis: Axis) {
  require @start <= in_lap < @end(), @keeps_speed()
  claim (@place_at(in_lap + 1, axis) - @place_at(in_lap, axis)).abs() <= @speed

  (a, b, c, d) =
    (@points[0].along(axis), @points[1].along(axis), @points[2].along(axis), @points[3].along(axis))
  longest = longest_side(@points)
  done = (in_lap - @start) * unit / @duration
  next = (in_lap + 1 - @start) * unit / @duration
  most = unit.ceil_div(@duration)
  if longest > 0 {
    gain = ((longest + 4) * most).ceil_div(unit)
    bezier_moves_little(a, b, c, d, done, next, longest, gain)
  }
}

// Each round of steps adds at most gain + 2 to how far a point moves from `u` to `v`.
proof fn bezier_moves_little(
  a: Int,
  b: Int,
  c: Int,
  d: Int,
  u: Int,
  v: Int,
  longest: Int,
  gain: Int,
) {
  require 0 <= u <= v <= unit, (longest + 4) * (v - u) <= gain * unit
  require (b - a).abs() <= longest, (c - b).abs() <= longest, (d - c).abs() <= longest
  claim (bezier(a, b, c, d, v) - bezier(a, b, c, d, u)).abs() <= 3 * (gain + 2)

  bend_moves_little(a, b, c, u, v, longest, gain)
  bend_moves_little(b, c, d, u, v, longest, gain)
  side_stays_short(a, b, c, u, longest)
  side_stays_short(between(a, b, u), between(b, c, u), between(c, d, u), u, longest + 2)
  step_moves_little(
    bend(a, b, c, u),
    bend(b, c, d, u),
    bend(a, b, c, v),
    bend(b, c, d, v),
    u,
    v,
    2 * (gain + 2),
    longest + 4,
    gain,
  )
}

proof fn bend_moves_little(a: Int, b: Int, c: Int, u: Int, v: Int, longest: Int, gain: Int) {
  require 0 <= u <= v <= unit, (longest + 4) * (v - u) <= gain * unit
  require (b - a).abs() <= longest, (c - b).abs() <= longest
  claim (bend(a, b, c, v) - bend(a, b, c, u)).abs() <= 2 * (gain + 2)

  step_moves_little(a, b, a, b, u, v, 0, longest + 4, gain)
  step_moves_little(
    between(a, b, u),
    between(b, c, u),
    between(a, b, v),
    between(b, c, v),
    u,
    v,
    gain + 2,
    longest + 4,
    gain,
  )
}

// The ends move from a and b to p and q, while the fraction grows from u to v.
proof fn step_moves_little(
  a: Int,
  b: Int,
  p: Int,
  q: Int,
  u: Int,
  v: Int,
  moved: Int,
  side: Int,
  gain: Int,
) {
  require 0 <= u <= v <= unit, (b - a).abs() <= side, side * (v - u) <= gain * unit
  require (p - a).abs() <= moved, (q - b).abs() <= moved
  claim (between(p, q, v) - between(a, b, u)).abs() <= moved + gain + 2

  // Each point is rounded once. The rest comes from the two ends, and from the fraction.
  rounds_by_under_one(a, b, u)
  rounds_by_under_one(p, q, v)
  product_is_bounded(p - a, moved, unit - v)
  product_is_bounded(q - b, moved, v)
  product_is_bounded(b - a, side, v - u)
}

proof fn side_stays_short(a: Int, b: Int, c: Int, done: Int, longest: Int) {
  require 0 <= done <= unit, (b - a).abs() <= longest, (c - b).abs() <= longest
  claim (between(b, c, done) - between(a, b, done)).abs() <= longest + 2
}

proof fn rounds_by_under_one(a: Int, b: Int, done: Int) {
  claim -unit < between(a, b, done) * unit - a * unit - (b - a) * done < unit
}

proof fn product_is_bounded(value: Int, bound: Int, weight: Int) {
  require value.abs() <= bound, weight >= 0
  claim -bound * weight <= value * weight <= bound * weight
}
