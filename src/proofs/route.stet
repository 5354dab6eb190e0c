part of route

// What Route.at returns, along one axis.
pub spec fn Route.place(self, time: Int, axis: Axis) -> Int {
  opaque
  in_lap = time.floor_mod(@lap)
  @curves[@curve_index(in_lap)].place_at(in_lap, axis)
}

// What Route.odometer returns.
pub spec fn Route.reading(self, time: Int) -> Int {
  opaque
  in_lap = time.floor_mod(@lap)
  time.floor_div(@lap) * @curves[@curves.size - 1].reading(@lap)
    + @curves[@curve_index(in_lap)].reading(in_lap)
}

spec fn Curve.end(self) -> Int { @start + @duration }

spec fn Curve.reading(self, in_lap: Int) -> Int { @odometer + (in_lap - @start) * @speed }

spec fn Curve.place_at(self, in_lap: Int, axis: Axis) -> Int {
  @place((in_lap - @start) * unit / max(@duration, 1), axis)
}

spec fn Curve.place(self, done: Int, axis: Axis) -> Int {
  bezier(
    @points[0].along(axis),
    @points[1].along(axis),
    @points[2].along(axis),
    @points[3].along(axis),
    done,
  )
}

spec fn bezier(a: Int, b: Int, c: Int, d: Int, done: Int) -> Int {
  opaque
  between(bend(a, b, c, done), bend(b, c, d, done), done)
}

spec fn bend(a: Int, b: Int, c: Int, done: Int) -> Int {
  between(between(a, b, done), between(b, c, done), done)
}

spec fn speed_for(longest: Int, duration: Int) -> Int {
  if longest == 0 {
    0
  } else {
    3 * (((longest + 4) * unit.ceil_div(max(duration, 1))).ceil_div(unit) + 2)
  }
}

spec fn Curve.keeps_speed(self) -> Bool { @speed == speed_for(longest_side(@points), @duration) }

spec fn Curve.is_inside(self, low: Point, high: Point) -> Bool {
  every k in 0..4 {
    low.x <= @points[k].x <= high.x and low.y <= @points[k].y <= high.y
  }
}

// Each curve begins when, where and at the reading that the one before it ends.
spec fn is_chain(curves: [Curve]) -> Bool {
  (every curve in curves { curve.duration > 0 })
    and (curves.size == 0 or (curves[0].start == 0 and curves[0].odometer == 0))
    and (every i in 0..curves.size {
      every j in i + 1..curves.size { curves[i].end() <= curves[j].start }
    })
    and every i in 1..curves.size {
      curves[i].start == curves[i - 1].end()
        and curves[i].points[0] == curves[i - 1].points[3]
        and curves[i].odometer == curves[i - 1].reading(curves[i].start)
    }
}

spec fn is_loop(curves: [Curve], lap: Int) -> Bool {
  curves.size > 0
    and is_chain(curves)
    and curves[curves.size - 1].end() == lap
    and curves[curves.size - 1].points[3] == curves[0].points[0]
}

pub proof fn Route.stays_in_box(self, time: Int, axis: Axis) {
  claim @low.along(axis) <= @place(time, axis) <= @high.along(axis)

  in_lap = time.floor_mod(@lap)
  curve = @curves[@curve_index(in_lap)]
  done = (in_lap - curve.start) * unit / curve.duration
  bezier_stays_between(
    curve.points[0].along(axis),
    curve.points[1].along(axis),
    curve.points[2].along(axis),
    curve.points[3].along(axis),
    done,
    @low.along(axis),
    @high.along(axis),
  )
}

pub proof fn Route.never_outruns_odometer(self, from: Int, to: Int, axis: Axis) {
  require from <= to
  claim (@place(to, axis) - @place(from, axis)).abs() <= @reading(to) - @reading(from)
  decreases to - from

  if from < to {
    @never_outruns_odometer(from, to - 1, axis)
    @takes_one_step(to - 1, axis)
  }
}

pub proof fn Route.repeats(self, time: Int, laps: Int, axis: Axis) {
  claim @place(time + laps * @lap, axis) == @place(time, axis)
}

proof fn Route.finds_curve(self, in_lap: Int) {
  require 0 <= in_lap < @lap
  claim 0 <= @curve_index(in_lap) < @curves.size
  claim @curves[@curve_index(in_lap)].start <= in_lap < @curves[@curve_index(in_lap)].end()
}

proof fn Route.takes_one_step(self, time: Int, axis: Axis) {
  claim (@place(time + 1, axis) - @place(time, axis)).abs() <= @reading(time + 1) - @reading(time)

  in_lap = time.floor_mod(@lap)
  index = @curve_index(in_lap)
  curve = @curves[index]
  curve.takes_one_step(in_lap, axis)
  curve.meets_its_ends(axis)
  if in_lap + 1 == @lap {
    prove (time + 1).floor_mod(@lap) == 0 and (time + 1).floor_div(@lap) == time.floor_div(@lap) + 1
    @curves[0].meets_its_ends(axis)
  } else {
    prove (time + 1).floor_mod(@lap) == in_lap + 1
      and (time + 1).floor_div(@lap) == time.floor_div(@lap)
    @finds_curve(in_lap + 1)
    prove @curve_index(in_lap + 1) == if in_lap + 1 < curve.end() { index } else { index + 1 }
    @curves[@curve_index(in_lap + 1)].meets_its_ends(axis)
  }
}

proof fn Curve.meets_its_ends(self, axis: Axis) {
  require @duration > 0
  claim @place_at(@start, axis) == @points[0].along(axis)
  claim @place_at(@end(), axis) == @points[3].along(axis)

  prove @duration * unit / @duration == unit
}

proof fn Curve.takes_one_step(self, in_lap: Int, axis: Axis) {
  require @start <= in_lap < @end(), @keeps_speed()
  claim (@place_at(in_lap + 1, axis) - @place_at(in_lap, axis)).abs() <= @speed

  (a, b, c, d) =
    (@points[0].along(axis), @points[1].along(axis), @points[2].along(axis), @points[3].along(axis))
  longest = longest_side(@points)
  done = (in_lap - @start) * unit / @duration
  next = (in_lap + 1 - @start) * unit / @duration
  most = unit.ceil_div(@duration)
  if longest > 0 {
    gain = ((longest + 4) * most).ceil_div(unit)
    bezier_moves_little(a, b, c, d, done, next, longest, gain)
  }
}

proof fn bezier_stays_between(a: Int, b: Int, c: Int, d: Int, done: Int, low: Int, high: Int) {
  require 0 <= done <= unit, low <= a <= high, low <= b <= high, low <= c <= high, low <= d <= high
  claim low <= bezier(a, b, c, d, done) <= high

  is_between(a, b, done)
}

proof fn is_between(a: Int, b: Int, done: Int) {
  require 0 <= done <= unit
  claim min(a, b) <= between(a, b, done) <= max(a, b)
}

// Each round of steps adds at most gain + 2 to how far a point moves from `u` to `v`.
proof fn bezier_moves_little(
  a: Int,
  b: Int,
  c: Int,
  d: Int,
  u: Int,
  v: Int,
  longest: Int,
  gain: Int,
) {
  require 0 <= u <= v <= unit, (longest + 4) * (v - u) <= gain * unit
  require (b - a).abs() <= longest, (c - b).abs() <= longest, (d - c).abs() <= longest
  claim (bezier(a, b, c, d, v) - bezier(a, b, c, d, u)).abs() <= 3 * (gain + 2)

  bend_moves_little(a, b, c, u, v, longest, gain)
  bend_moves_little(b, c, d, u, v, longest, gain)
  side_stays_short(a, b, c, u, longest)
  side_stays_short(between(a, b, u), between(b, c, u), between(c, d, u), u, longest + 2)
  step_moves_little(
    bend(a, b, c, u),
    bend(b, c, d, u),
    bend(a, b, c, v),
    bend(b, c, d, v),
    u,
    v,
    2 * (gain + 2),
    longest + 4,
    gain,
  )
}

proof fn bend_moves_little(a: Int, b: Int, c: Int, u: Int, v: Int, longest: Int, gain: Int) {
  require 0 <= u <= v <= unit, (longest + 4) * (v - u) <= gain * unit
  require (b - a).abs() <= longest, (c - b).abs() <= longest
  claim (bend(a, b, c, v) - bend(a, b, c, u)).abs() <= 2 * (gain + 2)

  step_moves_little(a, b, a, b, u, v, 0, longest + 4, gain)
  step_moves_little(
    between(a, b, u),
    between(b, c, u),
    between(a, b, v),
    between(b, c, v),
    u,
    v,
    gain + 2,
    longest + 4,
    gain,
  )
}

// The ends move from a and b to p and q, while the fraction grows from u to v.
proof fn step_moves_little(
  a: Int,
  b: Int,
  p: Int,
  q: Int,
  u: Int,
  v: Int,
  moved: Int,
  side: Int,
  gain: Int,
) {
  require 0 <= u <= v <= unit, (b - a).abs() <= side, side * (v - u) <= gain * unit
  require (p - a).abs() <= moved, (q - b).abs() <= moved
  claim (between(p, q, v) - between(a, b, u)).abs() <= moved + gain + 2

  // Each point is rounded once. The rest comes from the two ends, and from the fraction.
  rounds_by_under_one(a, b, u)
  rounds_by_under_one(p, q, v)
  product_is_bounded(p - a, moved, unit - v)
  product_is_bounded(q - b, moved, v)
  product_is_bounded(b - a, side, v - u)
}

proof fn side_stays_short(a: Int, b: Int, c: Int, done: Int, longest: Int) {
  require 0 <= done <= unit, (b - a).abs() <= longest, (c - b).abs() <= longest
  claim (between(b, c, done) - between(a, b, done)).abs() <= longest + 2
}

proof fn rounds_by_under_one(a: Int, b: Int, done: Int) {
  claim -unit < between(a, b, done) * unit - a * unit - (b - a) * done < unit
}

proof fn product_is_bounded(value: Int, bound: Int, weight: Int) {
  require value.abs() <= bound, weight >= 0
  claim -bound * weight <= value * weight <= bound * weight
}

// The leg is the one that Route.leg returns.
pub spec fn Route.is_on(self, leg: Leg, time: Int) -> Bool {
  in_lap = time.floor_mod(@lap)
  curve = @curves[@curve_index(in_lap)]
  leg.points == curve.points
    and leg.duration == curve.duration
    and leg.remaining == curve.end() - in_lap
}

pub spec fn Leg.place(self, later: Int, axis: Axis) -> Int {
  bezier(
    @points[0].along(axis),
    @points[1].along(axis),
    @points[2].along(axis),
    @points[3].along(axis),
    (@duration - @remaining + later) * unit / max(@duration, 1),
  )
}

pub spec fn Leg.offsets_fit(self, other: Leg, low: Point, high: Point) -> Bool {
  every k in 0..4 {
    low.x + 3 <= @points[k].x - other.points[k].x <= high.x - 3
      and low.y + 3 <= @points[k].y - other.points[k].y <= high.y - 3
  }
}

pub proof fn Route.stays_on_leg(self, leg: Leg, time: Int, later: Int, axis: Axis) {
  require @is_on(leg, time), 0 <= later < leg.remaining
  claim @place(time + later, axis) == leg.place(later, axis) and leg.remaining <= leg.duration

  in_lap = time.floor_mod(@lap)
  @finds_curve(in_lap + later)
}

pub proof fn Leg.keeps_offset(self, other: Leg, low: Point, high: Point, later: Int, axis: Axis) {
  require @duration == other.duration, @remaining == other.remaining
  require @offsets_fit(other, low, high), 0 <= later < @remaining <= @duration
  claim low.along(axis) <= @place(later, axis) - other.place(later, axis) <= high.along(axis)

  done = (@duration - @remaining + later) * unit / @duration
  (least, most) = (low.along(axis), high.along(axis))
  (a, b, c, d) =
    (@points[0].along(axis), @points[1].along(axis), @points[2].along(axis), @points[3].along(axis))
  [p, q, r, s] = other.points
  bend_keeps_offset(a, b, c, p.along(axis), q.along(axis), r.along(axis), done, least + 3, most - 3)
  bend_keeps_offset(b, c, d, q.along(axis), r.along(axis), s.along(axis), done, least + 3, most - 3)
  step_keeps_offset(
    bend(a, b, c, done),
    bend(b, c, d, done),
    bend(p.along(axis), q.along(axis), r.along(axis), done),
    bend(q.along(axis), r.along(axis), s.along(axis), done),
    done,
    least + 1,
    most - 1,
  )
}

proof fn bend_keeps_offset(
  a: Int,
  b: Int,
  c: Int,
  p: Int,
  q: Int,
  r: Int,
  done: Int,
  low: Int,
  high: Int,
) {
  require 0 <= done <= unit, low <= a - p <= high, low <= b - q <= high, low <= c - r <= high
  claim low - 2 <= bend(a, b, c, done) - bend(p, q, r, done) <= high + 2

  step_keeps_offset(a, b, p, q, done, low, high)
  step_keeps_offset(b, c, q, r, done, low, high)
}

// Each of the two points is rounded by under 1, so their offset can't be a whole 2 outside its
// range.
proof fn step_keeps_offset(a: Int, b: Int, p: Int, q: Int, done: Int, low: Int, high: Int) {
  require 0 <= done <= unit, low <= a - p <= high, low <= b - q <= high
  claim low - 1 <= between(a, b, done) - between(p, q, done) <= high + 1
}
