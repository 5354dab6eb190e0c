// Why two legs that begin and end together keep the offset between their points, which lets a scan
// skip a formation. A route stays on its leg, and each round of steps adds at most 1 of rounding.
part of route

// The leg is the one that Route.leg returns.
pub spec fn Route.is_on(self, leg: Leg, time: Int) -> Bool {
  in_lap = time.floor_mod(@lap)
  curve = @curves[@curve_index(in_lap)]
  leg.points == curve.points
    and leg.duration == curve.duration
    and leg.remaining == curve.end() - in_lap
}

pub spec fn Leg.place(self, later: Int, axis: Axis) -> Int {
  bezier(
    @points[0].along(axis),
    @points[1].along(axis),
    @points[2].along(axis),
    @points[3].along(axis),
    (@duration - @remaining + later) * unit / max(@duration, 1),
  )
}

pub spec fn Leg.offsets_fit(self, other: Leg, low: Point, high: Point) -> Bool {
  every k in 0..4 {
    low.x + 3 <= @points[k].x - other.points[k].x <= high.x - 3
      and low.y + 3 <= @points[k].y - other.points[k].y <= high.y - 3
  }
}

pub proof fn Route.stays_on_leg(self, leg: Leg, time: Int, later: Int, axis: Axis) {
  require @is_on(leg, time), 0 <= later < leg.remaining
  claim @place(time + later, axis) == leg.place(later, axis) and leg.remaining <= leg.duration

  in_lap = time.floor_mod(@lap)
  @finds_curve(in_lap + later)
}

pub proof fn Leg.keeps_offset(self, other: Leg, low: Point, high: Point, later: Int, axis: Axis) {
  require @duration == other.duration, @remaining == other.remaining
  require @offsets_fit(other, low, high), 0 <= later < @remaining <= @duration
  claim low.along(axis) <= @place(later, axis) - other.place(later, axis) <= high.along(axis)

  done = (@duration - @remaining + later) * unit / @duration
  (least, most) = (low.along(axis), high.along(axis))
  (a, b, c, d) =
    (@points[0].along(axis), @points[1].along(axis), @points[2].along(axis), @points[3].along(axis))
  [p, q, r, s] = other.points
  bend_keeps_offset(a, b, c, p.along(axis), q.along(axis), r.along(axis), done, least + 3, most - 3)
  bend_keeps_offset(b, c, d, q.along(axis), r.along(axis), s.along(axis), done, least + 3, most - 3)
  step_keeps_offset(
    bend(a, b, c, done),
    bend(b, c, d, done),
    bend(p.along(axis), q.along(axis), r.along(axis), done),
    bend(q.along(axis), r.along(axis), s.along(axis), done),
    done,
    least + 1,
    most - 1,
  )
}

proof fn bend_keeps_offset(
  a: Int,
  b: Int,
  c: Int,
  p: Int,
  q: Int,
  r: Int,
  done: Int,
  low: Int,
  high: Int,
) {
  require 0 <= done <= unit, low <= a - p <= high, low <= b - q <= high, low <= c - r <= high
  claim low - 2 <= bend(a, b, c, done) - bend(p, q, r, done) <= high + 2

  step_keeps_offset(a, b, p, q, done, low, high)
  step_keeps_offset(b, c, q, r, done, low, high)
}

// Each of the two points is rounded by under 1, so their offset can't be a whole 2 outside its
// range.
proof fn step_keeps_offset(a: Int, b: Int, p: Int, q: Int, done: Int, low: Int, high: Int) {
  require 0 <= done <= unit, low <= a - p <= high, low <= b - q <= high
  claim low - 1 <= between(a, b, done) - between(p, q, done) <= high + 1
}
