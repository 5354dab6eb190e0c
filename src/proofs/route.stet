// What spacing.stet's shortcuts need to know about a route. This file has, in order:
// - the places and readings that a route returns, as exact numbers along one axis
// - what's true of every Route, whose curves join up in a loop
// - for the shortcut by boxes, that a route stays in its box
// - for the shortcut by periods, that it repeats after each lap
//
// The longer proofs are beside it: odometer.stet for strides, and legs.stet for formations.
part of route

// ---- Places and readings ----

// What Route.at returns, along one axis.
pub spec fn Route.place(self, time: Int, axis: Axis) -> Int {
  opaque
  in_lap = time.floor_mod(@lap)
  @curves[@curve_index(in_lap)].place_at(in_lap, axis)
}

// What Route.odometer returns.
pub spec fn Route.reading(self, time: Int) -> Int {
  opaque
  in_lap = time.floor_mod(@lap)
  time.floor_div(@lap) * @curves[@curves.size - 1].reading(@lap)
    + @curves[@curve_index(in_lap)].reading(in_lap)
}

spec fn Curve.end(self) -> Int { @start + @duration }

spec fn Curve.reading(self, in_lap: Int) -> Int { @odometer + (in_lap - @start) * @speed }

spec fn Curve.place_at(self, in_lap: Int, axis: Axis) -> Int {
  @place((in_lap - @start) * unit / max(@duration, 1), axis)
}

spec fn Curve.place(self, done: Int, axis: Axis) -> Int {
  bezier(
    @points[0].along(axis),
    @points[1].along(axis),
    @points[2].along(axis),
    @points[3].along(axis),
    done,
  )
}

spec fn bezier(a: Int, b: Int, c: Int, d: Int, done: Int) -> Int {
  opaque
  between(bend(a, b, c, done), bend(b, c, d, done), done)
}

spec fn bend(a: Int, b: Int, c: Int, done: Int) -> Int {
  between(between(a, b, done), between(b, c, done), done)
}

// ---- What's true of every Route ----

spec fn speed_for(longest: Int, duration: Int) -> Int {
  if longest == 0 {
    0
  } else {
    3 * (((longest + 4) * unit.ceil_div(max(duration, 1))).ceil_div(unit) + 2)
  }
}

spec fn Curve.keeps_speed(self) -> Bool { @speed == speed_for(longest_side(@points), @duration) }

spec fn Curve.is_inside(self, low: Point, high: Point) -> Bool {
  every k in 0..4 {
    low.x <= @points[k].x <= high.x and low.y <= @points[k].y <= high.y
  }
}

// Each curve begins when, where and at the reading that the one before it ends.
spec fn is_chain(curves: [Curve]) -> Bool {
  (every curve in curves { curve.duration > 0 })
    and (curves.size == 0 or (curves[0].start == 0 and curves[0].odometer == 0))
    and (every i in 0..curves.size {
      every j in i + 1..curves.size { curves[i].end() <= curves[j].start }
    })
    and every i in 1..curves.size {
      curves[i].start == curves[i - 1].end()
        and curves[i].points[0] == curves[i - 1].points[3]
        and curves[i].odometer == curves[i - 1].reading(curves[i].start)
    }
}

spec fn is_loop(curves: [Curve], lap: Int) -> Bool {
  curves.size > 0
    and is_chain(curves)
    and curves[curves.size - 1].end() == lap
    and curves[curves.size - 1].points[3] == curves[0].points[0]
}

proof fn Route.finds_curve(self, in_lap: Int) {
  require 0 <= in_lap < @lap
  claim 0 <= @curve_index(in_lap) < @curves.size
  claim @curves[@curve_index(in_lap)].start <= in_lap < @curves[@curve_index(in_lap)].end()
}

// ---- Boxes ----

pub proof fn Route.stays_in_box(self, time: Int, axis: Axis) {
  claim @low.along(axis) <= @place(time, axis) <= @high.along(axis)

  in_lap = time.floor_mod(@lap)
  curve = @curves[@curve_index(in_lap)]
  done = (in_lap - curve.start) * unit / curve.duration
  bezier_stays_between(
    curve.points[0].along(axis),
    curve.points[1].along(axis),
    curve.points[2].along(axis),
    curve.points[3].along(axis),
    done,
    @low.along(axis),
    @high.along(axis),
  )
}

proof fn bezier_stays_between(a: Int, b: Int, c: Int, d: Int, done: Int, low: Int, high: Int) {
  require 0 <= done <= unit, low <= a <= high, low <= b <= high, low <= c <= high, low <= d <= high
  claim low <= bezier(a, b, c, d, done) <= high

  is_between(a, b, done)
}

proof fn is_between(a: Int, b: Int, done: Int) {
  require 0 <= done <= unit
  claim min(a, b) <= between(a, b, done) <= max(a, b)
}

// ---- Periods ----

pub proof fn Route.repeats(self, time: Int, laps: Int, axis: Axis) {
  claim @place(time + laps * @lap, axis) == @place(time, axis)
}
