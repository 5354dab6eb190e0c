// A closed, smooth path through timed waypoints: a Catmull-Rom spline, in fixed point.
part proofs/route, proofs/odometer, proofs/legs

import ./geometry { Axis, Fraction, Point, between, unit }

// Milliseconds on the dance's own clock, which falls behind real time when the dance slows.
pub type Time = Int where 0 <= it <= max_time
pub const max_time = 24 * 60 * 60 * 1000

pub fn seconds_text(ms: Int) -> Text { "{ms / 1000}.{(ms % 1000 / 10).zero_pad(2)} s" }

pub data Waypoint { time: Time, place: Point }

// The cubic Bézier curve from one waypoint to the next.
type Curve {
  start: Time,
  duration: Time,
  points: [Point; 4],
  speed: Int,     // The most that x or y can change in a millisecond.
  odometer: Int,  // The route's odometer at the start.
}

pub type Route {
  pub readonly lap: Time,

  // Looking at the route every this many milliseconds misses no place by more than max_unseen.
  pub readonly look_interval: Int,

  // The corners of a box that the route never leaves.
  pub readonly low: Point,
  pub readonly high: Point,

  curves: List<Curve>,
}
  claim @lap > 0 and is_loop(@curves, @lap)
  claim every curve in @curves { curve.keeps_speed() and curve.is_inside(@low, @high) }

const max_unseen = unit / 6

// The last waypoint leads back to the first, which is reached again after `lap`.
pub fn Route.new(waypoints: [Waypoint], lap: Time) -> Route {
  require waypoints.size > 0, waypoints[0].time == 0, waypoints[waypoints.size - 1].time < lap
  require every i in 1..waypoints.size { waypoints[i - 1].time < waypoints[i].time }

  var curves = List<Curve>(), odometer = 0, low = waypoints[0].place, high = low
  for i in 0..waypoints.size {
    invariant curves.size == i and is_chain(curves)
    invariant every k, curve in curves {
      curve.start == waypoints[k].time
        and curve.end() == (if k + 1 < waypoints.size { waypoints[k + 1].time } else { lap })
        and curve.points[0] == waypoints[k].place
        and curve.points[3] == waypoints[if k + 1 < waypoints.size { k + 1 } else { 0 }].place
    }

    invariant odometer == if i == 0 { 0 } else { curves[i - 1].reading(curves[i - 1].end()) }

    next = (i + 1) % waypoints.size
    duration = time_to_next(waypoints, i, lap)
    from = waypoints[i].place
    to = waypoints[next].place
    leaving = from.plus(handle(waypoints, i, lap, duration))
    arriving = to.minus(handle(waypoints, next, lap, duration))
    points = [from, leaving, arriving, to]
    speed = top_speed(points, duration)
    curves.push(Curve { start: waypoints[i].time, duration, points, speed, odometer })
    odometer += speed * duration
    low = low.lowest(from).lowest(leaving).lowest(arriving).lowest(to)
    high = high.highest(from).highest(leaving).highest(arriving).highest(to)
  }

  look_interval = curves.map(curve => curve.look_interval()).min() else panic("there's a waypoint")
  Route { lap, look_interval, low, high, curves }
}

// Returns the place at any time from 0 on, going around as many laps as that takes.
pub fn Route.at(self, time: Int) -> Point {
  require time >= 0
  claim result.x == @place(time, :x) and result.y == @place(time, :y)

  in_lap = time % @lap
  curve = @curves[@curve_index(in_lap)]
  curve.at((in_lap - curve.start) * unit / curve.duration)
}

// Between any two times, neither x nor y changes by more than this reading does.
pub fn Route.odometer(self, time: Int) -> Int {
  require time >= 0
  claim result == @reading(time)

  in_lap = time % @lap
  whole_lap = @curves[@curves.size - 1].odometer_at(@lap)
  time / @lap * whole_lap + @curves[@curve_index(in_lap)].odometer_at(in_lap)
}

// The curve that a route is on at some time. The route stays on it for `remaining` milliseconds.
pub data Leg { points: [Point; 4], duration: Time, remaining: Int }

pub fn Route.leg(self, time: Int) -> Leg {
  require time >= 0
  claim @is_on(result, time)

  in_lap = time % @lap
  curve = @curves[@curve_index(in_lap)]
  remaining = curve.start + curve.duration - in_lap
  Leg { points: curve.points, duration: curve.duration, remaining }
}

// Returns the corners of a box that holds the offset between two legs that begin and end together.
// That's a blend of the offsets between their points, but each round of Curve.at can add 1 to it.
pub fn Leg.offsets_from(self, other: Leg) -> (Point, Point) {
  claim @offsets_fit(other, result.0, result.1)

  [a, b, c, d] = [
    @points[0].minus(other.points[0]),
    @points[1].minus(other.points[1]),
    @points[2].minus(other.points[2]),
    @points[3].minus(other.points[3]),
  ]

  rounding = Point { x: 3, y: 3 }
  (
    a.lowest(b).lowest(c).lowest(d).minus(rounding),
    a.highest(b).highest(c).highest(d).plus(rounding),
  )
}

fn Route.curve_index(self, in_lap: Int) -> Int {
  @curves.partition_point(each => each.start <= in_lap) - 1
}

fn Curve.odometer_at(self, in_lap: Int) -> Int { @odometer + (in_lap - @start) * @speed }

fn Curve.at(self, done: Fraction) -> Point {
  claim result.x == @place(done, :x) and result.y == @place(done, :y)

  [a, b, c, d] = @points
  middle = b.toward(c, done)
  a.toward(b, done).toward(middle, done).toward(middle.toward(c.toward(d, done), done), done)
}

// At its fastest, a Bézier curve would cover three times its longest side in its whole duration.
fn Curve.look_interval(self) -> Int {
  var longest = 0
  for i in 0..3 {
    side = @points[i + 1].minus(@points[i])
    longest = max(longest, side.x.abs() + side.y.abs())
  }

  if longest == 0 { max_time } else { max(max_unseen * @duration / (3 * longest), 1) }
}

// Curve.at takes three rounds of steps between points, and each can add to the speed. Rounding can
// lengthen a side by 4 in all, and add 2 to the speed in each round.
fn top_speed(points: [Point; 4], duration: Time) -> Int {
  claim result == speed_for(longest_side(points), duration)

  longest = longest_side(points)
  if longest == 0 { return 0 }
  3 * (((longest + 4) * unit.ceil_div(duration)).ceil_div(unit) + 2)
}

// Measures along whichever axis is longer.
fn longest_side(points: [Point; 4]) -> Int {
  [a, b, c, d] = points
  max(side_length(a, b), max(side_length(b, c), side_length(c, d)))
}

fn side_length(from: Point, to: Point) -> Int { max((to.x - from.x).abs(), (to.y - from.y).abs()) }

fn time_to_next(waypoints: [Waypoint], i: Int, lap: Time) -> Time {
  (if i + 1 < waypoints.size { waypoints[i + 1].time } else { lap }) - waypoints[i].time
}

// Returns how far the velocity at a waypoint would carry a skater in a third of `duration`.
fn handle(waypoints: [Waypoint], i: Int, lap: Time, duration: Time) -> Point {
  previous = (i + waypoints.size - 1) % waypoints.size
  before = waypoints[previous].place
  after = waypoints[(i + 1) % waypoints.size].place

  // The same place twice is a pause, so the skater has to arrive and leave at a standstill.
  if waypoints[i].place == before or waypoints[i].place == after { return Point {} }

  span = time_to_next(waypoints, previous, lap) + time_to_next(waypoints, i, lap)
  across = after.minus(before)
  Point { x: across.x * duration / (3 * span), y: across.y * duration / (3 * span) }
}
