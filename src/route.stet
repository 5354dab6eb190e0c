// A closed, smooth path through timed waypoints: a Catmull-Rom spline, in fixed point.
import ./geometry { Fraction, Point, unit }

// Milliseconds on the dance's own clock, which falls behind real time when the dance slows.
pub type Time = Int where 0 <= it <= max_time
pub const max_time = 24 * 60 * 60 * 1000

pub fn seconds_text(ms: Int) -> Text { "{ms / 1000}.{(ms % 1000 / 10).zero_pad(2)} s" }

pub data Waypoint { time: Time, place: Point }

// The cubic Bézier curve from one waypoint to the next.
type Curve {
  start: Time,
  duration: Time,
  points: [Point; 4],
  speed: Int,     // The most that x or y can change in a millisecond.
  odometer: Int,  // The route's odometer at the start.
}

pub type Route {
  pub readonly lap: Time,

  // Looking at the route every this many milliseconds misses no place by more than max_unseen.
  pub readonly look_interval: Int,

  // The corners of a box that the route never leaves.
  pub readonly low: Point,
  pub readonly high: Point,

  curves: List<Curve>,
}

const max_unseen = unit / 6

// The last waypoint leads back to the first, which is reached again after `lap`.
pub fn Route.new(waypoints: [Waypoint], lap: Time) -> Route {
  require waypoints.size > 0, waypoints[0].time == 0, waypoints[waypoints.size - 1].time < lap
  require every i in 1..waypoints.size { waypoints[i - 1].time < waypoints[i].time }

  var curves = List<Curve>(), odometer = 0, low = waypoints[0].place, high = low
  for i in 0..waypoints.size {
    next = (i + 1) % waypoints.size
    duration = time_to_next(waypoints, i, lap)
    from = waypoints[i].place
    to = waypoints[next].place
    leaving = from.plus(handle(waypoints, i, lap, duration))
    arriving = to.minus(handle(waypoints, next, lap, duration))
    points = [from, leaving, arriving, to]
    speed = top_speed(points, duration)
    curves.push(Curve { start: waypoints[i].time, duration, points, speed, odometer })
    odometer += speed * duration
    for point in points {
      low = Point { x: min(low.x, point.x), y: min(low.y, point.y) }
      high = Point { x: max(high.x, point.x), y: max(high.y, point.y) }
    }
  }

  look_interval = curves.map(curve => curve.look_interval()).min() else panic("there's a waypoint")
  Route { lap, look_interval, low, high, curves }
}

// Returns the place at any time from 0 on, going around as many laps as that takes.
pub fn Route.at(self, time: Int) -> Point {
  require time >= 0

  in_lap = time % @lap
  curve = @curves[@curve_index(in_lap)]
  curve.at((in_lap - curve.start) * unit / curve.duration)
}

// Between any two times, neither x nor y changes by more than this reading does.
pub fn Route.odometer(self, time: Int) -> Int {
  require time >= 0

  in_lap = time % @lap
  whole_lap = @curves[@curves.size - 1].odometer_at(@lap)
  time / @lap * whole_lap + @curves[@curve_index(in_lap)].odometer_at(in_lap)
}

fn Route.curve_index(self, in_lap: Int) -> Int {
  @curves.partition_point(each => each.start <= in_lap) - 1
}

fn Curve.odometer_at(self, in_lap: Int) -> Int { @odometer + (in_lap - @start) * @speed }

fn Curve.at(self, done: Fraction) -> Point {
  [a, b, c, d] = @points
  middle = b.toward(c, done)
  a.toward(b, done).toward(middle, done).toward(middle.toward(c.toward(d, done), done), done)
}

// At its fastest, a Bézier curve would cover three times its longest side in its whole duration.
fn Curve.look_interval(self) -> Int {
  var longest = 0
  for i in 0..3 {
    side = @points[i + 1].minus(@points[i])
    longest = max(longest, side.x.abs() + side.y.abs())
  }

  if longest == 0 { max_time } else { max(max_unseen * @duration / (3 * longest), 1) }
}

// Curve.at takes three rounds of steps between points, and each can add to the speed. Rounding can
// lengthen a side by 4 in all, and add 2 to the speed in each round.
fn top_speed(points: [Point; 4], duration: Time) -> Int {
  var longest = 0
  for i in 0..3 {
    side = points[i + 1].minus(points[i])
    longest = max(longest, max(side.x.abs(), side.y.abs()))
  }

  if longest == 0 { return 0 }
  3 * (((longest + 4) * unit.ceil_div(duration)).ceil_div(unit) + 2)
}

fn time_to_next(waypoints: [Waypoint], i: Int, lap: Time) -> Time {
  (if i + 1 < waypoints.size { waypoints[i + 1].time } else { lap }) - waypoints[i].time
}

// Returns how far the velocity at a waypoint would carry a skater in a third of `duration`.
fn handle(waypoints: [Waypoint], i: Int, lap: Time, duration: Time) -> Point {
  previous = (i + waypoints.size - 1) % waypoints.size
  before = waypoints[previous].place
  after = waypoints[(i + 1) % waypoints.size].place

  // The same place twice is a pause, so the skater has to arrive and leave at a standstill.
  if waypoints[i].place == before or waypoints[i].place == after { return Point {} }

  span = time_to_next(waypoints, previous, lap) + time_to_next(waypoints, i, lap)
  across = after.minus(before)
  Point { x: across.x * duration / (3 * span), y: across.y * duration / (3 * span) }
}
