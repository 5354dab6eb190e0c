// How near two skaters come to each other. The answers are those of looking at every millisecond,
// but it skips the times at which the skaters can't have gone far enough to matter.
import ./coils { Coil, max_side }
import ./dance { Dancer }
import ./geometry { Point, unit }
import ./pond { Pond }
import ./route { max_time }

// Skaters need to be this much more than the reach apart, on their routes and on their homes.
const route_margin = 5 * unit / 4
const home_margin = unit / 4

pub fn start_tight(home: Coil, other: Coil, pond: Pond) -> Bool {
  Point.of_coil(home).is_within(pond.reach + home_margin, Point.of_coil(other))
}

pub fn ever_tight(a: Dancer, b: Dancer, pond: Pond, edit work: Int) -> Bool {
  first_outside(a, b, Band.roomy(pond), 0, max_time, edit work) is not none
}

// Squared distances, from low up to but not including high.
pub data Band { low: Int, high: Int }

// Returns the distances at which two skaters aren't tight.
pub fn Band.roomy(pond: Pond) -> Band {
  needed = pond.reach + route_margin
  Band { low: needed * needed, high: Int.max_value() }
}

// Returns distances at which they can't start tight either. A home is at most 0.71 from its mark.
pub fn Band.far_apart(pond: Pond) -> Band {
  needed = pond.reach + home_margin + 3 * unit / 2
  Band { low: needed * needed, high: Int.max_value() }
}

pub fn Band.holds(self, squared: Int) -> Bool { @low <= squared < @high }

// Returns whether it holds the length of every offset that's within these spans.
fn Band.covers(self, across: Span, down: Span) -> Bool {
  across.least().pow(2) + down.least().pow(2) >= @low
    and across.most().pow(2) + down.most().pow(2) < @high
}

// What an offset can be along one axis, including both ends.
data Span { low: Int, high: Int }

fn Span.around(middle: Int, drift: Int) -> Span {
  Span { low: middle - drift, high: middle + drift }
}

fn Span.least(self) -> Int { max(max(@low, -@high), 0) }

fn Span.most(self) -> Int { max(-@low, @high) }

// Returns whether the routes' boxes alone keep two skaters in the band, whatever their timing.
pub fn always_inside(a: Dancer, b: Dancer, band: Band) -> Bool {
  Point { x, y } = a.shift.minus(b.shift)
  band.covers(
    Span { low: x + a.route.low.x - b.route.high.x, high: x + a.route.high.x - b.route.low.x },
    Span { low: y + a.route.low.y - b.route.high.y, high: y + a.route.high.y - b.route.low.y },
  )
}

// Returns the first time in from..end at which the skaters' distance is outside the band. It adds
// one to `work` for each stride that it tries.
pub fn first_outside(
  a: Dancer,
  b: Dancer,
  band: Band,
  from: Int,
  end: Int,
  edit work: Int,
) -> Int? {
  require from >= 0

  if always_inside(a, b, band) { return none }

  stop = min(end, from + period(a, b))
  var time = from, reading = odometers(a, b, from), stride = 1
  while time < stop {
    work += 1
    (mine, theirs) = (a.mark(time), b.mark(time))
    if not band.holds(mine.squared_distance(theirs)) { return time }

    offset = mine.minus(theirs)
    var drift = odometers(a, b, time + stride) - reading
    while stride > 1 and not stays_inside(offset, drift, band) {
      work += 1
      stride /= 2
      drift = odometers(a, b, time + stride) - reading
    }

    time += stride
    reading += drift
    if stays_inside(offset, 2 * drift, band) { stride *= 2 }
  }

  none
}

// Returns a time after which the offset between two skaters only repeats.
fn period(a: Dancer, b: Dancer) -> Int {
  is_in_step = (a.ahead - b.ahead) % a.route.lap == 0 and a.route == b.route
  if is_in_step { 1 } else { common_lap(a.route.lap, b.route.lap) }
}

fn odometers(a: Dancer, b: Dancer, time: Int) -> Int { a.odometer(time) + b.odometer(time) }

// Returns whether an offset stays in the band, if its x and its y each change by at most `drift`.
fn stays_inside(offset: Point, drift: Int, band: Band) -> Bool {
  // More than the width of a pond is no use, and its square could overflow.
  drift <= max_side * unit
    and band.covers(Span.around(offset.x, drift), Span.around(offset.y, drift))
}

// Returns the shortest time that's a whole number of both laps.
pub fn common_lap(first: Int, second: Int) -> Int { first / first.gcd(second) * second }
