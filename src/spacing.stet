// How near two skaters come to each other. The answers are those of looking at every millisecond,
// but first_outside skips the times that can't matter.
part proofs/spacing

import ./coils { Coil, max_side }
import ./dance { Dancer }
import ./geometry { Axis, Point, unit }
import ./pond { Pond }
import ./route { max_time }

// Skaters need to be this much more than the reach apart, on their routes and on their homes.
const route_margin = 5 * unit / 4
const home_margin = unit / 4

// Marks are rounded, so two can be a hair closer than they're written. This much is added to their
// distance before it's judged or cut to tenths. It's about half of the 0.001 in which lengths are
// written.
const allowance = unit / 2048

// The square of the distance between two skaters' marks.
pub spec fn squared_gap(a: Dancer, b: Dancer, time: Int) -> Int {
  offset(a, b, time, :x) * offset(a, b, time, :x) + offset(a, b, time, :y) * offset(a, b, time, :y)
}

spec fn offset(a: Dancer, b: Dancer, time: Int, axis: Axis) -> Int {
  a.place(time, axis) - b.place(time, axis)
}

// This doesn't use route_margin or allowance, so that changing either breaks the proof.
pub spec fn are_tight(a: Dancer, b: Dancer, pond: Pond, time: Int) -> Bool {
  needed = pond.reach + 5 * unit / 4 - unit / 2048
  squared_gap(a, b, time) < needed * needed
}

pub fn start_tight(home: Coil, other: Coil, pond: Pond) -> Bool {
  claim result == Point.of_coil(home).is_within(pond.reach + unit / 4, Point.of_coil(other))

  Point.of_coil(home).is_within(pond.reach + home_margin, Point.of_coil(other))
}

// Scans for the first time at which two skaters are tight.
pub fn first_tight(a: Dancer, b: Dancer, pond: Pond) -> Scan {
  claim (result.found is not none) == any time in 0..max_time { are_tight(a, b, pond, time) }

  first_outside(a, b, Band.roomy(pond), 0, max_time)
}

// Squared distances, from low up to but not including high.
pub data Band { low: Int, high: Int }

// Returns the distances at which two skaters aren't tight.
pub fn Band.roomy(pond: Pond) -> Band {
  needed = pond.reach + route_margin - allowance
  Band { low: needed * needed, high: Int.max_value() }
}

// Returns distances at which they can't start tight either. A home is at most 0.71 from its mark.
pub fn Band.far_apart(pond: Pond) -> Band {
  needed = pond.reach + home_margin + 3 * unit / 2
  Band { low: needed * needed, high: Int.max_value() }
}

// Returns the distances at which they're tight, and tenths_apart gives at least this many.
pub fn Band.tight_down_to(tenths: Int, pond: Pond) -> Band {
  low = if tenths == 0 { 0 } else { (tenths * unit - 10 * allowance).pow(2).ceil_div(100) }
  Band { low, high: Band.roomy(pond).low }
}

// Returns a distance, cut to tenths of a coil, from its square.
pub fn tenths_apart(squared: Int) -> Int { ((100 * squared).isqrt() + 10 * allowance) / unit }

pub fn Band.holds(self, squared: Int) -> Bool { @low <= squared < @high }

pub spec fn Band.holds_at(self, a: Dancer, b: Dancer, time: Int) -> Bool {
  @low <= squared_gap(a, b, time) < @high
}

// Returns whether it holds the length of every offset that's within these spans.
fn Band.covers(self, across: Span, down: Span) -> Bool {
  claim result == @holds_all(across, down)

  across.least() * across.least() + down.least() * down.least() >= @low
    and across.most() * across.most() + down.most() * down.most() < @high
}

// What an offset can be along one axis, including both ends.
data Span { low: Int, high: Int }

fn Span.around(middle: Int, drift: Int) -> Span {
  Span { low: middle - drift, high: middle + drift }
}

fn Span.least(self) -> Int { max(max(@low, -@high), 0) }

fn Span.most(self) -> Int { max(-@low, @high) }

// The time that a scan found, and how many strides it tried. The search counts those looks as its
// work, so a change in their number changes which dances it gives up on.
pub data Scan { found: Int?, looks: Int }

// Scans for the first time in from..end at which the skaters' distance is outside the band. It has
// four shortcuts, which follow in this order:
// - Boxes: it doesn't look at all if their routes' boxes keep them in the band.
// - Periods: it stops once their offset can only repeat.
// - Strides: after a look, it skips a time in which they can't go far enough to leave the band.
// - Formations: after a look, it skips the rest of a leg that they skate alike.
pub fn first_outside(a: Dancer, b: Dancer, band: Band, from: Int, end: Int) -> Scan {
  require from >= 0
  claim every time in from..(result.found else end) { band.holds_at(a, b, time) }
  claim if result.found is some(time) { from <= time < end and not band.holds_at(a, b, time) }

  if always_inside(a, b, band) { return Scan { found: none, looks: 0 } }

  repeat = period(a, b)
  stop = min(end, from + repeat)
  var walk = Walk.new(a, b, from), formations = Formations { legs_end: from }, looks = 0
  while walk.time < stop {
    // The walk's reading is always the one for its time.
    invariant walk.time >= from and walk.follows(a, b)

    // No millisecond that was skipped is outside the band.
    invariant every earlier in from..walk.time { band.holds_at(a, b, earlier) }

    looks += 1
    time = walk.time
    (mine, theirs) = (a.mark(time), b.mark(time))
    if not band.holds(mine.squared_distance(theirs)) { return Scan { found: time, looks } }

    walk.take_stride(a, b, band, mine.minus(theirs), edit looks)
    walk.skip_to(a, b, formations.last_until(a, b, band, time))
  }

  prove every later in from..end { band.holds_at(a, b, later) } by {
    if stop < end { one_period_is_enough(a, b, band, from, repeat, later) }
  }

  Scan { found: none, looks }
}

// ---- Boxes ----

// Returns whether the routes' boxes alone keep two skaters in the band, whatever their timing.
pub fn always_inside(a: Dancer, b: Dancer, band: Band) -> Bool {
  claim if result {
    every time: Int { band.holds_at(a, b, time) }
  }

  Point { x, y } = a.shift.minus(b.shift)
  across = Span {
    low: x + a.route.low.x - b.route.high.x,
    high: x + a.route.high.x - b.route.low.x,
  }

  down = Span { low: y + a.route.low.y - b.route.high.y, high: y + a.route.high.y - b.route.low.y }
  prove if band.holds_all(across, down) {
    every time: Int { band.holds_at(a, b, time) }
  } by {
    prove every time: Int { band.holds_at(a, b, time) } by {
      // Both skaters are in their boxes, along both axes.
      a.route.stays_in_box(time + a.ahead, :x)
      a.route.stays_in_box(time + a.ahead, :y)
      b.route.stays_in_box(time + b.ahead, :x)
      b.route.stays_in_box(time + b.ahead, :y)
      holds_each(band, across, down, offset(a, b, time, :x), offset(a, b, time, :y))
    }
  }

  band.covers(across, down)
}

// ---- Periods ----

// Returns a time after which the offset between two skaters only repeats.
fn period(a: Dancer, b: Dancer) -> Int {
  claim is_period(a, b, result)

  is_in_step = (a.ahead - b.ahead) % a.route.lap == 0 and a.route == b.route
  if is_in_step { 1 } else { common_lap(a.route.lap, b.route.lap) }
}

// Returns the shortest time that's a whole number of both laps.
pub fn common_lap(first: Int, second: Int) -> Int {
  require first > 0, second > 0
  claim result > 0 and result % first == 0 and result % second == 0

  divisor = first.gcd(second)
  first / divisor * second
}

// ---- Strides ----

// How far a scan has got. The two skaters' odometers add up to `reading` at that time, and `stride`
// is how many milliseconds to try next.
type Walk { time: Int, reading: Int, stride: Int = 1 }

fn Walk.new(a: Dancer, b: Dancer, time: Int) -> Walk {
  claim result.time == time and result.follows(a, b)

  Walk { time, reading: odometers(a, b, time) }
}

// Moves on by a stride for which the skaters, whose offset is now `apart`, stay in the band. It's
// halved until it's safe, which adds to `looks` each time, and is then doubled for next time if
// there's room to spare.
inline fn Walk.take_stride(
  edit self,
  a: Dancer,
  b: Dancer,
  band: Band,
  apart: Point,
  edit looks: Int,
) {
  proved require @follows(a, b) and band.holds_at(a, b, @time)
  proved require apart.x == offset(a, b, @time, :x) and apart.y == offset(a, b, @time, :y)
  claim @follows(a, b) and @time > old @time
  claim every later in old @time..@time { band.holds_at(a, b, later) }

  var stride = @stride, drift = odometers(a, b, @time + stride) - @reading
  while stride > 1 and not stays_inside(apart, drift, band) {
    looks += 1
    stride /= 2
    drift = odometers(a, b, @time + stride) - @reading
  }

  end = @time + stride
  prove every later in @time..end { band.holds_at(a, b, later) } by {
    if stride > 1 {
      (across, down) = (Span.around(apart.x, drift), Span.around(apart.y, drift))
      skipping_is_safe(a, b, band, across, down, @time, later, end)
    }
  }

  if stays_inside(apart, 2 * drift, band) { stride *= 2 }
  self = Walk { time: end, reading: @reading + drift, stride }
}

// Moves on to `time`, unless it's already that far.
inline fn Walk.skip_to(edit self, a: Dancer, b: Dancer, time: Int) {
  if time > @time {
    self = Walk { time, reading: odometers(a, b, time), stride: @stride }
  }
}

inline fn odometers(a: Dancer, b: Dancer, time: Int) -> Int {
  claim result == readings(a, b, time)

  a.odometer(time) + b.odometer(time)
}

// Returns whether an offset stays in the band, if its x and its y each change by at most `drift`.
fn stays_inside(offset: Point, drift: Int, band: Band) -> Bool {
  // More than the width of a pond is no use, and its square could overflow.
  drift <= max_side * unit
    and band.covers(Span.around(offset.x, drift), Span.around(offset.y, drift))
}

// ---- Formations ----

// When both skaters will have finished the legs that were last compared. They can't get into
// formation before then.
type Formations { legs_end: Int }

// Returns the end of the skaters' present legs if they skate those in formation, or else `time`.
// That takes legs that begin and end together, and are so alike that the skaters stay in the band
// however fast they go.
inline fn Formations.last_until(edit self, a: Dancer, b: Dancer, band: Band, time: Int) -> Int {
  claim every later in time..result { band.holds_at(a, b, later) }

  if time < @legs_end { return time }
  (mine, theirs) = (a.leg(time), b.leg(time))
  end = time + max(mine.remaining, theirs.remaining)
  @legs_end = end
  if mine.duration != theirs.duration or mine.remaining != theirs.remaining { return time }

  (low, high) = mine.offsets_from(theirs)
  Point { x, y } = a.shift.minus(b.shift)
  across = Span { low: x + low.x, high: x + high.x }
  down = Span { low: y + low.y, high: y + high.y }
  prove if band.holds_all(across, down) {
    every later in time..end { band.holds_at(a, b, later) }
  } by {
    prove every later in time..end { band.holds_at(a, b, later) } by {
      // Both skaters are on their legs, along both axes.
      a.route.stays_on_leg(mine, time + a.ahead, later - time, :x)
      a.route.stays_on_leg(mine, time + a.ahead, later - time, :y)
      b.route.stays_on_leg(theirs, time + b.ahead, later - time, :x)
      b.route.stays_on_leg(theirs, time + b.ahead, later - time, :y)
      mine.keeps_offset(theirs, low, high, later - time, :x)
      mine.keeps_offset(theirs, low, high, later - time, :y)
      holds_each(band, across, down, offset(a, b, later, :x), offset(a, b, later, :y))
    }
  }

  if band.covers(across, down) { end } else { time }
}
