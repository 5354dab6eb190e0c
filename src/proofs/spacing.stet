// Why a stride skips nothing, and why one period is enough. What this needs to know about a single
// route is in proofs/route.stet.
part of spacing

spec fn readings(a: Dancer, b: Dancer, time: Int) -> Int {
  a.route.reading(time + a.ahead) + b.route.reading(time + b.ahead)
}

spec fn Walk.follows(self, a: Dancer, b: Dancer) -> Bool {
  @stride >= 1 and @reading == readings(a, b, @time)
}

spec fn Band.holds_all(self, across: Span, down: Span) -> Bool {
  least(across) * least(across) + least(down) * least(down) >= @low
    and most(across) * most(across) + most(down) * most(down) < @high
}

spec fn least(span: Span) -> Int { max(max(span.low, -span.high), 0) }

spec fn most(span: Span) -> Int { max(-span.low, span.high) }

proof fn holds_each(band: Band, across: Span, down: Span, x: Int, y: Int) {
  require band.holds_all(across, down), across.low <= x <= across.high, down.low <= y <= down.high
  claim band.low <= x * x + y * y < band.high
}

proof fn skipping_is_safe(
  a: Dancer,
  b: Dancer,
  band: Band,
  across: Span,
  down: Span,
  from: Int,
  time: Int,
  end: Int,
) {
  require from <= time <= end, band.holds_all(across, down)
  require across.low == offset(a, b, from, :x) - (readings(a, b, end) - readings(a, b, from))
  require across.high == offset(a, b, from, :x) + (readings(a, b, end) - readings(a, b, from))
  require down.low == offset(a, b, from, :y) - (readings(a, b, end) - readings(a, b, from))
  require down.high == offset(a, b, from, :y) + (readings(a, b, end) - readings(a, b, from))
  claim band.holds_at(a, b, time)

  offset_drifts_little(a, b, from, time, :x)
  offset_drifts_little(a, b, from, time, :y)
  offset_drifts_little(a, b, time, end, :x)
  holds_each(band, across, down, offset(a, b, time, :x), offset(a, b, time, :y))
}

proof fn offset_drifts_little(a: Dancer, b: Dancer, from: Int, to: Int, axis: Axis) {
  require from <= to
  claim (offset(a, b, to, axis) - offset(a, b, from, axis)).abs()
    <= readings(a, b, to) - readings(a, b, from)

  a.route.never_outruns_odometer(from + a.ahead, to + a.ahead, axis)
  b.route.never_outruns_odometer(from + b.ahead, to + b.ahead, axis)
}

spec fn is_period(a: Dancer, b: Dancer, period: Int) -> Bool {
  period > 0 and ((period % a.route.lap == 0 and period % b.route.lap == 0) or are_in_step(a, b))
}

spec fn are_in_step(a: Dancer, b: Dancer) -> Bool {
  a.route == b.route and (a.ahead - b.ahead) % a.route.lap == 0
}

proof fn one_period_is_enough(a: Dancer, b: Dancer, band: Band, from: Int, period: Int, time: Int) {
  require is_period(a, b, period), time >= from
  require every early in from..from + period { band.holds_at(a, b, early) }
  claim band.holds_at(a, b, time)
  decreases time - from

  if time >= from + period {
    one_period_is_enough(a, b, band, from, period, time - period)
    offset_repeats(a, b, period, time - period, :x)
    offset_repeats(a, b, period, time - period, :y)  // The same goes for y.
  }
}

proof fn offset_repeats(a: Dancer, b: Dancer, period: Int, time: Int, axis: Axis) {
  require is_period(a, b, period)
  claim offset(a, b, time + period, axis) == offset(a, b, time, axis)

  if are_in_step(a, b) {
    laps = (a.ahead - b.ahead) / a.route.lap
    a.route.repeats(time + b.ahead, laps, axis)
    a.route.repeats(time + period + b.ahead, laps, axis)  // They're still in step then.
  } else {
    a.route.repeats(time + a.ahead, period / a.route.lap, axis)
    b.route.repeats(time + b.ahead, period / b.route.lap, axis)
  }
}
