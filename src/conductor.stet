// Runs a dance from start to finish. It keeps the clock, and cues each tick for tick.stet to play.
//
// There's one clock for all the skaters, and it falls behind real time in two ways. A tick runs
// long when its pulses outnumber the slots, and the clock waits when any skater lags behind its
// mark.
import ./dance { Dance }
import ./geometry { Point, unit }
import ./ice { Ice, Skater }
import ./lag { Lag, leash }
import ./pond { tick_ms }
import ./route { Time }
import ./steering { dancing_tolerance }
import ./tactics { Waits }
import ./tick { Cue, Tick, play_tick }
import ./trouble { Trouble }

// The clock only moves on to a time whose marks are all this near to the skaters' resting places.
const max_lag = 3 * unit / 10

// If the clock stands still or settling goes on for this many ticks, waiting longer won't help.
const patience = 500

// Calls visit with each tick, until every skater has finished and is at rest on its home coil.
pub fn perform(dance: Dance, visit: fn(Tick)) {
  // Nothing else moves the skaters, and the dance doesn't stop early.
  claim never uses Ice.new except [Conductor.new]
  claim never uses Ice.play except [play_tick]
  claim never uses play_tick except [Conductor.next_tick]
  claim if succeeds { last Conductor.next_tick returned none }

  var conductor = Conductor.new(dance)
  while conductor.next_tick() is some(tick) { visit(tick) }
}

type Conductor {
  dance: read Dance,
  at_home: List<Skater>,
  ice: Ice,
  aims: List<Point>,
  clock: Time = 0,
  waits: Waits = Waits {},
}
  claim @ice.magnet.reach == @dance.pond.reach
  claim @ice.skaters.size == @dance.dancers.size == @aims.size == @at_home.size
  claim @clock <= @dance.length
  claim if @clock < @dance.length { @aims_at_marks() }

// Every skater is steered by the same clock.
spec fn Conductor.aims_at_marks(self) -> Bool { are_marks(@aims, @dance, @clock) }

spec fn are_marks(points: [Point], dance: Dance, time: Time) -> Bool {
  points.size == dance.dancers.size and every i, dancer in dance.dancers {
    if dancer.mark(time) returns mark { points[i] == mark }
  }
}

fn Conductor.new(dance: Dance) -> Conductor {
  claim result.clock == 0 and result.ice.skaters == result.at_home
  claim result.at_home == dance.dancers.map(dancer => Skater.standing_on(dancer.home(dance.pond)))

  homes = dance.dancers.map(dancer => dancer.home(dance.pond))
  Conductor {
    dance,
    at_home: homes.map(home => Skater.standing_on(home)),
    ice: Ice.new(dance.pond, homes),
    aims: dance.dancers.map(dancer => dancer.mark(0)),
  }
}

// Plans and plays one more tick, or returns none once the dance is over and everyone has settled.
fn Conductor.next_tick(edit self) -> Tick? {
  claim identical(@dance, old @dance) and @at_home == old @at_home

  // The clock never runs backward or faster than full tempo.
  claim old @clock <= @clock <= old @clock + tick_ms

  // It hands on just the ticks that were played.
  claim if succeeds {
    play_tick.calls.size == Int(result is not none)
      and if result is some(tick) { play_tick returned tick and tick.clock == @clock }
  }

  // Partners keep their relative timing, since everyone is near their mark for the same moment.
  claim before play_tick(_, dance, cue) {
    identical(dance, old @dance)
      and if old @clock < dance.length { are_marks(cue.aims, dance, cue.clock) }
  }

  claim if succeeds and old @clock < @dance.length {
    @aims_at_marks()
      and every i, skater in @ice.skaters { skater.position.is_within(3 * unit / 4, @aims[i]) }
  }

  // It ends just when the whole dance has been skated, and everyone is at rest where they began.
  claim if succeeds {
    (result is none) == (old @clock == @dance.length and old @ice.skaters == @at_home)
  }

  is_dancing = @clock < @dance.length
  if is_dancing {
    @advance_clock()
  } else {
    if @ice.skaters == @at_home { return none }
    @aims = @at_home.map(skater => skater.position)
    @waits.settling_ticks += 1
  }

  if max(@waits.stalled_ticks, @waits.settling_ticks) > patience {
    fail Trouble.of_lag(Lag.worst(@dance, @ice.skaters, @aims, @clock), @dance, @clock)
  }

  tactic = tactics.choose(@dance, @ice, @aims, @clock, @waits)
  tolerance = if is_dancing { dancing_tolerance } else { 0 }
  tick = play_tick(edit @ice, @dance, Cue { clock: @clock, aims: @aims, tolerance, tactic })
  if is_dancing { @check_leash() }
  tick
}

// Moves the clock on by a whole tick if everyone can keep up, and otherwise by less or not at all.
fn Conductor.advance_clock(edit self) {
  require @clock < @dance.length
  claim identical(self, Conductor { ..old self, aims: @aims, clock: @clock, waits: @waits })
  claim old @clock <= @clock <= old @clock + tick_ms
  claim @aims_at_marks()

  // It waits for whoever lags.
  claim if @clock != old @clock {
    every i, skater in @ice.skaters { skater.rest.is_within(3 * unit / 10, @aims[i]) }
  }

  var stride = min(tick_ms, @dance.length - @clock)
  while stride > 0 {
    if @marks_in_range(@clock + stride) is some(marks) and not @would_cut_a_corner(stride) {
      @aims = marks
      @clock += stride
      @waits.stalled_ticks = 0
      return
    }

    stride /= 2
  }

  @waits.stalled_ticks += 1
}

fn Conductor.marks_in_range(self, time: Time) -> List<Point>? {
  claim if result is some(marks) {
    are_marks(marks, @dance, time)
      and every i, skater in @ice.skaters { skater.rest.is_within(max_lag, marks[i]) }
  }

  var marks = List<Point>()
  for index, dancer in @dance.dancers {
    mark = dancer.mark(time)
    if not @ice.skaters[index].rest.is_within(max_lag, mark) { return none }
    marks.push(mark)
  }

  marks
}

// A quick route can go out and come back within one stride, so the marks on the way count too.
fn Conductor.would_cut_a_corner(self, stride: Int) -> Bool {
  for index, dancer in @dance.dancers {
    var part = stride - dancer.route.look_interval
    while part > 0 {
      if not @ice.skaters[index].rest.is_within(max_lag, dancer.mark(@clock + part)) { return true }
      part -= dancer.route.look_interval
    }
  }

  false
}

fn Conductor.check_leash(self) {
  claim succeeds == every i, skater in @ice.skaters { skater.position.is_within(leash, @aims[i]) }

  for index, skater in @ice.skaters {
    if skater.position.is_within(leash, @aims[index]) { continue }
    lag = Lag.of(index, @aims[index], @dance.pond, @ice.skaters, @aims)
    fail Trouble.of_lag(lag, @dance, @clock)
  }
}
