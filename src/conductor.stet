// Plans a dance a tick at a time, and plays each tick on the simulated ice to see where it leads.
//
// There's one clock for all the skaters, and it falls behind real time in two ways. A tick runs
// long when its pulses outnumber the slots, and the clock waits when any skater lags behind its
// mark.
part proofs/conductor

import ./coils { Coil, CoilSet, Pulse }
import ./coloring
import ./dance { Dance }
import ./geometry { Length, Point, unit }
import ./ice { Ice, Magnet, Skater }
import ./lag { Lag, leash }
import ./lights
import ./pond { Reach, pulse_in, tick_ms }
import ./route { Time }
import ./steering { Tactic }
import ./trouble { Trouble }
import ./zones { Area, Zones }

// The clock only moves on to a time whose marks are all this near to the skaters' resting places.
const max_lag = 3 * unit / 10

// A skater that's headed this near to its mark is left to coast.
const dancing_tolerance = unit / 10

// A route may curve 0.2 off the pond, and its marks may be rounded by 0.002.
const max_curve = unit / 5 + unit / 500

const figure_width = unit

// If the clock stands still for this many ticks, waiting longer won't help.
const patience = 500

// Settling seldom takes this many ticks, unless a skater is being thrown back and forth.
const usual_settling = 100

pub data Tick {
  areas: List<Area>,     // All that each skater can cover.
  choices: List<Coil?>,  // The coil that's meant for each skater.
  pulses: List<Pulse>,
  clock: Time,  // The dance's time when the tick ends.
}

// Calls visit with each tick, until every skater has finished and is at rest on its home coil.
pub fn perform(dance: Dance, visit: fn(Tick)) {
  // Nothing else moves the skaters, and the dance doesn't stop early.
  claim never uses Ice.new except [Conductor.new]
  claim never uses Ice.play except [Conductor.play_tick]
  claim never uses Conductor.play_tick except [Conductor.next_tick]
  claim if succeeds { last Conductor.next_tick returned none }

  var conductor = Conductor.new(dance)
  while conductor.next_tick() is some(tick) { visit(tick) }
}

type Conductor {
  dance: read Dance,
  at_home: List<Skater>,
  ice: Ice,
  aims: List<Point>,
  clock: Time = 0,
  ticks_waited: Int = 0,
}
  claim @ice.magnet.reach == @dance.pond.reach
  claim @ice.skaters.size == @dance.dancers.size == @aims.size == @at_home.size
  claim @clock <= @dance.length
  claim if @clock < @dance.length { @aims_at_marks() }

// Every skater is steered by the same clock.
spec fn Conductor.aims_at_marks(self) -> Bool { are_marks(@aims, @dance, @clock) }

spec fn are_marks(points: [Point], dance: Dance, time: Time) -> Bool {
  points.size == dance.dancers.size and every i, dancer in dance.dancers {
    if dancer.mark(time) returns mark { points[i] == mark }
  }
}

fn Conductor.new(dance: Dance) -> Conductor {
  claim result.clock == 0 and result.ice.skaters == result.at_home
  claim result.at_home == dance.dancers.map(dancer => Skater.standing_on(dancer.home(dance.pond)))

  homes = dance.dancers.map(dancer => dancer.home(dance.pond))
  Conductor {
    dance,
    at_home: homes.map(home => Skater.standing_on(home)),
    ice: Ice.new(dance.pond, homes),
    aims: dance.dancers.map(dancer => dancer.mark(0)),
  }
}

// Plans and plays one more tick, or returns none once the dance is over and everyone has settled.
fn Conductor.next_tick(edit self) -> Tick? {
  claim identical(@dance, old @dance) and @at_home == old @at_home

  // The clock never runs backward or faster than full tempo.
  claim old @clock <= @clock <= old @clock + tick_ms

  // It hands on just the ticks that were played.
  claim if succeeds {
    Conductor.play_tick.calls.size == Int(result is not none)
      and if result is some(tick) { Conductor.play_tick returned tick and tick.clock == @clock }
  }

  // Partners keep their relative timing, since everyone is near their mark for the same moment.
  claim before Conductor.play_tick(conductor, _, _) {
    if old @clock < conductor.dance.length { conductor.aims_at_marks() }
  }

  claim if succeeds and old @clock < @dance.length {
    @aims_at_marks()
      and every i, skater in @ice.skaters { skater.position.is_within(3 * unit / 4, @aims[i]) }
  }

  // It ends just when the whole dance has been skated, and everyone is at rest where they began.
  claim if succeeds {
    (result is none) == (old @clock == @dance.length and old @ice.skaters == @at_home)
  }

  if @clock < @dance.length {
    @advance_clock()
    tick = @play_tick(dancing_tolerance, if @is_stuck_at_edge() { :tacking } else { :plain })
    @check_leash()
    return tick
  }

  if @ice.skaters == @at_home { return none }
  @aims = @at_home.map(skater => skater.position)
  @wait()

  // Lights can put off every tug until it overshoots. Without them, the first is always on time.
  is_overdue = @ticks_waited > usual_settling and not @dance.lights.is_empty()
  @play_tick(0, if is_overdue { :wary } else { :plain })
}

// Moves the clock on by a whole tick if everyone can keep up, and otherwise by less or not at all.
fn Conductor.advance_clock(edit self) {
  require @clock < @dance.length
  claim identical(self, Conductor {
    ..old self,
    aims: @aims,
    clock: @clock,
    ticks_waited: @ticks_waited,
  })

  claim old @clock <= @clock <= old @clock + tick_ms
  claim @aims_at_marks()

  // It waits for whoever lags.
  claim if @clock != old @clock {
    every i, skater in @ice.skaters { skater.rest.is_within(3 * unit / 10, @aims[i]) }
  }

  var stride = min(tick_ms, @dance.length - @clock)
  while stride > 0 {
    if @marks_in_range(@clock + stride) is some(marks) and not @would_cut_a_corner(stride) {
      @aims = marks
      @clock += stride
      @ticks_waited = 0
      return
    }

    stride /= 2
  }

  @wait()
}

fn Conductor.marks_in_range(self, time: Time) -> List<Point>? {
  claim if result is some(marks) {
    are_marks(marks, @dance, time)
      and every i, skater in @ice.skaters { skater.rest.is_within(max_lag, marks[i]) }
  }

  var marks = List<Point>()
  for index, dancer in @dance.dancers {
    mark = dancer.mark(time)
    if not @ice.skaters[index].rest.is_within(max_lag, mark) { return none }
    marks.push(mark)
  }

  marks
}

// A quick route can go out and come back within one stride, so the marks on the way count too.
fn Conductor.would_cut_a_corner(self, stride: Int) -> Bool {
  for index, dancer in @dance.dancers {
    var part = stride - dancer.route.look_interval
    while part > 0 {
      if not @ice.skaters[index].rest.is_within(max_lag, dancer.mark(@clock + part)) { return true }
      part -= dancer.route.look_interval
    }
  }

  false
}

fn Conductor.wait(edit self) {
  @ticks_waited += 1
  if @ticks_waited <= patience { return }

  fail Trouble.of_lag(Lag.worst(@dance, @ice.skaters, @aims, @clock), @dance, @clock)
}

// Midway between two coils of the pond's edge, either would pull a skater too far sideways. Returns
// whether plain steering would leave the clock waiting for ever there, on a curve that's allowed.
fn Conductor.is_stuck_at_edge(self) -> Bool {
  if @ticks_waited == 0 or @ice.skaters.any(skater => skater.position != skater.rest) {
    return false
  }

  Lag { goal, obstacle, .. } = Lag.worst(@dance, @ice.skaters, @aims, @clock)
  obstacle is :edge
    and goal.is_within(max_curve, @dance.pond.nearest_to(goal))
    and @plan_tick(dancing_tolerance, :plain).choices.all(choice => choice is none)
}

fn Conductor.play_tick(edit self, tolerance: Length, tactic: Tactic) -> Tick {
  // What's played is one planned tick, with every pulse in its own slot, and that's what's
  // returned.
  claim before Ice.play(_, pulse, _) {
    last Conductor.plan_tick returned tick
      and pulse == (tick.pulses.get(Ice.play.calls.size) else Pulse {})
  }

  claim if succeeds {
    Conductor.plan_tick.calls.size == 1
      and Conductor.plan_tick returned result
      and Ice.play.calls.size == max(@dance.pond.slots, result.pulses.size)
  }

  // Wherever the skaters have got to when a pulse fires, each feels no coil but its own.
  claim before Ice.play(ice, pulse, _) {
    last Conductor.plan_tick returned tick and tick.tugs_nobody_else(ice, pulse)
  }

  // Lights are only dark when they could tug someone, and are never powered twice.
  claim if succeeds { result.keeps_lit(@dance.lights, old @ice) }

  // Nobody touches, before or after any slot.
  claim before Ice.play(ice, _, _) { are_apart(ice.skaters) }
  claim if succeeds { are_apart(@ice.skaters) }

  claim if succeeds {
    every pulse in result.pulses { pulse.coil_count() <= @dance.pond.supply }
  }

  claim identical(self, Conductor { ..old self, ice: @ice })
  claim if succeeds { result.clock == @clock }

  tick = @plan_tick(tolerance, tactic)
  spec start = @ice
  for slot in 0..@dance.pond.slots_for(tick.pulses) {
    invariant slot == Ice.play.calls.size

    // Everyone is still in their area, which is all that the plan relies on.
    invariant tick.has_reached(start, slot, @ice)

    spec earlier = @ice
    proof slot_is_safe(tick, start, slot, earlier)
    @ice.play(pulse_in(tick.pulses, slot), (index, coil) => {
      // The claims above rule this out. It's kept for builds and tests that skip the proofs.
      if tick.choices[index] != coil { panic("a pulse tugged a skater that it wasn't meant for") }
    })

    proof slot_keeps_areas(tick, start, slot, earlier, @ice)
  }

  tick
}

fn Conductor.plan_tick(self, tolerance: Length, tactic: Tactic) -> Tick {
  claim if succeeds {
    every pulse in result.pulses { pulse.coil_count() <= @dance.pond.supply }
  }

  claim if succeeds { result.is_safe_for(@ice) and result.clock == @clock }
  claim if succeeds { result.keeps_lit(@dance.lights, @ice) }

  // Each skater's coil is the one that steers it to its aim, and no crowd makes it lose that tug.
  claim if succeeds {
    every i, choice in result.choices {
      contested = Zones.of(result.areas, @dance.pond.reach).contested
      choice == steering.best_coil(
        @ice.skaters[i],
        @aims[i],
        tolerance,
        @dance.pond,
        @ice.magnet,
        contested,
        tactic,
      )
    }
  }

  claim if succeeds {
    every choice in result.choices {
      if choice is some(coil) { result.pulses.count(pulse => pulse.powers(coil)) == 1 }
    }
  }

  pond = @dance.pond
  areas = @ice.skaters.map(skater => Area.swept_by(skater))
  if zones.close_pair(areas, figure_width) is some((first, second)) {
    fail Trouble.of_collision(first, second, @dance, @clock)
  }

  Zones { guarded, contested } = Zones.of(areas, pond.reach)
  choices = List.filled_by(areas.size, index => {
    skater = @ice.skaters[index]
    steering.best_coil(skater, @aims[index], tolerance, pond, @ice.magnet, contested, tactic)
  })

  prove every i, choice in choices {
    if choice is some(coil) {
      zones.reaches(coil, areas[i], pond.reach) and not contested.has(coil)
    }
  } by {
    if choice is some(coil) {
      zones.no_coil_is_missed(areas[i], @ice.skaters[i].position, coil, pond.reach)
    }
  }

  safe_lights = lights.out_of_reach(@dance.lights, @ice.skaters, choices, pond.reach)
  var wanted = copy safe_lights
  for done, choice in choices {
    invariant every coil: Coil {
      wanted.has(coil) == (safe_lights.has(coil) or choices[..done].has(coil))
    }

    if choice is some(coil) { wanted.add(coil) }
  }

  // Lights are guarded too, so that no crossing powers one a second time.
  pulses = coloring.divide(wanted, guarded.union(@dance.lights), pond.supply)

  // The lights are the only other coils that are wanted, and they reach nobody.
  prove every i, skater in @ice.skaters {
    every coil: Coil {
      if safe_lights.has(coil) {
        not may_reach(coil, skater, areas[i], choices[i], pond.reach)
      }
    }
  }

  proof only_choices_are_felt(
    @ice.skaters, areas, pond.reach, guarded, contested, choices, safe_lights, wanted, pulses,
  )
  Tick { areas, choices, pulses, clock: @clock }
}

// A figure is one coil wide. This doesn't use figure_width, so that cutting that breaks the proof.
spec fn are_apart(skaters: [Skater]) -> Bool {
  every i, skater in skaters {
    every j, other in skaters {
      i == j or not skater.position.is_within(unit, other.position)
    }
  }
}

// No skater feels any coil of the pulse but its own.
spec fn Tick.tugs_nobody_else(self, ice: Ice, pulse: Pulse) -> Bool {
  @choices.size == ice.skaters.size and every i, skater in ice.skaters {
    ice.magnet.feels_only(skater.position, pulse, @choices[i])
  }
}

// A light is powered exactly once if no skater could feel it, or if it's pulling one, and otherwise
// not at all.
spec fn Tick.keeps_lit(self, placed: CoilSet, start: Ice) -> Bool {
  every coil: Coil {
    if placed.has(coil) {
      @pulses.count(pulse => pulse.powers(coil)) == Int(
        lights.is_clear(coil, start.skaters, @choices, start.magnet.reach) or @choices.has(coil)
      )
    }
  }
}

fn Conductor.check_leash(self) {
  claim succeeds == every i, skater in @ice.skaters { skater.position.is_within(leash, @aims[i]) }

  for index, skater in @ice.skaters {
    if skater.position.is_within(leash, @aims[index]) { continue }
    lag = Lag.of(index, @aims[index], @dance.pond, @ice.skaters, @aims)
    fail Trouble.of_lag(lag, @dance, @clock)
  }
}
