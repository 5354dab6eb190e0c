// When each of steering's tactics applies, and why. Plain steering is the rule, and the other two
// each get the dance out of a spot in which it would go on waiting for ever.
import ./dance { Dance }
import ./geometry { Point, unit }
import ./ice { Ice }
import ./lag { Lag }
import ./pond { Pond }
import ./route { Time }
import ./steering { Tactic, dancing_tolerance }
import ./zones { Area, Zones }

// Settling seldom takes this many ticks, unless a skater is being thrown back and forth.
const usual_settling = 100

// A route may curve 0.2 off the pond, and its marks may be rounded by 0.002.
const max_curve = unit / 5 + unit / 500

// How long the dance has been kept waiting, counting the coming tick.
pub data Waits {
  stalled_ticks: Int = 0,   // Since the clock last moved, while the dance isn't over.
  settling_ticks: Int = 0,  // Since the dance was over.
}

// Returns the tactic for the coming tick.
pub fn choose(dance: Dance, ice: Ice, aims: [Point], clock: Time, waits: Waits) -> Tactic {
  // Lights can put off every tug until it overshoots, so that a skater never settles. Without them,
  // the first is always on time.
  if waits.settling_ticks > usual_settling and not dance.lights.is_empty() { return :wary }

  // Midway between two coils of the pond's edge, either would pull a skater too far sideways, so it
  // can't follow a curve off the pond. Tacking pulls it sideways anyway, but nearer to the edge,
  // and plain steering then pulls it back.
  if waits.stalled_ticks > 0 and is_stuck_at_edge(dance, ice, aims, clock) { return :tacking }

  :plain
}

// Returns one skater's tactic, given the tick's. Only those whose aims are off the pond tack.
pub fn for_skater(tactic: Tactic, aim: Point, pond: Pond) -> Tactic {
  if tactic is :tacking and pond.holds(aim) { :plain } else { tactic }
}

// Returns whether everyone has stopped for a curve that's allowed, and would stay stopped.
fn is_stuck_at_edge(dance: Dance, ice: Ice, aims: [Point], clock: Time) -> Bool {
  if ice.skaters.any(skater => skater.position != skater.rest) { return false }

  Lag { goal, obstacle, .. } = Lag.worst(dance, ice.skaters, aims, clock)
  obstacle is :edge
    and goal.is_within(max_curve, dance.pond.nearest_to(goal))
    and not can_tug_anyone_plainly(dance.pond, ice, aims)
}

fn can_tug_anyone_plainly(pond: Pond, ice: Ice, aims: [Point]) -> Bool {
  contested = Zones.of(ice.skaters.map(skater => Area.swept_by(skater)), pond.reach).contested
  aims.size.any_below(index => {
    (skater, aim) = (ice.skaters[index], aims[index])
    steering.best_coil(skater, aim, dancing_tolerance, pond, ice.magnet, contested, :plain)
      is not none
  })
}
