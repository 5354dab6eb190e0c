// Works out who is holding up the dance, and why.
import ./dance { Dance }
import ./geometry { Point, unit }
import ./ice { Skater }
import ./pond { Pond }
import ./route { Time }

// How far a skater may ever be from its mark. It starts on a coil, which can be 0.71 away.
pub const leash = 3 * unit / 4

// The skater at `index` can't get to `goal`.
pub data Lag { index: Int, goal: Point, obstacle: Obstacle }
pub type Obstacle = neighbor(index: Int) | edge | leap

// Returns the lag of the skater that's furthest from where the dance next needs it.
pub fn Lag.worst(dance: Dance, skaters: [Skater], aims: [Point], clock: Time) -> Lag {
  is_dancing = clock < dance.length
  goals = if is_dancing { dance.dancers.map(dancer => dancer.mark(clock + 1)) } else { copy aims }
  lags = List.filled_by(goals.size, index => skaters[index].rest.squared_distance(goals[index]))
  index = lags.find_max_by(lag => lag) else panic("only a skater can hold up the dance")
  Lag.of(index, goals[index], dance.pond, skaters, aims)
}

// The way to the goal has three parts, and the longest gets the blame: to the skater's aim as far
// as the pond goes, out from the pond, and from that aim to the goal.
pub fn Lag.of(index: Int, goal: Point, pond: Pond, skaters: [Skater], aims: [Point]) -> Lag {
  Skater { position, rest } = skaters[index]
  aim = aims[index]
  aim_on_pond = pond.nearest_to(aim)
  held_back = rest.squared_distance(aim_on_pond)
  outside = aim_on_pond.squared_distance(aim)
  leap = aim.squared_distance(goal)

  nearest = List
    .filled_by(skaters.size, other => other)
    .filter(other => other != index)
    .min_by(other => skaters[other].position.squared_distance(position))

  obstacle: Obstacle = if held_back > max(outside, leap)
      and nearest is some(other)
      and skaters[other].position.is_within(2 * pond.reach + leash, position) {
    :neighbor(other)
  } else if outside > leap {
    :edge
  } else {
    :leap
  }

  Lag { index, goal, obstacle }
}
