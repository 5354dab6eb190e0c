// Chooses the coil that pulls one skater in the coming tick.
import ./coils { Coil, CoilSet }
import ./geometry { Length, Lines, Point }
import ./ice { Magnet, Skater }
import ./pond { Pond }

pub type Tactic =
  // It takes a tug to land at once, though the coil may fire late in the tick.
  | plain
  // It judges a coil by the worse of that, and of its tug once the skater has glided to rest.
  | wary
  // If the aim is off the pond, it takes the coil that's nearest to it, even to miss by more. That
  // pulls the skater sideways but nearer to the edge, and plain steering then pulls it back.
  | tacking

// Returns the coil that brings the skater's resting place nearest to its aim, or none if it does
// best to coast. What one tug misses is left in the resting place, for the next to make up. A miss
// that's within the tolerance isn't worth a pulse, which could slow everyone.
pub fn best_coil(
  skater: Skater,
  aim: Point,
  tolerance: Length,
  pond: Pond,
  magnet: Magnet,
  contested: CoilSet,
  tactic: Tactic = :plain,
) -> Coil? {
  // It never picks a coil that could reach two skaters, or one that the pond doesn't have.
  claim if result is some(coil) {
    not contested.has(coil) and coil.column < pond.columns and coil.row < pond.rows
  }

  claim if result is some(coil) { skater.position.is_within(magnet.reach, Point.of_coil(coil)) }
  claim if skater.rest.is_within(tolerance, aim) { result is none }

  Skater { position, rest } = skater
  if rest.is_within(tolerance, aim) { return none }

  rows = Lines.near(position.y, position.y, magnet.reach)
  columns = Lines.near(position.x, position.x, magnet.reach)
  is_tacking = tactic is :tacking and not pond.holds(aim)
  var best: Coil? = none
  var least_miss = if is_tacking { Int.max_value() } else { rest.squared_distance(aim) }
  for row in rows.first..min(rows.end, pond.rows) {
    for column in columns.first..min(columns.end, pond.columns) {
      coil = Coil { column, row }
      if contested.has(coil) { continue }
      tug = magnet.tug(position, coil) else continue
      var miss = rest.plus(tug).squared_distance(aim)
      if is_tacking {
        miss = Point.of_coil(coil).squared_distance(aim)
      } else if tactic is :wary {
        late_tug = magnet.tug(rest, coil) else continue
        miss = max(miss, rest.plus(late_tug).squared_distance(aim))
      }

      if miss < least_miss { (best, least_miss) = (coil, miss) }
    }
  }

  best
}
