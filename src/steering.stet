// Chooses the coil that pulls one skater in the coming tick.
import ./coils { Coil, CoilSet }
import ./geometry { Length, Lines, Point, unit }
import ./ice { Magnet, Skater }
import ./pond { Pond }

// Until the dance is over, a skater that's headed this near to its mark is left to coast.
pub const dancing_tolerance = unit / 10

// A way to measure how far a coil would miss a skater's aim. tactics.stet says when each applies.
pub type Tactic = plain | wary | tacking

// Returns the coil that misses the skater's aim by least, as the tactic measures it, or none if the
// skater is to coast. A miss that's within the tolerance isn't worth a pulse, which could slow
// everyone.
pub inline fn best_coil(
  skater: Skater,
  aim: Point,
  tolerance: Length,
  pond: Pond,
  magnet: Magnet,
  contested: CoilSet,
  tactic: Tactic,
) -> Coil? {
  // It never picks a coil that could reach two skaters, or one that the pond doesn't have.
  claim if result is some(coil) {
    not contested.has(coil) and coil.column < pond.columns and coil.row < pond.rows
  }

  claim if result is some(coil) { skater.position.is_within(magnet.reach, Point.of_coil(coil)) }
  claim if skater.rest.is_within(tolerance, aim) { result is none }

  Skater { position, rest } = skater
  if rest.is_within(tolerance, aim) { return none }

  coasting = rest.squared_distance(aim)
  match tactic {
    :plain => least_miss(position, pond, magnet, contested, coasting, (_, tug) => {
      // The tug is taken to land at once. What it misses is left for the next one to make up.
      miss_after(tug, rest, aim)
    })
    :wary => least_miss(position, pond, magnet, contested, coasting, (coil, tug) => {
      // The tug may land at once, or not until the skater has glided to rest. The worse one counts.
      late_tug = try magnet.tug(rest, coil)
      max(miss_after(tug, rest, aim), miss_after(late_tug, rest, aim))
    })
    :tacking =>
      // It takes the coil that's nearest to the aim, even if coasting would end nearer.
      least_miss(position, pond, magnet, contested, Int.max_value(), (coil, _) => {
        Point.of_coil(coil).squared_distance(aim)
      })
  }
}

fn miss_after(tug: Point, rest: Point, aim: Point) -> Int { rest.plus(tug).squared_distance(aim) }

// Tries each coil that can pull a skater at `position` and nobody else, and returns the first with
// the least miss, if that's under `to_beat`. `miss_of` is given a coil and its tug, and returns
// none to rule that coil out.
inline fn least_miss(
  position: Point,
  pond: Pond,
  magnet: Magnet,
  contested: CoilSet,
  to_beat: Int,
  miss_of: fn(Coil, Point) -> Int?,
) -> Coil? {
  rows = Lines.near(position.y, position.y, magnet.reach)
  columns = Lines.near(position.x, position.x, magnet.reach)
  var best: Coil? = none, least = to_beat
  for row in rows.first..min(rows.end, pond.rows) {
    for column in columns.first..min(columns.end, pond.columns) {
      coil = Coil { column, row }
      if contested.has(coil) { continue }
      tug = magnet.tug(position, coil) else continue
      miss = miss_of(coil, tug) else continue
      if miss < least { (best, least) = (coil, miss) }
    }
  }

  best
}
