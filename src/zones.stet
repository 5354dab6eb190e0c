// Finds the coils that could reach each skater at some moment of the coming tick.
part proofs/zones

import ./coils { Coil, CoilSet, has_line, line_mask, max_side }
import ./geometry { Length, Lines, Point, unit }
import ./ice { Skater, max_tug }
import ./pond { Reach }

// A rectangle, including its edges.
pub data Area { low: Point, high: Point }

// Returns all that a skater can cover in a tick, however long it runs. The skater only moves toward
// its resting place, and its one tug moves that by at most max_tug.
pub fn Area.swept_by(skater: Skater) -> Area {
  claim result.has_room_for(skater)

  Skater { position, rest } = skater
  Area {
    low: Point { x: min(position.x, rest.x - max_tug), y: min(position.y, rest.y - max_tug) },
    high: Point { x: max(position.x, rest.x + max_tug), y: max(position.y, rest.y + max_tug) },
  }
}

// Returns all that a skater can cover once its coil has been chosen. With none, it only coasts.
pub fn Area.covered_by(skater: Skater, choice: Coil?) -> Area {
  claim every coil: Coil {
    every reach: Reach {
      reaches(coil, result, reach) == could_feel(skater, choice, coil, reach)
    }
  }

  if choice is not none { return Area.swept_by(skater) }
  Area { low: skater.position.lowest(skater.rest), high: skater.position.highest(skater.rest) }
}

// The coil is within reach of the box from a skater to its resting place, or to anywhere that one
// tug could move that place if it has a coil.
pub spec fn could_feel(skater: Skater, choice: Coil?, coil: Coil, reach: Reach) -> Bool {
  slack = if choice is none { 0 } else { max_tug }
  across = beyond(coil.column * unit, skater.position.x, skater.rest.x, slack)
  down = beyond(coil.row * unit, skater.position.y, skater.rest.y, slack)
  across * across + down * down < reach * reach
}

spec fn beyond(at: Int, position: Int, rest: Int, slack: Int) -> Int {
  max(max(min(position, rest - slack) - at, at - max(position, rest + slack)), 0)
}

// Without a tug, a skater stays between where it began and its resting place.
pub spec fn is_on_the_way(start: Skater, position: Point) -> Bool {
  min(start.position.x, start.rest.x) <= position.x <= max(start.position.x, start.rest.x)
    and min(start.position.y, start.rest.y) <= position.y <= max(start.position.y, start.rest.y)
}

pub spec fn Area.has_room_for(self, skater: Skater) -> Bool {
  @holds(skater.position)
    and @low.x + max_tug <= skater.rest.x <= @high.x - max_tug
    and @low.y + max_tug <= skater.rest.y <= @high.y - max_tug
}

pub fn Area.holds(self, point: Point) -> Bool {
  @low.x <= point.x <= @high.x and @low.y <= point.y <= @high.y
}

// Returns the columns of one row whose coils reach into the area.
fn Area.columns_in_reach(self, row: Int, reach: Reach) -> u64 {
  require 0 <= row < max_side
  claim every column in 0..max_side {
    has_line(result, column) == reaches(Coil { column, row }, self, reach)
  }

  columns = Lines.near(@low.x, @high.x, reach)
  var mask = u64(0)
  for column in columns.first..columns.end {
    if reaches(Coil { column, row }, self, reach) { mask |= line_mask(column) }
  }

  mask
}

pub fn reaches(coil: Coil, area: Area, reach: Reach) -> Bool {
  across = gap(coil.column * unit, area.low.x, area.high.x)
  down = gap(coil.row * unit, area.low.y, area.high.y)
  across * across + down * down < reach * reach
}

fn gap(at: Length, low: Length, high: Length) -> Int { max(max(low - at, at - high), 0) }

pub data Zones {
  guarded: CoilSet = CoilSet {},    // These could reach a skater, so no crossing may power them.
  contested: CoilSet = CoilSet {},  // These could reach two skaters, so neither may use them.
}

pub fn Zones.of(areas: [Area], reach: Reach) -> Zones {
  claim every coil: Coil {
    result.guarded.has(coil) == (areas.count(area => reaches(coil, area, reach)) >= 1)
  }

  claim every coil: Coil {
    result.contested.has(coil) == (areas.count(area => reaches(coil, area, reach)) >= 2)
  }

  var zones = Zones {}
  for area in areas { zones.add(area, reach) }
  zones
}

fn Zones.add(edit self, area: Area, reach: Reach) {
  claim every coil: Coil {
    @guarded.has(coil) == ((old @guarded).has(coil) or reaches(coil, area, reach))
  }

  claim every coil: Coil {
    @contested.has(coil)
      == ((old @contested).has(coil) or ((old @guarded).has(coil) and reaches(coil, area, reach)))
  }

  rows = Lines.near(area.low.y, area.high.y, reach)
  prove every coil: Coil {
    if reaches(coil, area, reach) { rows.first <= coil.row < rows.end }
  }

  for row in rows.first..rows.end {
    columns = area.columns_in_reach(row, reach)
    @contested.rows[row] |= @guarded.rows[row] & columns
    @guarded.rows[row] |= columns
  }
}

// Wherever a skater is in its area, any coil that it can feel is one that reaches the area.
pub proof fn no_coil_is_missed(area: Area, position: Point, coil: Coil, reach: Reach) {
  require area.holds(position), position.is_within(reach, Point.of_coil(coil))
  claim reaches(coil, area, reach)

  square_is_smaller(
    gap(coil.column * unit, area.low.x, area.high.x),
    position.x - coil.column * unit,
  )
  square_is_smaller(gap(coil.row * unit, area.low.y, area.high.y), position.y - coil.row * unit)
}

pub proof fn coasting_misses_no_coil(start: Skater, position: Point, coil: Coil, reach: Reach) {
  require is_on_the_way(start, position), position.is_within(reach, Point.of_coil(coil))
  claim could_feel(start, none, coil, reach)

  no_coil_is_missed(Area.covered_by(start, none), position, coil, reach)
}

// No point of one area is within `distance` of any point of the other.
pub spec fn Area.is_clear_of(self, other: Area, distance: Length) -> Bool {
  opaque
  every mine: Point {
    every theirs: Point {
      if @holds(mine) and other.holds(theirs) { not mine.is_within(distance, theirs) }
    }
  }
}

// Returns the indexes of two areas that are closer together than `distance`, the lower first.
pub fn close_pair(areas: [Area], distance: Length) -> (Int, Int)? {
  require distance >= 0
  claim if result is none {
    every i in 0..areas.size {
      every j in 0..areas.size { i == j or areas[i].is_clear_of(areas[j], distance) }
    }
  }

  // From left to right, each area only has to be compared with those that start soon after it.
  var order = List.filled_by(areas.size, index => index)
  order.sort_by_int(index => areas[index].low.x)
  for rank, index in order {
    invariant every a in 0..rank {
      every b in a + 1..order.size { areas[order[a]].is_clear_of(areas[order[b]], distance) }
    }

    area = areas[index]
    for later in rank + 1..order.size {
      other = order[later]
      across = max(areas[other].low.x - area.high.x, 0)
      if across >= distance {
        prove every b in later..order.size { area.is_clear_of(areas[order[b]], distance) } by {
          gaps_keep_clear(area, areas[order[b]], distance, across, 0)
        }

        break
      }

      down = max(max(areas[other].low.y - area.high.y, area.low.y - areas[other].high.y), 0)
      if across * across + down * down < distance * distance {
        return (min(index, other), max(index, other))
      }

      proof gaps_keep_clear(area, areas[other], distance, across, down)
    }
  }

  none
}
