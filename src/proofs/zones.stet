part of zones

proof fn gaps_keep_clear(area: Area, other: Area, distance: Length, across: Int, down: Int) {
  require 0 <= across <= max(other.low.x - area.high.x, 0)
  require 0 <= down <= max(max(other.low.y - area.high.y, area.low.y - other.high.y), 0)
  require across * across + down * down >= distance * distance
  claim area.is_clear_of(other, distance) and other.is_clear_of(area, distance)

  prove every mine: Point {
    every theirs: Point {
      if area.holds(mine) and other.holds(theirs) {
        not mine.is_within(distance, theirs) and not theirs.is_within(distance, mine)
      }
    }
  }
}

proof fn square_is_smaller(small: Int, large: Int) {
  require 0 <= small <= max(large, -large)
  claim small * small <= large * large
}
