// Fixed-point geometry, with 16 bits of fraction. Neighboring coils are one unit apart.
import ./coils { Coil, max_side }

pub const fraction_bits = 16
pub const unit = 1 << fraction_bits

// There's room for any offset between two places on or near the largest pond.
const max_length = 4 * max_side * unit

pub type Length = Int where -max_length <= it <= max_length
pub type Fraction = Int where 0 <= it <= unit

// A place, or the offset between two. x counts columns, and y counts rows.
pub data Point { x: Length = 0, y: Length = 0 }

// Proofs take one axis at a time.
pub type Axis = x | y

pub spec fn Point.along(self, axis: Axis) -> Int {
  if axis is :x { @x } else { @y }
}

pub fn Point.of_coil(coil: Coil) -> Point { Point { x: coil.column * unit, y: coil.row * unit } }

pub fn Point.plus(self, other: Point) -> Point { Point { x: @x + other.x, y: @y + other.y } }

pub fn Point.minus(self, other: Point) -> Point { Point { x: @x - other.x, y: @y - other.y } }

pub fn Point.lowest(self, other: Point) -> Point {
  Point { x: min(@x, other.x), y: min(@y, other.y) }
}

pub fn Point.highest(self, other: Point) -> Point {
  Point { x: max(@x, other.x), y: max(@y, other.y) }
}

pub fn Point.scaled(self, fraction: Fraction) -> Point {
  Point { x: scale(@x, fraction), y: scale(@y, fraction) }
}

pub fn Point.toward(self, target: Point, fraction: Fraction) -> Point {
  claim result.x == between(@x, target.x, fraction) and result.y == between(@y, target.y, fraction)

  @plus(target.minus(self).scaled(fraction))
}

pub spec fn between(from: Int, to: Int, fraction: Int) -> Int {
  if from <= to {
    from + ((to - from) * fraction).ceil_div(unit)
  } else {
    from - ((from - to) * fraction).ceil_div(unit)
  }
}

pub fn Point.squared_distance(self, other: Point) -> Int {
  (@x - other.x) * (@x - other.x) + (@y - other.y) * (@y - other.y)
}

pub fn Point.is_within(self, distance: Length, other: Point) -> Bool {
  @squared_distance(other) < distance * distance
}

// It rounds away from zero, so that closing a gap by a fraction at a time ends exactly on target.
fn scale(length: Length, fraction: Fraction) -> Length {
  claim min(length, 0) <= result <= max(length, 0)
  claim (result == 0) == (length == 0 or fraction == 0)
  claim result.abs() == (length.abs() * fraction).ceil_div(unit)

  product = length * fraction
  (product + if product > 0 { unit - 1 } else { 0 }) >> fraction_bits
}

// A run of rows or columns, from first up to but not including end.
pub data Lines { first: LineCount, end: LineCount }
type LineCount = Int where 0 <= it <= max_side

// Returns the lines that are closer than `distance` to somewhere between low and high.
pub fn Lines.near(low: Length, high: Length, distance: Length) -> Lines {
  claim every line in 0..max_side {
    (result.first <= line < result.end) == (low - distance < line * unit < high + distance)
  }

  first = ((low - distance) >> fraction_bits) + 1
  end = (high + distance + unit - 1) >> fraction_bits
  Lines { first: first.clamp(0, max_side), end: end.clamp(0, max_side) }
}

pub fn Lines.mask(self) -> u64 {
  claim every line in 0..max_side { coils.has_line(result, line) == (@first <= line < @end) }

  mask_below(@end) & ~mask_below(@first)
}

fn mask_below(end: LineCount) -> u64 {
  if end == max_side { u64.max_value() } else { (u64(1) << end) - 1 }
}
