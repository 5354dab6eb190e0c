// Simulates the skaters. It knows nothing of routes or intentions: a skater is pulled by every
// powered coil within its reach.
part proofs/ice

import ./coils { Coil, Pulse, has_line }
import ./geometry { Fraction, Lines, Point, fraction_bits, unit }
import ./pond { Pond, Reach }

// A coil at a distance d moves a skater's resting place by strength * u * (1 - u * u), where u is
// d / reach. That's nothing at the coil's center or at the edge of its reach, and at most 0.385 of
// the strength in between.
const strength = 2 * unit / 5
pub const max_tug = 2 * strength / 5

// A skater that's left alone glides about as far as it would in this many ticks at its present
// speed.
pub const glide_ticks = 2

// Where a skater really is, which may not be where its Dancer says that it should be.
//
// Drag is proportional to speed, so a velocity is the same thing as the place where the skater
// would coast to rest. In that form, a tug has the same effect however long its tick lasts.
pub data Skater { position: Point, rest: Point }

pub fn Skater.standing_on(coil: Coil) -> Skater {
  Skater { position: Point.of_coil(coil), rest: Point.of_coil(coil) }
}

// Coasts through one slot.
fn Skater.glide(edit self, drag: Fraction) {
  // It never overshoots or swerves.
  claim @rest == old @rest
  claim min(old @position.x, @rest.x) <= @position.x <= max(old @position.x, @rest.x)
  claim min(old @position.y, @rest.y) <= @position.y <= max(old @position.y, @rest.y)

  @position = @position.toward(@rest, drag)
}

// gain is strength / reach^3, worked out once so that a tug needs no division.
pub type Magnet { pub readonly reach: Reach, gain: Fraction }
  claim @gain * @reach * @reach * @reach <= strength * unit * unit * unit

pub fn Magnet.new(reach: Reach) -> Magnet {
  claim result.reach == reach

  Magnet { reach, gain: strength * unit / reach * unit / reach * unit / reach }
}

// Returns how far one pulse moves the resting place of a skater at `position`, or none if the coil
// is out of reach.
pub fn Magnet.tug(self, position: Point, coil: Coil) -> Point? {
  claim (result is not none) == position.is_within(@reach, Point.of_coil(coil))
  claim if result is some(tug) { tug.x.abs() <= max_tug and tug.y.abs() <= max_tug }

  center = Point.of_coil(coil)
  slack = @reach * @reach - position.squared_distance(center)
  if slack <= 0 { return none }
  proof tug_is_small(self, (center.x - position.x).abs(), slack)
  proof tug_is_small(self, (center.y - position.y).abs(), slack)
  center.minus(position).scaled((slack * @gain) >> (2 * fraction_bits))
}

pub spec fn Magnet.feels(self, position: Point, pulse: Pulse, coil: Coil) -> Bool {
  pulse.powers(coil) and position.is_within(@reach, Point.of_coil(coil))
}

// No coil of the pulse is felt, unless it's `own`.
pub spec fn Magnet.feels_only(self, position: Point, pulse: Pulse, own: Coil?) -> Bool {
  every coil: Coil {
    if @feels(position, pulse, coil) { own == coil }
  }
}

// The tug that a pulse gives through one coil, if it has any.
pub spec fn Magnet.tug_through(self, position: Point, pulse: Pulse, own: Coil?) -> Point {
  if own is some(coil) and pulse.powers(coil) {
    @tug(position, coil) else Point {}
  } else {
    Point {}
  }
}

// Adds up the tugs of the coils that the pulse powers within reach of `position`, and calls on_tug
// with each of those coils.
pub inline fn Magnet.pull(self, position: Point, pulse: Pulse, on_tug: fn(Coil)) -> Point {
  claim every own: Coil? {
    if @feels_only(position, pulse, own) { result == @tug_through(position, pulse, own) }
  }

  var total = Point {}
  rows = Lines.near(position.y, position.y, @reach)
  prove every coil: Coil {
    if @feels(position, pulse, coil) {
      rows.first <= coil.row < rows.end and pulse.rows & rows.mask() != 0
    }
  } by {
    felt_lines_are_near(self, position, pulse, coil)
  }

  if pulse.rows & rows.mask() == 0 { return total }
  columns = Lines.near(position.x, position.x, @reach)
  prove every coil: Coil {
    if @feels(position, pulse, coil) {
      columns.first <= coil.column < columns.end and pulse.columns & columns.mask() != 0
    }
  } by {
    felt_lines_are_near(self, position, pulse, coil)
  }

  if pulse.columns & columns.mask() == 0 { return total }
  for row in rows.first..rows.end {
    if not has_line(pulse.rows, row) { continue }
    for column in columns.first..columns.end {
      invariant @has_summed(position, pulse, column, row, total)

      if not has_line(pulse.columns, column) { continue }
      coil = Coil { column, row }
      tug = @tug(position, coil) else continue
      total = total.plus(tug)
      on_tug(coil)
    }
  }

  total
}

pub type Ice { pub readonly skaters: List<Skater>, pub readonly magnet: Magnet, drag: Fraction }

pub fn Ice.new(pond: Pond, homes: [Coil]) -> Ice {
  claim result.magnet.reach == pond.reach
  claim result.skaters == homes.map(home => Skater.standing_on(home))

  Ice {
    skaters: homes.map(home => Skater.standing_on(home)),
    magnet: Magnet.new(pond.reach),
    drag: unit / (glide_ticks * pond.slots),
  }
}

// Plays one slot, and calls on_tug with each skater's index and each coil that pulled it.
pub inline fn Ice.play(edit self, pulse: Pulse, on_tug: fn(Int, Coil)) {
  claim @magnet == old @magnet, @skaters.size == old @skaters.size
  claim every index, skater in @skaters { @magnet.moves(old @skaters[index], pulse, skater) }

  for index, edit skater in @skaters {
    // Most slots tug nobody, and skipping the sum for those is measurably faster.
    pull = @magnet.pull(skater.position, pulse, coil => on_tug(index, coil))
    if pull != Point {} { skater.rest = skater.rest.plus(pull) }
    skater.glide(@drag)
  }
}

// In a slot, a skater only glides toward its resting place. If it feels no more than one coil, that
// place moves by just that coil's tug.
pub spec fn Magnet.moves(self, from: Skater, pulse: Pulse, to: Skater) -> Bool {
  min(from.position.x, to.rest.x) <= to.position.x <= max(from.position.x, to.rest.x)
    and min(from.position.y, to.rest.y) <= to.position.y <= max(from.position.y, to.rest.y)
    and every own: Coil? {
      if @feels_only(from.position, pulse, own) {
        tug = @tug_through(from.position, pulse, own)
        to.rest.x == from.rest.x + tug.x and to.rest.y == from.rest.y + tug.y
      }
    }
}
