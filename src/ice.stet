// Simulates the skaters. It knows nothing of routes or intentions: a skater is pulled by every
// powered coil within its reach.
import ./coils { Coil, Pulse, each_line }
import ./geometry { Fraction, Lines, Point, fraction_bits, unit }
import ./pond { Pond, Reach }

// A coil at a distance d moves a skater's resting place by strength * u * (1 - u * u), where u is
// d / reach. That's nothing at the coil's center or at the edge of its reach, and at most 0.385 of
// the strength in between.
const strength = 2 * unit / 5
pub const max_tug = 2 * strength / 5

// A skater that's left alone glides about as far as it would in this many ticks at its present
// speed.
pub const glide_ticks = 2

// Drag is proportional to speed, so a velocity is the same thing as the place where the skater
// would coast to rest. In that form, a tug has the same effect however long its tick lasts.
pub data Skater { position: Point, rest: Point }

pub fn Skater.standing_on(coil: Coil) -> Skater {
  Skater { position: Point.of_coil(coil), rest: Point.of_coil(coil) }
}

// Coasts through one slot.
fn Skater.glide(edit self, drag: Fraction) {
  // It never overshoots or swerves.
  claim @rest == old @rest
  claim min(old @position.x, @rest.x) <= @position.x <= max(old @position.x, @rest.x)
  claim min(old @position.y, @rest.y) <= @position.y <= max(old @position.y, @rest.y)

  @position = @position.toward(@rest, drag)
}

// gain is strength / reach^3, worked out once so that a tug needs no division.
pub type Magnet { pub readonly reach: Reach, gain: Fraction }
  claim @gain * @reach * @reach * @reach <= strength * unit * unit * unit

pub fn Magnet.new(reach: Reach) -> Magnet {
  claim result.reach == reach

  Magnet { reach, gain: strength * unit / reach * unit / reach * unit / reach }
}

// Returns how far one pulse moves the resting place of a skater at `position`, or none if the coil
// is out of reach.
pub fn Magnet.tug(self, position: Point, coil: Coil) -> Point? {
  claim (result is not none) == position.is_within(@reach, Point.of_coil(coil))
  claim if result is some(tug) { tug.x.abs() <= max_tug and tug.y.abs() <= max_tug }

  center = Point.of_coil(coil)
  slack = @reach * @reach - position.squared_distance(center)
  if slack <= 0 { return none }
  proof tug_is_small(self, (center.x - position.x).abs(), slack)
  proof tug_is_small(self, (center.y - position.y).abs(), slack)
  center.minus(position).scaled((slack * @gain) >> (2 * fraction_bits))
}

// Calls visit with each coil that the pulse powers within reach of `position`, and with its tug.
pub inline fn Magnet.each_tug(self, position: Point, pulse: Pulse, visit: fn(Coil, Point)) {
  rows = pulse.rows & Lines.near(position.y, position.y, @reach).mask()
  if rows == 0 { return }
  columns = pulse.columns & Lines.near(position.x, position.x, @reach).mask()
  each_line(rows, row => each_line(columns, column => {
    coil = Coil { column, row }
    if @tug(position, coil) is some(tug) { visit(coil, tug) }
  }))
}

pub type Ice { pub readonly skaters: List<Skater>, pub readonly magnet: Magnet, drag: Fraction }

pub fn Ice.new(pond: Pond, homes: [Coil]) -> Ice {
  Ice {
    skaters: homes.map(home => Skater.standing_on(home)),
    magnet: Magnet.new(pond.reach),
    drag: unit / (glide_ticks * pond.slots),
  }
}

// Plays one slot, and calls on_tug with each skater's index and each coil that pulled it.
pub inline fn Ice.play(edit self, pulse: Pulse, on_tug: fn(Int, Coil)) {
  for index, edit skater in @skaters {
    @magnet.each_tug(skater.position, pulse, (coil, tug) => {
      skater.rest = skater.rest.plus(tug)
      on_tug(index, coil)
    })

    skater.glide(@drag)
  }
}

// `offset` is how far the coil is along one axis.
proof fn tug_is_small(magnet: Magnet, offset: Int, slack: Int) {
  require offset >= 0, 0 < slack <= magnet.reach * magnet.reach - offset * offset
  claim offset * ((slack * magnet.gain) >> (2 * fraction_bits)) <= max_tug * unit

  reach = magnet.reach
  gain = magnet.gain
  fraction = (slack * gain) >> (2 * fraction_bits)

  // u * (1 - u * u) peaks near 7 / 12, and its tangent there keeps it under 343 / 864.
  square_keeps_sign(12 * offset - 7 * reach, 6 * offset + 7 * reach)
  prove offset * slack <= offset * (reach * reach - offset * offset)
  prove offset * reach * reach >= 0
  prove 864 * offset * slack <= 343 * reach * reach * reach
  prove 864 * offset * slack * gain <= 343 * reach * reach * reach * gain
  prove fraction * unit * unit <= slack * gain
  prove offset * fraction * unit * unit <= offset * slack * gain
}

proof fn square_keeps_sign(root: Int, factor: Int) {
  require factor >= 0
  claim root * root * factor >= 0

  prove root * root >= 0
}
