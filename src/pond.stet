// The ornament's hardware.
import ./coils { Pulse, Side, Supply }
import ./geometry { Point, unit }

// A tick lasts this long at full tempo.
pub const tick_ms = 20

// How far a magnet feels a coil. With much less, a skater on one coil couldn't be pulled to the
// next.
pub type Reach = Int where min_reach <= it <= max_reach
pub const min_reach = 5 * unit / 4
pub const max_reach = 4 * unit

// How many pulses the drivers can fire in a tick at full tempo. Each takes one slot of time.
pub type Slots = Int where 1 <= it <= max_slots
pub const max_slots = 64

pub data Pond { columns: Side, rows: Side, supply: Supply, reach: Reach, slots: Slots }

pub fn Pond.holds(self, point: Point) -> Bool {
  0 <= point.x <= (@columns - 1) * unit and 0 <= point.y <= (@rows - 1) * unit
}

pub fn Pond.nearest_to(self, point: Point) -> Point {
  Point { x: point.x.clamp(0, (@columns - 1) * unit), y: point.y.clamp(0, (@rows - 1) * unit) }
}

// A tick with spare slots idles through them. One with too many pulses runs long, for everyone.
pub fn Pond.slots_for(self, pulses: [Pulse]) -> Size { max(@slots, pulses.size) }

// Calls visit with what the drivers do in each slot of a tick.
pub inline fn Pond.each_slot<E>(self, pulses: [Pulse], visit: fn(Pulse) fails E) {
  for slot in 0..@slots_for(pulses) { visit(pulse_in(pulses, slot)) }
}

pub fn pulse_in(pulses: [Pulse], slot: Int) -> Pulse { pulses.get(slot) else Pulse {} }
