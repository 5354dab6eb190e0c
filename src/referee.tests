// Replays a pulse table in the slow and obvious way, and judges it by the rules in NOTES.md. It
// shares no physics, masks, zones or routes with the planner, and reads the dance's text for
// itself. It only borrows the table's reader. It's told the homes and each tick's clock, and checks
// both.
import ./coils { Pulse }
import ./plain_dance { Place, PlainDance }
import ./pulse_table { Table }
import ./show { Show }

const one = 65_536

// The program's marks are rounded, so they can be this far from the plain dance's.
const rounding = 0.002

data PlainSkater { x: Int, y: Int, rest_x: Int, rest_y: Int }

fn in_coils(x: Int, y: Int) -> Place { Place { x: F64(x) / F64(one), y: F64(y) / F64(one) } }

fn part_of(length: Int, fraction: Int) -> Int {
  length.sign() * (length.abs() * fraction).ceil_div(one)
}

fn is_near(across: Int, down: Int, distance: Int) -> Bool {
  across * across + down * down < distance * distance
}

fn powered_coils(pulse: Pulse) -> List<(Int, Int)> {
  var powered = List<(Int, Int)>()
  for row in 0..64 {
    if (pulse.rows >> row) % 2 == 0 { continue }
    for column in 0..64 {
      if (pulse.columns >> column) % 2 == 1 { powered.push((column, row)) }
    }
  }

  powered
}

fn at_home(planned: Show) -> List<PlainSkater> {
  planned.dance.dancers.map(dancer => {
    home = dancer.home(planned.dance.pond)
    (x, y) = (home.column * one, home.row * one)
    PlainSkater { x, y, rest_x: x, rest_y: y }
  })
}

fn ticks_of(planned: Show) -> List<List<Pulse>> {
  var ticks = List<List<Pulse>>()
  Table.open(planned.table_bytes).each_tick((_, pulses) => ticks.push(copy pulses))
  ticks
}

// What one slot did. The coils are each a column and a row.
pub data Slot { powered: List<(Int, Int)>, tugging: List<(Int, Int)>, places: List<Place> }

// Returns each slot of the show, with the dance's time at the end of its tick.
pub fn slots_of(text: Str, planned: Show) -> List<(Slot, Int)> {
  dance = PlainDance.of(text)
  var skaters = at_home(planned), slots = List<(Slot, Int)>()
  for tick, pulses in ticks_of(planned) {
    clock = Int(planned.clocks[tick])
    broken = play_tick(edit skaters, pulses, dance, slot => slots.push((slot, clock)))
    if broken is not none { panic("the show breaks a rule") }
  }

  slots
}

// Returns the first rule that the show breaks, as a performance of the dance in `text`.
pub fn broken_rule(text: Str, planned: Show) -> Text? {
  dance = PlainDance.of(text)
  length = dance.length()
  start = at_home(planned)
  if start.size != dance.parts.size { return "a skater is missing" }
  for i, skater in start {
    (home, mark) = (in_coils(skater.x, skater.y), dance.onto_pond(dance.parts[i].mark(0)))
    if max((home.x - mark.x).abs(), (home.y - mark.y).abs()) > 0.5 + rounding {
      return "a skater didn't start on the nearest coil"
    }
  }

  var skaters = copy start, clock = 0
  var widest_miss = 0.0  // Of the marks at the times that the clock has passed over.
  for tick, pulses in ticks_of(planned) {
    before = copy skaters
    if play_tick(edit skaters, pulses, dance, _ => {}) is some(rule) { return rule }
    if broken_light_rule(before, pulses, dance) is some(rule) { return rule }
    if clock == length { continue }
    if not (clock <= planned.clocks[tick] <= clock + 20) { return "the clock jumped" }
    earlier = replace(edit clock, planned.clocks[tick])
    for i, skater in skaters {
      mark = dance.parts[i].mark(clock)
      if in_coils(skater.x, skater.y).distance(mark) >= 0.75 { return "out of step" }
      headed = in_coils(before[i].rest_x, before[i].rest_y)
      for passed in earlier + 1..clock {
        widest_miss = max(widest_miss, headed.distance(dance.parts[i].mark(passed)))
      }

      if headed.distance(mark) < 0.1 - rounding
          and headed != in_coils(skater.rest_x, skater.rest_y) {
        return "a skater was tugged while it was on course"
      }
    }
  }

  if widest_miss >= 0.5 { return "part of a route was left out" }
  if clock != length { return "the dance was cut short" }
  if skaters != start { return "it didn't end as it began" }
  none
}

// A light is powered once in a tick. It may only be dark if it's within reach of the box between a
// skater and its resting place, or of where one tug could take that, which is under 0.23 further.
fn broken_light_rule(skaters: [PlainSkater], pulses: [Pulse], dance: PlainDance) -> Text? {
  if dance.lights.is_empty() { return none }
  powered = pulses.flat_map(pulse => powered_coils(pulse))
  limit = (dance.reach_thousandths + 230) * one / 1000
  for light in dance.lights {
    times = powered.count(coil => coil == light)
    if times > 1 { return "a light was powered twice in a tick" }
    (x, y) = (light.0 * one, light.1 * one)
    is_passed = skaters.any(
      skater => is_near(
        x - x.clamp(min(skater.x, skater.rest_x), max(skater.x, skater.rest_x)),
        y - y.clamp(min(skater.y, skater.rest_y), max(skater.y, skater.rest_y)),
        limit,
      )
    )

    if times == 0 and not is_passed { return "a light was left dark" }
  }

  none
}

fn play_tick(
  edit skaters: List<PlainSkater>,
  pulses: [Pulse],
  dance: PlainDance,
  on_slot: fn(Slot),
) -> Text? {
  reach = dance.reach_thousandths * one / 1000
  gain = (one * 2 / 5) * one / reach * one / reach * one / reach
  var tugged = Set<Int>()
  for slot in 0..max(pulses.size, dance.slots) {
    powered = powered_coils(pulses.get(slot) else Pulse {})
    if powered.size > dance.supply { return "over the supply's limit" }
    var tugging = List<(Int, Int)>()
    for (column, row) in powered {
      (x, y) = (column * one, row * one)
      if skaters.count(skater => is_near(x - skater.x, y - skater.y, reach)) > 1 {
        return "one coil tugged two skaters"
      }

      for i, edit skater in skaters {
        (across, down) = (x - skater.x, y - skater.y)
        if not is_near(across, down, reach) { continue }
        if not tugged.add(i) { return "a skater was tugged twice in a tick" }
        tugging.push((column, row))
        pull = (reach.pow(2) - across.pow(2) - down.pow(2)) * gain / one / one
        skater.rest_x += part_of(across, pull)
        skater.rest_y += part_of(down, pull)
      }
    }

    for edit skater in skaters {
      skater.x += part_of(skater.rest_x - skater.x, one / (2 * dance.slots))
      skater.y += part_of(skater.rest_y - skater.y, one / (2 * dance.slots))
    }

    for i, skater in skaters {
      if skaters[..i].any(other => is_near(skater.x - other.x, skater.y - other.y, one)) {
        return "two skaters touched"
      }
    }

    on_slot(Slot { powered, tugging, places: skaters.map(skater => in_coils(skater.x, skater.y)) })
  }

  none
}
