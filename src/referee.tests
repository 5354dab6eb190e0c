// Replays a pulse table in the slow and obvious way, and judges it by the rules in NOTES.md. It
// shares no physics, masks or zones with the planner. It only borrows the table's reader, and the
// dancers' marks and homes.
import ./coils { Pulse }
import ./pond { Pond }
import ./pulse_table { Table }
import ./show { Show }

const one = 65_536

data Figure { x: Int, y: Int, rest_x: Int, rest_y: Int }

fn part_of(length: Int, fraction: Int) -> Int {
  length.sign() * (length.abs() * fraction).ceil_div(one)
}

fn is_near(across: Int, down: Int, distance: Int) -> Bool {
  across * across + down * down < distance * distance
}

fn powered_coils(pulse: Pulse) -> List<(Int, Int)> {
  var powered = List<(Int, Int)>()
  for row in 0..64 {
    if (pulse.rows >> row) % 2 == 0 { continue }
    for column in 0..64 {
      if (pulse.columns >> column) % 2 == 1 { powered.push((column * one, row * one)) }
    }
  }

  powered
}

// Returns the first rule that the show breaks.
pub fn broken_rule(planned: Show) -> Text? {
  dance = planned.dance
  start = dance.dancers.map(dancer => {
    home = dancer.home(dance.pond)
    Figure {
      x: home.column * one,
      y: home.row * one,
      rest_x: home.column * one,
      rest_y: home.row * one,
    }
  })

  var ticks = List<List<Pulse>>()
  Table.open(planned.table_bytes).each_tick((_, pulses) => ticks.push(copy pulses))

  var figures = copy start, clock = 0
  for tick, pulses in ticks {
    if play_tick(edit figures, pulses, dance.pond) is some(rule) { return rule }
    if clock == dance.length { continue }
    if not (clock <= planned.clocks[tick] <= clock + 20) { return "the clock jumped" }
    clock = planned.clocks[tick]
    for i, figure in figures {
      mark = dance.dancers[i].mark(clock)
      if not is_near(figure.x - mark.x, figure.y - mark.y, one * 3 / 4) { return "out of step" }
    }
  }

  if clock != dance.length { return "the dance was cut short" }
  if figures != start { return "it didn't end as it began" }
  none
}

fn play_tick(edit figures: List<Figure>, pulses: [Pulse], pond: Pond) -> Text? {
  gain = (one * 2 / 5) * one / pond.reach * one / pond.reach * one / pond.reach
  var tugged = Set<Int>()
  for slot in 0..max(pulses.size, pond.slots) {
    powered = powered_coils(pulses.get(slot) else Pulse {})
    if powered.size > pond.supply { return "over the supply's limit" }
    for (x, y) in powered {
      if figures.count(figure => is_near(x - figure.x, y - figure.y, pond.reach)) > 1 {
        return "one coil tugged two skaters"
      }

      for i, edit figure in figures {
        (across, down) = (x - figure.x, y - figure.y)
        if not is_near(across, down, pond.reach) { continue }
        if not tugged.add(i) { return "a skater was tugged twice in a tick" }
        pull = (pond.reach.pow(2) - across.pow(2) - down.pow(2)) * gain / one / one
        figure.rest_x += part_of(across, pull)
        figure.rest_y += part_of(down, pull)
      }
    }

    for edit figure in figures {
      figure.x += part_of(figure.rest_x - figure.x, one / (2 * pond.slots))
      figure.y += part_of(figure.rest_y - figure.y, one / (2 * pond.slots))
    }

    for i, figure in figures {
      if figures[..i].any(other => is_near(figure.x - other.x, figure.y - other.y, one)) {
        return "two skaters touched"
      }
    }
  }

  none
}
