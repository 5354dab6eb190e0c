// A dance that has been planned from start to finish: its pulse table, and how its timing came out.
import ./coils { CoilSet, each_line }
import ./conductor
import ./dance { Dance }
import ./pond { tick_ms }
import ./pulse_table
import ./route { seconds_text }

// A second of the dance counts as slowed if it's played at less than this percentage of full tempo.
const slow_percent = 90

pub type Show {
  pub readonly dance: Dance,
  pub readonly table_bytes: List<u8> = [],
  pub readonly clocks: List<u32> = [],  // The dance's time at the end of each tick.

  // The real time that's lost in each second of the dance. A slot counts as tick_ms here, and a
  // millisecond as the pond's number of slots, so that nothing has to be rounded.
  delays: List<Int>,

  dark_lights: CoilSet,  // Those that no pulse of the table powers.
  dancing_slots: Int = 0,
  settling_slots: Int = 0,
  pulse_count: Int = 0,
  most_coils: Int = 0,
}

pub fn Show.plan(dance: Dance) -> Show {
  delays = List.filled(dance.length.ceil_div(1000), 0)
  var show = Show { dance, delays, dark_lights: dance.lights }
  var builder = pulse_table.Builder.new(dance.pond), clock = 0
  conductor.perform(dance, tick => {
    builder.add_tick(tick.pulses)
    slots = dance.pond.slots_for(tick.pulses)
    if clock < dance.length {
      // The last tick may have less than a whole stride left, which isn't a delay.
      stride = if tick.clock == dance.length { tick_ms } else { tick.clock - clock }
      show.delays[clock / 1000] += slots * tick_ms - stride * dance.pond.slots
      show.dancing_slots += slots
    } else {
      show.settling_slots += slots
    }

    clock = tick.clock
    show.clocks.push(u32(clock))
    show.pulse_count += tick.pulses.size
    for pulse in tick.pulses {
      show.most_coils = max(show.most_coils, pulse.coil_count())
      show.dark_lights.remove_powered(pulse)
    }
  })

  show.table_bytes = builder.finish()
  show
}

// A stretch of the dance's time, and the percentage of full tempo at which it's played.
pub data Passage { start: Int, end: Int, percent: Int }

pub fn Show.slow_passages(self) -> List<Passage> {
  var passages = List<Passage>(), first = 0
  seconds = @delays.size
  for second in 0..=seconds {
    if second < seconds and @passage(second, second + 1).percent < slow_percent { continue }
    if first < second { passages.push(@passage(first, second)) }
    first = second + 1
  }

  passages
}

fn Show.passage(self, first_second: Int, end_second: Int) -> Passage {
  start = 1000 * first_second
  end = min(1000 * end_second, @dance.length)
  planned = (end - start) * @dance.pond.slots
  Passage {
    start,
    end,
    percent: 100 * planned / (planned + @delays[first_second..end_second].sum()),
  }
}

fn Show.real_ms(self, slots: Int) -> Int { slots * tick_ms / @dance.pond.slots }

// `moves` says whose timing was changed before the dance was planned.
pub fn Show.report(self, moves: [Text] = []) -> List<Text> {
  played = seconds_text(@real_ms(@dancing_slots))
  settling = seconds_text(@real_ms(@settling_slots))
  var lines: List<Text> = [
    "{seconds_text(@dance.length)} of dance plays in {played}, and settles in {settling}",
    "{@pulse_count.with_noun("pulse", "pulses")} in {@clocks.size.with_noun("tick", "ticks")}",
    "at most {@most_coils} of the supply's {@dance.pond.supply} coils powered at once",
  ]

  for Passage { start, end, percent } in @slow_passages() {
    lines.push("slowed to {percent}% from {seconds_text(start)} to {seconds_text(end)}")
  }

  lines.extend(moves)
  for dancer in @dance.dancers {
    home = dancer.home(@dance.pond)
    lines.push("{dancer.name} starts on column {home.column}, row {home.row}")
  }

  for row, columns in @dark_lights.rows {
    each_line(columns, column => lines.push("the light on column {column}, row {row} never glows"))
  }

  lines
}
