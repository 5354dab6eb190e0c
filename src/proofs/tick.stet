// Why a planned tick is safe to play. The plan only powers a skater's own coil within reach of
// where it can get to, so it gets at most one tug, so it stays in its area. The last part is by
// induction on slots.
part of tick

spec fn Tick.is_safe_for(self, ice: Ice) -> Bool {
  @areas.size == ice.skaters.size
    and (every i, area in @areas { area.has_room_for(ice.skaters[i]) })
    and are_clear(@areas)
    and tugs_only(@choices, @pulses, ice.skaters, @areas, ice.magnet.reach)
}

spec fn are_clear(areas: [Area]) -> Bool {
  every i in 0..areas.size {
    every j in 0..areas.size { i == j or areas[i].is_clear_of(areas[j], unit) }
  }
}

// A skater that has no coil only coasts, so it can't get to all of its area.
spec fn may_reach(coil: Coil, skater: Skater, area: Area, choice: Coil?, reach: Reach) -> Bool {
  zones.reaches(coil, area, reach)
    and (choice is not none or zones.could_feel(skater, none, coil, reach))
}

// Only a skater's own coil is powered where it may reach it. That's powered once, and isn't shared.
spec fn tugs_only(
  choices: [Coil?],
  pulses: [Pulse],
  skaters: [Skater],
  areas: [Area],
  reach: Reach,
) -> Bool {
  choices.size == areas.size == skaters.size
    and (every i, area in areas {
      every pulse in pulses {
        every coil: Coil {
          if pulse.powers(coil) and may_reach(coil, skaters[i], area, choices[i], reach) {
            choices[i] == coil
          }
        }
      }
    })
    and (every i, choice in choices {
      if choice is some(coil) {
        pulses.count(pulse => pulse.powers(coil)) == 1
          and every j, other in choices { i == j or other != choice }
      }
    })
}

proof fn only_choices_are_felt(
  skaters: [Skater],
  areas: [Area],
  reach: Reach,
  guarded: CoilSet,
  contested: CoilSet,
  choices: [Coil?],
  safe_lights: CoilSet,
  wanted: CoilSet,
  pulses: [Pulse],
) {
  require choices.size == areas.size == skaters.size
  require every coil: Coil {
    guarded.has(coil) == (areas.count(area => zones.reaches(coil, area, reach)) >= 1)
  }

  require every coil: Coil {
    contested.has(coil) == (areas.count(area => zones.reaches(coil, area, reach)) >= 2)
  }

  require every i, choice in choices {
    if choice is some(coil) {
      zones.reaches(coil, areas[i], reach) and not contested.has(coil)
    }
  }

  require every i, skater in skaters {
    every coil: Coil {
      if safe_lights.has(coil) { not may_reach(coil, skater, areas[i], choices[i], reach) }
    }
  }

  require every coil: Coil {
    wanted.has(coil) == (safe_lights.has(coil) or choices.has(coil))
  }

  require every coil: Coil {
    if guarded.has(coil) {
      pulses.count(pulse => pulse.powers(coil)) == Int(wanted.has(coil))
    }
  }

  claim tugs_only(choices, pulses, skaters, areas, reach)
}

// Once this many slots have been played, each skater is still in its area, and its resting place
// hasn't moved unless its own coil has fired.
spec fn Tick.has_reached(self, start: Ice, played: Int, now: Ice) -> Bool {
  now.magnet == start.magnet
    and now.skaters.size == start.skaters.size == @choices.size == @areas.size
    and every i, skater in now.skaters { @keeps_to_area(i, start.skaters[i], played, skater) }
}

spec fn Tick.keeps_to_area(self, i: Int, start: Skater, played: Int, now: Skater) -> Bool {
  0 <= i < min(@areas.size, @choices.size)
    and @areas[i].holds(now.position)
    and @areas[i].holds(now.rest)
    and (now.rest == start.rest or @has_fired(@choices[i], played))
    and (@choices[i] is not none or zones.is_on_the_way(start, now.position))
}

spec fn Tick.has_fired(self, choice: Coil?, played: Int) -> Bool {
  choice is some(coil) and any slot in 0..min(played, @pulses.size) { @pulses[slot].powers(coil) }
}

proof fn slot_is_safe(tick: Tick, start: Ice, played: Int, now: Ice) {
  require tick.is_safe_for(start), tick.has_reached(start, played, now)
  claim tick.tugs_nobody_else(now, pulse_in(tick.pulses, played))
  claim are_apart(now.skaters)

  pulse = pulse_in(tick.pulses, played)
  prove every i, skater in now.skaters {
    every coil: Coil {
      if now.magnet.feels(skater.position, pulse, coil) { tick.choices[i] == coil }
    }
  } by {
    if now.magnet.feels(skater.position, pulse, coil) {
      zones.no_coil_is_missed(tick.areas[i], skater.position, coil, now.magnet.reach)
      if tick.choices[i] is none {
        zones.coasting_misses_no_coil(start.skaters[i], skater.position, coil, now.magnet.reach)
      }
    }
  }
}

proof fn slot_keeps_areas(tick: Tick, start: Ice, played: Int, now: Ice, next: Ice) {
  require played >= 0, tick.is_safe_for(start), tick.has_reached(start, played, now)
  require tick.tugs_nobody_else(now, pulse_in(tick.pulses, played))
  require next.magnet == now.magnet, next.skaters.size == now.skaters.size
  require every i, skater in next.skaters {
    now.magnet.moves(now.skaters[i], pulse_in(tick.pulses, played), skater)
  }

  claim tick.has_reached(start, played + 1, next)

  prove every i, skater in next.skaters {
    tick.keeps_to_area(i, start.skaters[i], played + 1, skater)
  } by {
    skater_keeps_area(tick, i, now.magnet, played, start.skaters[i], now.skaters[i], skater)
  }
}

// Its coil fires just once, so a tug can only find the resting place where the tick began with it.
proof fn skater_keeps_area(
  tick: Tick,
  i: Int,
  magnet: Magnet,
  played: Int,
  start: Skater,
  now: Skater,
  next: Skater,
) {
  require played >= 0, tick.keeps_to_area(i, start, played, now), tick.areas[i].has_room_for(start)
  require if tick.choices[i] is some(coil) { tick.pulses.count(pulse => pulse.powers(coil)) == 1 }
  require magnet.feels_only(now.position, pulse_in(tick.pulses, played), tick.choices[i])
  require magnet.moves(now, pulse_in(tick.pulses, played), next)
  claim tick.keeps_to_area(i, start, played + 1, next)

  if tick.choices[i] is some(coil) and pulse_in(tick.pulses, played).powers(coil) {
    prove every slot in 0..played { not tick.pulses[slot].powers(coil) }
  }
}
