// Plans one tick, and plays it on the simulated ice. Planning picks a coil for each skater and the
// lights that are safe to power, and divides those into pulses whose crossings reach nobody.
part proofs/tick

import ./coils { Coil, CoilSet, Pulse }
import ./coloring
import ./dance { Dance }
import ./geometry { Length, Point, unit }
import ./ice { Ice, Magnet, Skater }
import ./lights
import ./pond { Reach, pulse_in }
import ./route { Time }
import ./steering { Tactic }
import ./tactics
import ./trouble { Trouble }
import ./zones { Area, Zones }

const figure_width = unit

// What the conductor asks of a tick.
pub data Cue {
  clock: Time,
  aims: [Point],      // Where each skater is to be steered.
  tolerance: Length,  // A skater that's headed this near to its aim is left to coast.
  tactic: Tactic,
}

pub data Tick {
  areas: List<Area>,     // All that each skater can cover.
  choices: List<Coil?>,  // The coil that's meant for each skater.
  pulses: List<Pulse>,
  clock: Time,  // The dance's time when the tick ends.
}

pub fn play_tick(edit ice: Ice, dance: Dance, cue: Cue) -> Tick {
  proved require is_ready(ice, dance, cue)

  // What's played is one planned tick, with every pulse in its own slot, and that's what's
  // returned.
  claim before Ice.play(_, pulse, _) {
    last plan_tick returned tick and pulse == (tick.pulses.get(Ice.play.calls.size) else Pulse {})
  }

  claim if succeeds {
    plan_tick.calls.size == 1
      and plan_tick returned result
      and Ice.play.calls.size == max(dance.pond.slots, result.pulses.size)
  }

  // Wherever the skaters have got to when a pulse fires, each feels no coil but its own.
  claim before Ice.play(now, pulse, _) {
    last plan_tick returned tick and tick.tugs_nobody_else(now, pulse)
  }

  // Lights are only dark when they could tug someone, and are never powered twice.
  claim if succeeds { result.keeps_lit(dance.lights, old ice) }

  // Nobody touches, before or after any slot.
  claim before Ice.play(now, _, _) { are_apart(now.skaters) }
  claim if succeeds { are_apart(ice.skaters) }

  claim if succeeds {
    every pulse in result.pulses { pulse.coil_count() <= dance.pond.supply }
  }

  claim is_ready(ice, dance, cue)
  claim if succeeds { result.clock == cue.clock }

  tick = plan_tick(ice, dance, cue)
  spec start = ice
  for slot in 0..dance.pond.slots_for(tick.pulses) {
    invariant slot == Ice.play.calls.size

    // Everyone is still in their area, which is all that the plan relies on.
    invariant tick.has_reached(start, slot, ice)

    spec earlier = ice
    proof slot_is_safe(tick, start, slot, earlier)
    ice.play(pulse_in(tick.pulses, slot), (index, coil) => {
      // The claims above rule this out. It's kept for builds and tests that skip the proofs.
      if tick.choices[index] != coil { panic("a pulse tugged a skater that it wasn't meant for") }
    })

    proof slot_keeps_areas(tick, start, slot, earlier, ice)
  }

  tick
}

fn plan_tick(ice: Ice, dance: Dance, cue: Cue) -> Tick {
  proved require is_ready(ice, dance, cue)
  claim if succeeds {
    every pulse in result.pulses { pulse.coil_count() <= dance.pond.supply }
  }

  claim if succeeds { result.is_safe_for(ice) and result.clock == cue.clock }
  claim if succeeds { result.keeps_lit(dance.lights, ice) }

  // Each skater's coil is the one that steers it to its aim, and no crowd makes it lose that tug.
  claim if succeeds {
    every i, choice in result.choices {
      contested = Zones.of(result.areas, dance.pond.reach).contested
      choice == steering.best_coil(
        ice.skaters[i],
        cue.aims[i],
        cue.tolerance,
        dance.pond,
        ice.magnet,
        contested,
        tactics.for_skater(cue.tactic, cue.aims[i], dance.pond),
      )
    }
  }

  claim if succeeds {
    every choice in result.choices {
      if choice is some(coil) { result.pulses.count(pulse => pulse.powers(coil)) == 1 }
    }
  }

  pond = dance.pond
  areas = ice.skaters.map(skater => Area.swept_by(skater))
  if zones.close_pair(areas, figure_width) is some((first, second)) {
    fail Trouble.of_collision(first, second, dance, cue.clock)
  }

  Zones { guarded, contested } = Zones.of(areas, pond.reach)
  choices = List.filled_by(areas.size, index => {
    (skater, aim) = (ice.skaters[index], cue.aims[index])
    tactic = tactics.for_skater(cue.tactic, aim, pond)
    steering.best_coil(skater, aim, cue.tolerance, pond, ice.magnet, contested, tactic)
  })

  prove every i, choice in choices {
    if choice is some(coil) {
      zones.reaches(coil, areas[i], pond.reach) and not contested.has(coil)
    }
  } by {
    if choice is some(coil) {
      zones.no_coil_is_missed(areas[i], ice.skaters[i].position, coil, pond.reach)
    }
  }

  safe_lights = lights.out_of_reach(dance.lights, ice.skaters, choices, pond.reach)
  var wanted = copy safe_lights
  for done, choice in choices {
    invariant every coil: Coil {
      wanted.has(coil) == (safe_lights.has(coil) or choices[..done].has(coil))
    }

    if choice is some(coil) { wanted.add(coil) }
  }

  // Lights are guarded too, so that no crossing powers one a second time.
  pulses = coloring.divide(wanted, guarded.union(dance.lights), pond.supply)

  // The lights are the only other coils that are wanted, and they reach nobody.
  prove every i, skater in ice.skaters {
    every coil: Coil {
      if safe_lights.has(coil) {
        not may_reach(coil, skater, areas[i], choices[i], pond.reach)
      }
    }
  }

  proof only_choices_are_felt(
    ice.skaters, areas, pond.reach, guarded, contested, choices, safe_lights, wanted, pulses,
  )
  Tick { areas, choices, pulses, clock: cue.clock }
}

// The ice is the dance's pond, and the cue has an aim for everyone on it.
pub spec fn is_ready(ice: Ice, dance: Dance, cue: Cue) -> Bool {
  ice.magnet.reach == dance.pond.reach and ice.skaters.size == dance.dancers.size == cue.aims.size
}

// A figure is one coil wide. This doesn't use figure_width, so that cutting that breaks the proof.
spec fn are_apart(skaters: [Skater]) -> Bool {
  every i, skater in skaters {
    every j, other in skaters {
      i == j or not skater.position.is_within(unit, other.position)
    }
  }
}

// No skater feels any coil of the pulse but its own.
spec fn Tick.tugs_nobody_else(self, ice: Ice, pulse: Pulse) -> Bool {
  @choices.size == ice.skaters.size and every i, skater in ice.skaters {
    ice.magnet.feels_only(skater.position, pulse, @choices[i])
  }
}

// A light is powered exactly once if no skater could feel it, or if it's pulling one, and otherwise
// not at all.
spec fn Tick.keeps_lit(self, placed: CoilSet, start: Ice) -> Bool {
  every coil: Coil {
    if placed.has(coil) {
      @pulses.count(pulse => pulse.powers(coil)) == Int(
        lights.is_clear(coil, start.skaters, @choices, start.magnet.reach) or @choices.has(coil)
      )
    }
  }
}
