// Chooses the lights to power in the coming tick. A light's coil pulls like any other, so it has to
// stay dark while a skater could feel it.
import ./coils { Coil, CoilSet }
import ./ice { Skater }
import ./pond { Reach }
import ./zones { Area, Zones }

// Returns the lights that can't reach any skater, given the coil that's been chosen for each.
pub fn out_of_reach(lights: CoilSet, skaters: [Skater], choices: [Coil?], reach: Reach) -> CoilSet {
  require choices.size == skaters.size
  claim every coil: Coil {
    result.has(coil) == (lights.has(coil) and is_clear(coil, skaters, choices, reach))
  }

  if lights.is_empty() { return lights }
  areas = List.filled_by(skaters.size, index => Area.covered_by(skaters[index], choices[index]))
  lights.without(Zones.of(areas, reach).guarded)
}

pub spec fn is_clear(coil: Coil, skaters: [Skater], choices: [Coil?], reach: Reach) -> Bool {
  choices.size == skaters.size
    and every i, skater in skaters { not zones.could_feel(skater, choices[i], coil, reach) }
}
