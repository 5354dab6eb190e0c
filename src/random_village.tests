// Draws dances whose routes overlap, for the tests of spacing and timing.
import random

// Returns a pond line, and the routes r0 to r3. Their laps divide `length`, and the first is that
// long. Some have pauses or darts, and they can curve off the pond.
pub fn pond_and_routes(side: Int, length: Int, edit rng: random.Rng) -> Text {
  var text = "pond {side + 2} {side + 2} supply 4 reach {1250 + rng.below(700)}e-3\n"
  for route in 0..4 {
    lap = if route == 0 { length } else { length / [1, 1, 2, 3][rng.below(4)] }
    text.add("route r{route} {lap}e-3\n")
    var time = 0, place = ""
    while time < lap {
      if place.is_empty() or rng.below(6) > 0 {
        place = "{rng.below(1000 * side)}e-3 {rng.below(1000 * side)}e-3"
      }

      text.add("at {time}e-3 {place}\n")
      time += 1 + if rng.below(12) == 0 { rng.below(4) } else { lap / 5 + rng.below(lap / 4) }
    }
  }

  text
}

// Returns a skater's line, without its end.
pub fn skater(number: Int, length: Int, edit rng: random.Rng) -> Text {
  route = if number == 0 { 0 } else { rng.below(4) }
  shift = "{rng.below(1000)}e-3 {rng.below(1000)}e-3"
  "skater s{number} red r{route} ahead {rng.below(2 * length)}e-3 shift {shift}"
}
