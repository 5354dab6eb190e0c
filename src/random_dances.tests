// What the tests that draw random dances share. The dances here have routes that overlap, for the
// tests of spacing and timing.
import random

// A reach as it's written, in thousandths of a coil. The program's Reach is in 65,536ths.
pub type ReachThousandths = Int where 1250 <= it <= 4000

// Returns a pond line, and the routes r0 to r3. Their laps divide `length`, and the first is that
// long. Some have pauses or darts, and they can curve off the pond.
pub fn pond_and_routes(side: Int, length: Int, edit rng: random.Rng) -> Text {
  var text = "pond {side + 2} {side + 2} supply 4 reach {1250 + rng.below(700)}e-3\n"
  for route in 0..4 {
    lap = if route == 0 { length } else { length / [1, 1, 2, 3][rng.below(4)] }
    text.add("route r{route} {lap}e-3\n")
    var time = 0, place = ""
    while time < lap {
      if place.is_empty() or rng.below(6) > 0 {
        place = "{rng.below(1000 * side)}e-3 {rng.below(1000 * side)}e-3"
      }

      text.add("at {time}e-3 {place}\n")
      time += 1 + if rng.below(12) == 0 { rng.below(4) } else { lap / 5 + rng.below(lap / 4 + 1) }
    }
  }

  text
}

// The same, with ovals and eights, which cross but can often be timed.
fn pond_and_ovals(length: Int, edit rng: random.Rng) -> Text {
  var text = "pond 32 32 supply 4 reach {1250 + rng.below(700)}e-3\n"
  for route in 0..4 {
    lap = if route == 0 { length } else { length / [1, 1, 2, 3][rng.below(4)] }
    (x, y) = (9000 + rng.below(10_000), 9000 + rng.below(10_000))
    (across, down) = (4000 + rng.below(5000), 4000 + rng.below(5000))
    corners = [(x - across, y), (x, y - down), (x + across, y), (x, y + down)]
    text.add("route r{route} {lap}e-3\n")
    for quarter, corner in [[0, 1, 2, 3], [0, 3, 2, 1], [0, 2, 1, 3]][rng.below(3)] {
      text.add("at {quarter * lap / 4}e-3 {corners[corner].0}e-3 {corners[corner].1}e-3\n")
    }
  }

  text
}

// Returns a skater's line, without its end.
pub fn skater(number: Int, length: Int, edit rng: random.Rng) -> Text {
  route = if number == 0 { 0 } else { rng.below(4) }
  shift = "{rng.below(1000)}e-3 {rng.below(1000)}e-3"
  "skater s{number} red r{route} ahead {rng.below(2 * length)}e-3 shift {shift}"
}

// Returns a whole dance, in which most skaters lead or join a party.
pub fn with_parties(seed: u64) -> Text {
  var rng = random.new(seed), leaders = List<Int>()
  length = [600, 750, 1200][rng.below(3)]
  var text = if rng.below(5) == 0 {
    pond_and_routes(20, length, edit rng)
  } else {
    pond_and_ovals(length, edit rng)
  }

  for number in 0..2 + rng.below(6) {
    text.add(skater(number, length, edit rng))
    role = rng.below(8)
    if role < 6 {
      text.add(" leeway {[rng.below(400), 86_400_000][rng.below(2)]}e-3")
      leaders.push(number)
    } else if role == 6 and rng.choice(leaders) is some(leader) {
      text.add(" with s{leader}")
    }

    text.add("\n")
  }

  text
}
