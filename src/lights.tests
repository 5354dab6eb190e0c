import random
import ./conductor
import ./dance_file
import ./plain_dance { Place, PlainDance }
import ./planning { expect_skated, show_of }
import ./random_dances { ReachThousandths }
import ./referee

// Returns how often the coil is powered in each tick.
fn times_powered(text: Str, column: Int, row: Int) -> List<Int> {
  var counts = List<Int>()
  conductor.perform(dance_file.parse(text), tick => {
    counts.push(tick.pulses.count(pulse => pulse.powers(Coil { column, row })))
  })

  counts
}

test "a light is dark beside a standing skater just when it would reach it" {
  reach = each(1250, 1414, 1415, 1500, 2000, 2001, 4000)
  (across, down) = each((0, 0), (1, 0), (1, 1), (0, 2), (2, 1), (4, 0))
  text = """
    pond 9 9 supply 1 reach {reach}e-3
    route spot 0.06
      at 0 2 2
    skater Ada red spot
    light {2 + across} {2 + down}
    """
  is_felt = 1_000_000 * (across * across + down * down) < reach * reach
  expect times_powered(text, 2 + across, 2 + down) == List.filled(3, Int(not is_felt))
}

const lane = "pond 12 3 supply 1\nroute line 8\nat 0 1 1\nat 4 10 1\nskater Ada red line\n"

test "a light on a route goes dark as the skater passes, unless its coil is the one that pulls" {
  (lit, unlit) = (times_powered("{lane}light 5 1", 5, 1), times_powered(lane, 5, 1))

  // Ada is over it after about 1.9 s and 6.1 s.
  expect lit[..60] == List.filled(60, 1) and lit[130..270] == List.filled(140, 1)
  expect lit[80..105] == unlit[80..105] and lit[80..105].has(0) and lit[80..105].has(1)
  expect lit[340..].all(count => count == 1) and lit.size > 400
}

test "a light isn't powered again as the crossing of two others" {
  text = "pond 12 8 supply {each(1..=9)}\nroute spot 0.02\nat 0 0 0\nskater Ada red spot\n"
    + "light 5 2\nlight 7 2\nlight 7 4\nlight 9 4\nlight 5 6\nlight 9 6\n"
  (column, row) = each((5, 2), (7, 2), (7, 4), (9, 4), (5, 6), (9, 6))
  expect times_powered(text, column, row) == [1]
}

test "a light shares a pulse with a skater's coil" {
  text = "pond 12 8 supply 4\nroute line 4\nat 0 1 1\nat 2 5 1\nskater Ada red line\nlight 11 7"
  planned = show_of(text)
  expect planned.pulse_count == planned.clocks.size and planned.most_coils == 4
}

test "the referee notices a light that's missed, and a coil that tugs for no reason" {
  expect referee.broken_rule("{lane}light 11 0", show_of(lane)) == "a light was left dark"

  still = "pond 9 3 supply 1\nroute spot 1\nat 0 1 1\nskater Ada red spot\nlight 3 1"
  expect referee.broken_rule(still.replace("supply 1", "supply 1 reach 2.5"), show_of(still))
    == "a skater was tugged while it was on course"
}

// Two skaters dart about in boxes that are reach + 1.7 apart, on a pond that has anything
// from a few lights to one on every coil.
fn pair_among_lights(seed: u64, reach: Int) -> Text {
  var rng = random.new(seed)
  var text = "pond 14 8 supply {1 + rng.below(9)} reach {reach}e-3 slots {1 + rng.below(6)}\n"
  for skater in 0..2 {
    text.add("route r{skater} 1.2\n")
    for stop in 0..3 {
      place = "{rng.below(2001)}e-3 {rng.below(2001)}e-3"
      text.add("at {400 * stop}e-3 {place}\nat {400 * stop + 100}e-3 {place}\n")
    }

    shift = "{skater * (2000 + reach + 1700)}e-3 1"
    text.add("skater s{skater} red r{skater} ahead {rng.below(1200)}e-3 shift {shift}\n")
  }

  rarity = [1, 2, 5, 20][rng.below(4)]
  for coil in 0..14 * 8 {
    if rng.below(rarity) == 0 { text.add("light {coil % 14} {coil / 14}\n") }
  }

  text
}

test "a dance with room keeps every rule, wherever its lights are" (
  seed: u64,
  reach: ReachThousandths,
) {
  expect_skated(pair_among_lights(seed, reach))
}

test "a light that's reach + 1.25 from every route is never dark" (
  seed: u64,
  reach: ReachThousandths,
) {
  text = pair_among_lights(seed, reach)
  dance = PlainDance.of(text)
  marks = dance.parts.flat_map(part => List.filled_by(1200, time => part.mark(time)))
  clear = dance.lights.filter(((column, row)) => {
    place = Place { x: F64(column), y: F64(row) }
    marks.all(mark => mark.distance(place) >= F64(reach + 1250) / 1000.0)
  })

  var missed = 0
  conductor.perform(dance_file.parse(text), tick => {
    missed += clear.count(((column, row)) => not tick.pulses.any(pulse => pulse.powers(Coil {
      column,
      row,
    })))
  })

  expect missed == 0
}

test "lights don't keep a skater from settling" {
  pair = """
    pond 9 8 supply 1 reach 4 slots 1
    route a 1
      at 0 1.7 3.9
    route b 1
      at 0 7.4 4.8
    skater Ada red a
    skater Ben blue b
    light 0 0
    light 4 0
    """
  trio = """
    pond 19 9 supply 2 reach 3
    route a 1
      at 0 17.7 3.3
    route b 1
      at 0 15.5 7.1
    route c 1
      at 0 10.9 6.4
    skater Ada red a
    skater Ben blue b
    skater Cleo green c
    """
  text = each(pair, trio + List.filled_by(19, column => "\nlight {column} 0").join(""))
  expect_skated(text)
}

// Skaters stand well apart, below a row of lights that puts their tugs off by up to six ticks'
// time. The reach is about the distance between two coils, so a coil at its edge comes and goes.
fn dance_with_late_tugs(edit rng: random.Rng) -> Text {
  distance = (1_000_000 * [2, 4, 5, 8, 9, 10, 13, 16][rng.below(8)]).isqrt()
  reach = min(distance + rng.below(3), 4000)
  slots = 1 + rng.below(4)
  var text = "pond 30 12 supply 1 reach {reach}e-3 slots {slots}\nroute spot 0.2\nat 0 3 6\n"
  for skater in 0..1 + rng.below(4) {
    shift = "{7000 * skater + rng.below(1000)}e-3 {rng.below(1000)}e-3"
    text.add("skater s{skater} red spot shift {shift}\n")
  }

  for column in 0..1 + rng.below(6 * slots) { text.add("light {column} 0\n") }
  text
}

test "skaters with room settle at home, however late the lights make their tugs" (seed: u64) {
  var rng = random.new(seed)
  for _ in 0..20 { expect_skated(dance_with_late_tugs(edit rng)) }
}

test "the report ends with just the lights that the table never powers" (
  seed: u64,
  reach: ReachThousandths,
) {
  text = pair_among_lights(seed, reach)
  planned = show_of(text)
  powered = Set.of(referee.slots_of(text, planned).flat_map(((slot, _)) => slot.powered))
  expected = PlainDance.of(text).lights
    .filter(light => not powered.has(light))
    .sorted_by(((column, row)) => (row, column))
    .map(((column, row)) => "the light on column {column}, row {row} never glows")

  report = planned.report()
  last_skater =
    report.find_last_where(line => line.contains("starts on")) else panic("there are two")
  expect report[last_skater + 1..] == expected
}

test "a light that only glows to pull a skater home isn't reported" {
  // Ada is never out of its reach.
  text = "pond 6 3 supply 1\nroute r 1\nat 0 1 1\nat 0.5 1.3 1\nskater Ada red r\nlight 1 1"
  expect times_powered(text, 1, 1).has(1)
  expect show_of(text).report().last() == "Ada starts on column 1, row 1"
}
