import random
import ./dance { Dance }
import ./dance_file
import ./random_dances

test "skipping finds the same time as looking at every millisecond" (seed: u64) {
  var rng = random.new(seed)
  length = [60, 1200, 6000][rng.below(3)]
  var text = random_dances.pond_and_routes(2 + rng.below(12), length, edit rng)
  for number in 0..3 {
    text.add("{random_dances.skater(number, length, edit rng)}\n")
  }

  dance = dance_file.parse(text)
  expect_same_as_looking(dance.dancers[1], dance.dancers[2], dance, edit rng)
}

fn expect_same_as_looking(a: Dancer, b: Dancer, dance: Dance, edit rng: random.Rng) {
  length = dance.length
  distances = List.filled_by(length, time => a.mark(time).squared_distance(b.mark(time)))
  least = distances.min() else panic("a dance has a length")
  most = distances.max() else panic("a dance has a length")

  // All but the first two are only just met, or only just missed.
  bands = [
    Band.roomy(dance.pond),
    Band { low: (3 * least + most) / 4, high: (least + 3 * most) / 4 },
    Band { low: least, high: most + 1 },
    Band { low: least + 1, high: most + 1 },
    Band { low: least, high: most },
  ]

  for band in bands {
    from = rng.below(2) * rng.below(length)
    expected = distances[from..].find_where(squared => not band.holds(squared))
    expect first_outside(a, b, band, from, length).found == expected.map(at => from + at)
  }
}

fn scan_of(text: Str) -> Scan {
  dance = dance_file.parse("pond 64 64 supply 1\n{text}")
  first_outside(dance.dancers[0], dance.dancers[1], Band.roomy(dance.pond), 0, dance.length)
}

test "one tight millisecond in a whole day is found, in a few looks" {
  dart = "route r 86400\nat 0 1 1\nat 70000 1 1\nat 70000.001 60 60\nat 70000.002 1 1\n"
  scan = scan_of("{dart}route s 86400\nat 0 60 61\nskater A red r\nskater B red s")
  expect scan.found == 70_000_001 and scan.looks < 1000
}

test "exactly reach + 1.25 apart isn't tight" {
  pair = "route r 1\nat 0 1.1 1\nat 0.5 9 4\nskater A red r\nskater B red r shift"
  expect scan_of("{pair} 2.75 0").found is none
  expect scan_of("{pair} 2.749 0").found == 0
}

test "starting tight goes by the coils, and exactly reach + 0.25 apart isn't" {
  (reach, expected) = each(("1.75", false), ("1.751", true))
  still = "route r 1\nat 0 0.5 1\nskater A red r\nskater B red r shift 2.999 0"
  dance = dance_file.parse("pond 9 9 supply 1 reach {reach}\n{still}")
  homes = dance.dancers.map(dancer => dancer.home(dance.pond))
  expect start_tight(homes[0], homes[1], dance.pond) == expected
}

test "partners in step take one look, and those a millisecond out of step don't" {
  pair = "route r 600\nat 0 1 1\nat 300 50 1\nskater A red r\nskater B red r ahead"
  expect scan_of("{pair} 600 shift 2.75 0") == Scan { found: none, looks: 1 }
  expect scan_of("{pair} 600.001 shift 2.75 0").found is some(time) and time >= 300_000
}

// Two skaters follow one path in step, each on a route of its own. B's is written from another
// waypoint on, and may go around twice. Returns the dance, and how many legs they each skate.
fn formation(x: Int, y: Int, reach: Int, longest_leg: Int, edit rng: random.Rng) -> (Dance, Int) {
  legs = List.filled_by(2 + rng.below(6), _ => {
    (1 + rng.below(longest_leg), 5000 + rng.below(50_000), 5000 + rng.below(50_000))
  })

  (skipped, laps) = (rng.below(legs.size), 1 + rng.below(2))
  lap = legs.sum(leg => leg.0)
  var text = "pond 64 64 supply 1 reach {reach}e-3\nroute a {lap}e-3\n", time = 0
  for (duration, column, row) in legs {
    text.add("at {time}e-3 {column}e-3 {row}e-3\n")
    time += duration
  }

  text.add("route b {laps * lap}e-3\n")
  time = 0
  for i in skipped..skipped + laps * legs.size {
    (duration, column, row) = legs[i % legs.size]
    text.add("at {time}e-3 {column + x}e-3 {row + y}e-3\n")
    time += duration
  }

  ahead = rng.below(lap)
  text.add("skater A red a ahead {ahead + legs[..skipped].sum(leg => leg.0)}e-3\n")
  (dance_file.parse("{text}skater B red b ahead {ahead}e-3"), laps * legs.size)
}

test "a pair in formation takes about one look for each leg, with however little to spare" (
  seed: u64,
) {
  var rng = random.new(seed)
  (x, y) = (1800 + rng.below(1900), (1800 + rng.below(1900)) * [1, -1][rng.below(2)])
  reach = max((x * x + y * y).isqrt() - 1250 - [0, 1, rng.below(100)][rng.below(3)], 1250)
  (dance, legs) = formation(x, y, reach, 60_000, edit rng)
  scan = first_tight(dance.dancers[0], dance.dancers[1], dance.pond)
  expect scan.found is none and scan.looks <= 2 * (legs + 1)
}

test "skipping legs in formation finds the same time as looking at every millisecond" (seed: u64) {
  var rng = random.new(seed)
  (dance, _) = formation(rng.below(4000), rng.below(8000) - 4000, 1500, 300, edit rng)

  // One time in four, they're a millisecond out of step.
  (a, b) = (dance.dancers[0], dance.dancers[1].moved_by(rng.below(4) / 3))
  expect_same_as_looking(a, b, dance, edit rng)
}

test "a pair that breaks formation for one leg is tight on that leg" {
  first = "route a 40\nat 0 1 1\nat 10 9 1\nat 11 9 1\nat 20 9 9\nat 21 9 9\nat 30 1 9\n"
  second = "route b 40\nat 0 4 1\nat 10 12 1\nat 11 12 1\nat 20 11.7 9\nat 21 11.7 9\nat 30 4 9\n"
  found = scan_of("{first}{second}skater A red a\nskater B red b").found
  expect found is some(time) and 17_000 < time < 18_000
}
