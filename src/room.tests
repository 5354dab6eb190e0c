// Tries README.md's account of how much room skaters need, with nothing to spare, and at the pond's
// edges. Lengths here are in thousandths of a coil.
import random
import ./dance_file
import ./plain_dance { Place, PlainDance }
import ./planning { expect_skated, trouble_of }
import ./random_dances { ReachThousandths }

// Routes have to stay this much more than the reach apart, and homes this much.
const route_margin = 1250
const home_margin = 250

fn pond_line(width: Int, height: Int, reach: Int, edit rng: random.Rng) -> Text {
  slots = [1, 2, 4, 9][rng.below(4)]
  size = "{max(width / 1000 + 1, 2)} {max(height / 1000 + 1, 2)}"
  "pond {size} supply {1 + rng.below(6)} reach {reach}e-3 slots {slots}\n"
}

// Two times in three, it's at one end.
fn up_to(limit: Int, edit rng: random.Rng) -> Int { [0, limit, rng.below(limit + 1)][rng.below(3)] }

// Draws a route in a box. With a pause at each stop its legs are straight, so it stays in the box.
fn route_in(name: Str, width: Int, height: Int, pauses: Bool, edit rng: random.Rng) -> Text {
  var text = "route {name} 1.2\n"
  for stop in 0..4 {
    place = "{up_to(width, edit rng)}e-3 {up_to(height, edit rng)}e-3"
    text.add("at {300 * stop}e-3 {place}\n")
    if pauses { text.add("at {300 * stop + 100}e-3 {place}\n") }
  }

  text
}

test "skaters in boxes that are just far enough apart, and fill the pond, are never refused" (
  seed: u64,
  reach: ReachThousandths,
) {
  var rng = random.new(seed)
  gap = reach + route_margin
  (across, down) = (2 + rng.below(2), 1 + rng.below(2))
  width = ((across - 1) * gap + across * rng.below(2000)).round_up(1000)
  height = ((down - 1) * gap + down * rng.below(2000)).round_up(1000)
  (box_width, box_height) = ((width + gap) / across - gap, (height + gap) / down - gap)

  var text = pond_line(width, height, reach, edit rng)
  for i in 0..across * down {
    left = i % across * (width - box_width) / (across - 1)
    top = i / across * (height - box_height)
    text.add(route_in("r{i}", box_width, box_height, true, edit rng))
    text.add("skater s{i} red r{i} ahead {rng.below(1200)}e-3 shift {left}e-3 {top}e-3\n")
  }

  expect_skated(text)
}

test "partners who keep just far enough apart, at any angle, only need room for their homes" (
  seed: u64,
  reach: ReachThousandths,
) {
  var rng = random.new(seed)
  gap = reach + route_margin
  across = rng.below(gap + 1)
  down = (gap * gap - across * across).isqrt() + 1
  (width, height) = ((across + 2000).round_up(1000), (down + 2000).round_up(1000))
  lean = rng.below(2) * across
  text = pond_line(width, height, reach, edit rng)
    + route_in("r", width - across, height - down, true, edit rng)
    + "skater A red r shift {lean}e-3 0\nskater B red r shift {across - lean}e-3 {down}e-3\n"

  dance = dance_file.parse(text)
  [a, b] = dance.dancers.map(dancer => dancer.home(dance.pond)) else panic("there are two")
  squared = (a.column - b.column).pow(2) + (a.row - b.row).pow(2)
  homes_are_close = 1_000_000 * squared < (reach + home_margin).pow(2)
  message = trouble_of(text)?.message() else "none"
  is_at_home = message.starts_with("at 0.00 s") or message.starts_with("at 1.20 s")
  expect message == "none" or (homes_are_close and is_at_home)
}

test "routes that are far enough apart can still have homes that aren't" {
  // These marks are 2.75 apart, but the nearest coils are 1 1 and 2 2.
  still = "route r 1\nat 0 0.51 0.51\nskater A red r\nskater B red r shift 1.945 1.945"
  expect trouble_of("pond 4 4 supply 1\n{still}")?.message()
    == "at 0.00 s, A and B would bump into each other"

  // These are 4.25 apart, but the coils are 1 1 and 4 2, which is under reach + 0.25.
  wider = "route r 1\nat 0 0.6 0.6\nskater A red r\nskater B red r shift 3.83 1.85"
  expect trouble_of("pond 6 4 supply 1 reach 3\n{wider}")?.message()
    == "at 1.00 s, B is too close to A for any coil to pull just one of them"
}

test "a lone skater is only refused if its route curves well off the pond" (
  seed: u64,
  reach: ReachThousandths,
) {
  var rng = random.new(seed)
  (width, height) = (1000 + 1000 * rng.below(6), 1000 + 1000 * rng.below(6))
  text = pond_line(width, height, reach, edit rng)
    + route_in("r", width, height, false, edit rng)
    + "skater A red r ahead {rng.below(1200)}e-3"

  dance = PlainDance.of(text)
  marks = List.filled_by(1200, time => dance.parts[0].mark(time))
  if marks.all(mark => mark.distance(dance.onto_pond(mark)) <= 0.2) {
    expect_skated(text)
  } else if trouble_of(text) is some(trouble) {
    expect trouble.message().ends_with("A's route curves off the pond")
  }
}

test "a skater can go around the very edge of the pond, and come to rest in any corner" {
  corners = ["0 0", "5 0", "5 3", "0 3"]
  first = each(0..4)
  var text = "pond 6 4 supply 1 reach {each("1.25", "1.5", "4")} slots {each(1, 64)}\nroute rim 4\n"
  for i in 0..4 {
    text.add("at {i} {corners[(first + i) % 4]}\nat {i}.1 {corners[(first + i) % 4]}\n")
  }

  expect_skated("{text}skater A red rim")
}

// A route may move this far in a millisecond.
const max_leap = 20

test "partners who keep just far enough apart can go at 20 coils a second, at short reaches" (
  seed: u64,
) {
  var rng = random.new(seed)
  reach = 1250 + up_to(250, edit rng)
  gap = reach + route_margin
  across = rng.below(gap + 1)
  down = (gap * gap - across * across).isqrt() + 1
  lean = rng.below(2) * across

  // Between two pauses, a skater's top speed is 1.5 times its mean. The first pause is at home.
  var waypoints = "", time = 0
  stops = [(0, 0)] + List.filled_by(4, _ => (up_to(3000, edit rng), up_to(3000, edit rng)))
  for i, (x, y) in stops {
    waypoints.add("at {time}e-3 {x}e-3 {y}e-3\nat {time + 10}e-3 {x}e-3 {y}e-3\n")
    (next_x, next_y) = stops[(i + 1) % stops.size]
    distance = ((next_x - x).pow(2) + (next_y - y).pow(2)).isqrt() + 1
    time += 10 + (3 * distance).ceil_div(2 * max_leap)
  }

  expect_skated(
    pond_line((across + 3000).round_up(1000), (down + 3000).round_up(1000), reach, edit rng)
      + "route r {time}e-3\n{waypoints}"
      + "skater A red r shift {lean}e-3 0\nskater B red r shift {across - lean}e-3 {down}e-3\n"
  )
}

test "a faster route can be refused, though it has the room" {
  // It moves up to 0.13 of a coil in a millisecond, and the skaters are just over 2.5 apart.
  stops = ["0 0", "2.356 0.833", "2.018 0", "0 2.649"]
  var text = "pond 5 6 supply 3 reach 1.25\nroute r 0.168\n"
  for i, stop in stops {
    text.add("at {42 * i}e-3 {stop}\nat {42 * i + 10}e-3 {stop}\n")
  }

  expect trouble_of("{text}skater A red r shift 1.137 0\nskater B red r shift 0 2.228")?.message()
    == "at 0.10 s, A is too close to B for any coil to pull just one of them"
}

test "a curve that goes just under 0.2 off the pond is skated, with a partner or with lights" {
  with_partner = """
    pond 10 6 supply 1 reach 1.25 slots 1
    route r 1.2
      at 0    0     0.325
      at 0.24 0     0.325
      at 0.48 2.972 0.287
      at 0.72 0.009 0.536
      at 0.96 0     0.496
    skater Ada red r shift 0.015 -0.003
    skater Ben blue r shift 1.299 2.144
    """
  with_lights = """
    pond 4 6 supply 40 reach 1.3 slots 64
    route r 4
      at 0 0.576 0
      at 1 0.52  0
      at 2 0.54  0.828
      at 3 0.202 4.346
    skater Ada red r ahead 1.54 shift -0.068 0.156
    light 0 0
    light 1 0
    light 2 0
    light 2 1
    light 2 2
    """
  expect_skated(each(with_partner, with_lights))
}

// A route dips off the top of the pond by just under 0.2, about midway between two coils. There
// may be a partner, and there may be lights.
fn deepest_curve(edit rng: random.Rng) -> Text {
  reach = 1250 + up_to(100, edit rng)
  quarter = 200 + rng.below(600)
  var text = pond_line(6000, 3000, reach, edit rng) + "route r {4 * quarter}e-3\n"

  // It goes off by an eighth of the depth of its other two waypoints.
  depth = 1590 + rng.below(10)
  for stop, y in [0, 0, depth, depth] {
    text.add("at {stop * quarter}e-3 {1440 + 4 * rng.below(30) + stop}e-3 {y}e-3\n")
  }

  ahead = "ahead {(2 + rng.below(2)) * quarter + rng.below(quarter)}e-3"
  text.add("skater A red r {ahead}\n")
  if rng.below(2) == 0 { text.add("skater B red r {ahead} shift 3 0\n") }
  if rng.below(2) == 0 {
    for coil in 0..7 * 4 {
      if rng.below(4) == 0 { text.add("light {coil % 7} {coil / 7}\n") }
    }
  }

  text
}

test "a curve may go 0.2 off the pond, where the coils can only pull along the edge" (seed: u64) {
  var rng = random.new(seed)
  for _ in 0..20 { expect_skated(deepest_curve(edit rng)) }
}
