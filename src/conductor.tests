import ./coils { Coil }
import ./dance_file
import ./planning { expect_skated, trouble_of }

fn ticks_of(text: Str) -> List<Tick> {
  var ticks = List<Tick>()
  perform(dance_file.parse(text), tick => ticks.push(tick))
  ticks
}

const ring = "route ring 8\nat 0 2 4\nat 2 4 2\nat 4 6 4\nat 6 4 6\n"

test "a lone skater keeps full tempo, and then settles at home within two seconds" {
  ticks = ticks_of("pond 9 9 supply 1\n{ring}skater Ada red ring")
  expect ticks[..400].map(tick => tick.clock) == List.filled_by(400, i => 20 * (i + 1))
  expect ticks.size < 500 and ticks.all(tick => tick.pulses.size <= 1)
}

test "a skater that stands on a coil needs no pulses" {
  ticks = ticks_of("pond 2 2 supply 1\nroute still 1\nat 0 1 1\nskater Ada red still")
  expect ticks.size == 50 and ticks.all(tick => tick.pulses.is_empty())
}

test "a route that's too fast slows the clock" {
  ticks = ticks_of("pond 40 3 supply 1\nroute dash 2\nat 0 1 1\nat 1 38 1\nskater Ada red dash")
  expect ticks.count(tick => tick.clock < 2000) > 400
}

test "a dance that can't be skated is refused, with the reason" {
  pond = "pond 20 9 supply 4\n"
  expect trouble_of("{pond}{ring}skater Ada red ring\nskater Ben red ring")?.message()
    == "at 0.02 s, Ada and Ben would bump into each other"

  meeting = "route line 20\nat 0 2 4\nat 10 16 4\nskater Ada red line\nskater Ben red line ahead 10"
  expect trouble_of("{pond}{meeting}")?.message()
    == "at 4.67 s, Ada is too close to Ben for any coil to pull just one of them"

  edge = "route edge 8\nat 0 2 0\nat 2 10 0\nat 4 10 8\nat 6 2 8\nskater Ada red edge"
  expect trouble_of("{pond}{edge}")?.message() == "at 0.16 s, Ada's route curves off the pond"

  jump = "route jump 4\nat 0 1 1\nat 1 1 1\nat 1.001 18 1\nat 2 18 1\nskater Ada red jump"
  expect trouble_of("{pond}{jump}")?.message()
    == "at 1.00 s, Ada's route moves too abruptly to follow"
}

test "figures are a coil wide, and need a little more to be tugged in" {
  still =
    "pond 4 4 supply 1\nroute spot 1\nat 0 1 1\nskater Ada red spot\nskater Ben red spot shift"
  expect trouble_of("{still} {each("1 0", "0 1", "1 1", "-1 1")}")?.message()
    == "at 0.02 s, Ada and Ben would bump into each other"
  expect_skated("{still} {each("2 0", "0 2")}")
}

test "a skater that's over 0.75 from its mark stops the dance at once" {
  // Halfway along the top, this route is a whole coil off the pond.
  edge = "route edge 8\nat 0 2 0\nat 2 10 0\nat 4 10 8\nat 6 2 8\nskater Ada red edge ahead 1"
  dance = dance_file.parse("pond 20 9 supply 4\n{edge}")
  var conductor = Conductor.new(dance)
  expect conductor.next_tick() fails Trouble { time: 0, cause: :off_pond("Ada") }
}

test "the leash is 0.75 of a coil, for every skater" {
  still = "route spot 1\nat 0 1 1\nskater Ada red spot\nskater Ben red spot shift 7 0"
  dance = dance_file.parse("pond 9 3 supply 1\n{still}")
  var conductor = Conductor.new(dance)
  index = each(0, 1)
  conductor.aims[index].y += 3 * unit / 4 - 1
  expect conductor.check_leash() succeeds
  conductor.aims[index].y += 1
  expect conductor.check_leash() fails Trouble { .. }
}

test "the clock waits for a sprinter, and a slow partner waits with it" {
  routes = "route dash 2\nat 0 1 1\nat 1 38 1\nroute stroll 2\nat 0 1 8\nat 1 4 8\n"
  dance = dance_file.parse("pond 40 10 supply 2\n{routes}skater A red stroll\nskater B red dash")
  var conductor = Conductor.new(dance), ticks = 0
  while conductor.clock < 1000 {
    _ = conductor.next_tick()
    ticks += 1
  }

  // They reach the far ends together, long after the stroller would have been back alone.
  expect ticks > 200
  for i, far_end in [Coil { column: 4, row: 8 }, Coil { column: 38, row: 1 }] {
    expect conductor.ice.skaters[i].position.is_within(unit / 2, Point.of_coil(far_end))
  }
}

// Returns the clock after each tick that was played, whether or not the dance was then refused.
fn clocks_of(text: Str) -> List<Int> {
  var clocks = List<Int>()
  perform(dance_file.parse(text), tick => clocks.push(tick.clock)) catch Trouble(_) {}
  clocks
}

test "a dance is refused once its clock has stood still for 500 ticks" {
  jump = "route jump 4\nat 0 1 1\nat 1 1 1\nat 1.001 18 1\nat 2 18 1\nskater Ada red jump"
  expect clocks_of("pond 20 3 supply 1\n{jump}")[50..] == List.filled(500, 1000)
}

test "settling is given 500 ticks" {
  still = "route spot 1\nat 0 0.6 0.6\nskater Ada red spot\nskater Ben red spot shift 3.83 1.85"
  expect clocks_of("pond 6 4 supply 1 reach 3\n{still}").count(clock => clock == 1000) == 1 + 500
}

test "short waits don't add up to a refusal" {
  routes = "route dash 0.6\nat 0 1 1\nat 0.3 38 1\nroute spot 6\nat 0 1 8\n"
  ticks = ticks_of("pond 40 9 supply 1\n{routes}skater Ada red dash\nskater Ben red spot")
  clocks = ticks.map(tick => tick.clock).filter(clock => clock < 6000)
  expect clocks.size - Set.of(clocks).size > 500
}

test "a skater visits a waypoint that it would leave again within a tick" {
  dart = "route dart 2\nat 0 1 1\nat 1 1 1\nat 1.01 2.2 1\nat 1.02 1 1\nskater Ada red dart"
  dance = dance_file.parse("pond 9 3 supply 1\n{dart}")
  var conductor = Conductor.new(dance), farthest = 0
  while conductor.next_tick() is not none {
    farthest = max(farthest, conductor.ice.skaters[0].position.x)
  }

  expect farthest > 17 * unit / 10
}

test "a skater that's blocked at the pond's edge is told who's in the way" {
  // Its route is never over 0.07 off the pond.
  edge = "route edge 40\nat 0 2 0\nat 10 16 0\nat 20 16 0.5\nat 30 2 0.5\nroute spot 40\nat 0 9 0.6"
  text = "pond 20 9 supply 4\n{edge}\nskater Ada red edge\nskater Ben red spot"
  expect trouble_of(text)?.message()
    == "at 4.02 s, Ada is too close to Ben for any coil to pull just one of them"
}

test "a leap isn't blamed on a neighbor who has left enough room" {
  jump = "route jump 4\nat 0 1 1\nat 1 1 1\nat 1.001 18 1\nat 2 18 1\nroute spot 4\nat 0 1 4.5"
  text = "pond 20 9 supply 4\n{jump}\nskater Ada red jump\nskater Ben red spot"
  expect trouble_of(text)?.message() == "at 1.00 s, Ada's route moves too abruptly to follow"
}
