import ./dance { Dancer }
import ./dance_file

// Returns the tactic for Ada, who is at rest on the pond's top edge and has to get to `aim`.
fn tactic_for(aim: Point, waits: Waits, lights: Str = "") -> Tactic {
  dance = dance_file.parse("pond 4 4 supply 1\nroute r 1\nat 0 1 0\nskater Ada red r\n{lights}")
  ice = Ice.new(dance.pond, [dance.dancers[0].home(dance.pond)])

  // Her route stands on that coil, so this shift puts her mark at the aim.
  ada = Dancer { ..dance.dancers[0], shift: aim.minus(ice.skaters[0].position) }
  choose(Dance { ..dance, dancers: [ada] }, ice, [aim], 0, waits)
}

test "steering turns wary once a dance with lights has been settling for 100 ticks" {
  home = Point { x: unit }
  expect tactic_for(home, Waits { settling_ticks: 100 }, "light 3 3") == :plain
  expect tactic_for(home, Waits { settling_ticks: 101 }, "light 3 3") == :wary
  expect tactic_for(home, Waits { settling_ticks: 101 }) == :plain
  expect tactic_for(home, Waits { stalled_ticks: 101 }, "light 3 3") == :plain
}

test "steering only tacks for a stalled clock, on an allowed curve that no plain tug helps with" {
  (allowed, stalled) = (Point { x: unit, y: -unit / 5 }, Waits { stalled_ticks: 1 })
  expect tactic_for(allowed, stalled) == :tacking
  expect tactic_for(allowed, Waits { settling_ticks: 1 }) == :plain
  expect tactic_for(Point { ..allowed, y: -unit / 4 }, stalled) == :plain
  expect tactic_for(Point { ..allowed, x: 3 * unit / 2 }, stalled) == :plain
}

test "a skater whose aim is on the pond doesn't tack with the others" {
  pond = Pond { columns: 4, rows: 4, supply: 1, reach: 3 * unit / 2, slots: 4 }
  expect for_skater(:tacking, Point { y: -1 }, pond) == :tacking
  expect for_skater(:tacking, Point { y: 0 }, pond) == :plain
  expect for_skater(:wary, Point { y: each(-1, 0) }, pond) == :wary
}
