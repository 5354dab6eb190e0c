fn waypoint(time: Int, column: Int, row: Int) -> Waypoint {
  Waypoint { time, place: Point { x: column * unit, y: row * unit } }
}

type Coordinate = Int where 0 <= it <= 63
type Gap = Int where 1 <= it <= 100_000
data DrawnLeg { column: Coordinate, row: Coordinate, gap: Gap }

test "a route meets each waypoint on time, on every lap" (
  first: DrawnLeg,
  others: List<DrawnLeg>,
  laps: u8,
) {
  var waypoints = List<Waypoint>(), lap = 0
  for leg in [first] + others.first_items(800) {
    waypoints.push(waypoint(lap, leg.column, leg.row))
    lap += leg.gap
  }

  route = Route.new(waypoints, lap)
  for each in waypoints {
    expect route.at(each.time + laps * lap) == each.place
    _ = route.at(each.time + first.gap)  // However uneven the gaps, nothing overflows in between.
  }
}

test "a square of waypoints is rounded" {
  corners = [waypoint(0, 0, 0), waypoint(1000, 8, 0), waypoint(2000, 8, 8), waypoint(3000, 0, 8)]
  route = Route.new(corners, 4000)
  expect route.at(500).is_within(4, Point { x: 4 * unit, y: -unit })
  expect route.at(3500).is_within(4, Point { x: -unit, y: 4 * unit })
}

test "the speed doesn't jump at a waypoint between a short leg and a long one" {
  route = Route.new([waypoint(0, 0, 0), waypoint(1000, 4, 1), waypoint(5000, 9, 9)], 8000)
  arriving = route.at(1000).minus(route.at(992))
  leaving = route.at(1008).minus(route.at(1000))
  expect arriving.is_within(60, leaving) and not arriving.is_within(1200, Point {})
}

test "the same place twice is a pause" {
  stops = [waypoint(0, 0, 0), waypoint(1000, 5, 5), waypoint(3000, 5, 5), waypoint(4000, 9, 0)]
  expect Route.new(stops, 5000).at(each(1000, 1500, 2999)) == stops[1].place
}

test "a route stays in its box, and never outruns its odometer" (
  first: DrawnLeg,
  others: List<DrawnLeg>,
  pace: u8,
  start: Time,
) {
  var waypoints = List<Waypoint>(), lap = 0
  for leg in [first] + others.first_items(20) {
    waypoints.push(waypoint(lap, leg.column, leg.row))
    lap += 1 + leg.gap % [3, 200, 100_000][pace % 3]
  }

  route = Route.new(waypoints, lap)
  for time in start..start + 1000 {
    Point { x, y } = route.at(time)
    expect route.low.x <= x <= route.high.x and route.low.y <= y <= route.high.y
    step = route.at(time + 1).minus(route.at(time))
    expect max(step.x.abs(), step.y.abs()) <= route.odometer(time + 1) - route.odometer(time)
  }
}

test "the odometer stops for a pause, and isn't far above a steady speed" {
  stops = [waypoint(0, 0, 0), waypoint(1000, 5, 5), waypoint(3000, 5, 5), waypoint(4000, 9, 0)]
  pausing = Route.new(stops, 5000)
  expect pausing.odometer(1000) == pausing.odometer(3000)

  steady = Route.new(List.filled_by(4, i => waypoint(1000 * i, 2 * i, 0)), 6000)
  expect 2 * unit <= steady.odometer(2000) - steady.odometer(1000) < 5 * unit / 2
}

expect seconds_text(61_050) == "61.05 s"
