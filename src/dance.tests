import ./dance_file
import ./plain_dance { Place, PlainDance }

type Thousandths = Int where 0 <= it <= 40_000
type Gap = Int where 1 <= it <= 100_000
data DrawnLeg { x: Thousandths, y: Thousandths, gap: Gap, is_pause: Bool }

test "a mark is where the dance file says, to within 0.002 of a coil" (
  first: DrawnLeg,
  others: List<DrawnLeg>,
  ahead: Time,
  shift: (Thousandths, Thousandths),
  clock: Time,
) {
  var waypoints = "", lap = 0
  for leg in [first] + others.first_items(20) {
    for _ in 0..1 + Int(leg.is_pause) {
      waypoints.add("at {lap}e-3 {10_000 + leg.x}e-3 {10_000 + leg.y}e-3\n")
      lap += leg.gap
    }
  }

  moved = "{shift.0 / 2 - 10_000}e-3 {shift.1 / 2 - 10_000}e-3"
  text = "pond 64 64 supply 1\nroute r {lap}e-3\n{waypoints}skater A red r ahead {ahead}e-3 shift {moved}"
  dancer = dance_file.parse(text).dancers[0]
  part = PlainDance.of(text).parts[0]
  for step in 0..50 {
    time = clock + step * lap / 50
    Point { x, y } = dancer.mark(time)
    expect part.mark(time).distance(Place { x: F64(x) / 65536.0, y: F64(y) / 65536.0 }) < 0.002
  }
}

test "a partner leads by exactly its time ahead, to the millisecond" {
  text =
    "pond 9 9 supply 1\nroute r 2\nat 0 1 1\nat 1 7 3\nskater A red r\nskater B red r ahead 0.437"
  [follower, leader] = dance_file.parse(text).dancers else panic("there are two")
  expect leader.mark(563) == Point { x: 7 * unit, y: 3 * unit }
  for time in 0..2000 { expect leader.mark(time) == follower.mark(time + 437) }
}
