import ./coils { Pulse }
import ./ice { Ice }
import ./pond { Pond, Slots }

fn spot(column: Int, row: Int) -> Area {
  point = Point.of_coil(Coil { column, row })
  Area { low: point, high: point }
}

test "a coil is guarded near one skater, and contested between two" {
  zones = Zones.of([spot(1, 1), spot(3, 2)], 3 * unit / 2)
  expect zones.guarded.rows[..5] == [0b0_0111, 0b1_1111, 0b1_1111, 0b1_1100, 0]
  expect zones.contested.rows[..5] == [0, 0b100, 0b100, 0, 0]
}

test "a zone is round, and stops at the grid's corner" {
  zones = Zones.of([spot(63, 63)], 2 * unit + 1)
  expect zones.guarded.rows[60..].map(columns => columns >> 60) == [0, 0b1000, 0b1100, 0b1110]
}

type Nearby = Int where 0 <= it <= 8
type Wait = Int where 0 <= it <= 70
data Tick { column: Nearby, row: Nearby, slots_before: Wait, slots_after: Wait }

test "a skater stays in its area, whenever its tug comes" (
  ticks: List<Tick>,
  reach: Reach,
  slots: Slots,
) {
  pond = Pond { columns: 9, rows: 9, supply: 1, reach, slots }
  var rink = Ice.new(pond, [Coil { column: 4, row: 4 }])
  for tick in ticks {
    area = Area.swept_by(rink.skaters[0])
    pulse = Pulse { rows: line_mask(tick.row), columns: line_mask(tick.column) }
    for slot in 0..=tick.slots_before + tick.slots_after {
      rink.play(if slot == tick.slots_before { pulse } else { Pulse {} }, (_, _) => {})
      expect area.holds(rink.skaters[0].position)
    }
  }
}

type Corner = Int where 0 <= it <= 30
type Extent = Int where 0 <= it <= 3
data Patch { x: Corner, y: Corner, width: Extent, height: Extent }

fn Patch.points(self) -> List<Point> {
  List.filled_by((@width + 1) * (@height + 1), i => Point {
    x: @x + i % (@width + 1),
    y: @y + i / (@width + 1),
  })
}

test "the sweep finds a close pair whenever some two points are close" (drawn: List<Patch>) {
  patches = drawn.first_items(8).map(patch => patch.points())
  var close = List<(Int, Int)>()
  for second, others in patches {
    for first, points in patches[..second] {
      if points.any(a => others.any(b => a.is_within(5, b))) { close.push((first, second)) }
    }
  }

  areas = patches.map(points => Area { low: points[0], high: points[points.size - 1] })
  match close_pair(areas, 5) {
    some(pair) => expect close.has(pair)
    none => expect close.is_empty()
  }
}
