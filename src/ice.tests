import ./coils { line_mask, max_side }
import ./pond { Slots }

const small_pond = Pond { columns: 8, rows: 8, supply: 4, reach: 3 * unit / 2, slots: 4 }

// A coordinate on the largest pond or just off it.
type Coordinate = Int where -unit <= it <= max_side * unit

fn only(column: Int, row: Int) -> Pulse {
  Pulse { rows: line_mask(row), columns: line_mask(column) }
}

test "one pulse starts a glide toward the coil, which comes exactly to rest" (slots: Slots) {
  var ice = Ice.new(Pond { ..small_pond, slots }, [Coil { column: 2, row: 2 }])
  ice.play(only(3, 2), (_, _) => {})

  // 0.4 * (1 / 1.5) * (1 - 1 / 2.25) is 0.148.
  rest = ice.skaters[0].rest
  expect (rest.x - 2 * unit) * 1000 / unit == 148 and rest.y == 2 * unit
  expect 2 * unit < ice.skaters[0].position.x < rest.x

  for _ in 0..30 * slots {
    ice.play(Pulse {}, (_, _) => {})
  }

  expect ice.skaters[0] == Skater { position: rest, rest }
}

test "an unwanted crossing tugs the wrong figure" {
  homes = [Coil { column: 0, row: 1 }, Coil { column: 5, row: 6 }, Coil { column: 6, row: 0 }]
  var ice = Ice.new(small_pond, homes), tugged = List<Int>()
  ice.play(Pulse { rows: 0b10_0001, columns: 0b10_0001 }, (index, _) => tugged.push(index))
  expect tugged == [0, 1, 2]
  expect ice.skaters[2].rest.x < 6 * unit
}

test "a skater feels exactly the powered coils within its reach" (
  x: Coordinate,
  y: Coordinate,
  reach: Reach,
  off: Pulse,
) {
  pulse = Pulse { rows: ~off.rows, columns: ~off.columns }
  var felt = List<Coil>(), expected = List<Coil>()
  _ = Magnet.new(reach).pull(Point { x, y }, pulse, coil => felt.push(coil))
  for row in 0..max_side {
    for column in 0..max_side {
      is_near = (column * unit - x).pow(2) + (row * unit - y).pow(2) < reach.pow(2)
      if is_near and pulse.powers(Coil { column, row }) { expected.push(Coil { column, row }) }
    }
  }

  expect felt == expected
}

test "a tug follows the formula, and is never over max_tug" (reach: Reach) {
  magnet = Magnet.new(reach)
  for distance in 0..reach by 997 {
    tug = magnet.tug(Point { x: -distance }, Coil { column: 0, row: 0 }) else panic("it's in reach")
    u = F64(distance) / F64(reach)
    expect (F64(tug.x) / F64(unit) - 0.4 * u * (1.0 - u * u)).abs() < 0.001
    expect tug.x <= max_tug and tug.y == 0
  }
}
