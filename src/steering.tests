import ./geometry { unit }

const small_pond = Pond { columns: 4, rows: 4, supply: 1, reach: 3 * unit / 2, slots: 4 }

fn choice(column: Int, aim: Point, contested: CoilSet = CoilSet {}) -> Coil? {
  skater = Skater.standing_on(Coil { column, row: 1 })
  best_coil(skater, aim, 0, small_pond, Magnet.new(small_pond.reach), contested)
}

test "it pulls toward the aim" {
  expect choice(1, Point { x: 2 * unit, y: unit }) == Coil { column: 2, row: 1 }
  expect choice(1, Point { x: unit, y: 0 }) == Coil { column: 1, row: 0 }
}

test "it coasts when any tug would miss by more" {
  expect choice(1, Point { x: unit + unit / 100, y: unit }) is none
}

test "it lets a miss go that's within the tolerance" {
  skater = Skater.standing_on(Coil { column: 1, row: 1 })
  aim = Point { x: 2 * unit, y: unit }
  magnet = Magnet.new(small_pond.reach)
  expect best_coil(skater, aim, unit + 1, small_pond, magnet, CoilSet {}) is none
}

test "it works around a contested coil" {
  var contested = CoilSet {}
  contested.add(Coil { column: 2, row: 1 })
  expect choice(1, Point { x: 2 * unit, y: unit + 9 }, contested) == Coil { column: 2, row: 2 }
}

test "there's nothing to pull with beyond the edge" {
  expect choice(3, Point { x: 4 * unit, y: unit }) is none
}
