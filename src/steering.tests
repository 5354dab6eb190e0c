import ./geometry { unit }

const small_pond = Pond { columns: 4, rows: 4, supply: 1, reach: 3 * unit / 2, slots: 4 }

fn choice(column: Int, aim: Point, contested: CoilSet = CoilSet {}) -> Coil? {
  skater = Skater.standing_on(Coil { column, row: 1 })
  best_coil(skater, aim, 0, small_pond, Magnet.new(small_pond.reach), contested, :plain)
}

test "it pulls toward the aim" {
  expect choice(1, Point { x: 2 * unit, y: unit }) == Coil { column: 2, row: 1 }
  expect choice(1, Point { x: unit, y: 0 }) == Coil { column: 1, row: 0 }
}

test "it coasts when any tug would miss by more" {
  expect choice(1, Point { x: unit + unit / 100, y: unit }) is none
}

test "it lets a miss go that's within the tolerance" {
  skater = Skater.standing_on(Coil { column: 1, row: 1 })
  aim = Point { x: 2 * unit, y: unit }
  magnet = Magnet.new(small_pond.reach)
  expect best_coil(skater, aim, unit + 1, small_pond, magnet, CoilSet {}, each(Tactic.all)) is none
}

test "it works around a contested coil" {
  var contested = CoilSet {}
  contested.add(Coil { column: 2, row: 1 })
  expect choice(1, Point { x: 2 * unit, y: unit + 9 }, contested) == Coil { column: 2, row: 2 }
}

test "there's nothing to pull with beyond the edge" {
  expect choice(3, Point { x: 4 * unit, y: unit }) is none
}

fn choice_by(tactic: Tactic, skater: Skater, aim: Point) -> Coil? {
  best_coil(skater, aim, 0, small_pond, Magnet.new(small_pond.reach), CoilSet {}, tactic)
}

test "tacking takes the coil that's nearest to the aim, where plain steering would coast" {
  midway = Point { x: 3 * unit / 2 - 1, y: unit / 10 }
  skater = Skater { position: midway, rest: midway }
  aim = Point { ..midway, y: -unit / 5 }
  expect choice_by(:plain, skater, aim) is none
  expect choice_by(:tacking, skater, aim) == Coil { column: 1, row: 0 }
}

test "wary steering passes over a tug that only helps if it lands at once" {
  // The skater is about to glide past coil 2 1, which would then pull it back.
  skater = Skater {
    position: Point { x: 7 * unit / 4, y: unit },
    rest: Point { x: 17 * unit / 8, y: unit },
  }

  aim = skater.rest.plus(Point { x: unit / 16 })
  expect choice_by(:plain, skater, aim) == Coil { column: 2, row: 1 }
  expect choice_by(:wary, skater, aim) is none
}
