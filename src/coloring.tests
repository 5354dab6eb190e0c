import random

fn set_of(places: [(Int, Int)]) -> CoilSet {
  var set = CoilSet {}
  for (column, row) in places { set.add(Coil { column, row }) }
  set
}

test "two coils share a pulse when their other crossings are harmless" {
  wanted = set_of([(0, 0), (5, 5)])
  expect divide(wanted, wanted, 4) == [Pulse { rows: 0b10_0001, columns: 0b10_0001 }]
}

test "a skater at either other crossing keeps them apart" {
  wanted = set_of([(0, 0), (5, 5)])
  guarded = set_of([(0, 0), (5, 5), each((0, 5), (5, 0))])
  expect divide(wanted, guarded, 4)
    == [Pulse { rows: 1, columns: 1 }, Pulse { rows: 0b10_0000, columns: 0b10_0000 }]
}

test "harmless crossings count against the supply" {
  wanted = set_of([(0, 0), (5, 5)])
  expect divide(wanted, wanted, 3).size == 2
}

test "the four corners of a rectangle take one pulse" {
  wanted = set_of([(0, 0), (63, 0), (0, 63), (63, 63)])
  expect divide(wanted, wanted, 4).size == 1
}

test "an empty tick has no pulses" { expect divide(CoilSet {}, set_of([(1, 1)]), 1).is_empty() }

test "the whole grid takes as few pulses as the supply allows" {
  everything = CoilSet { rows: [u64.max_value(); max_side] }
  supply = each(1, 32, 128, 4096)
  expect divide(everything, everything, supply).size == 4096 / supply
}

type SmallSupply = Int where 1 <= it <= 20

test "it keeps the rules, and is no worse than a row at a time" (seed: u64, supply: SmallSupply) {
  var rng = random.new(seed), wanted = CoilSet {}, guarded = CoilSet {}
  side = 2 + rng.below(max_side - 1)
  for i in 0..rng.below(120) {
    coil = Coil { column: rng.below(side), row: rng.below(side) }
    guarded.add(coil)
    if i % 3 == 0 { wanted.add(coil) }
  }

  pulses = divide(wanted, guarded, supply)
  expect pulses.all(pulse => 1 <= pulse.coil_count() <= supply)
  expect pulses.size <= wanted.rows.sum(columns => columns.count_ones().ceil_div(supply))
  for row in 0..side {
    coils.each_line(guarded.rows[row], column => {
      coil = Coil { column, row }
      expect pulses.count(pulse => pulse.powers(coil)) == Int(wanted.has(coil))
    })
  }
}
