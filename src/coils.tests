test "selecting two coils also powers the other two crossings" {
  pulse = Pulse { rows: 0b101, columns: 0b1010 }
  expect pulse.coil_count() == 4
  expect pulse.powers(Coil { column: each(1, 3), row: each(0, 2) })
  expect not pulse.powers(Coil { column: 1, row: 1 })
  expect not pulse.powers(Coil { column: 0, row: 0 })
}

test "a pulse's count is the number of coils that it powers" (pulse: Pulse) {
  var powered = 0
  for row in 0..max_side {
    for column in 0..max_side { powered += Int(pulse.powers(Coil { column, row })) }
  }

  expect pulse.coil_count() == powered
}

test "a set holds the coils that were added" (added: List<Coil>, other: Coil) {
  var set = CoilSet {}
  for coil in added { set.add(coil) }
  expect added.all(coil => set.has(coil))
  expect set.has(other) == added.has(other)
  expect set.is_empty() == added.is_empty()
}

test "a mask's lines are visited in order" {
  var lines = List<Int>()
  each_line(0b110 | line_mask(63), line => lines.push(line))
  expect lines == [1, 2, 63]
}
