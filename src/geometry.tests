test "scaling rounds away from zero, alike in both directions" {
  expect Point { x: 10, y: -10 }.scaled(unit / 4) == Point { x: 3, y: -3 }
  expect Point { x: 8, y: -1 }.scaled(unit / 4) == Point { x: 2, y: -1 }
}

test "a point at exactly the distance isn't within it" {
  expect not Point {}.is_within(5, Point { x: 3, y: 4 })
  expect Point {}.is_within(6, Point { x: 3, y: 4 })
}

test "the lines near a place stop at the grid's edges" {
  expect Lines.near(3 * unit, 3 * unit, 2 * unit).mask() == 0b1_1100
  expect Lines.near(0, 0, unit + 1).mask() == 0b11
  expect Lines.near(63 * unit, 63 * unit, unit + 1).mask() == u64(0b11) << 62
  expect Lines.near(-9 * unit, -9 * unit, unit).mask() == 0
}
