test "the smallest and largest ponds have a coil in each corner, and room for their lamps" {
  pond = Pond { columns: each(2, 64), rows: each(2, 64), supply: 1, reach: 2 * unit, slots: 1 }
  picture = draw(pond)
  (column, row) = (each(0, pond.columns - 1), each(0, pond.rows - 1))
  (x, y) = pixel_of(Point.of_coil(Coil { column, row }))
  expect picture.pixels[y * picture.width + x + 4] == Int(Color.coil)
  for (across, down) in [row_lamp(row), column_lamp(column, pond)] {
    expect picture.pixels[down * picture.width + across] == Int(Color.bank)
  }
}
