fn Canvas.rows(self, color: Color) -> List<Text> {
  @pixels.chunks(@width)
    .map(row => row.map(pixel => if pixel == Int(color) { "#" } else { "." }).join(""))
}

test "a disc is round, and is cut off at the edges" {
  var canvas = Canvas.new(6, 4, :snow)
  canvas.disc(1, 2, 2, :red)
  expect canvas.rows(:red) == ["###...", "####..", "####..", "####.."]
}

test "a sprite stands on its place, and can face either way" {
  var canvas = Canvas.new(6, 4, :snow)
  canvas.sprite("c.\ncc", 3, 4, :red, is_mirrored: true)
  expect canvas.rows(:red) == ["...##.", "...##.", ".####.", ".####."]
}

test "shapes may lie anywhere" (x: i16, y: i16, radius: u8) {
  var canvas = Canvas.new(9, 7, :snow)
  canvas.disc(x, y, radius, :red)
  canvas.sprite("ck\n*c", x, y, :red)
}
