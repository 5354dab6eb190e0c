// The scenery that never moves, and where the pond lies in it.
import random
import ./canvas { Canvas, Color }
import ./coils { Coil }
import ./geometry { Point, unit }
import ./pond { Pond }

// These are in pixels. The margins are measured from the outermost coils.
const pitch = 20
const ice_margin = 24
const side_margin = 76
const top_margin = 152
const bottom_margin = 76
const skyline = 84

// Returns the pixel at which a place on the pond is drawn.
pub fn pixel_of(point: Point) -> (Int, Int) {
  (side_margin + (point.x * pitch).floor_div(unit), top_margin + (point.y * pitch).floor_div(unit))
}

// Each driver has a lamp on the bank, in line with its row or column.
pub fn row_lamp(row: Int) -> (Int, Int) {
  (side_margin - ice_margin - 10, top_margin + row * pitch)
}

pub fn column_lamp(column: Int, pond: Pond) -> (Int, Int) {
  (side_margin + column * pitch, top_margin + (pond.rows - 1) * pitch + ice_margin + 10)
}

pub fn draw(pond: Pond) -> Canvas {
  width = (pond.columns - 1) * pitch + 2 * side_margin
  height = (pond.rows - 1) * pitch + top_margin + bottom_margin
  var picture = Canvas.new(width, height, :snow), rng = random.new(12)
  draw_sky(edit picture, edit rng)
  draw_street(edit picture, edit rng)
  draw_woods(edit picture, edit rng)
  draw_pond(edit picture, pond)
  picture
}

fn draw_sky(edit picture: Canvas, edit rng: random.Rng) {
  width = picture.width
  picture.rectangle(0, 0, width, skyline, :night)
  picture.rectangle(0, 34, width, skyline - 34, :dusk)
  picture.rectangle(0, 56, width, skyline - 56, :horizon)
  for _ in 0..width / 12 {
    size = 1 + rng.below(2)
    picture.rectangle(rng.below(width), rng.below(56), size, size, :snow_shadow)
  }

  picture.disc(width - 60, 18, 11, :window)
  picture.disc(width - 55, 15, 10, :night)
  for x in 0..width + 90 by 90 { picture.disc(x, skyline + 68 + rng.below(20), 100, :hill) }
  picture.rectangle(0, skyline, width, picture.height, :snow)
}

const wall_colors: [Color; 4] = [:brick, :plaster, :steel, :wood]

fn draw_street(edit picture: Canvas, edit rng: random.Rng) {
  var x = 34
  while x < picture.width {
    ground = skyline + 16 + rng.below(12)
    picture.rounded_rectangle(x - 30, ground - 4, 60, 8, 4, :snow_shadow)
    picture.sprite(house, x, ground, wall_colors[rng.below(wall_colors.size)], rng.below(2) == 0)
    x += 46
    for _ in 0..1 + rng.below(2) {
      picture.sprite(pine, x, skyline + 10 + rng.below(22), :pine)
      x += 24
    }

    x += 24
  }
}

fn draw_woods(edit picture: Canvas, edit rng: random.Rng) {
  for y in top_margin + 10..picture.height - 50 by 52 {
    picture.sprite(pine, 14 + rng.below(8), y + rng.below(16), :pine)
    art = if rng.below(4) == 0 { snowman } else { pine }
    picture.sprite(art, picture.width - 16 - rng.below(14), y + rng.below(16), :red)
  }
}

fn draw_pond(edit picture: Canvas, pond: Pond) {
  (left, top) = (side_margin - ice_margin, top_margin - ice_margin)
  width = (pond.columns - 1) * pitch + 2 * ice_margin
  height = (pond.rows - 1) * pitch + 2 * ice_margin
  picture.rounded_rectangle(left - 4, top - 5, width + 8, height + 8, 33, :snow_shadow)
  picture.rounded_rectangle(left, top - 3, width, height, 30, :bank)
  picture.rounded_rectangle(left, top, width, height, 30, :ice)
  picture.rounded_rectangle(left + 14, top + 14, width - 28, height - 28, 18, :ice_shine)

  for row in 0..pond.rows {
    for column in 0..pond.columns {
      (x, y) = pixel_of(Point.of_coil(Coil { column, row }))
      picture.disc(x, y, 4, :coil)
      picture.disc(x, y, 3, :ice_shine)
    }
  }

  lamps = List.filled_by(pond.rows, row => row_lamp(row))
    + List.filled_by(pond.columns, column => column_lamp(column, pond))
  for (x, y) in lamps { picture.disc(x, y, 2, :bank) }
}

const house = """
  ....................****...
  ............***.....www....
  ..........*******...www....
  ........***********.www....
  ......***************ww....
  ....********---********....
  ..********--ccc--********..
  ********--ccccccc--********
  ******--ccccyyycccc--******
  .-----ccccccyyycccccc-----.
  ...ccccccccccccccccccccc...
  ...ccccccccccccccccccccc...
  ...ccyykyyccccccccyykyyc...
  ...ccyykyycckkkkccyykyyc...
  ...cckkkkkcckkkkcckkkkkc...
  ...ccyykyycckkkkccyykyyc...
  ...ccyykyycckkykccyykyyc...
  ...cc*****cckkkkcc*****c...
  ...ccccccccckkkkcccccccc...
  ...ccccccccckkkkcccccccc...
  """

const pine = """
  ......-......
  .....-*p.....
  .....ppp.....
  ....-*ppp....
  ...-*ppppp...
  .....ppp.....
  ....ppp*-....
  ...-*ppp*-...
  ..-*ppppppp..
  ....ppppp....
  ...ppppp*-...
  ..-*ppppp*-..
  .-**pppppppp.
  ppppppppppppp
  ......w......
  ....--w---...
  """

const snowman = """
  ....kkk....
  ....kkk....
  ...kkkkk...
  ...-***-...
  ...-k*k-...
  w..-***-..w
  .w.ccccc.w.
  ..w-**c-w..
  ..-**kc*-..
  .-*******-.
  .-***k***-.
  .-*******-.
  ..-------..
  """
