// A picture in the village's colors, and the few shapes that it's drawn with.

pub table Color | rgb: u32 {
  night         | 0x141c3c
  dusk          | 0x1e2a55
  horizon       | 0x2d3d70
  hill          | 0x8b9fcb
  snow          | 0xeef3fb
  snow_shadow   | 0xc5d3ec
  bank          | 0x93b2d8
  ice           | 0xb5dcf0
  ice_shine     | 0xc2e4f5
  coil          | 0xa0cae4
  old_track     | 0xd8eefa
  track         | 0xffffff
  shadow        | 0x86b0d0
  amber         | 0xffb52e
  fading        | 0xecd9a0
  ghost         | 0x9d8fe0
  window        | 0xffe08a
  pine          | 0x1f5c48
  wood          | 0x6b4430
  brick         | 0xa84a3c
  plaster       | 0xd9b98a
  skin          | 0xf4c7a1
  ink           | 0x232338
  steel         | 0x66758f
  red           | 0xd92b3a
  orange        | 0xf07818
  yellow        | 0xe8c410
  green         | 0x1e9e56
  blue          | 0x2460d8
  purple        | 0x8040c0
  pink          | 0xf060a8
  black         | 0x3c3c48
}

pub fn palette() -> List<u32> { Color.all.map(color => color.rgb) }

// Each letter of a sprite is a square of this many pixels on a side.
const sprite_scale = 2

// Each pixel is an index in the palette. Whatever is drawn past an edge is cut off.
pub type Canvas {
  pub readonly width: Size,
  pub readonly height: Size,
  pub readonly pixels: List<u8>,
}

pub fn Canvas.new(width: Size, height: Size, color: Color) -> Canvas {
  Canvas { width, height, pixels: List.filled(width * height, u8(Int(color))) }
}

pub fn Canvas.copy_from(edit self, other: Canvas) { @pixels.copy_from(other.pixels) }

pub fn Canvas.rectangle(edit self, left: Int, top: Int, width: Int, height: Int, color: Color) {
  first = left.clamp(0, @width)
  end = (left + width).clamp(first, @width)
  for y in max(top, 0)..min(top + height, @height) {
    @pixels[y * @width + first..y * @width + end].fill(u8(Int(color)))
  }
}

pub fn Canvas.rounded_rectangle(
  edit self,
  left: Int,
  top: Int,
  width: Int,
  height: Int,
  radius: Int,
  color: Color,
) {
  for y in 0..height {
    rise = max(radius - min(y, height - 1 - y), 0)
    inset = radius - (radius * radius + radius - rise * rise).isqrt()
    @rectangle(left + inset, top + y, width - 2 * inset, 1, color)
  }
}

pub fn Canvas.disc(edit self, x: Int, y: Int, radius: Int, color: Color) {
  @rounded_rectangle(x - radius, y - radius, 2 * radius + 1, 2 * radius + 1, radius, color)
}

// Stands a sprite with the middle of its bottom edge at x, y. The letter c is drawn in `tint`.
pub fn Canvas.sprite(edit self, art: Str, x: Int, y: Int, tint: Color, is_mirrored: Bool = false) {
  var top = y - sprite_scale * (art.count("\n") + 1)
  for line in art.split('\n') {
    left = x - sprite_scale * line.size / 2
    for index, letter in line.bytes {
      color = (if letter == 'c' { tint } else { ink_for(letter) }) else continue
      column = if is_mirrored { line.size - 1 - index } else { index }
      @rectangle(left + sprite_scale * column, top, sprite_scale, sprite_scale, color)
    }

    top += sprite_scale
  }
}

table ink_for(letter: u8) -> Color? {
  '*'  => :snow
  '-'  => :snow_shadow
  '='  => :steel
  'f'  => :skin
  'k'  => :ink
  'p'  => :pine
  'w'  => :wood
  'y'  => :window
  else => none
}
