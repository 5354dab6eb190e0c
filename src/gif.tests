import random
import ./gif_reader { Movie }

fn round_trip(width: Int, height: Int, frames: [List<u8>]) -> Movie {
  var encoder = Encoder.new(u16(width), u16(height), 40)
  var file = encoder.header([0x10_2030, 0xff_ffff])
  for pixels in frames { file.append(encoder.frame(pixels)) }
  file.extend(trailer)
  gif_reader.decode(file)
}

type Extent = Int where 1 <= it <= 60
type Colors = Int where 1 <= it <= max_colors

test "frames read back" (width: Extent, height: Extent, colors: Colors, edits: [u8; 3], seed: u64) {
  var rng = random.new(seed)
  var pixels = List.filled_by(width * height, _ => u8(rng.below(colors)))
  var frames: List<List<u8>> = [pixels]
  for count in edits {
    for _ in 0..count { pixels[rng.below(pixels.size)] = u8(rng.below(colors)) }
    frames.push(pixels)
  }

  delays_ms = frames.map(_ => 40)
  expect round_trip(width, height, frames) == Movie { width, height, frames, delays_ms }
}

test "a frame may end just as the codes get wider, or the dictionary fills up" {
  var rng = random.new(1)
  noise = List.filled_by(20_000, _ => u8(rng.below(max_colors)))
  for size in List.filled_by(80, i => i + 1) + List.filled_by(400, i => 5300 + i) + [20_000] {
    pixels = copy noise[..size]
    expect round_trip(size, 1, [pixels]).frames == [pixels]
  }
}

test "the header has the size and the palette" {
  header = Encoder.new(300, 2, 40).header([0x10_2030])
  expect header[6..16] == [44, 1, 2, 0, 0xf5, 0, 0, 0x10, 0x20, 0x30]
}
