// A plain GIF decoder, written from the format's description, for the files that gif.stet makes.
import cursor
import cursor/low_bits

pub data Movie { width: Int, height: Int, frames: List<List<u8>>, delays_ms: List<Int> = [] }

pub fn decode(file: [u8]) -> Movie {
  var input = cursor.new(file)
  if input.bytes(6) != "GIF89a".bytes { panic("it isn't a GIF") }
  var movie = Movie { width: input.le16(), height: input.le16(), frames: [] }
  _ = input.bytes(2 + 3 * (2 << (input.u8() & 7)))

  var screen = List.filled(movie.width * movie.height, u8(0)), clear_color = u8(0)
  loop {
    match input.u8() {
      0x21 => {
        is_frame_control = input.u8() == 0xf9
        contents = blocks(edit input)
        if is_frame_control {
          movie.delays_ms.push(10 * (Int(contents[1]) + 256 * Int(contents[2])))
          clear_color = contents[3]
        }
      }
      0x2c => {
        _ = input.bytes(9)
        color_bits = input.u8()
        pixels = expand(blocks(edit input), color_bits)
        if pixels.size != screen.size { panic("a frame is the wrong size") }
        for i, pixel in pixels {
          if pixel != clear_color { screen[i] = pixel }
        }

        movie.frames.push(screen)
      }
      0x3b if input.is_at_end() => return movie
      else => panic("there's an unknown block")
    }
  }
}

fn blocks(edit input: cursor.Cursor) -> List<u8> {
  var contents = List<u8>()
  loop {
    size = input.u8()
    if size == 0 { return contents }
    contents.extend(input.bytes(size))
  }
}

fn expand(packed: [u8], color_bits: Int) -> List<u8> {
  clear = 1 << color_bits
  var bits = low_bits.reader(packed), pixels = List<u8>(), last = List<u8>(), width = color_bits + 1
  var strings = List.filled_by(clear + 2, color => List.filled(1, u8(color)))
  loop {
    code = bits.unsigned(width)
    if code == clear + 1 { return pixels }
    if code == clear {
      strings.truncate(clear + 2)
      (last, width) = ([], color_bits + 1)
      continue
    }

    if not last.is_empty() {
      first_color = if code == strings.size { last[0] } else { strings[code][0] }
      strings.push(last + [first_color])
      if strings.size == 1 << width and width < 12 { width += 1 }
    }

    last = strings[code]
    pixels.extend(last)
  }
}
