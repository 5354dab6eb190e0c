// Writes a looping GIF, a frame at a time. Each frame holds only the pixels that have changed.
import cursor/low_bits { Writer }

const color_bits = 6
const palette_size = 1 << color_bits

// The last color means "as in the frame before", so pictures can't use it.
const unchanged = palette_size - 1
pub const max_colors = unchanged

const clear_code = palette_size
const end_code = clear_code + 1
const max_codes = 4096

pub const trailer = ";"

pub type Encoder {
  width: u16,
  height: u16,
  delay_ms: Int,
  previous: List<u8>,
  changes: List<u8>,
  longer: List<u16>,  // For each code and color, the code of that string and then that color, or 0.
}

pub fn Encoder.new(width: u16, height: u16, delay_ms: Int) -> Encoder {
  require width > 0, height > 0, delay_ms % 10 == 0

  blank = List.filled(Int(width) * height, u8(unchanged))
  longer = List.filled(max_codes * palette_size, u16(0))
  Encoder { width, height, delay_ms, previous: blank, changes: blank, longer }
}

// Each color is 0xRRGGBB.
pub fn Encoder.header(self, palette: [u32]) -> List<u8> {
  require palette.size <= max_colors

  var out = copy "GIF89a".bytes
  out.put_le16(@width)
  out.put_le16(@height)
  out.extend([u8(0xf0 | (color_bits - 1)), 0, 0])  // A palette follows.
  for color in palette { out.extend(color.be_bytes()[1..]) }
  out.grow_by(3 * (palette_size - palette.size), 0)
  out.extend(concat([[0x21, 0xff, 11], "NETSCAPE2.0", [3, 1, 0, 0, 0]]))  // Loop forever.
  out
}

// Takes each pixel's index in the palette, row by row.
pub fn Encoder.frame(edit self, pixels: [u8]) -> List<u8> {
  require pixels.size == @previous.size

  var out: List<u8> = [0x21, 0xf9, 4, 0b101]  // Draw over the last frame, with one clear color.
  out.put_le16(u16(@delay_ms / 10))
  out.extend([u8(unchanged), 0, 0x2c])
  for number in [0, 0, @width, @height] { out.put_le16(number) }
  out.extend([u8(0), color_bits])

  find_changes(pixels, edit @previous, edit @changes)
  for block in compress(@changes, edit @longer).chunks(255) {
    out.push(u8(block.size))
    out.extend(block)
  }

  out.push(0)
  out
}

simd fn find_changes(pixels: [u8], edit previous: [u8], edit changes: [u8]) {
  require previous.size == pixels.size, changes.size == pixels.size

  for i in 0..pixels.size {
    changes[i] = if pixels[i] == previous[i] { unchanged } else { pixels[i] }
    previous[i] = pixels[i]
  }
}

// GIF's form of LZW. Most of a frame is unchanged, so the codes for runs of that color are also
// kept by length, and such a run is matched eight pixels at a time and not by a lookup for each.
fn compress(pixels: [u8], edit longer: [u16]) -> List<u8> {
  var bits = Writer.new(), at = 0
  bits.put(clear_code, color_bits + 1)
  while at < pixels.size { at = compress_until_full(pixels, at, edit longer, edit bits) }
  bits.finish()
}

// Starts with an empty dictionary, and returns how far it got before that filled up.
fn compress_until_full(pixels: [u8], start: Int, edit longer: [u16], edit bits: Writer) -> Int {
  longer.fill(0)
  var runs: List<u16> = [unchanged]  // runs[n] is the code for n + 1 unchanged pixels.
  var at = start, next_code = end_code + 1
  loop {
    run = unchanged_run(pixels[at..min(at + runs.size, pixels.size)])
    var code = if run > 0 { Int(runs[run - 1]) } else { Int(pixels[at]) }
    at += max(run, 1)
    while at < pixels.size and longer[code * palette_size + pixels[at]] != 0 {
      code = longer[code * palette_size + pixels[at]]
      at += 1
    }

    bits.put(code, u64(next_code - 1).bit_width())
    if at == pixels.size or next_code == max_codes - 1 {
      bits.put(if at == pixels.size { end_code } else { clear_code }, u64(next_code).bit_width())
      return at
    }

    longer[code * palette_size + pixels[at]] = u16(next_code)
    if code == runs[runs.size - 1] and pixels[at] == unchanged { runs.push(u16(next_code)) }
    next_code += 1
  }
}

// Returns how many pixels at the start are unchanged.
fn unchanged_run(pixels: [u8]) -> Int {
  var size = 0
  while size + 8 <= pixels.size and pixels.load_le64(size) == unchanged * 0x0101_0101_0101_0101 {
    size += 8
  }

  while size < pixels.size and pixels[size] == unchanged { size += 1 }
  size
}
