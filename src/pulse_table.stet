// The pulse table, which is all that the ornament's controller needs to play a dance.
//
//   4 bytes   "POND"
//   4 bytes   one each for the version (1), the columns, the rows and the slots in a tick
//   8 bytes   the number of ticks, lowest byte first
//   bits      the ticks, lowest bit first, padded with zeros to a whole byte
//   4 bytes   the CRC-32 of everything before it, lowest byte first
//
// In a tick, each pulse is a 1 and then its rows and its columns. A 0 ends the tick. A set of rows
// or columns takes whichever form is shorter:
//
//   1, then a bit for each line of the pond
//   0, then each line's number, followed by 1 if there's another and 0 if not. A number has just
//      enough bits for the pond's last line
import crc
import cursor/low_bits { Reader, Writer }
import ./coils { Pulse, Side, each_line, line_mask }
import ./pond { Pond, Slots }

const magic = "POND"
const version = 1
const header_size = 16
const checksum_size = 4

pub type Builder { pond: Pond, bits: Writer, tick_count: Size = 0 }

pub fn Builder.new(pond: Pond) -> Builder { Builder { pond, bits: Writer.new() } }

pub fn Builder.add_tick(edit self, pulses: [Pulse]) {
  for pulse in pulses {
    @bits.put(1, 1)
    put_lines(edit @bits, pulse.rows, @pond.rows)
    put_lines(edit @bits, pulse.columns, @pond.columns)
  }

  @bits.put(0, 1)
  @tick_count += 1
}

pub fn Builder.finish(take self) -> List<u8> {
  var bytes = copy magic.bytes
  bytes.extend([u8(version), u8(@pond.columns), u8(@pond.rows), u8(@pond.slots)])
  bytes.put_le64(u64(@tick_count))
  bytes.append((take @bits).finish())
  bytes.put_le32(crc.crc32(0, bytes))
  bytes
}

fn put_lines(edit bits: Writer, lines: u64, side: Side) {
  require 1 <= lines.bit_width() <= side

  width = number_width(side)
  if lines.count_ones() * (width + 1) >= side {
    bits.put(1, 1)
    bits.put(u32.wrap(lines), min(side, 32))
    if side > 32 { bits.put(u32(lines >> 32), side - 32) }
    return
  }

  bits.put(0, 1)
  last = lines.bit_width() - 1
  each_line(lines, line => {
    bits.put(line, width)
    bits.put(Int(line != last), 1)
  })
}

fn number_width(side: Side) -> Int {
  claim 1 <= result <= 6

  u64(side - 1).bit_width()
}

pub table Damaged | message: Str {
  not_a_table     | "it isn't a pulse table"
  other_version   | "it's from another version of this program"
  bad_checksum    | "it's damaged or cut short"
  malformed       | "its checksum is right, but its contents are impossible"
}

pub type Table {
  pub readonly columns: Side,
  pub readonly rows: Side,
  pub readonly slots: Slots,
  pub readonly tick_count: Size,
  body: [u8],
}

// Checks the header and the checksum. The ticks are checked as they're read.
pub fn Table.open(bytes: [u8]) -> Table {
  claim never panics

  if not bytes.starts_with(magic) { fail Damaged.not_a_table }
  if bytes.size < header_size + checksum_size { fail Damaged.bad_checksum }
  if bytes[4] != version { fail Damaged.other_version }
  end = bytes.size - checksum_size
  if bytes.load_le32(end) != crc.crc32(0, bytes[..end]) { fail Damaged.bad_checksum }

  columns = Side.of(bytes[5]) else fail Damaged.malformed
  rows = Side.of(bytes[6]) else fail Damaged.malformed
  slots = Slots.of(bytes[7]) else fail Damaged.malformed
  tick_count = Size.of(bytes.load_le64(8)) else fail Damaged.malformed
  Table { columns, rows, slots, tick_count, body: bytes[header_size..end] }
}

// Calls visit with each tick's index and pulses.
pub fn Table.each_tick<E>(self, visit: fn(Int, [Pulse]) fails E) {
  var bits = low_bits.reader(@body), pulses = List<Pulse>()
  for index in 0..@tick_count {
    read_tick(edit bits, @columns, @rows, edit pulses) catch _ { fail Damaged.malformed }
    visit(index, pulses)
  }

  if bits.remaining() >= 8 or bits.peek() != 0 { fail Damaged.malformed }
}

fn read_tick(edit bits: Reader, columns: Side, rows: Side, edit pulses: List<Pulse>) {
  claim never panics

  pulses.clear()
  while bits.unsigned(1) == 1 {
    row_mask = read_lines(edit bits, rows)
    pulses.push(Pulse { rows: row_mask, columns: read_lines(edit bits, columns) })
  }
}

fn read_lines(edit bits: Reader, side: Side) -> u64 {
  if bits.unsigned(1) == 1 {
    low = u64(bits.unsigned(min(side, 32)))
    return low | (u64(bits.unsigned(max(side - 32, 0))) << 32)
  }

  var lines = u64(0)
  loop {
    line = bits.unsigned(number_width(side))
    if line >= side { fail Damaged.malformed }
    lines |= line_mask(line)
    if bits.unsigned(1) == 0 { return lines }
  }
}
