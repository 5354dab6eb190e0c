import ./geometry { unit }

fn encode(columns: Side, rows: Side, ticks: [List<Pulse>]) -> List<u8> {
  var builder = Builder.new(Pond { columns, rows, supply: 4096, reach: 2 * unit, slots: 3 })
  for pulses in ticks { builder.add_tick(pulses) }
  builder.finish()
}

fn decode(bytes: [u8]) -> List<List<Pulse>> {
  var ticks = List<List<Pulse>>()
  Table.open(bytes).each_tick((_, pulses) => ticks.push(copy pulses))
  ticks
}

fn with_checksum(contents: [u8]) -> List<u8> {
  concat([contents, crc.crc32(0, contents).le_bytes()])
}

fn sample() -> List<u8> {
  encode(12, 4, [[Pulse { rows: 0b1001, columns: 0b10_0100 }], []])
}

test "the format, worked by hand" {
  // In order, the bits are 1 (a pulse), 1 1001 (rows), 0 0100 1 1010 0 (columns 2 and 5), 0 and 0.
  header = concat(["POND", [1, 12, 4, 3], [2, 0, 0, 0, 0, 0, 0, 0]])
  expect sample() == with_checksum(concat([header, [0b0010_0111, 0b0101_1001, 0]]))
}

// Keeps the lines that a pond has, and always at least one.
fn fitted(lines: u64, side: Side) -> u64 { max(lines & (u64.max_value() >> (64 - side)), 1) }

test "reading undoes writing" (columns: Side, rows: Side, drawn: List<List<Pulse>>) {
  ticks = drawn.map(pulses => pulses.map(pulse => Pulse {
    rows: fitted(pulse.rows, rows),
    columns: fitted(pulse.columns, columns),
  }))

  expect decode(encode(columns, rows, ticks)) == ticks
}

test "the last line of every size of pond, in both forms" {
  for side in 2..=64 {
    pulses: List<Pulse> = [
      Pulse { rows: line_mask(side - 1), columns: fitted(u64.max_value(), side) },
    ]
    expect decode(encode(side, side, [pulses])) == [pulses]
  }
}

test "a table that's cut short, or has any bit flipped, is refused" {
  whole = sample()
  for index in 0..whole.size {
    expect decode(whole[..index]) fails _
    for bit in 0..8 {
      var flipped = copy whole
      flipped[index] ^= u8(1) << bit
      expect decode(flipped) fails _
    }
  }
}

test "impossible contents are refused, even with the right checksum" {
  var contents = sample()
  contents.truncate(contents.size - checksum_size)

  // No columns, too many rows, no slots, missing ticks, column 13 of 12, and padding that isn't
  // zero.
  (index, byte) = each((5, 0), (6, 65), (7, 0), (8, 200), (17, 0b1101_1001), (18, 0x80))
  contents[index] = u8(byte)
  expect decode(with_checksum(contents)) fails :malformed
}

test "the header has the pond's size and slots" (pond: Pond) {
  bytes = Builder.new(pond).finish()
  Table { columns, rows, slots, .. } = Table.open(bytes)
  expect (columns, rows, slots) == (pond.columns, pond.rows, pond.slots)
}

test "a table from another version is refused, even with the right checksum" {
  var contents = sample()
  contents.truncate(contents.size - checksum_size)
  contents[4] = each(0, 2)
  expect decode(with_checksum(contents)) fails :other_version
}
