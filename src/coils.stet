// The grid of coils and its drivers. A bank of drivers is one word, with a bit for each line.

pub const max_side = 64

pub type Side = Int where 2 <= it <= max_side
pub type Line = Int where 0 <= it < max_side  // The number of a row or a column.

// How many coils the power supply can feed at once.
pub type Supply = Int where it >= 1

pub data Coil { column: Line, row: Line }

// The drivers that are on together. Every crossing of these rows and columns is powered.
pub data Pulse { rows: u64 = 0, columns: u64 = 0 }

pub fn Pulse.powers(self, coil: Coil) -> Bool {
  has_line(@rows, coil.row) and has_line(@columns, coil.column)
}

pub fn Pulse.coil_count(self) -> Int { @rows.count_ones() * @columns.count_ones() }

// Each row's word has a bit for each column.
pub data CoilSet { rows: [u64; max_side] = [0; max_side] }

pub fn CoilSet.has(self, coil: Coil) -> Bool { has_line(@rows[coil.row], coil.column) }

pub fn CoilSet.add(edit self, coil: Coil) { @rows[coil.row] |= line_mask(coil.column) }

pub fn CoilSet.remove_powered(edit self, pulse: Pulse) {
  each_line(pulse.rows, row => @rows[row] &= ~pulse.columns)
}

pub fn CoilSet.is_empty(self) -> Bool { @rows.all(columns => columns == 0) }

pub fn CoilSet.union(self, other: CoilSet) -> CoilSet {
  claim every coil: Coil { result.has(coil) == (@has(coil) or other.has(coil)) }

  var both = self
  for row in 0..max_side { both.rows[row] |= other.rows[row] }
  both
}

pub fn CoilSet.without(self, other: CoilSet) -> CoilSet {
  claim every coil: Coil { result.has(coil) == (@has(coil) and not other.has(coil)) }

  var rest = self
  for row in 0..max_side { rest.rows[row] &= ~other.rows[row] }
  rest
}

pub fn line_mask(line: Line) -> u64 { u64(1) << line }

pub fn has_line(mask: u64, line: Line) -> Bool { (mask >> line) & 1 == 1 }

// Calls visit with each line of the mask, lowest first.
pub inline fn each_line(mask: u64, visit: fn(Line)) {
  var remaining = mask
  while remaining != 0 {
    visit(remaining.trailing_zeros())
    remaining &= remaining - 1
  }
}
