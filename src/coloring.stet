// Divides the coils that one tick wants into pulses, by greedy graph coloring.
//
// The wanted coils are the graph's vertices, and each pulse is a color. Two coils conflict if
// driving both would also power a guarded crossing, which could reach a skater or has a light.
// The edges are never listed, since the guarded coils' masks already hold them. Each color is grown
// into an independent set, and a few word operations test a whole row of vertices against it.
import ./coils { Coil, CoilSet, Pulse, Supply, has_line, line_mask, max_side }

// A wanted coil is always guarded, since it's there to pull a skater or to power a light.
pub fn divide(wanted: CoilSet, guarded: CoilSet, supply: Supply) -> List<Pulse> {
  require is_within(wanted, guarded)

  // Each wanted coil is powered exactly once, and no other guarded coil is ever powered.
  claim every coil: Coil {
    if guarded.has(coil) {
      result.count(pulse => pulse.powers(coil)) == Int(wanted.has(coil))
    }
  }

  claim every pulse in result { pulse.coil_count() <= supply }

  var waiting = wanted, pulses = List<Pulse>()
  while not waiting.is_empty() {
    invariant every coil: Coil {
      if guarded.has(coil) {
        pulses.count(pulse => pulse.powers(coil)) + Int(waiting.has(coil)) == Int(wanted.has(coil))
      }
    }

    pulses.push(take_pulse(edit waiting, guarded, supply))
  }

  pulses
}

// Builds one color, and removes its coils from those that are waiting.
fn take_pulse(edit waiting: CoilSet, guarded: CoilSet, supply: Supply) -> Pulse {
  proved require is_within(waiting, guarded)
  claim is_within(waiting, guarded)
  claim result.coil_count() <= supply
  claim every coil: Coil {
    if guarded.has(coil) {
      Int(result.powers(coil)) + Int(waiting.has(coil)) == Int((old waiting).has(coil))
    }
  }

  var pulse = Pulse {}
  var barred = u64(0)  // The columns that are guarded in some row of the pulse.
  for row in 0..max_side {
    invariant pulse.coil_count() <= supply
    invariant every each in row..max_side { not has_line(pulse.rows, each) }
    invariant every each in 0..max_side {
      if has_line(pulse.rows, each) {
        guarded.rows[each] & ~barred == 0
          and pulse.columns & guarded.rows[each] & ~(old waiting).rows[each] == 0
          and waiting.rows[each] == (old waiting).rows[each] & ~pulse.columns
      } else {
        waiting.rows[each] == (old waiting).rows[each]
      }
    }

    wanted = waiting.rows[row]
    if wanted == 0 or pulse.columns & guarded.rows[row] & ~wanted != 0 { continue }

    taller = Pulse { ..pulse, rows: pulse.rows | line_mask(row) }
    if taller.coil_count() > supply { break }
    grown = widen(taller, wanted & ~barred, supply)
    if grown.columns & wanted == 0 { continue }

    prove grown.columns & barred == pulse.columns & barred
    prove every each in 0..row {
      if has_line(pulse.rows, each) {
        grown.columns & guarded.rows[each] == pulse.columns & guarded.rows[each]
          and (old waiting).rows[each] & ~grown.columns == (old waiting).rows[each] & ~pulse.columns
      }
    } by {
      row_is_unchanged(
        (old waiting).rows[each],
        guarded.rows[each],
        barred,
        pulse.columns,
        grown.columns,
      )
    }

    prove grown.columns & guarded.rows[row] & ~wanted == 0
    prove every each in 0..max_side {
      has_line(grown.rows, each) == (each == row or has_line(pulse.rows, each))
    }

    pulse = grown
    barred |= guarded.rows[row]
    waiting.rows[row] = wanted & ~pulse.columns
  }

  pulse
}

// Adds as many of the columns as the supply can feed.
fn widen(pulse: Pulse, columns: u64, supply: Supply) -> Pulse {
  claim result.rows == pulse.rows
  claim pulse.columns & ~result.columns == 0, result.columns & ~(pulse.columns | columns) == 0
  claim if pulse.coil_count() <= supply { result.coil_count() <= supply }

  var widest = pulse, remaining = columns
  while remaining != 0 {
    invariant remaining & ~columns == 0

    rest = remaining & (remaining - 1)
    wider = Pulse { ..widest, columns: widest.columns | (remaining ^ rest) }
    if wider.coil_count() > supply { break }
    widest = wider
    remaining = rest
  }

  widest
}

fn is_within(part: CoilSet, whole: CoilSet) -> Bool {
  every row in 0..max_side { part.rows[row] & ~whole.rows[row] == 0 }
}

// Columns that aren't barred make no difference to a row that's already in the pulse.
proof fn row_is_unchanged(wanted: u64, guarded: u64, barred: u64, columns: u64, wider: u64) {
  claim if wanted & ~guarded == 0
      and guarded & ~barred == 0
      and wider & barred == columns & barred {
    wider & guarded == columns & guarded and wanted & ~wider == wanted & ~columns
  } by bits
}
