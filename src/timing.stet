// A dance whose parties have been moved so that they have room.
import ./dance { Dance, Dancer }
import ./search

pub type Timing {
  pub readonly dance: Dance,  // With the new times written in.
  changes: List<Int>,         // For each party, in milliseconds.
}

pub fn Timing.choose(written: Dance) -> Timing {
  changes = search.best_changes(written)
  dancers = written.dancers.map(dancer => {
    change = change_for(dancer, changes)
    if change == 0 { dancer } else { dancer.moved_by(change) }
  })

  Timing { dance: Dance { ..written, dancers }, changes }
}

// Moves nobody, whether or not they have room.
pub fn Timing.as_written(dance: Dance) -> Timing {
  Timing { dance, changes: List.filled(dance.parties.size, 0) }
}

fn change_for(dancer: Dancer, changes: [Int]) -> Int {
  if dancer.party is some(party) { changes[party] } else { 0 }
}

// Returns a line for each skater that moved.
pub fn Timing.moves(self) -> List<Text> {
  var lines = List<Text>()
  for dancer in @dance.dancers {
    change = change_for(dancer, @changes)
    if change == 0 { continue }
    tenths = change.abs() / 100
    amount = "{if change > 0 { "+" } else { "-" }}{tenths / 10}.{tenths % 10}"
    ahead = "{dancer.ahead / 1000}.{(dancer.ahead % 1000).zero_pad(3)}"
    lines.push("{dancer.name} is moved by {amount} s, to ahead {ahead}")
  }

  lines
}
