// A dance whose parties have been moved so that they have room.
import ./dance { Dance, Dancer }
import ./geometry { Point, unit }
import ./search
import ./spacing

pub type Timing {
  pub readonly dance: Dance,  // With the new times written in.
  changes: List<Int>,         // For each party, in milliseconds.
}

pub fn Timing.choose(written: Dance) -> Timing {
  claim if succeeds { has_room(result.dance) }

  // Each party has one change, within its leeway, and nothing else about the dance is different.
  claim if succeeds { search.are_allowed(result.changes, written) }
  claim if succeeds {
    identical(result.dance, Dance { ..written, dancers: result.dance.dancers })
      and result.dance.dancers.size == written.dancers.size
      and every i, dancer in written.dancers {
        is_moved(dancer, result.dance.dancers[i], result.changes)
      }
  }

  claim if succeeds and written.parties.is_empty() { identical(result.dance, written) }

  changes = search.best_changes(written)
  dancers = written.dancers.map(dancer => {
    change = change_for(dancer, changes)
    if change == 0 { dancer } else { dancer.moved_by(change) }
  })

  timed = Dance { ..written, dancers }
  if not confirm_room(timed) { panic("the search chose a timing that has no room") }
  Timing { dance: timed, changes }
}

spec fn is_moved(written: Dancer, timed: Dancer, changes: [Int]) -> Bool {
  party = written.party else return identical(timed, written)
  party < changes.size
    and identical(timed, Dancer { ..written, ahead: timed.ahead })
    and (timed.ahead - written.ahead - changes[party]) % written.route.lap == 0
}

// No member of a party starts tight with anyone, or is ever tight with anyone outside its party.
spec fn has_room(dance: Dance) -> Bool {
  every i in 0..dance.dancers.size {
    every j in 0..i { pair_has_room(dance.dancers[i], dance.dancers[j], dance) }
  }
}

spec fn pair_has_room(a: Dancer, b: Dancer, dance: Dance) -> Bool {
  if a.party is none and b.party is none { return true }
  pond = dance.pond
  (if a.home(pond) returns home {
    if b.home(pond) returns other {
      not Point.of_coil(home).is_within(pond.reach + unit / 4, Point.of_coil(other))
    }
  })
    and (a.party == b.party
      or every time in 0..dance.length { not spacing.are_tight(a, b, pond, time) })
}

// The search takes shortcuts that aren't proved, so its answer is checked without them.
fn confirm_room(dance: Dance) -> Bool {
  claim if result { has_room(dance) }

  Dance { pond, dancers, .. } = dance
  for i, a in dancers {
    for j in 0..i {
      invariant every k in 0..j { pair_has_room(a, dancers[k], dance) }

      b = dancers[j]
      if a.party is none and b.party is none { continue }
      if spacing.start_tight(a.home(pond), b.home(pond), pond) { return false }
      if a.party != b.party and spacing.first_tight(a, b, pond).found is not none { return false }
    }
  }

  true
}

// Moves nobody, whether or not they have room.
pub fn Timing.as_written(dance: Dance) -> Timing {
  Timing { dance, changes: List.filled(dance.parties.size, 0) }
}

fn change_for(dancer: Dancer, changes: [Int]) -> Int {
  if dancer.party is some(party) { changes[party] } else { 0 }
}

// Returns a line for each skater that moved.
pub fn Timing.moves(self) -> List<Text> {
  var lines = List<Text>()
  for dancer in @dance.dancers {
    change = change_for(dancer, @changes)
    if change == 0 { continue }
    tenths = change.abs() / 100
    amount = "{if change > 0 { "+" } else { "-" }}{tenths / 10}.{tenths % 10}"
    ahead = "{dancer.ahead / 1000}.{(dancer.ahead % 1000).zero_pad(3)}"
    lines.push("{dancer.name} is moved by {amount} s, to ahead {ahead}")
  }

  lines
}
