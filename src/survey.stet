// Finds everywhere that a dance is tight, for `pond check`.
import ./dance { Dance }
import ./route { seconds_text }
import ./spacing { Band }

pub type Survey { dance: read Dance, tight_starts: List<Pair> = [], stretches: List<Stretch> = [] }

// Two dancers' positions in the file, in order.
data Pair { a: Int, b: Int }

// A pair is tight from `first` to `last`, including both. Their least distance is cut to `tenths`.
data Stretch { pair: Pair, first: Int, last: Int, tenths: Int }

// If the dance is known to have room, it saves looking at the pairs that the timing has kept apart.
pub fn Survey.of(dance: Dance, has_room: Bool = false) -> Survey {
  var survey = Survey { dance }
  for a in 0..dance.dancers.size {
    for b in a + 1..dance.dancers.size {
      if has_room and dance.dancers[a].party != dance.dancers[b].party { continue }
      survey.add_pair(Pair { a, b })
    }
  }

  survey.stretches.sort_by_int(stretch => stretch.first)
  survey
}

fn Survey.add_pair(edit self, pair: Pair) {
  (a, b) = (@dance.dancers[pair.a], @dance.dancers[pair.b])
  pond = @dance.pond
  if spacing.start_tight(a.home(pond), b.home(pond), pond) { @tight_starts.push(pair) }

  var from = 0
  roomy = Band.roomy(pond)
  while spacing.first_outside(a, b, roomy, from, @dance.length).found is some(first) {
    stretch = @stretch_from(pair, first)
    @stretches.push(stretch)
    from = stretch.last + 1
  }
}

// Follows a tight pair from each new least distance to the next, until they have room again.
fn Survey.stretch_from(self, pair: Pair, first: Int) -> Stretch {
  (a, b) = (@dance.dancers[pair.a], @dance.dancers[pair.b])
  roomy = Band.roomy(@dance.pond)
  var time = first, tenths = 0
  while time < @dance.length {
    squared = a.mark(time).squared_distance(b.mark(time))
    if roomy.holds(squared) { break }
    tenths = spacing.tenths_apart(squared)
    no_nearer = Band.tight_down_to(tenths, @dance.pond)
    time = spacing.first_outside(a, b, no_nearer, time, @dance.length).found else @dance.length
  }

  Stretch { pair, first, last: time - 1, tenths }
}

pub fn Survey.is_clear(self) -> Bool { @tight_starts.is_empty() and @stretches.is_empty() }

pub fn Survey.each_line<E>(self, visit: fn(Str) fails E) {
  for pair in @tight_starts { visit("{@names(pair)} start tight") }
  for Stretch { pair, first, last, tenths } in @stretches {
    coil = @dance.dancers[pair.a].nearest_coil((first + last) / 2, @dance.pond)
    times = "from {seconds_text(first)} to {seconds_text(last)}"
    place = "near column {coil.column}, row {coil.row}"
    visit("{@names(pair)} are tight {times}, down to {tenths / 10}.{tenths % 10} apart, {place}")
  }
}

fn Survey.names(self, pair: Pair) -> Text {
  "{@dance.dancers[pair.a].name} and {@dance.dancers[pair.b].name}"
}
