import random
import ./dance_file
import ./geometry { Point, unit }
import ./random_dances

fn outcome(dance: Dance, work_limit: Int = max_work) -> Text {
  changes = best_changes(dance, work_limit) catch refusal { return refusal.message() }
  "{changes}"
}

// README.md's account of the choice, by trying every timing in order and looking at every
// millisecond. `places` has each dancer's marks as written.
type PlainSearch { dance: Dance, places: List<List<Point>> }

fn plain_outcome(dance: Dance) -> Text {
  places = dance.dancers.map(dancer => List.filled_by(dance.length, time => dancer.mark(time)))
  plain = PlainSearch { dance, places }
  var best = List<Int>()
  for position, party in dance.parties {
    best = plain.best([], position + 1) else return "no timing has room for {party.leader}"
  }

  "{best}"
}

// Returns the best timing for the first `count` parties that begins with `chosen`.
fn PlainSearch.best(self, chosen: [Int], count: Int) -> List<Int>? {
  if chosen.size == count { return copy chosen }
  var size = 0
  while size <= @dance.parties[chosen.size].leeway and 2 * size <= @dance.length {
    for change in [size, -size].first_items(if size == 0 { 1 } else { 2 }) {
      changes = chosen + [change]
      if @last_has_room(changes) and @best(changes, count) is some(found) { return found }
    }

    size += 100
  }

  none
}

fn PlainSearch.last_has_room(self, changes: [Int]) -> Bool {
  Dance { pond, dancers, length, .. } = @dance
  for i, dancer in dancers {
    if dancer.party != changes.size - 1 { continue }
    for j, other in dancers {
      if j == i or (other.party else 0) >= changes.size { continue }
      mine = changes[changes.size - 1] + length
      theirs = (other.party.map(party => changes[party]) else 0) + length
      my_home = Point.of_coil(dancer.nearest_coil(mine, pond))
      their_home = Point.of_coil(other.nearest_coil(theirs, pond))
      if my_home.is_within(pond.reach + unit / 4, their_home) { return false }
      if other.party == dancer.party { continue }
      for time in 0..length {
        place = @places[i][(time + mine) % length]
        needed = pond.reach + 5 * unit / 4 - unit / 2048
        if place.is_within(needed, @places[j][(time + theirs) % length]) { return false }
      }
    }
  }

  true
}

test "the choice is that of trying every timing in order" (seed: u64) {
  dance = dance_file.parse(random_dances.with_parties(seed))
  expect outcome(dance) == plain_outcome(dance)
}

// Skaters on it have room if they're at least 1 s apart.
fn ring_of(skaters: [Text]) -> Dance {
  points = [
    "9 5.35", "11.58 6.42", "12.65 9", "11.58 11.58", "9 12.65", "6.42 11.58", "5.35 9",
    "6.42 6.42",
  ]
  var text = "pond 20 20 supply 4\nroute ring 8\n"
  for second, point in points { text.add("at {second} {point}\n") }
  for number, options in skaters { text.add("skater s{number} red ring {options}\n") }
  dance_file.parse(text)
}

test "the smallest change wins, and then the one that's up" {
  expect outcome(ring_of(["", "ahead 4 leeway 4"])) == "[0]"
  expect outcome(ring_of(["", "leeway 4"])) == "[1000]"
  expect outcome(ring_of(["", "ahead 7.9 leeway 4"])) == "[-900]"
}

test "a change can use all of the leeway, and no more" {
  expect outcome(ring_of(["", "leeway 1"])) == "[1000]"
  expect outcome(ring_of(["", "leeway 0.999"])) == "no timing has room for s1"
}

test "an earlier party moves if a later one can't fit otherwise" {
  expect outcome(ring_of(["leeway 2", "ahead 4 leeway 2", "leeway 0"])) == "[1000, 0, 0]"
}

test "a refusal names the first leader who has no room, and not whoever runs out of changes last" {
  expect outcome(ring_of(["leeway 0.4", "leeway 0.4", "leeway 0"])) == "no timing has room for s1"
  expect outcome(ring_of(["leeway 0.5", "leeway 0.5", "leeway 0"])) == "no timing has room for s2"
}

test "partners may be tight, and so may skaters in no party, but partners can't start tight" {
  expect outcome(ring_of(["leeway 0", "ahead 0.9 with s0", "ahead 4", "ahead 4"])) == "[0]"
  expect outcome(ring_of(["leeway 4", "with s0"])) == "no timing has room for s0"
}

test "skaters who are never tight still can't start tight" {
  still = "route r 1\nat 0 0.51 0.51\nskater A red r\nskater B red r shift 1.945 1.945 leeway 1"
  expect outcome(dance_file.parse("pond 4 4 supply 1\n{still}")) == "no timing has room for B"
}

// On the ring, a timing can be judged by arithmetic. Times here are in tenths of a second.
fn best_on_ring(starts: [Int], leeways: [Int], chosen: [Int]) -> List<Int>? {
  if chosen.size == starts.size { return chosen.map(change => 100 * change) }
  next = chosen.size
  for size in 0..=leeways[next] {
    for change in [size, -size].first_items(if size == 0 { 1 } else { 2 }) {
      gaps =
        List.filled_by(next, i => (starts[next] + change - starts[i] - chosen[i]).floor_mod(80))
      if gaps.all(gap => 10 <= gap <= 70)
          and best_on_ring(starts, leeways, chosen + [change]) is some(found) {
        return found
      }
    }
  }

  none
}

test "on a crowded ring, the choice is that of trying every timing in order" (seed: u64) {
  var rng = random.new(seed)
  count = 4 + rng.below(5)
  starts = List.filled_by(count, _ => rng.below(80))
  leeways =
    List.filled_by(count, i => if i < count - 3 { rng.below(8) } else { 30 + rng.below(11) })
  dance = ring_of(List.filled_by(count, i => "ahead {starts[i]}e-1 leeway {leeways[i]}e-1"))

  var expected = ""
  for parties in 1..=count {
    best = best_on_ring(starts[..parties], leeways, []) else {
      expected = "no timing has room for s{parties - 1}"
      break
    }

    expected = "{best}"
  }

  expect outcome(dance) == expected
}

// Skaters who stand well apart, each with its own leeway.
fn still_dance(length: Str, leeways: [Str]) -> Dance {
  var text = "pond 64 4 supply 4\nroute spot {length}\nat 0 1 1\n"
  for i, leeway in leeways {
    text.add("skater s{i} red spot shift {3 * i} 0 leeway {leeway}\n")
  }

  dance_file.parse(text)
}

test "it only gives up on more than five parties, or more than 4 s of leeway" {
  gave_up = "gave up looking for a timing"
  expect outcome(still_dance("60", ["4"; 5]), work_limit: 0) == "[0, 0, 0, 0, 0]"
  expect outcome(still_dance("8", ["60"; 5]), work_limit: 0) == "[0, 0, 0, 0, 0]"
  expect outcome(still_dance("60", ["0"; 6]), work_limit: 0) == gave_up
  expect outcome(still_dance("60", ["4.1"]), work_limit: 0) == gave_up
}

test "parties that aren't in the way aren't retried" {
  bystanders =
    List.filled_by(6, i => "skater b{i} red line shift 0 {3 + 3 * i} leeway 4\n").join("")
  dance = dance_file.parse(
    "pond 64 64 supply 4\nroute line 8\nat 0 1 1\nat 4 30 1\nroute spot 8\nat 0 15 1\n"
      + "skater A red line leeway 4\n{bystanders}skater B red spot leeway 4"
  )

  // That's enough to try every change of A with every change of B, but not 81 times over.
  expect outcome(dance, work_limit: 500_000) == "no timing has room for B"
}
