import random
import ./dance_file
import ./geometry { Point }
import ./random_dances
import ./timing { Timing }

fn lines_of(dance: Dance, has_room: Bool = false) -> List<Text> {
  var lines = List<Text>()
  found = Survey.of(dance, has_room)
  found.each_line(line => lines.push(line))
  expect found.is_clear() == lines.is_empty()
  lines
}

fn coils_apart(a: Point, b: Point) -> F64 {
  (F64(a.x - b.x).powi(2) + F64(a.y - b.y).powi(2)).sqrt() / 65536.0
}

fn whole(number: F64) -> Int { number.floor().to_int() else panic("it's small") }

fn nearest_line(at: Int, count: Int) -> Int { whole(F64(at) / 65536.0 + 0.5).clamp(0, count - 1) }

// README.md's account of the lines, by looking at every pair at every millisecond.
fn plain_lines(dance: Dance) -> List<Text> {
  Dance { pond, dancers, length, .. } = dance
  reach = F64(pond.reach) / 65536.0
  var starts = List<Text>(), stretches = List<(Int, Int, Int, Text)>()
  for i, a in dancers {
    for j, b in dancers {
      if j <= i { continue }
      names = "{a.name} and {b.name}"
      if coils_apart(Point.of_coil(a.home(pond)), Point.of_coil(b.home(pond))) < reach + 0.25 {
        starts.push("{names} start tight")
      }

      var run = List<F64>()
      for time in 0..=length {
        apart = coils_apart(a.mark(time), b.mark(time)) + 1.0 / 2048.0
        if time < length and apart < reach + 1.25 {
          run.push(apart)
        } else if run.min() is some(least) {
          (first, last) = (time - run.size, time - 1)
          Point { x, y } = a.mark((first + last) / 2)
          line = "{names} are tight from {seconds_text(first)} to {seconds_text(last)}, "
            + "down to {((least * 10.0).floor() / 10.0).to_fixed(1)} apart, "
            + "near column {nearest_line(x, pond.columns)}, row {nearest_line(y, pond.rows)}"
          stretches.push((first, i, j, line))
          run.clear()
        }
      }
    }
  }

  starts + stretches.sorted().map(stretch => stretch.3)
}

test "the lines are those of looking at every millisecond" (seed: u64) {
  var rng = random.new(seed)
  length = [6, 120, 2400][rng.below(3)]
  var text = random_dances.pond_and_routes(2 + rng.below(12), length, edit rng)
  for number in 0..4 {
    text.add("{random_dances.skater(number, length, edit rng)}\n")
  }

  dance = dance_file.parse(text)
  expect lines_of(dance) == plain_lines(dance)
}

test "no line is lost by passing over the pairs that a timing has kept apart" (seed: u64) {
  dance = dance_file.parse(random_dances.with_parties(seed))
  timed = Timing.choose(dance) catch _ { return }
  expect lines_of(timed.dance, has_room: true) == plain_lines(timed.dance)
}

test "a stretch across the dance's end makes two lines" {
  routes = "route line 2\nat 0 1 1\nat 1 9 1\nroute spot 1\nat 0 1 3\n"
  dance = dance_file.parse("pond 12 5 supply 1\n{routes}skater A red line\nskater B red spot")
  expect lines_of(dance) == [
    "A and B are tight from 0.00 s to 0.31 s, down to 2.0 apart, near column 2, row 1",
    "A and B are tight from 1.68 s to 1.99 s, down to 2.0 apart, near column 2, row 1",
  ]
}

test "skaters can start tight without ever being tight" {
  still = "route r 1\nat 0 0.51 0.51\nskater A red r\nskater B red r shift 1.945 1.945"
  expect lines_of(dance_file.parse("pond 4 4 supply 1\n{still}")) == ["A and B start tight"]
}

// Offsets whose length is a whole number: across, down and that length.
const triangles = [(1, 0, 1), (3, 4, 5), (5, 12, 13), (8, 15, 17), (7, 24, 25), (20, 21, 29)]

// Returns an offset in any direction, in thousandths. Its length is a multiple of `step`, from
// about `least` to 2500 more, and is returned too.
fn written_offset(least: Int, step: Int, edit rng: random.Rng) -> (Int, Int, Int) {
  usable = triangles.filter(sides => step == 1 or step % sides.2 == 0)
  (across, down, long) = usable[rng.below(usable.size)]
  length = (least + rng.below(2500)).round_up(if step == 1 { long } else { step })
  (x, y) = [(across, down), (down, across)][rng.below(2)]
  (x * length / long * [1, -1][rng.below(2)], y * length / long * [1, -1][rng.below(2)], length)
}

// Two skaters stand or skate one path. B is always x and y thousandths from A, by any mix of
// their shifts and their waypoints.
fn written_apart(x: Int, y: Int, reach: Int, edit rng: random.Rng) -> Dance {
  shifts = List.filled_by(4, _ => rng.below(2) * (rng.below(6000) - 3000))
  (right, down) = (x + shifts[0] - shifts[2], y + shifts[1] - shifts[3])
  var first = "", second = "", lap = 0
  for _ in 0..1 + rng.below(5) {
    (column, row) = (12_000 + rng.below(39_000), 12_000 + rng.below(39_000))
    first.add("at {lap}e-3 {column}e-3 {row}e-3\n")
    second.add("at {lap}e-3 {column + right}e-3 {row + down}e-3\n")
    lap += 1 + rng.below(600)
  }

  dance_file.parse(
    "pond 64 64 supply 1 reach {reach}e-3\nroute a {lap}e-3\n{first}route b {lap}e-3\n{second}"
      + "skater A red a shift {shifts[0]}e-3 {shifts[1]}e-3\n"
      + "skater B red b shift {shifts[2]}e-3 {shifts[3]}e-3\n"
  )
}

// Returns each stretch's first and last millisecond, and its least distance in tenths.
fn stretches_of(dance: Dance) -> List<(Int, Int, Int)> {
  Survey.of(dance).stretches.map(stretch => (stretch.first, stretch.last, stretch.tenths))
}

test "a pair written exactly reach + 1.25 apart is never tight, and one 0.001 closer always is" (
  seed: u64,
) {
  var rng = random.new(seed)
  (x, y, length) = written_offset(2500, 1, edit rng)
  expect stretches_of(written_apart(x, y, length - 1250, edit rng)) == []

  closer = written_apart(x, y, length - 1249, edit rng)
  expect stretches_of(closer) == [(0, closer.length - 1, length / 100)]
}

test "the least distance is the one that's written, cut to tenths" (seed: u64) {
  var rng = random.new(seed)
  (x, y, length) = written_offset(rng.below(2500), 100, edit rng)
  exact = written_apart(x, y, 4000, edit rng)
  expect stretches_of(exact) == [(0, exact.length - 1, length / 100)]

  closer = written_apart(length + 99, 0, 4000, edit rng)
  expect stretches_of(closer) == [(0, closer.length - 1, length / 100)]
}
