import random
import ./dance_file
import ./geometry { Point }
import ./random_village
import ./timing { Timing }

fn lines_of(dance: Dance, has_room: Bool = false) -> List<Text> {
  var lines = List<Text>()
  found = Survey.of(dance, has_room)
  found.each_line(line => lines.push(line))
  expect found.is_clear() == lines.is_empty()
  lines
}

fn coils_apart(a: Point, b: Point) -> F64 {
  (F64(a.x - b.x).powi(2) + F64(a.y - b.y).powi(2)).sqrt() / 65536.0
}

fn whole(number: F64) -> Int { number.floor().to_int() else panic("it's small") }

fn nearest_line(at: Int, count: Int) -> Int { whole(F64(at) / 65536.0 + 0.5).clamp(0, count - 1) }

// README.md's account of the lines, by looking at every pair at every millisecond.
fn plain_lines(dance: Dance) -> List<Text> {
  Dance { pond, dancers, length, .. } = dance
  reach = F64(pond.reach) / 65536.0
  var starts = List<Text>(), stretches = List<(Int, Int, Int, Text)>()
  for i, a in dancers {
    for j, b in dancers {
      if j <= i { continue }
      names = "{a.name} and {b.name}"
      if coils_apart(Point.of_coil(a.home(pond)), Point.of_coil(b.home(pond))) < reach + 0.25 {
        starts.push("{names} start tight")
      }

      var run = List<F64>()
      for time in 0..=length {
        apart = coils_apart(a.mark(time), b.mark(time))
        if time < length and apart < reach + 1.25 {
          run.push(apart)
        } else if run.min() is some(least) {
          (first, last) = (time - run.size, time - 1)
          Point { x, y } = a.mark((first + last) / 2)
          line = "{names} are tight from {seconds_text(first)} to {seconds_text(last)}, "
            + "down to {((least * 10.0).floor() / 10.0).to_fixed(1)} apart, "
            + "near column {nearest_line(x, pond.columns)}, row {nearest_line(y, pond.rows)}"
          stretches.push((first, i, j, line))
          run.clear()
        }
      }
    }
  }

  starts + stretches.sorted().map(stretch => stretch.3)
}

test "the lines are those of looking at every millisecond" (seed: u64) {
  var rng = random.new(seed)
  length = [6, 120, 2400][rng.below(3)]
  var text = random_village.pond_and_routes(2 + rng.below(12), length, edit rng)
  for number in 0..4 {
    text.add("{random_village.skater(number, length, edit rng)}\n")
  }

  dance = dance_file.parse(text)
  expect lines_of(dance) == plain_lines(dance)
}

test "no line is lost by passing over the pairs that a timing has kept apart" (seed: u64) {
  dance = dance_file.parse(random_village.with_parties(seed))
  timed = Timing.choose(dance) catch _ { return }
  expect lines_of(timed.dance, has_room: true) == plain_lines(timed.dance)
}

test "a stretch across the dance's end makes two lines" {
  routes = "route line 2\nat 0 1 1\nat 1 9 1\nroute spot 1\nat 0 1 3\n"
  dance = dance_file.parse("pond 12 5 supply 1\n{routes}skater A red line\nskater B red spot")
  expect lines_of(dance) == [
    "A and B are tight from 0.00 s to 0.31 s, down to 2.0 apart, near column 2, row 1",
    "A and B are tight from 1.68 s to 1.99 s, down to 2.0 apart, near column 2, row 1",
  ]
}

test "skaters can start tight without ever being tight" {
  still = "route r 1\nat 0 0.51 0.51\nskater A red r\nskater B red r shift 1.945 1.945"
  expect lines_of(dance_file.parse("pond 4 4 supply 1\n{still}")) == ["A and B start tight"]
}
