// A second reading of a well-formed dance file, made from README.md's description. It uses floats
// and the textbook form of the spline, and none of the program's code, so that tests can ask it
// where a skater should be.

// A place in coils.
pub data Place { x: F64, y: F64 }

pub fn Place.distance(self, other: Place) -> F64 {
  ((@x - other.x).powi(2) + (@y - other.y).powi(2)).sqrt()
}

fn Place.plus(self, weight: F64, other: Place) -> Place {
  Place { x: @x + weight * other.x, y: @y + weight * other.y }
}

const origin = Place { x: 0.0, y: 0.0 }

// All times are in milliseconds.
pub data Loop { lap: Int, times: List<Int> = [], places: List<Place> = [] }
pub data Part { path: Loop, ahead: Int, shift: Place }

pub data PlainDance {
  columns: Int,
  rows: Int,
  supply: Int,
  reach_thousandths: Int,
  slots: Int,
  parts: List<Part>,
  lights: List<(Int, Int)>,  // Each is a column and a row.
}

pub fn PlainDance.of(text: Str) -> PlainDance {
  lines = text.lines().map(line => line.cut('#').0.words().list()).filter(words => words.size > 0)
  var paths = Map<Text, Loop>(), name = ""
  for words in lines {
    if words[0] == "route" {
      name = words[1]
      paths[name] = Loop { lap: thousandths(words[2]) }
    } else if words[0] == "at" {
      edit path = paths.get(name) else panic("a waypoint has no route")
      path.times.push(thousandths(words[1]))
      path.places.push(place_at(words, 2))
    }
  }

  parts = lines.filter(words => words[0] == "skater").map(words => Part {
    path: paths.get(words[3]) else panic("a skater has no route"),
    ahead: option(words, "ahead") else 0,
    shift: if words.find("shift") is some(at) { place_at(words, at + 1) } else { origin },
  })

  head = lines[0]
  PlainDance {
    columns: thousandths(head[1]) / 1000,
    rows: thousandths(head[2]) / 1000,
    supply: thousandths(head[4]) / 1000,
    reach_thousandths: option(head, "reach") else 1500,
    slots: (option(head, "slots") else 4000) / 1000,
    parts,
    lights: lines
      .filter(words => words[0] == "light")
      .map(words => (thousandths(words[1]) / 1000, thousandths(words[2]) / 1000)),
  }
}

fn number(word: Str) -> F64 { word.to_float() else panic("expected a number") }

fn thousandths(word: Str) -> Int {
  (number(word) * 1000.0).round().to_int() else panic("a number is too large")
}

fn place_at(words: [Str], at: Int) -> Place {
  Place { x: number(words[at]), y: number(words[at + 1]) }
}

fn option(words: [Str], name: Str) -> Int? { thousandths(words[(try words.find(name)) + 1]) }

pub fn PlainDance.length(self) -> Int { @parts.map(part => part.path.lap).max() else 0 }

// Returns the place on the pond that's nearest to `place`.
pub fn PlainDance.onto_pond(self, place: Place) -> Place {
  Place { x: place.x.clamp(0.0, F64(@columns - 1)), y: place.y.clamp(0.0, F64(@rows - 1)) }
}

// Returns where the skater should be when the shared clock shows `clock`.
pub fn Part.mark(self, clock: Int) -> Place {
  time = (clock + @ahead) % @path.lap
  i = @path.times.count(each => each <= time) - 1
  span = F64(@path.time(i + 1) - @path.time(i))
  u = F64(time - @path.time(i)) / span
  @shift
    .plus(2.0 * u.powi(3) - 3.0 * u * u + 1.0, @path.place(i))
    .plus((u.powi(3) - 2.0 * u * u + u) * span, @path.velocity(i))
    .plus(3.0 * u * u - 2.0 * u.powi(3), @path.place(i + 1))
    .plus((u.powi(3) - u * u) * span, @path.velocity(i + 1))
}

// Waypoints are numbered on into the laps before and after.
fn Loop.place(self, i: Int) -> Place { @places[i.floor_mod(@places.size)] }

fn Loop.time(self, i: Int) -> Int {
  @times[i.floor_mod(@times.size)] + i.floor_div(@times.size) * @lap
}

fn Loop.velocity(self, i: Int) -> Place {
  if @place(i) == @place(i - 1) or @place(i) == @place(i + 1) { return origin }
  origin.plus(1.0 / F64(@time(i + 1) - @time(i - 1)), @place(i + 1).plus(-1.0, @place(i - 1)))
}
