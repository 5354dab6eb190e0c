// Reads the text that describes a dance. README.md has the format.
import ./coils { Coil, CoilSet, Side, Supply, max_side }
import ./dance { Coat, Dance, Dancer, Party }
import ./geometry { Length, Point, unit }
import ./pond { Pond, Reach, Slots, max_slots }
import ./route { Route, Time, Waypoint }

const default_reach = 3 * unit / 2
const default_slots = 4

pub data Mistake { line: Int, message: Text }

pub fn parse(text: Str) -> Dance {
  var lines = List<Words>()
  for index, line in text.trim_prefix("\u{feff}").lines() {
    words = line.cut('#').0.words().list()
    if not words.is_empty() { lines.push(Words { line: index + 1, words }) }
  }

  if lines.is_empty() { fail Mistake { line: 1, message: "the file is empty" } }
  pond = lines[0].pond()
  var sketches = Map<Text, Sketch>(), entries = List<Entry>(), drawing: Text? = none
  var lights = CoilSet {}
  for edit words in lines[1..] {
    match words.word("a keyword") {
      "route" => {
        name = words.word("the route's name")
        if sketches.has(name) { fail words.mistake("there's already a route called {name}") }
        sketches[name] = Sketch { line: words.line, lap: words.time("the length of a lap") }
        drawing = name
      }
      "at" => {
        name = drawing else fail words.mistake("a waypoint has to follow a route line")
        edit sketch = sketches.get(name) else panic("a route is added as its drawing begins")
        sketch.add_waypoint(edit words, pond)
      }
      "skater" => {
        entries.push(words.entry())
        drawing = none
      }
      "light" => {
        coil = words.coil(pond)
        if lights.has(coil) { fail words.mistake("there's already a light on this coil") }
        lights.add(coil)
        drawing = none
      }
      other => fail words.mistake("expected route, at, skater or light, but found {other}")
    }

    words.expect_end()
  }

  if entries.is_empty() { fail lines[0].mistake("the pond has no skaters") }
  cast(pond, lights, sketches, entries)
}

// A route as it's being read.
type Sketch { line: Int, lap: Time, waypoints: List<Waypoint> = [] }

fn Sketch.add_waypoint(edit self, edit words: Words, pond: Pond) {
  time = words.time("a time")
  place = words.point()
  if @waypoints.last() is some(previous) {
    if time <= previous.time {
      fail words.mistake("a waypoint has to be later than the one before")
    }
  } else if time != 0 {
    fail words.mistake("a route's first waypoint has to be at 0")
  }

  if time >= @lap {
    fail words.mistake("a waypoint has to come before the lap ends")
  }

  if not pond.holds(place) { fail words.mistake("this waypoint is off the pond") }
  @waypoints.push(Waypoint { time, place })
}

// A skater's line. Its route may come later in the file.
type Entry { line: Int, name: Text, coat: Coat, route: Text, ahead: Time, shift: Point, role: Role }

type Role = alone | leads(leeway: Time) | joins(leader: Text)

fn Entry.mistake(self, take message: Text) -> Mistake { Mistake { line: @line, message } }

// Returns the position of the skater's party, which is added if the skater leads it.
fn Entry.enroll(self, edit parties: List<Party>) -> Size? {
  match @role {
    :alone => none
    :leads(leeway) => {
      parties.push(Party { leader: @name, leeway })
      parties.size - 1
    }
    :joins(leader) => {
      position = parties.find_where(party => party.leader == leader)
        else fail @mistake("{leader} has to be an earlier skater with leeway")
      position
    }
  }
}

// Gives each skater its route and its party.
fn cast(pond: Pond, lights: CoilSet, sketches: Map<Text, Sketch>, entries: [Entry]) -> Dance {
  var routes = Map<Text, Frozen<Route>>()
  for name, sketch in sketches {
    if sketch.waypoints.is_empty() {
      fail Mistake { line: sketch.line, message: "route {name} has no waypoints" }
    }

    routes[name] = Frozen.of(Route.new(sketch.waypoints, sketch.lap))
  }

  var dancers = List<Dancer>(), names = Set<Text>(), length: Time = 0
  var parties = List<Party>()
  for entry in entries {
    Entry { name, coat, ahead, shift, .. } = entry
    if not names.add(name) { fail entry.mistake("there's already a skater called {name}") }
    sketch =
      sketches.get(entry.route) else fail entry.mistake("there's no route called {entry.route}")
    if not sketch.waypoints.all(waypoint => pond.holds(waypoint.place.plus(shift))) {
      fail entry.mistake("the shift takes {name} off the pond")
    }

    path = routes.get(entry.route) else panic("every sketch has become a route")
    party = entry.enroll(edit parties)
    dancers.push(Dancer { name, coat, route: path, ahead, shift, party })
    length = max(length, path.lap)
  }

  if dancers.find_where(dancer => length % dancer.route.lap != 0) is some(index) {
    fail entries[index].mistake("this route's lap has to divide evenly into the longest lap")
  }

  Dance { pond, lights, dancers, parties, length }
}

// The words of one line, which are read from the left.
type Words { line: Int, words: List<Str>, used: Size = 0 }

// Times and lengths are written with up to three decimal places.
type Thousandths = Decimal(3)

fn Words.pond(edit self) -> Pond {
  if not @eat("pond") {
    fail @mistake("the first line has to be: pond COLUMNS ROWS supply COILS")
  }

  columns = @side("columns")
  rows = @side("rows")
  if not @eat("supply") {
    fail @mistake("expected supply, and how many coils it can feed")
  }

  supply =
    Supply.of(@whole_number("the supply")) else fail @mistake("the supply has to be 1 or more")

  var reach: Reach = default_reach, slots: Slots = default_slots
  if @eat("reach") {
    reach = Reach.of(@length("the reach")) else fail @mistake("the reach has to be from 1.25 to 4")
  }

  if @eat("slots") {
    slots = Slots.of(@whole_number("the slots"))
      else fail @mistake("the slots have to be from 1 to {max_slots}")
  }

  @expect_end()
  Pond { columns, rows, supply, reach, slots }
}

fn Words.entry(edit self) -> Entry {
  name = @word("the skater's name")
  coat = Coat.from_name(@word("a color"))
    else fail @mistake("the colors are {Coat.all.map(each => each.name).join(", ")}")
  route_name = @word("a route's name")
  ahead = if @eat("ahead") { @time("a time") } else { 0 }
  shift = if @eat("shift") { @point() } else { Point {} }
  Entry { line: @line, name, coat, route: route_name, ahead, shift, role: @role() }
}

fn Words.role(edit self) -> Role {
  if @eat("leeway") { return :leads(@time("the leeway")) }
  if @eat("with") { :joins(@word("a skater's name")) } else { :alone }
}

fn Words.side(edit self, what: Str) -> Side {
  Side.of(@whole_number("the {what}")) else fail @mistake("a pond has from 2 to {max_side} {what}")
}

fn Words.coil(edit self, pond: Pond) -> Coil {
  claim if succeeds { result.column < pond.columns and result.row < pond.rows }

  column = @whole_number("the column")
  row = @whole_number("the row")
  if not (0 <= column < pond.columns and 0 <= row < pond.rows) {
    fail @mistake("the pond has no coil at column {column}, row {row}")
  }

  Coil { column, row }
}

fn Words.time(edit self, what: Str) -> Time {
  Time.of(@thousandths(what)) else fail @mistake("a time has to be from 0 to 86400 seconds")
}

fn Words.point(edit self) -> Point { Point { x: @length("x"), y: @length("y") } }

fn Words.length(edit self, what: Str) -> Length {
  thousandths = @thousandths(what)
  if not (-1000 * max_side <= thousandths <= 1000 * max_side) {
    fail @mistake("{what} is larger than any pond")
  }

  thousandths * unit / 1000
}

fn Words.thousandths(edit self, what: Str) -> Int {
  word = @word(what)
  number = Thousandths.read(word)
    else fail @mistake("{what} has to be a number with up to three decimal places, not {word}")
  number.units
}

fn Words.whole_number(edit self, what: Str) -> Int {
  word = @word(what)
  word.to_int() else fail @mistake("{what} has to be a whole number, not {word}")
}

fn Words.word(edit self, what: Str) -> Text {
  word = @words.get(@used) else fail @mistake("expected {what}")
  @used += 1
  word
}

fn Words.eat(edit self, keyword: Str) -> Bool {
  is_next = @words.get(@used) == keyword
  @used += Int(is_next)
  is_next
}

fn Words.expect_end(self) {
  if @words.get(@used) is some(extra) { fail @mistake("didn't expect {extra} here") }
}

fn Words.mistake(self, take message: Text) -> Mistake { Mistake { line: @line, message } }
