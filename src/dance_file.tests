const pair = """
  # Two partners.
  pond 12 8 supply 4 reach 1.75 slots 3
  skater Ada red line leeway 1.5
  skater Ben blue line ahead 2 shift -0.25 3.5 with Ada

  route line 4   # There and back.
    at 0 1 1
    at 2 9 1
  """

test "a whole file" {
  parsed = parse(pair)
  expect parsed.pond == Pond { columns: 12, rows: 8, supply: 4, reach: 7 * unit / 4, slots: 3 }
  expect parsed.length == 4000
  expect parsed.dancers.map(dancer => "{dancer.name} {dancer.coat.name}") == ["Ada red", "Ben blue"]
  expect parsed.dancers[0].mark(2000) == Point { x: 9 * unit, y: unit }
  expect parsed.dancers[1].mark(2000) == Point { x: 3 * unit / 4, y: 9 * unit / 2 }
  expect parsed.dancers[1].home(parsed.pond) == Coil { column: 9, row: 5 }
}

const head = "pond 9 9 supply 1\nroute r 6\nat 0 1 1\n"

test "the defaults, and a file from Windows" {
  parsed = parse("\u{feff}{head}skater A red r\n".replace("\n", "\r\n"))
  expect parsed.pond.reach == 3 * unit / 2 and parsed.pond.slots == 4
}

test "the dance is as long as the longest lap that's skated" {
  routes = "{head}route short 2\nat 0 5 5\nroute unused 7\nat 0 5 5\n"
  expect parse("{routes}skater A red short\nskater B red r").length == 6000
}

fn complaint(text: Str) -> Text {
  _ = parse(text) catch mistake { return "{mistake.line}: {mistake.message}" }
  "none"
}

test "mistakes in the pond" {
  expect complaint("# nothing") == "1: the file is empty"
  expect complaint("\nroute r 1") == "2: the first line has to be: pond COLUMNS ROWS supply COILS"
  expect complaint("pond 65 9") == "1: a pond has from 2 to 64 columns"
  expect complaint("pond 9 1") == "1: a pond has from 2 to 64 rows"
  expect complaint("pond 9 9") == "1: expected supply, and how many coils it can feed"
  expect complaint("pond 9 9 supply 0") == "1: the supply has to be 1 or more"
  expect complaint("pond 9 9 supply 1.5") == "1: the supply has to be a whole number, not 1.5"
  expect complaint("pond 9 9 supply 1 reach 1") == "1: the reach has to be from 1.25 to 4"
  expect complaint("pond 9 9 supply 1 slots 0") == "1: the slots have to be from 1 to 64"
  expect complaint("pond 9 9 supply 1 tempo 2") == "1: didn't expect tempo here"
  expect complaint(head) == "1: the pond has no skaters"
}

test "mistakes in a route" {
  expect complaint("{head}route r 2") == "4: there's already a route called r"
  expect complaint("{head}route s 0\nskater A red r") == "4: route s has no waypoints"
  expect complaint("{head}route s 86401") == "4: a time has to be from 0 to 86400 seconds"
  expect complaint("{head}route s 2\nat 1 1 1") == "5: a route's first waypoint has to be at 0"
  expect complaint("{head}at 0 2 2") == "4: a waypoint has to be later than the one before"
  expect complaint("{head}at 6 2 2") == "4: a waypoint has to come before the lap ends"
  expect complaint("{head}at 1 8.001 2") == "4: this waypoint is off the pond"
  expect complaint("{head}at 1 2 1e15") == "4: y is larger than any pond"
  expect complaint("{head}at 1 2") == "4: expected y"
  expect complaint("{head}at 1 two 2")
    == "4: x has to be a number with up to three decimal places, not two"
  expect complaint("{head}skater A red r\nat 1 2 2") == "5: a waypoint has to follow a route line"
  expect complaint("{head}spin") == "4: expected route, at, skater or light, but found spin"
}

test "mistakes in a skater" {
  expect complaint("{head}skater A red s") == "4: there's no route called s"
  expect complaint("{head}skater A mauve r").starts_with("4: the colors are red, orange, ")
  expect complaint("{head}skater A red r\nskater A red r") == "5: there's already a skater called A"
  expect complaint("{head}skater A red r shift -2 0") == "4: the shift takes A off the pond"
  expect complaint("{head}route s 4\nat 0 5 5\nskater A red s\nskater B red r")
    == "6: this route's lap has to divide evenly into the longest lap"
}

test "parties are in the order of their leaders" {
  skaters = ["A red r", "B red r leeway 0.25", "C red r leeway 0", "D red r with B"]
  parsed = parse(head + skaters.map(line => "skater {line}\n").join(""))
  expect parsed.parties == [Party { leader: "B", leeway: 250 }, Party { leader: "C", leeway: 0 }]
  expect parsed.dancers.map(dancer => dancer.party else -1) == [-1, 0, 1, 0]
}

test "a skater can only join an earlier one who has leeway" {
  earlier = "{head}skater A red r leeway 1\nskater B red r with A\nskater C red r\n"
  name = each("B", "C", "D", "E", "nobody")
  expect complaint("{earlier}skater D red r with {name}\nskater E red r leeway 1")
    == "7: {name} has to be an earlier skater with leeway"
}

test "mistakes in a party" {
  led = "{head}skater A red r leeway 1\nskater B red r"
  expect complaint("{led} leeway") == "5: expected the leeway"
  expect complaint("{led} leeway -1") == "5: a time has to be from 0 to 86400 seconds"
  expect complaint("{led} with") == "5: expected a skater's name"
  expect complaint("{led} leeway 1 with A") == "5: didn't expect with here"
  expect complaint("{led} with A leeway 1") == "5: didn't expect leeway here"
  expect complaint("{led} leeway 1 ahead 2") == "5: didn't expect ahead here"
}

test "lights go anywhere after the pond line, on any of its coils" {
  parsed = parse("""
    pond 64 3 supply 1
    light 0 0
    route r 6
      at 0 1 1
    light 63 2  # The far corner.
    skater A red r
    light 1 2
    light 2 1
    """)
  expect parsed.lights.rows[..4] == [1, 0b100, (u64(1) << 63) | 0b10, 0]
  expect parse(pair).lights.is_empty()
}

test "mistakes in a light" {
  wide = "pond 9 5 supply 1\nlight"
  (column, row) = each((9, 0), (0, 5), (-1, 0), (0, -1), (64, 64))
  expect complaint("{wide} {column} {row}")
    == "2: the pond has no coil at column {column}, row {row}"
  expect complaint(wide) == "2: expected the column"
  expect complaint("{wide} 1") == "2: expected the row"
  expect complaint("{wide} 1.5 2") == "2: the column has to be a whole number, not 1.5"
  expect complaint("{wide} 1 2.0") == "2: the row has to be a whole number, not 2.0"
  expect complaint("{wide} 1 2 red") == "2: didn't expect red here"
  expect complaint("{wide} 1 2\nlight 2 1\nlight 1 2") == "4: there's already a light on this coil"
  expect complaint("{wide} 1 2") == "1: the pond has no skaters"
  expect complaint("light 1 2\n{head}").starts_with("1: the first line has to be: pond ")
  expect complaint("{head}light 5 5\nat 1 2 2") == "5: a waypoint has to follow a route line"
}

test "a damaged file is read or refused, and never panics" (
  position: u16,
  inserted: Text,
  cut: u8,
) {
  index = Int(position) % pair.size
  _ = complaint("{pair[..index]}{inserted}{pair[min(index + cut % 8, pair.size)..]}")
}
