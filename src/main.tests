// These tests run the real main on a simulated machine. After the helpers and the dances that they
// share, they go by subject: building, files, listing, spacing, timing and lights.
import server/scenarios {
  CommandResult, check_all_or_nothing, read_file, read_file_bytes, run_command, write_file,
}
import ./coils { Pulse }
import ./gif_reader
import ./planning { show_of }

fn with_tool(scene: fn()) {
  scenarios.run(main, autostart: false, files: [("still", still), ("moving", moving)], scene)
}

fn expect_command(command: Str, dance: Str, expected: CommandResult) {
  with_tool(() => {
    write_file("d.pond", dance)
    expect run_command("{command} d.pond") == expected
  })
}

// Build has to give this reason, and write no table.
fn expect_refused(dance: Str, reason: Str) {
  with_tool(() => {
    write_file("d.pond", dance)
    expect run_command("build d.pond --table d.pulses") == refusal(1, "d.pond: {reason}")
    expect read_file_bytes("d.pulses") is none
  })
}

fn printed(lines: [Str], exit_code: Int = 0) -> CommandResult {
  CommandResult { exit_code, stdout: "{lines.join("\n")}\n" }
}

fn refusal(exit_code: Int, message: Str) -> CommandResult {
  CommandResult { exit_code, stderr: "pond: {message}\n" }
}

const still = "pond 4 3 supply 2\nroute spot 1\nat 0 2 1\nskater Ada red spot\n"
const moving = "pond 4 3 supply 2\nroute line 2\nat 0 1 1\nat 1 2 1\nskater Ada red line\n"

const crossing = """
  pond 24 18 supply 4
  route across 12
    at 0  2.2  8.3
    at 3 11.3  6.2
    at 6 20.8  8.3
    at 9 11.3 10.2
  route down 12
    at 0 11.8  1.3
    at 3 14.2  8.2
    at 6 11.8 15.7
    at 9  9.3  8.2

  """

const ring = """
  route ring 8
    at 0  3.2  7.3
    at 1  4.4  4.5
    at 2  7.2  3.3
    at 3 10    4.5
    at 4 11.2  7.3
    at 5 10   10.1
    at 6  7.2 11.3
    at 7  4.4 10.1
  """

// Ada stands on column 2, row 2.
fn standing(hardware: Str, seconds: Str, lights: [Str]) -> Text {
  "pond 12 8 {hardware}\nroute spot {seconds}\n  at 0 2 2\nskater Ada red spot\n"
    + lights.map(coil => "light {coil}\n").join("")
}

// ---- Building ----

test "build reports the timing, and where to stand each figure" with scenarios {
  report = """
    1.00 s of dance plays in 1.00 s, and settles in 0.00 s
    0 pulses in 50 ticks
    at most 0 of the supply's 2 coils powered at once
    Ada starts on column 2, row 1

    """
  with_tool(() => {
    expect run_command("build still") == CommandResult { stdout: report }
  })
}

const readme: Str = embed "../README.md"

test "the dance that README.md begins with runs as shown" with scenarios {
  // Its first indented blocks are the dance, the commands and the report.
  shown = readme.cut_text("\n## ").0.lines().filter_map(line => line.strip_prefix("    "))
  at = shown.find_where(line => line.starts_with("./pond ")) else panic("there's a command")
  with_tool(() => {
    write_file("first.pond", shown[..at - 1].join("\n"))
    expect run_command(shown[at].trim_prefix("./pond ")) == printed(shown[at + 1..])
  })
}

test "build writes the table that was planned" with scenarios {
  with_tool(() => {
    expect run_command("build moving --table t").exit_code == 0
    expect read_file_bytes("t") == show_of(moving).table_bytes
  })
}

test "build writes the animation" with scenarios {
  with_tool(() => {
    expect run_command("build still --animation a").exit_code == 0
    expect read_file_bytes("a") is some(file) and gif_reader.decode(file).frames.size == 25
  })
}

test "a refused dance says why, and writes nothing" with scenarios {
  with_tool(() => {
    write_file("typo", "{still}skater Ben red stop")
    expect run_command("build typo -t t") == refusal(1, "typo:5: there's no route called stop")
    write_file("crash", "{still}skater Ben red spot")
    expect run_command("build crash -t t")
      == refusal(1, "crash: at 0.02 s, Ada and Ben would bump into each other")
    expect read_file_bytes("t") is none
  })
}

test "skaters who meet head on are refused for being too close" with scenarios {
  dance = """
    pond 20 9 supply 4
    route line 20
      at 0 2 4
      at 10 16 4
    skater Ada red line
    skater Ben blue line ahead 10
    """
  expect_refused(dance, "at 4.67 s, Ada is too close to Ben for any coil to pull just one of them")
}

test "build refuses a wide curve off the pond, which check doesn't look for" with scenarios {
  dance = """
    pond 20 9 supply 4
    route edge 8
      at 0 2 0
      at 2 10 0
      at 4 10 8
      at 6 2 8
    skater Ada red edge
    """
  with_tool(() => {
    write_file("d.pond", dance)
    expect run_command("check d.pond") == printed(["everyone has room"])
    expect run_command("build d.pond --table d.pulses")
      == refusal(1, "d.pond: at 0.16 s, Ada's route curves off the pond")
    expect read_file_bytes("d.pulses") is none
  })
}

test "build plans a curve that goes just under 0.2 off the pond" with scenarios {
  dance = """
    pond 10 6 supply 1 reach 1.25 slots 1
    route r 1.2
      at 0    0     0.325
      at 0.24 0     0.325
      at 0.48 2.972 0.287
      at 0.72 0.009 0.536
      at 0.96 0     0.496
    skater Ada red r shift 0.015 -0.003
    skater Ben blue r shift 1.299 2.144
    """
  expect_command("build", dance, printed([
    "1.20 s of dance plays in 3.98 s, and settles in 0.80 s",
    "199 pulses in 149 ticks",
    "at most 1 of the supply's 1 coils powered at once",
    "slowed to 26% from 0.00 s to 1.00 s",
    "Ada starts on column 0, row 0",
    "Ben starts on column 1, row 2",
  ]))
}

// ---- Files ----

test "files that are missing, wrong or in the way" with scenarios {
  with_tool(() => {
    expect run_command("build x") == refusal(2, "\"x\": no such file or folder")
    expect run_command("list still") == refusal(1, "still: it isn't a pulse table")
    expect run_command("build still -t no/t").exit_code == 3
    expect run_command("build still -t ./still") == refusal(2, "./still would replace still")
    expect run_command("build still -a still") == refusal(2, "still would replace still")
    expect run_command("build still -t out -a ./out") == refusal(2, "./out would replace out")
    expect run_command("build still -a no/a").exit_code == 3
    expect read_file("still") == still
  })
}

test "a dance file is neither listed as a table nor replaced by one" with scenarios {
  dance = standing("supply 2", "1", [])
  with_tool(() => {
    write_file("d.pond", dance)
    expect run_command("list d.pond") == refusal(1, "d.pond: it isn't a pulse table")
    expect run_command("build d.pond --table ./d.pond")
      == refusal(2, "./d.pond would replace d.pond")
    expect read_file("d.pond") == dance
  })
}

test "check fails as build does for a mistake or a missing file" with scenarios {
  with_tool(() => {
    write_file("typo", "{still}skater Ben red stop")
    expect run_command("check typo") == refusal(1, "typo:5: there's no route called stop")
    expect run_command("check x") == refusal(2, "\"x\": no such file or folder")
    expect run_command("check still --table t").exit_code == 2
  })
}

test "whatever fails, the table is whole or isn't there" with scenarios {
  with_tool(() => check_all_or_nothing("build moving -t t", reads: ["list t"]))
}

test "a build that can't write its animation has already replaced the table" with scenarios {
  with_tool(() => {
    write_file("t", "last week's table")
    expect run_command("build moving -t t -a no/a").exit_code == 3
    expect read_file_bytes("t") == show_of(moving).table_bytes
  })
}

test "naming one file for both outputs leaves it as it was" with scenarios {
  with_tool(() => {
    write_file("out", "last week's film")
    expect run_command("build still -t out -a out") == refusal(2, "out would replace out")
    expect read_file_bytes("out") == "last week's film".bytes
  })
}

test "whichever files are named, a refused build changes none that was there" with scenarios {
  dance = each("still", "typo")
  table_name = each("still", "old", "./old", "new")
  film_name = each("./still", "old", "other", "new")
  files = [("still", still), ("typo", "pond"), ("old", "an old file"), ("other", "another")]
  scenarios.run(main, autostart: false, files: files.map(x => (x.0, x.1.bytes)), () => {
    names = Set.of([dance, table_name, film_name].map(name => name.trim_prefix("./")))
    exit_code = run_command("build {dance} -t {table_name} -a {film_name}").exit_code
    expect (exit_code == 0) == (dance == "still" and names.size == 3)
    if exit_code == 0 { return }
    for (name, contents) in files { expect read_file_bytes(name) == contents.bytes }
  })
}

// ---- Listing ----

test "list prints each pulse" with scenarios {
  var builder = pulse_table.Builder.new(dance_file.parse(still).pond)
  builder.add_tick([])
  builder.add_tick([Pulse { rows: 0b100, columns: 0b1010 }, Pulse { rows: 0b11, columns: 0b1 }])
  bytes = builder.finish()
  listing = """
    columns 4 rows 3 slots 4 ticks 2
    tick 1 slot 0 columns 1,3 rows 2
    tick 1 slot 1 columns 0 rows 0,1

    """
  with_tool(() => {
    write_file("t", bytes)
    expect run_command("list t") == CommandResult { stdout: listing }
  })
}

// ---- Spacing ----

test "check says when everyone has room" with scenarios {
  expect_command("check", moving, printed(["everyone has room"]))
}

test "check shows where a dance is tight, and still exits with 0" with scenarios {
  dance = "{crossing}skater Ada red across\nskater Ben blue down ahead 6.65\n"
  expect_command("check", dance, printed([
    "Ada and Ben are tight from 2.08 s to 3.31 s, down to 1.3 apart, near column 10, row 6",
    "Ada and Ben are tight from 8.00 s to 9.01 s, down to 1.8 apart, near column 13, row 10",
  ]))
}

test "check gives two lines for a stretch across the dance's end" with scenarios {
  dance = """
    pond 14 6 supply 2
    route line 4
      at 0 1.2 1
      at 2 11.2 1
    route spot 1
      at 0 1.2 3.25
    skater Ada red line
    skater Ben blue spot
    """
  expect_command("check", dance, printed([
    "Ada and Ben are tight from 0.00 s to 0.50 s, down to 2.2 apart, near column 2, row 1",
    "Ada and Ben are tight from 3.49 s to 3.99 s, down to 2.2 apart, near column 2, row 1",
  ]))
}

fn shifted_pair(shift: Str) -> Text {
  "pond 12 8 supply 2\nroute spot 1\n  at 0 5 2\n"
    + "skater Ada red spot shift -1.3 0\nskater Ben blue spot shift {shift} 0 leeway 1\n"
}

test "skaters who are shifted exactly far enough apart have room" with scenarios {
  expect_command("check", shifted_pair("1.45"), printed(["everyone has room"]))
}

test "skaters who are shifted exactly far enough apart are planned" with scenarios {
  expect_command(
    "build",
    shifted_pair("1.45"),
    printed([
      "1.00 s of dance plays in 1.04 s, and settles in 0.54 s",
      "21 pulses in 79 ticks",
      "at most 2 of the supply's 2 coils powered at once",
      "Ada starts on column 4, row 2",
      "Ben starts on column 6, row 2",
    ]),
  )
}

test "skaters who are 0.001 closer than that are tight" with scenarios {
  lines = [
    "no timing has room for Ben",
    "Ada and Ben are tight from 0.00 s to 0.99 s, down to 2.7 apart, near column 4, row 2",
  ]

  expect_command("check", shifted_pair("1.449"), printed(lines, exit_code: 1))
}

test "a couple on two rings that are exactly far enough apart has room" with scenarios {
  dance = """
    pond 18 18 supply 4
    {ring}
    route beside 8
      at 0  5.4  8.95
      at 1  6.6  6.15
      at 2  9.4  4.95
      at 3 12.2  6.15
      at 4 13.4  8.95
      at 5 12.2 11.75
      at 6  9.4 12.95
      at 7  6.6 11.75
    skater Ada red ring
    skater Ben blue beside leeway 1
    """
  expect_command("check", dance, printed(["everyone has room"]))
}

test "a pair that's written 2.3 apart is down to 2.3 apart" with scenarios {
  expect_command(
    "check",
    "{standing("supply 2", "1", [])}skater Ben blue spot shift 2.3 0\n",
    printed([
      "Ada and Ben are tight from 0.00 s to 0.99 s, down to 2.3 apart, near column 2, row 2",
    ]),
  )
}

// ---- Timing ----

test "build moves a skater to make room, and says so" with scenarios {
  dance = "{crossing}skater Ada red across\nskater Ben blue down ahead 6.65 leeway 3\n"
  expect_command("build", dance, printed([
    "12.00 s of dance plays in 12.02 s, and settles in 0.62 s",
    "551 pulses in 632 ticks",
    "at most 4 of the supply's 4 coils powered at once",
    "Ben is moved by -0.7 s, to ahead 5.950",
    "Ada starts on column 2, row 8",
    "Ben starts on column 12, row 16",
  ]))
}

const party = crossing + """
  route small 4
    at 0 3.2 13.3
    at 1 4.7 14.8
    at 2 3.2 16.3
    at 3 1.7 14.8
  skater Ada red across ahead 0.9
  skater Ben blue down ahead 0.25 leeway 2
  skater Cleo green down ahead 6.25 with Ben
  skater Dev pink small shift 0.5 0 with Ben
  """

test "partners move together, each within its own lap" with scenarios {
  expect_command("check", party, printed([
    "Ben is moved by -1.7 s, to ahead 10.550",
    "Cleo is moved by -1.7 s, to ahead 4.550",
    "Dev is moved by -1.7 s, to ahead 2.300",
    "everyone has room",
  ]))
}

test "a timed dance gives the same files as one with the times written in" with scenarios {
  set_time_limit(120s)
  written = party
    .replace("0.25 leeway 2", "10.55")
    .replace("6.25 with Ben", "4.55")
    .replace("shift 0.5 0 with Ben", "ahead 2.3 shift 0.5 0")
  with_tool(() => {
    write_file("timed", party)
    write_file("written", written)
    expect run_command("build timed -t t1 -a a1").exit_code == 0
    expect run_command("build written -t t2 -a a2").exit_code == 0
    expect read_file_bytes("t1") == read_file_bytes("t2")
    expect read_file_bytes("a1") == read_file_bytes("a2")
  })
}

test "an earlier party makes way for a later one" with scenarios {
  dance = """
    pond 16 16 supply 4
    {ring}
    skater Ada red ring
    skater Ben blue ring ahead 1.9 leeway 1
    skater Cleo green ring ahead 1.6 leeway 0.35
    skater Dev pink ring ahead 5 leeway 1
    """
  expect_command("check", dance, printed([
    "Ben is moved by +0.4 s, to ahead 2.300",
    "Cleo is moved by -0.3 s, to ahead 1.300",
    "everyone has room",
  ]))
}

test "a party moves so that its own members don't start tight" with scenarios {
  dance = """
    pond 18 18 supply 4
    {ring}
    skater Ada red ring shift 0.32 0.22 leeway 1
    skater Ben red ring shift 2.28 2.18 with Ada
    """
  expect_command("build", dance, printed([
    "8.00 s of dance plays in 8.04 s, and settles in 0.60 s",
    "520 pulses in 432 ticks",
    "at most 4 of the supply's 4 coils powered at once",
    "Ada is moved by +0.1 s, to ahead 0.100",
    "Ben is moved by +0.1 s, to ahead 0.100",
    "Ada starts on column 4, row 7",
    "Ben starts on column 5, row 9",
  ]))
}

test "check shows where partners are tight after they've moved" with scenarios {
  dance = """
    pond 16 16 supply 4
    {ring}
    skater Ada red ring
    skater Ben blue ring ahead 0.5 leeway 1
    skater Cleo blue ring ahead 1.25 with Ben
    """
  expect_command("check", dance, printed([
    "Ben is moved by +0.5 s, to ahead 1.000",
    "Cleo is moved by +0.5 s, to ahead 1.750",
    "Ben and Cleo are tight from 0.00 s to 7.99 s, down to 2.2 apart, near column 10, row 10",
  ]))
}

const hopeless = crossing + """
  skater Ada red across
  skater Ben blue across ahead 6 leeway 1
  skater Cleo green across ahead 0.3 leeway 0.2
  skater Dev pink down ahead 1.1 leeway 6
  """

test "when no timing has room, check goes on with everyone as written" with scenarios {
  expect_command(
    "check",
    hopeless,
    printed(
      [
        "no timing has room for Cleo",
        "Ada and Cleo start tight",
        "Ada and Cleo are tight from 0.00 s to 11.99 s, down to 0.2 apart, near column 21, row 8",
        "Ben and Dev are tight from 1.74 s to 3.00 s, down to 0.7 apart, near column 14, row 10",
        "Ben and Dev are tight from 7.87 s to 9.23 s, down to 0.2 apart, near column 10, row 6",
      ],
      exit_code: 1,
    ),
  )
}

test "when no timing has room, build refuses and writes nothing" with scenarios {
  expect_refused(hopeless, "no timing has room for Cleo")
}

test "joining a skater who has no leeway is a mistake" with scenarios {
  dance = "{crossing}skater Ada red across\nskater Ben blue down with Ada\n"
  message = "d.pond:13: Ada has to be an earlier skater with leeway"
  expect_command(each("check", "build"), dance, refusal(1, message))
}

// ---- Lights ----

test "a light off the pond, or on another light, is a mistake" with scenarios {
  command = each("build", "check")
  (dance, message) = each(
    (standing("supply 2", "1", ["12 6"]), "5: the pond has no coil at column 12, row 6"),
    (standing("supply 2", "1", ["9 6", "7 6", "9 6"]), "7: there's already a light on this coil"),
  )

  expect_command(command, dance, refusal(1, "d.pond:{message}"))
}

test "check accepts a light, and times the dance as it does without" with scenarios {
  dance = """
    pond 16 16 supply 4
    {ring}
    light 15 15
    skater Ada red ring
    skater Ben blue ring ahead 1.9 leeway 1
    skater Cleo green ring ahead 1.6 leeway 0.35
    skater Dev pink ring ahead 5 leeway 1
    """
  expect_command("check", dance, printed([
    "Ben is moved by +0.4 s, to ahead 2.300",
    "Cleo is moved by -0.3 s, to ahead 1.300",
    "everyone has room",
  ]))
}

test "a light is powered in every tick of the table" with scenarios {
  with_tool(() => {
    write_file("d.pond", standing("supply 2", "0.06", ["11 7"]))
    expect run_command("build d.pond --table d.pulses") == printed([
      "0.06 s of dance plays in 0.06 s, and settles in 0.00 s",
      "3 pulses in 3 ticks",
      "at most 1 of the supply's 2 coils powered at once",
      "Ada starts on column 2, row 2",
    ])

    expect run_command("list d.pulses") == printed([
      "columns 12 rows 8 slots 4 ticks 3",
      "tick 0 slot 0 columns 11 rows 7",
      "tick 1 slot 0 columns 11 rows 7",
      "tick 2 slot 0 columns 11 rows 7",
    ])
  })
}

test "lights share a pulse" with scenarios {
  expect_command(
    "build",
    standing("supply 4", "1", ["7 0", "10 0", "7 6", "10 6"]),
    printed([
      "1.00 s of dance plays in 1.00 s, and settles in 0.00 s",
      "50 pulses in 50 ticks",
      "at most 4 of the supply's 4 coils powered at once",
      "Ada starts on column 2, row 2",
    ]),
  )
}

test "lights that outnumber the slots slow the dance" with scenarios {
  expect_command(
    "build",
    standing("supply 1 slots 1", "1", ["7 6", "10 6"]),
    printed([
      "1.00 s of dance plays in 2.00 s, and settles in 0.00 s",
      "100 pulses in 50 ticks",
      "at most 1 of the supply's 1 coils powered at once",
      "slowed to 50% from 0.00 s to 1.00 s",
      "Ada starts on column 2, row 2",
    ]),
  )
}

test "a light stays on while the skaters settle" with scenarios {
  dance = """
    pond 20 16 supply 1
    light 18 15
    route ring 12
      at 0  3 6
      at 3  8 2
      at 6 13 6
      at 9  8 10
    skater Ada red ring
    """
  expect_command("build", dance, printed([
    "12.00 s of dance plays in 12.00 s, and settles in 0.50 s",
    "903 pulses in 625 ticks",
    "at most 1 of the supply's 1 coils powered at once",
    "Ada starts on column 3, row 6",
  ]))
}

test "lights can make settling take over ten seconds" with scenarios {
  dance = """
    pond 9 8 supply 1 reach 4 slots 1
    route a 1
      at 0 1.7 3.9
    route b 1
      at 0 7.4 4.8
    skater Ada red a
    skater Ben blue b
    light 0 0
    light 4 0
    """
  expect_command("build", dance, printed([
    "1.00 s of dance plays in 2.20 s, and settles in 10.82 s",
    "651 pulses in 212 ticks",
    "at most 1 of the supply's 1 coils powered at once",
    "slowed to 45% from 0.00 s to 1.00 s",
    "Ada starts on column 2, row 4",
    "Ben starts on column 7, row 5",
  ]))
}

test "build ends its report with the lights that never glow, by row and then column"
    with scenarios {
  expect_command(
    "build",
    standing("supply 2", "1", ["3 3", "4 2", "1 3", "2 2", "3 1"]),
    printed([
      "1.00 s of dance plays in 1.00 s, and settles in 0.00 s",
      "50 pulses in 50 ticks",
      "at most 1 of the supply's 2 coils powered at once",
      "Ada starts on column 2, row 2",
      "the light on column 3, row 1 never glows",
      "the light on column 2, row 2 never glows",
      "the light on column 1, row 3 never glows",
      "the light on column 3, row 3 never glows",
    ]),
  )
}

test "a light that's only dark for a while isn't reported" with scenarios {
  dance = """
    pond 20 16 supply 1
    route ring 12
      at 0  3 6
      at 3  8 2
      at 6 13 6
      at 9  8 10
    skater Ada red ring
    light 3 6
    """
  expect_command("build", dance, printed([
    "12.00 s of dance plays in 12.00 s, and settles in 0.46 s",
    "784 pulses in 623 ticks",
    "at most 1 of the supply's 1 coils powered at once",
    "Ada starts on column 3, row 6",
  ]))
}

test "check doesn't look for lights that never glow" with scenarios {
  expect_command("check", standing("supply 2", "1", ["3 3"]), printed(["everyone has room"]))
}
