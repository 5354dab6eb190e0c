// These tests run the real main on a simulated machine.
import server/scenarios {
  CommandResult, check_all_or_nothing, read_file, read_file_bytes, run_command, write_file,
}
import ./coils { Pulse }
import ./gif_reader

const still = "pond 4 3 supply 2\nroute spot 1\nat 0 2 1\nskater Ada red spot\n"
const moving = "pond 4 3 supply 2\nroute line 2\nat 0 1 1\nat 1 2 1\nskater Ada red line\n"

fn with_tool(scene: fn()) {
  scenarios.run(main, autostart: false, files: [("still", still), ("moving", moving)], scene)
}

fn refusal(exit_code: Int, message: Str) -> CommandResult {
  CommandResult { exit_code, stderr: "pond: {message}\n" }
}

test "build reports the timing, and where to stand each figure" with scenarios {
  report = """
    1.00 s of dance plays in 1.00 s, and settles in 0.00 s
    0 pulses in 50 ticks
    at most 0 of the supply's 2 coils powered at once
    Ada starts on column 2, row 1

    """
  with_tool(() => {
    expect run_command("build still") == CommandResult { stdout: report }
  })
}

test "build writes the table that was planned" with scenarios {
  with_tool(() => {
    expect run_command("build moving --table t").exit_code == 0
    expect read_file_bytes("t") == Show.plan(dance_file.parse(moving)).table_bytes
  })
}

test "build writes the animation" with scenarios {
  with_tool(() => {
    expect run_command("build still --animation a").exit_code == 0
    expect read_file_bytes("a") is some(file) and gif_reader.decode(file).frames.size == 25
  })
}

test "list prints each pulse" with scenarios {
  var builder = pulse_table.Builder.new(dance_file.parse(still).pond)
  builder.add_tick([])
  builder.add_tick([Pulse { rows: 0b100, columns: 0b1010 }, Pulse { rows: 0b11, columns: 0b1 }])
  bytes = builder.finish()
  listing = """
    columns 4 rows 3 slots 4 ticks 2
    tick 1 slot 0 columns 1,3 rows 2
    tick 1 slot 1 columns 0 rows 0,1

    """
  with_tool(() => {
    write_file("t", bytes)
    expect run_command("list t") == CommandResult { stdout: listing }
  })
}

test "a refused dance says why, and writes nothing" with scenarios {
  with_tool(() => {
    write_file("typo", "{still}skater Ben red stop")
    expect run_command("build typo -t t") == refusal(1, "typo:5: there's no route called stop")
    write_file("crash", "{still}skater Ben red spot")
    expect run_command("build crash -t t")
      == refusal(1, "crash: at 0.02 s, Ada and Ben would bump into each other")
    expect read_file_bytes("t") is none
  })
}

test "files that are missing, wrong or in the way" with scenarios {
  with_tool(() => {
    expect run_command("build x") == refusal(2, "\"x\": no such file or folder")
    expect run_command("list still") == refusal(1, "still: it isn't a pulse table")
    expect run_command("build still -t no/t").exit_code == 3
    expect run_command("build still -t ./still") == refusal(2, "./still would replace still")
    expect run_command("build still -a still") == refusal(2, "still would replace still")
    expect run_command("build still -t out -a ./out") == refusal(2, "./out would replace out")
    expect run_command("build still -a no/a").exit_code == 3
    expect read_file("still") == still
  })
}

test "whatever fails, the table is whole or isn't there" with scenarios {
  with_tool(() => check_all_or_nothing("build moving -t t", reads: ["list t"]))
}

test "naming one file for both outputs leaves it as it was" with scenarios {
  with_tool(() => {
    write_file("out", "last week's film")
    expect run_command("build still -t out -a out") == refusal(2, "out would replace out")
    expect read_file_bytes("out") == "last week's film".bytes
  })
}

test "whichever files are named, a refused build changes none that was there" with scenarios {
  dance = each("still", "typo")
  table_name = each("still", "old", "./old", "new")
  film_name = each("./still", "old", "other", "new")
  files = [("still", still), ("typo", "pond"), ("old", "an old file"), ("other", "another")]
  scenarios.run(main, autostart: false, files: files.map(x => (x.0, x.1.bytes)), () => {
    names = Set.of([dance, table_name, film_name].map(name => name.trim_prefix("./")))
    exit_code = run_command("build {dance} -t {table_name} -a {film_name}").exit_code
    expect (exit_code == 0) == (dance == "still" and names.size == 3)
    if exit_code == 0 { return }
    for (name, contents) in files { expect read_file_bytes(name) == contents.bytes }
  })
}

const crossing = """
  pond 24 18 supply 4
  route across 12
    at 0  2.2  8.3
    at 3 11.3  6.2
    at 6 20.8  8.3
    at 9 11.3 10.2
  route down 12
    at 0 11.8  1.3
    at 3 14.2  8.2
    at 6 11.8 15.7
    at 9  9.3  8.2

  """

fn expect_command(command: Str, dance: Str, expected: CommandResult) {
  with_tool(() => {
    write_file("d.pond", dance)
    expect run_command("{command} d.pond") == expected
  })
}

fn printed(lines: [Str], exit_code: Int = 0) -> CommandResult {
  CommandResult { exit_code, stdout: "{lines.join("\n")}\n" }
}

test "check shows where a dance is tight, and still exits with 0" with scenarios {
  dance = "{crossing}skater Ada red across\nskater Ben blue down ahead 6.65\n"
  expect_command("check", dance, printed([
    "Ada and Ben are tight from 2.08 s to 3.31 s, down to 1.3 apart, near column 10, row 6",
    "Ada and Ben are tight from 8.00 s to 9.01 s, down to 1.8 apart, near column 13, row 10",
  ]))
}

test "check says when everyone has room" with scenarios {
  expect_command("check", moving, printed(["everyone has room"]))
}

test "check fails as build does for a mistake or a missing file" with scenarios {
  with_tool(() => {
    write_file("typo", "{still}skater Ben red stop")
    expect run_command("check typo") == refusal(1, "typo:5: there's no route called stop")
    expect run_command("check x") == refusal(2, "\"x\": no such file or folder")
    expect run_command("check still --table t").exit_code == 2
  })
}
