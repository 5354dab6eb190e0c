import ./dance_file
import ./pond { Pond }
import ./random_dances

fn pair_of(first: Str, second: Str) -> Dance {
  routes = "route line 2\nat 0 1 1\nat 1 9 1\nroute spot 2\nat 0 0.51 0.51\n"
  dance_file.parse("pond 12 9 supply 1\n{routes}skater A red {first}\nskater B red {second}")
}

test "the last check only passes a timing with room" {
  expect confirm_room(pair_of("line leeway 1", "line shift 0 2.75"))
  expect not confirm_room(pair_of("line leeway 1", "line ahead 1"))
  expect not confirm_room(pair_of("line", "line ahead 1 leeway 1"))
  expect confirm_room(pair_of("line leeway 1", "line ahead 1 with A"))
  expect not confirm_room(pair_of("line leeway 1", "line with A"))
  expect not confirm_room(pair_of("spot leeway 1", "spot shift 1.945 1.945"))
  expect confirm_room(pair_of("line", "line"))
}

// Takes the parties out of a random dance, and writes in the times that the "moved" lines give.
fn written_in(text: Str, moves: [Text]) -> Text {
  var rewritten = ""
  for line in text.lines() {
    var words = line.words().list()
    if words[0] == "skater" {
      words.truncate(9)
      for move in moves {
        if move.starts_with("{words[1]} ") { words[5] = move.words().last() else "" }
      }
    }

    rewritten.add("{words.join(" ")}\n")
  }

  rewritten
}

test "writing in the printed times gives the very dancers that are planned" (seed: u64) {
  text = random_dances.with_parties(seed)
  dance = dance_file.parse(text)
  timed = Timing.choose(dance) catch _ { return }
  plain = dance_file.parse(written_in(text, timed.moves()))
  expect plain.dancers == timed.dance.dancers.map(dancer => Dancer { ..dancer, party: none })
  expect Timing.choose(plain).moves().is_empty()
}

fn outcome_of(dance: Dance) -> List<Text> {
  timed = Timing.choose(dance) catch refusal { return [refusal.message()] }
  timed.moves()
}

test "lights never change the timing, even with one on every coil" (seed: u64) {
  text = random_dances.with_parties(seed)
  dark = dance_file.parse(text)
  Pond { columns, rows, .. } = dark.pond
  lights = List.filled_by(columns * rows, i => "light {i % columns} {i / columns}\n")
  expect outcome_of(dance_file.parse(text + lights.join(""))) == outcome_of(dark)
}

test "a partner is moved too, even by a whole number of its laps" {
  // A and B dart toward each other, and are only tight if they do it together.
  dance = dance_file.parse("""
    pond 12 12 supply 1
    route dart 2
      at 0 1 1
      at 1 1 1
      at 1.01 1 2
      at 1.02 1 1
    route back 2
      at 0 1 5
      at 1 1 5
      at 1.01 1 4
      at 1.02 1 5
    route spot 0.1
      at 0 9 9
    skater A red dart
    skater B red back leeway 1
    skater C red spot ahead 7.05 with B
    """)
  expect Timing.choose(dance).moves()
    == ["B is moved by +0.1 s, to ahead 0.100", "C is moved by +0.1 s, to ahead 0.050"]
}
