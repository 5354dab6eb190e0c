// pond build DANCE [--table FILE] [--animation FILE]
// pond check DANCE
// pond list TABLE
//
// It exits with 1 if the input is wrong, 2 if the command line is or a file can't be read, and 3 if
// the output can't be written.
import cli
import io
import printf
import system
import ./animation
import ./coils { each_line }
import ./dance { Dance }
import ./dance_file
import ./pulse_table { Table }
import ./show { Show }
import ./survey { Survey }
import ./timing { Timing }

// Plans the coil pulses for a magnetic skating pond.
type Command =
  // plan a dance, report its timing and write the files asked for
  | build(dance: cli.File, Outputs)
  | check(dance: cli.File)  // time a dance, and show where it's tight
  | list(table: cli.File)   // print the pulses in a table

data Outputs {
  table: cli.File?,      // write the pulse table here
  animation: cli.File?,  // write the animation here, as a GIF
}

Command is cli.Cli

Outputs is cli.Cli {
  table as "-t --table FILE", animation as "-a --animation FILE"
}

data Failure { exit_code: u8, message: Text }

fn bad_input(take message: Text) -> Failure { Failure { exit_code: 1, message } }

fn unreadable(error: io.Error) -> Failure { Failure { exit_code: 2, message: "{error}" } }

fn unwritable(error: io.Error) -> Failure { Failure { exit_code: 3, message: "{error}" } }

fn build(source: cli.File, outputs: Outputs) {
  // Only a dance that has been timed is planned.
  claim before Show.plan(given) {
    last Timing.choose returned chosen and identical(given, chosen.dance)
  }

  text = io.read_text(source.path()) catch error { fail unreadable(error) }
  refuse_clashes(source, outputs)

  dance = parse(source, text)
  timed = Timing.choose(dance) catch refusal {
    fail bad_input("{source.text()}: {refusal.message()}")
  }

  planned = Show.plan(timed.dance) catch trouble {
    fail bad_input("{source.text()}: {trouble.message()}")
  }

  if outputs.table is some(file) {
    io.save(file.path(), planned.table_bytes) catch error { fail unwritable(error) }
  }

  if outputs.animation is some(file) {
    // Two names can only be compared once the file exists, and the table may be new.
    refuse_clashes(source, outputs)
    io.save_with(file.path(), add => animation.film(planned, add)) catch error {
      fail unwritable(error)
    }
  }

  report = planned.report(timed.moves())
  io.with_stdout(add => for line in report { add(printable(line)) }) catch error {
    fail unwritable(error)
  }
}

// Returns the exit code, since a refused timing is part of what it prints.
fn check(source: cli.File) -> u8 {
  text = io.read_text(source.path()) catch error { fail unreadable(error) }
  dance = parse(source, text)
  var refusal: Text? = none
  timed = Timing.choose(dance) catch reason {
    refusal = reason.message()
    Timing.as_written(dance)
  }

  found = Survey.of(timed.dance, has_room: refusal is none)
  io.with_stdout(add => {
    if refusal is some(message) { add(printable(message)) }
    for line in timed.moves() { add(printable(line)) }
    found.each_line(line => add(printable(line)))
    if refusal is none and found.is_clear() { add("everyone has room\n") }
  }) catch error {
    fail unwritable(error)
  }

  if refusal is none { 0 } else { 1 }
}

fn parse(source: cli.File, text: Str) -> Dance {
  dance_file.parse(text) catch mistake {
    fail bad_input("{source.text()}:{mistake.line}: {mistake.message}")
  }
}

fn printable(line: Str) -> Text { "{printf.replace_control_chars(line)}\n" }

fn refuse_clashes(source: cli.File, outputs: Outputs) {
  if outputs.table is some(file) { refuse_to_replace(source, file) }
  if outputs.animation is some(file) {
    refuse_to_replace(source, file)
    if outputs.table is some(table_file) { refuse_to_replace(table_file, file) }
  }
}

fn refuse_to_replace(kept: cli.File, output: cli.File) {
  is_same = io.is_same_file(kept.path(), output.path()) catch error { fail unwritable(error) }
  if is_same {
    fail Failure { exit_code: 2, message: "{output.text()} would replace {kept.text()}" }
  }
}

fn list(file: cli.File) {
  bytes = io.read(file.path()) catch error { fail unreadable(error) }
  io.with_stdout(add => print_table(bytes, add)) catch failure {
    fail match failure {
      pulse_table.Damaged(damaged) => bad_input("{file.text()}: {damaged.message}")
      io.Error(error) => unwritable(error)
    }
  }
}

fn print_table(bytes: [u8], add: fn([u8]) fails io.Error) {
  opened = Table.open(bytes)
  Table { columns, rows, slots, tick_count, .. } = opened
  add("columns {columns} rows {rows} slots {slots} ticks {tick_count}\n")
  opened.each_tick(
    (tick, pulses) => for slot, pulse in pulses {
      add("tick {tick} slot {slot} columns {numbers(pulse.columns)} rows {numbers(pulse.rows)}\n")
    }
  )
}

fn numbers(lines: u64) -> Text {
  var text = ""
  each_line(lines, line => text.add(if text.is_empty() { "{line}" } else { ",{line}" }))
  text
}

fn main() -> u8 {
  command = cli.read<Command>("pond") catch error { return cli.report(error) }
  run(command) catch failure {
    return io.report(failure.exit_code, "pond: {system.unquoted_line(failure.message)}")
  }
}

fn run(command: Command) -> u8 {
  match command {
    :build(source, outputs) => build(source, outputs)
    :check(source) => return check(source)
    :list(file) => list(file)
  }

  0
}
