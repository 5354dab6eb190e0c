# Magnetic Skating Pond

`pond` plans a mechanical ornament whose skaters are pulled by a grid of coils. The coils are driven
by row and column, so selecting two also powers the other two crossings. `pond` steers each skater
along its route, divides each tick into pulses whose stray crossings reach nobody, and simulates the
result in fixed point. It writes a compact pulse table for the controller, and a looping GIF.

    stet build -o pond
    ./pond build examples/snowflake.pond --table snowflake.pulses --animation snowflake.gif
    ./pond list snowflake.pulses

`build` reports which passages are slowed, and the coil to stand each figure on. Both files are
optional. In the GIF, an amber coil is pulling a skater, a violet one is a harmless crossing, and the
slowed passages are orange on the timeline. The table's format is at the top of src/pulse_table.stet.

It exits with 1 for a dance or a table that it refuses, 2 for a wrong command line or a file that it
can't read, and 3 for a file or printed output that it can't write.

## Writing a dance

    pond 20 12 supply 4       # 20 columns and 12 rows, and power for 4 coils at once

    route ring 12             # a lap takes 12 seconds at full tempo
      at 0   3  6             # seconds, column, row
      at 3   8  2
      at 6  13  6
      at 9   8 10

    skater Ada red  ring
    skater Ben blue ring ahead 6 shift 2.5 0

| Line | Meaning |
|-|-|
| `pond COLUMNS ROWS supply COILS [reach R] [slots N]` | It comes first. A side has 2 to 64 coils. A magnet feels coils up to `reach` away (1.25 to 4, or 1.5 if left out). The drivers fire `slots` pulses in a tick of 20 ms (1 to 64, or 4 if left out). |
| `route NAME SECONDS` | A closed, smooth loop through the waypoints below it. The dance lasts as long as the longest lap, up to a day, and the other laps have to divide that evenly. |
| `at SECONDS X Y` | A waypoint. The first is at 0, and coil 0 0 is at the top left. The same place twice is a pause. |
| `skater NAME COLOR ROUTE [ahead SECONDS] [shift X Y]` | The colors are red, orange, yellow, green, blue, purple, pink and black. |

Options go in the order shown, lengths are in coils, and numbers may have three decimal places.

Everyone shares one clock. A tick that needs more pulses than it has slots runs long, and the clock
waits for a skater who lags, so a crowd or a sprint slows the whole dance. At the end, everyone settles
exactly on the coil where they began.

A dance needs room, or it may be refused with the skaters' names and the time:
- Skaters need to stay `reach` + 1.25 apart, so that a coil can pull one without the other.
- Each starts and ends on the coil nearest to its first place, and those coils need to be `reach` +
  0.25 apart. They always are if the skaters start `reach` + 1.7 apart.
- A waypoint may be on the pond's edge, but a smooth curve through it can swing outside. It may go 0.2
  of a coil past the outermost coils. A leg between two pauses is straight.
- A route needs to stay under 20 coils a second. No skater can go faster than 8, so the dance is slowed
  well before that. A faster route is usually just slowed more, but it can need more room, and one that
  leaps by about 0.2 of a coil in a millisecond can be refused even for a lone skater.

On one core, ten minutes of dance for 400 skaters on the largest pond is planned in about 3 seconds.

## How sure it is

All of this is about the simulated pond, and none has been tried on hardware.

**Proved,** of every tick that the planner plays (the claims are in src/conductor.stet):
- Wherever the skaters have got to when a pulse fires, each feels no coil but the one that was chosen
  for it, and no two have the same coil.
- However crowded the tick, each coil that was chosen is fired, exactly once. A skater gets no coil if
  all that would help could reach a neighbor too, and it may have glided out of its coil's reach by the
  time that it fires. Either way, steering carries on from where it really is.
- No pulse powers more coils than the supply allows, stray crossings included.
- Skaters are at least a coil apart, before and after every slot. That's ensured by refusing any tick
  in which they could come closer.
- Until the dance is over, everyone is steered to their place at the same time on one clock. It never
  runs backward or faster than full tempo, and only moves on to a time if everyone is headed within
  0.3 of a coil of their place for it.
- Planning ends only when the clock has run out, and everyone is at rest exactly where they began.

It's also proved that two skaters on one route have the same places, exactly their `ahead` apart in
time and their `shift` apart on the pond, and that no bytes can crash the decoding of a table's header
or of a tick.

**Where the proofs stop.** They're about the ticks that the planner plays, and not about passing
those on to the table or writing them as bytes. They don't say that a dance is accepted, or that
planning finishes or can't crash. They take as given a skater's place on its route, its home coil, the
distance between two points, and which coils a pulse powers and how many. Those are only tested.

**Checked on every run,** before anything is written: after each tick, everyone is within 0.75 of a
coil of their place on the shared clock, until the dance is over and they settle. A dance that fails
this is refused. It's proved that the check can't be skipped.

**Only tested:**
- The table. A separate, brute-force referee replays the tables of the examples and of random dances,
  and checks the supply, the tugs, the spacing, the timing and the ending. It has its own physics, and
  its own reading of the dance file and its routes, but shares the program's reader of tables.
- That no part of a route is left out between the times on which the clock lands. The referee checks
  that everyone is headed within half a coil of their place at every millisecond.
- The animation. Each frame's skaters, tracks, coils, lamps and timeline are compared with the
  referee's replay, on a few small dances.
- That a dance with the room described above isn't refused. Random dances try the spacing with none to
  spare, along the pond's edges and at the top speed too. Curving off the pond is tried with a lone skater.
- The formula for a tug, how well steering chooses, the routes, reading a dance, the report, the reason
  that a refusal gives, and how files are written.
