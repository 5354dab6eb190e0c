# Magnetic Skating Pond

`pond` plans a mechanical ornament whose skaters are pulled by a grid of coils. The coils are driven
by row and column, so selecting two also powers the other two crossings. `pond` steers each skater
along its route, divides each tick into pulses whose stray crossings reach nobody, and simulates the
result in fixed point. It writes a compact pulse table for the controller, and a looping GIF.

    stet build -o pond
    ./pond build examples/snowflake.pond --table snowflake.pulses --animation snowflake.gif
    ./pond list snowflake.pulses
    ./pond check examples/snowflake.pond

`build` reports which passages are slowed, and the coil to stand each figure on. Both files are
optional. In the GIF, an amber coil is pulling a skater, a violet one is a harmless crossing, a
wide golden glow with a white star is a light, and the slowed passages are orange on the timeline.
The table's format is at the top of src/pulse_table.stet.

It exits with 1 for a dance or a table that it refuses, 2 for a wrong command line or a file that it
can't read, and 3 for a file or printed output that it can't write.

## Writing a dance

    pond 20 12 supply 4       # 20 columns and 12 rows, and power for 4 coils at once

    route ring 12             # a lap takes 12 seconds at full tempo
      at 0   3  6             # seconds, column, row
      at 3   8  2
      at 6  13  6
      at 9   8 10

    skater Ada red  ring
    skater Ben blue ring ahead 6 shift 2.5 0

| Line | Meaning |
|-|-|
| `pond COLUMNS ROWS supply COILS [reach R] [slots N]` | It comes first. A side has 2 to 64 coils. A magnet feels coils up to `reach` away (1.25 to 4, or 1.5 if left out). The drivers fire `slots` pulses in a tick of 20 ms (1 to 64, or 4 if left out). |
| `route NAME SECONDS` | A closed, smooth loop through the waypoints below it. The dance lasts as long as the longest lap, up to a day, and the other laps have to divide that evenly. |
| `at SECONDS X Y` | A waypoint. The first is at 0, and coil 0 0 is at the top left. The same place twice is a pause. |
| `skater NAME COLOR ROUTE [ahead SECONDS] [shift X Y] [leeway SECONDS]` | The colors are red, orange, yellow, green, blue, purple, pink and black. With `leeway`, the skater leads a party that `pond` may time. In its place, `with NAME` joins the party of an earlier skater who has `leeway`. |
| `light COLUMN ROW` | A light in the ice, over that coil. Both are whole numbers, counted from 0, and a coil can have one light. It goes anywhere after the `pond` line, and like a `skater` line it ends the waypoints of the route above it. |

Options go in the order shown, lengths are in coils, and numbers may have three decimal places.

Everyone shares one clock. A tick that needs more pulses than it has slots runs long, and the clock
waits for a skater who lags, so a crowd or a sprint slows the whole dance. At the end, everyone settles
exactly on the coil where they began.

A dance needs room, or it may be refused with the skaters' names and the time:
- Skaters need to stay `reach` + 1.25 apart, so that a coil can pull one without the other.
- Each starts and ends on the coil nearest to its first place, and those coils need to be `reach` +
  0.25 apart. They always are if the skaters start `reach` + 1.7 apart.
- A waypoint may be on the pond's edge, but a smooth curve through it can swing outside. It may go 0.2
  of a coil past the outermost coils. A leg between two pauses is straight.
- A route needs to stay under 20 coils a second. No skater can go faster than 8, so the dance is slowed
  well before that. A faster route is usually just slowed more, but it can need more room, and one that
  leaps by about 0.2 of a coil in a millisecond can be refused even for a lone skater.

On one core, ten minutes of dance for 400 skaters on the largest pond is planned in about 3 seconds.

## Lights in the ice

    light 0 0
    light 19 11

A light has no wires, and glows when its coil is powered. The table powers that coil once in each
tick, from the dance's first to the last of settling.

**A light goes dark as a skater passes,** since its coil would pull the figure off its route. It's left
out of each tick in which a skater could be within `reach` of it. That allows for where the skater is
gliding to, and for 0.16 of a coil each way if it's being tugged. It still glows in a tick when its coil
is the one that pulls that skater, and is then amber in the middle. So a light on a route flickers, and
one beside a standing skater stays dark. A light that's `reach` + 1.25 from every route is never dark.

In the GIF, a light that's powered in every tick glows in every frame, unless ticks run so long that a
frame's whole 40 ms passes without its pulse.

`build` ends its report with a line for each light that no pulse of the table powers, by row and then
column. It still exits with 0. A light that's powered even once, for any reason, gets no line.

    the light on column 3, row 3 never glows

Lights share pulses with each other and with the skaters' coils, and count in the report's pulses and
powered coils. Too many for the slots make ticks run long, which slows the dance. Lights in one row or
column share most easily. They never change which timing is chosen, and `check` only looks for
mistakes in their lines.

With a light on all 4,096 coils and a supply of 40, ten minutes for 400 skaters is planned in about 6
seconds, and plays for nearly three hours. The table is held in memory, and grows with the pulses: the
same lights with a supply of 1 take 260 MB for ten minutes.

## Timing the skaters around each other

    skater Ada  red   across
    skater Ben  blue  down ahead 0.25 leeway 2
    skater Cleo green down ahead 6.25 with Ben

A *timing* changes the `ahead` of everyone in a party by one amount, up or down. It's a multiple of
0.1 s, and no larger than the leeway or half the dance's length. Other skaters never change.

Two skaters are *tight* at a millisecond if their places are less than `reach` + 1.25 apart, and they
*start tight* if their starting coils are less than `reach` + 0.25 apart. A timing has room if no
member of a party starts tight with anyone, or is ever tight with anyone outside its party.

A pair that's written exactly `reach` + 1.25 apart isn't tight, by shifts or by waypoints, in any
direction. A pair that's 0.001 closer is. Between those, rounding may fall either way. The same goes for
the tenths that `check` prints: a pair written 2.3 apart is down to 2.3, and one at 2.299 is down to 2.2.
Rounding is coarser along a leg of over about 20 coils, up to 0.002. That only shows if one skater
follows another there, and they don't reach their waypoints together.

Of the timings with room, `pond` takes the best for the first party in the file, then for the second,
and so on. Changes rank 0, +0.1, -0.1, +0.2 and onward. `build` plans that dance, and says who moved:

    Ben is moved by -1.7 s, to ahead 10.550

If there's none, it refuses with `no timing has room for Cleo`. That's the first leader who has none
even with all later parties left out.

**The limit.** The search stops with `gave up looking for a timing` after 250 million units of work.
That's at most about 60 million comparisons of two skaters' places, and takes from 1 to 10 seconds.
Crowded villages of a dozen parties often reach it. There's no limit for five parties or fewer with
leeways of at most 4 s. Those usually take well under a second, but five parties of 80 skaters on one
crowded ten-minute route take several minutes.

`pond check DANCE` chooses the same timing, plans nothing and writes no file. It prints:
1. The "moved" lines. If timing is refused, it prints why instead, goes on with everyone as written,
   and exits with 1. Otherwise it exits with 0, since tight dances often skate.
2. `Ada and Ben start tight`, for each such pair, partners too.
3. A line for each unbroken stretch in which a pair is tight, earliest first:

       Ada and Ben are tight from 2.08 s to 3.31 s, down to 1.3 apart, near column 10, row 6

   The times are its first and last millisecond, cut to hundredths, and the least distance is cut to
   tenths. The coil is the nearest to Ada halfway through. A stretch across the dance's end makes two lines.
4. `everyone has room`, if timing wasn't refused and nobody is tight or starts tight.

It checks ten minutes of 400 well-spaced skaters in under a second, or in 3 to 6 seconds if their
routes sweep over each other. A formation takes under a second however close it is, if everyone's route
has the same shape and they reach their waypoints together. With ten waypoints a second it takes 4.

**Other close formations stay slow.** That's where neighbors keep moving with little room to spare, and
are out of step, even by a millisecond, or their routes differ in shape, as when a formation turns.

| Room to spare | 0.1 | 0.05 | 0.01 | 0.002 or less |
|-|-|-|-|-|
| Ten minutes of 400, at about a coil a second | 4 s | 8 s | 35 s | 1 minute |

Tight neighbors are as slow if they stay that little above a whole number of tenths apart. So is a
formation in step whose spacing is about 0.0005 under either limit, where rounding decides. With `leeway`,
the search for a timing gives up on those that take more than about 10 s.

## How sure it is

All of this is about the simulated pond, and none has been tried on hardware.

**Proved,** of every tick that the planner plays (the claims are in src/conductor.stet):
- A skater feels no coil but the one that was chosen for it, wherever it has got to when a pulse
  fires. No two skaters have the same coil.
- However crowded the tick, each chosen coil is fired exactly once. That doesn't mean that every skater
  is pulled. It gets no coil if all that would help could reach a neighbor too, and it may glide out of
  reach before its coil fires.
- A light is powered exactly once if no skater could come within its reach in that tick, or if its coil
  was chosen to pull one. Otherwise it's dark, as it may be for the whole dance.
- No pulse powers more coils than the supply allows, lights and stray crossings included.
- Skaters are at least a coil apart, before and after every slot. A dance is refused if they could
  come closer.
- Until the dance is over, everyone is steered by one clock, which never runs backward or faster than
  full tempo. It only moves on to a time if everyone would coast to rest within 0.3 of a coil of their
  place for that time.
- A dance that's accepted runs to its end, and leaves everyone at rest exactly where they began.

**Proved,** of timing (the claims are in src/timing.stet and src/spacing.stet):
- Partners move by exactly the same amount, a multiple of 0.1 s that's within their leeway and half the
  dance's length. Nothing else about the dance changes, so one without parties is planned as written.
- `build` plans the timed dance, and no other.
- The quick scan for when two skaters are first tight gives the same answer as looking at every
  millisecond.

**Also proved:**
- Two skaters on one route are given the same path, offset only by their `ahead` and their `shift`.
- No file can crash the decoding of a table's header or of a tick.

**Checked on every run,** before anything is written:
- After each tick until settling begins, everyone is within 0.75 of a coil of their place on the
  shared clock. If not, the dance is refused. It's proved that this check can't be skipped.
- The chosen timing has room. If not, `pond` crashes. It's proved that this check misses no
  millisecond. Partners, and two skaters who are in no party, may still be tight with each other.

**Where the proofs stop.**
- They cover the ticks that the planner plays. That the table and the GIF hold those same ticks is only
  tested.
- They don't say that a dance is accepted, or that planning finishes, is quick or can't crash.
- They rely on parts that are only tested: reading the dance file (so where the lights are, and who is
  in which party), a skater's place on its route, its starting coil, the distance between two points,
  and which coils a pulse powers and how many.

**Only tested:**
- The table. A separate, brute-force referee replays the tables of the examples and of random dances,
  and checks the supply, the tugs, the lights, the spacing, the timing and the ending. It has its own
  physics, and its own reading of the dance file and its routes, but shares the program's reader of tables.
- That no part of a route is left out between the times on which the clock lands. The referee checks
  that everyone is headed within half a coil of their place at every millisecond.
- The animation. Each frame's skaters, tracks, coils, lights, lamps and timeline are compared with the
  referee's replay, on a few small dances.
- That a dance with the room described above isn't refused. Random dances try the spacing with none to
  spare, along the pond's edges and at the top speed too. Curving off the pond is tried with a lone skater,
  and at its deepest with a partner and with lights.
- That lights don't get such a dance refused, that the table powers one `reach` + 1.25 from every route
  in every tick, and that they never change the timing. These are tried on random dances. A dance
  with less room may be accepted without its lights and refused with them.
- That the report names just the lights that the referee never sees powered, on random dances.
- That a dance without lights gives the same files as before there were lights, for both examples.
- That the search finds the best timing, names the right leader if there's none, and only gives up
  when it may. Its answers on random villages are compared with trying every timing in order.
- The lines that `check` prints, which are compared with looking at every pair at every millisecond.
- That a pair written exactly `reach` + 1.25 apart isn't tight and one 0.001 closer is, and the tenths
  that are printed for them, on random pairs. The proofs take the program's rounded places as given, and
  count a pair as tight if those are over 0.0005 too close.
- That a formation is checked quickly, by counting the looks at random pairs and timing the largest.
- That writing in the times from the "moved" lines gives the same table and animation.
- The formula for a tug, how well steering chooses, the routes, reading a dance, the report, the reason
  that a refusal gives, and how files are written.
