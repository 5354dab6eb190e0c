# Magnetic Skating Pond

`pond` plans a mechanical ornament in which little skaters, each with a magnet, are pulled over the ice
by a grid of coils. You write a dance, which gives each skater a route. `pond` works out the pulses that
skate it, and writes them as a table for the ornament's controller and as a looping GIF.

Save this dance as `first.pond`:

    pond 20 12 supply 4       # 20 columns and 12 rows, and power for 4 coils at once

    route ring 12             # a lap takes 12 seconds at full tempo
      at 0   3  6             # seconds, column, row
      at 3   8  2
      at 6  13  6
      at 9   8 10

    skater Ada red  ring
    skater Ben blue ring ahead 6 shift 2.5 0

Build the tool, and then the dance:

    stet build -o pond
    ./pond build first.pond --table first.pulses --animation first.gif

It prints this report:

    12.00 s of dance plays in 12.04 s, and settles in 0.64 s
    444 pulses in 634 ticks
    at most 4 of the supply's 4 coils powered at once
    Ada starts on column 3, row 6
    Ben starts on column 16, row 6

The report says how long the dance really takes, and which coil to stand each skater on. It also lists
any passage that's slowed. Open first.gif to watch the dance. There are two larger dances in
examples/.

## How it works

The coils are driven by row and column, so selecting two also powers the other two crossings, which could
tug the wrong skater. In each *tick* of 20 ms, `pond` picks a coil for each skater that needs a tug. It
divides those coils into *pulses* whose stray crossings reach nobody, and simulates the result.

Everyone shares one clock. A tick that needs more pulses than it has slots runs long, and the clock
waits for a skater who lags, so a crowd or a sprint slows the whole dance. At the end, everyone *settles*
exactly on the coil where they began, so that the table can repeat.

## The commands

- `pond build DANCE [--table FILE] [--animation FILE]` plans a dance and prints its report. It writes
  just the files that you name.
- `pond check DANCE` shows where skaters are short of room. It plans nothing and writes no file.
- `pond list TABLE` prints each pulse in a table. The format is at the top of src/pulse_table.stet.

`pond` exits with 1 for a dance or a table that it refuses, 2 for a wrong command line or a file that
it can't read, and 3 for a file or printed output that it can't write.

In the GIF, an amber coil is pulling a skater, a violet one is a harmless crossing, and a wide golden
glow with a white star is a light. The slowed passages are orange on the timeline.

## Writing a dance

| Line | Meaning |
|-|-|
| `pond COLUMNS ROWS supply COILS [reach R] [slots N]` | It comes first. A side has 2 to 64 coils. A magnet feels coils up to `reach` away (1.25 to 4, or 1.5 if left out). The drivers fire `slots` pulses in a tick of 20 ms (1 to 64, or 4 if left out). |
| `route NAME SECONDS` | It's a closed, smooth loop through the waypoints below it. The dance lasts as long as the longest lap, up to a day, and the other laps have to divide that evenly. |
| `at SECONDS X Y` | It's a waypoint. The first is at 0, and coil 0 0 is at the top left. The same place twice is a pause. |
| `skater NAME COLOR ROUTE [ahead SECONDS] [shift X Y] [leeway SECONDS]` | It puts a skater on a route, that far ahead in time and moved by the shift. The colors are red, orange, yellow, green, blue, purple, pink and black. With `leeway`, the skater leads a party that `pond` may time. In its place, `with NAME` joins the party of an earlier skater who has `leeway`. |
| `light COLUMN ROW` | It puts a light in the ice, over that coil. Both are whole numbers, counted from 0, and a coil can have one light. It goes anywhere after the `pond` line, and like a `skater` line it ends the waypoints of the route above it. |

Options go in the order shown, lengths are in coils, and numbers may have three decimal places.

### Giving the skaters room

A dance needs room, or it may be refused with the skaters' names and the time:
- Skaters need to stay `reach` + 1.25 apart, so that a coil can pull one without the other.
- Each starts and ends on the coil nearest to its first place, and those coils need to be `reach` +
  0.25 apart. They always are if the skaters start `reach` + 1.7 apart.
- A waypoint may be on the pond's edge, but a smooth curve through it can swing outside. It may go 0.2
  of a coil past the outermost coils. A leg between two pauses is straight.
- A route needs to stay under 20 coils a second. No skater can go faster than 8, so the dance is slowed
  well before that. A faster route is usually just slowed more, but it can need more room, and one that
  leaps by about 0.2 of a coil in a millisecond can be refused even for a lone skater.

`pond check` finds the first two kinds of trouble. Two skaters are *tight* at a millisecond if their
places are less than `reach` + 1.25 apart, and they *start tight* if their starting coils are less than
`reach` + 0.25 apart. It prints these lines, in this order:
1. It names each skater that it has moved to make room, just as `build` would (see below). If it finds
   no timing, it prints why instead, goes on with everyone as written, and exits with 1. Otherwise it
   exits with 0, since tight dances often skate.
2. It prints `Ada and Ben start tight` for each such pair, even if they're partners.
3. It prints a line for each unbroken stretch in which a pair is tight, earliest first:

       Ada and Ben are tight from 2.08 s to 3.31 s, down to 1.3 apart, near column 10, row 6

   The times are its first and last millisecond, cut to hundredths, and the least distance is cut to
   tenths. The coil is the nearest to Ada halfway through. A stretch across the dance's end makes two
   lines.
4. It prints `everyone has room` if timing wasn't refused, and nobody is tight or starts tight.

### Timing the skaters around each other

Give a skater `leeway`, and `pond` may move it earlier or later along its route to make room. Its
partners join its *party* by `with`, and move with it.

    skater Ada  red   across
    skater Ben  blue  down ahead 0.25 leeway 2
    skater Cleo green down ahead 6.25 with Ben

A *timing* changes the `ahead` of everyone in a party by one amount, up or down. It's a multiple of
0.1 s, and no larger than the leeway or half the dance's length. Other skaters never change.

A timing has room if no member of a party starts tight with anyone, or is ever tight with anyone outside
its party.

Of the timings with room, `pond` takes the best for the first party in the file, then for the second,
and so on. Changes rank 0, +0.1, -0.1, +0.2 and onward. `build` plans that dance, and says who moved:

    Ben is moved by -1.7 s, to ahead 10.550

If there's none, it refuses with `no timing has room for Cleo`. That's the first leader who has none
even with all later parties left out.

### Lights in the ice

    light 0 0
    light 19 11

A light has no wires, and glows when its coil is powered. The table powers that coil once in each
tick, from the dance's first to the last of settling.

**A light goes dark as a skater passes,** since its coil would pull the figure off its route. It's left
out of each tick in which a skater could be within `reach` of it. That allows for where the skater is
gliding to, and for 0.16 of a coil each way if it's being tugged. It still glows in a tick when its coil
is the one that pulls that skater, and is then amber in the middle. So a light on a route flickers, and
one beside a standing skater stays dark. A light that's `reach` + 1.25 from every route is never dark.

`build` ends its report with a line for each light that no pulse of the table powers, by row and then
column. It still exits with 0. A light that's powered even once, for any reason, gets no line.

    the light on column 3, row 3 never glows

Lights share pulses with each other and with the skaters' coils, and count in the report's pulses and
powered coils. Too many for the slots make ticks run long, which slows the dance. Lights in one row or
column share most easily. They never change which timing is chosen, and `check` only looks for
mistakes in their lines.

## Limits

**The files.**
- Nothing limits the GIF's size, which follows the time that the dance plays for. One ten-minute dance for
  400 skaters played for 35 minutes, and its GIF of 1.2 GB took nearly two minutes to write.
- The table is held in memory, and grows with the pulses. With a light on all 4,096 coils and a supply of
  1, ten minutes takes 260 MB.
- A build that can't write its GIF, or is stopped while filming, leaves the new table beside the old GIF.
  Stopping it can also leave a hidden partial file, with a name like `.first.gif.….saving~`. Two builds
  at once with the same outputs can also leave a table and a GIF of different dances.

**What `check` misses.** It doesn't look for curves off the pond, so `build` may refuse a dance in which
everyone has room. Nor does it look at a route's speed.

**Lights.**
- With lights, settling can take ten seconds or more, while a skater quivers.
- A dance with less room than it needs may be accepted without its lights and refused with them.
- In the GIF, a light that's powered in every tick glows in every frame, unless ticks run so long that a
  frame's whole 40 ms passes without its pulse.

**Rounding.** A pair that's written exactly `reach` + 1.25 apart isn't tight, by shifts or by waypoints,
in any direction. A pair that's 0.001 closer is. Between those, rounding may fall either way. The same
goes for the tenths that `check` prints: a pair written 2.3 apart is down to 2.3, and one at 2.299 is
down to 2.2. Along a leg of over about 20 coils, rounding is coarser, up to 0.002, so even an exact gap
may fall either way. That only shows if one skater follows another there, and they don't reach their
waypoints together.

**The search for a timing.** It stops with `gave up looking for a timing` after 250 million units of
work. That's at most about 60 million comparisons of two skaters' places, and takes from 1 to 10 seconds.
Crowded dances of a dozen parties often reach it. There's no limit for five parties or fewer with
leeways of at most 4 s. Those usually take well under a second, but five parties of 80 skaters on one
crowded ten-minute route take several minutes.

**The time that `build` takes.** On one core, it plans ten minutes of dance for 400 skaters on the largest
pond in about 3 seconds. With a light on all 4,096 coils and a supply of 40, that takes about 6 seconds,
and the dance plays for nearly three hours.

**The time that `check` takes.** It checks ten minutes of 400 well-spaced skaters in under a second, or in
3 to 6 seconds if their routes sweep over each other. A formation takes under a second however close it
is, if everyone's route has the same shape and they reach their waypoints together. With ten waypoints a
second, it takes 4 seconds.

Other close formations stay slow. Those are the ones in which neighbors keep moving with little room to
spare, and are out of step, even by a millisecond, or their routes differ in shape, as when a formation
turns.

| Room to spare | 0.1 | 0.05 | 0.01 | 0.002 or less |
|-|-|-|-|-|
| Ten minutes of 400, at about a coil a second | 4 s | 8 s | 35 s | 1 minute |

Tight neighbors are as slow if they stay that little above a whole number of tenths apart. So is a
formation in step whose spacing is about 0.0005 under either limit, where rounding decides. With `leeway`,
the search for a timing gives up on those that take more than about 10 s.

## What's proved and what's tested

All of this is about the simulated pond, and none has been tried on hardware. `stet prove` checks the
proofs, which cover every dance. `stet test --scripts` runs the tests, which only try some.

**These are proved** of every tick that the planner plays, in src/tick.stet and src/conductor.stet:
- A skater feels no coil but the one that was chosen for it, wherever it has got to when a pulse
  fires. No two skaters have the same coil.
- However crowded the tick, each chosen coil is fired exactly once. That doesn't mean that every skater
  is pulled. It gets no coil if all that would help could reach a neighbor too, and it may glide out of
  reach before its coil fires.
- A light is powered exactly once if no skater could come within its reach in that tick, or if its coil
  was chosen to pull one. Otherwise it's dark, as it may be for the whole dance.
- No pulse powers more coils than the supply allows, lights and stray crossings included.
- Skaters are at least a coil apart, before and after every slot. A dance is refused if they could
  come closer.
- Until the dance is over, everyone is steered by one clock, which never runs backward or faster than
  full tempo. It only moves on to a time if everyone would coast to rest within 0.3 of a coil of their
  place for that time.
- A dance that's accepted runs to its end, and leaves everyone at rest exactly where they began.

**These are proved** of timing, in src/timing.stet and src/spacing.stet:
- Partners move by exactly the same amount, a multiple of 0.1 s that's within their leeway and half the
  dance's length. Nothing else about the dance changes, so one without parties is planned as written.
- `build` plans the timed dance, and no other.
- The quick scan for when two skaters are first tight gives the same answer as looking at every
  millisecond.

**These are proved too:**
- Two skaters on one route are given the same path, offset only by their `ahead` and their `shift`.
- No file can crash the decoding of a table's header or of a tick.

**These are checked on every run,** before anything is written:
- After each tick until settling begins, everyone is within 0.75 of a coil of their place on the
  shared clock. If not, the dance is refused. It's proved that this check can't be skipped.
- The chosen timing has room. If not, `pond` crashes. It's proved that this check misses no
  millisecond. Partners, and two skaters who are in no party, may still be tight with each other.

**The proofs stop short of the whole program.**
- They cover the ticks that the planner plays. That the table and the GIF hold those same ticks is only
  tested.
- They don't say that a dance is accepted, or that planning finishes, is quick or can't crash.
- They rely on parts that are only tested: reading the dance file (so where the lights are, and who is
  in which party), a skater's place on its route, its starting coil, the distance between two points,
  and which coils a pulse powers and how many.

**The rest is only tested:**
- A separate, brute-force referee replays the tables of the examples and of random dances, and checks
  the supply, the tugs, the lights, the spacing, the timing and the ending. It has its own physics, and
  its own reading of the dance file and its routes, but shares the program's reader of tables.
- The referee also checks that no part of a route is left out between the times on which the clock
  lands. Everyone has to be headed within half a coil of their place at every millisecond.
- On a few small dances, each frame of the GIF is compared with the referee's replay, for its skaters,
  tracks, coils, lights, lamps and timeline.
- Random dances try whether one with the room described above is ever refused. They have no spacing to
  spare, and run along the pond's edges and at the top speed too. Curving off the pond is tried with a
  lone skater, and at its deepest with a partner and with lights.
- Random dances also check that lights don't get such a dance refused, that the table powers a light
  `reach` + 1.25 from every route in every tick, and that lights never change the timing. Their reports
  have to name just the lights that the referee never sees powered.
- The search's answers on random dances are compared with trying every timing in order. Tests also check
  that it names the right leader if there's no timing, and only gives up when it may.
- Writing in the times from the "moved" lines has to give the same table and animation.
- The lines that `check` prints are compared with looking at every pair at every millisecond.
- Random pairs check that one written exactly `reach` + 1.25 apart isn't tight, that one 0.001 closer is,
  and that their tenths are printed rightly. The proofs take the program's rounded places as given, and
  count a pair as tight if those are over 0.0005 too close.
- Tests count the looks that the scan takes at random pairs in formation, and time the largest formation.
- Checksums keep the report, the table and the GIF of both examples from changing.
- Other tests cover the formula for a tug, how well steering chooses, the routes, reading a dance, the
  report, the reason that a refusal gives, and how files are written.

## Finding your way in src/

One skater has three forms in the code. A `Dancer` is its line of the dance file, which says where it
should be, and that place is its *mark*. A `Skater` is where it really is on the simulated ice. A `Figure`
is how it's drawn in the GIF.

1. dance_file.stet reads a `Dance`.
2. timing.stet moves its parties, by search.stet. Both measure room with spacing.stet, and so does
   survey.stet, which finds the lines for `check`.
3. conductor.stet keeps the clock, and tick.stet plans and plays each tick. steering.stet picks each
   skater's coil, by the tactic that tactics.stet chooses, and coloring.stet divides coils into pulses.
   If the dance can't go on, lag.stet finds who's to blame, and trouble.stet words the refusal.
4. show.stet collects the table and the report, and animation.stet films the table over scenery.stet.

The longer proofs are in src/proofs/. Tests plan a dance from its text with the helpers in planning.tests.
NOTES.md has the rules that must always hold.
