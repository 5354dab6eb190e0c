# Notes

## Rules that must always hold
1. No skater is tugged by a coil that wasn't meant for it. That includes a neighbor's coil and a light's.
2. No pulse powers more coils than the supply allows, counting the unwanted crossings.
3. A crowded passage slows everyone alike. Nobody's pulse is dropped, and partners stay in step.
4. Skaters never bump into each other.
5. The dance ends exactly as it began, so it can repeat all day.
6. The animation shows what the pulse table really does.
7. A timing moves partners by exactly the same amount, never beyond their leeway, and moves nobody else.
   The timed dance gives the same table and animation as that dance with the chosen times written in.
8. The chosen timing has room at every millisecond, and lights never change which one is chosen.
9. A light's coil is powered exactly once in each tick, settling included, except that it's left dark
   in a tick in which it could break rule 1. The report names just the lights that are never powered.
10. A pair that's written exactly `reach` + 1.25 apart isn't tight, and one that's 0.001 closer is. The
    limit is where one skater follows another along a leg of over about 20 coils, and they don't reach
    their waypoints together. Places there are rounded by up to 0.002, so it may fall either way.

## Other rules
Steering and the clock:
- The pull of a coil, the drag of the ice and the tick of 20 ms are made up, and have to be measured
  before a table drives real coils.
- A skater gets at most one tug in a tick. Until settling, it gets none while it's headed within 0.1 of
  a coil of its mark. If it glides out of reach before its coil's turn, later ticks make that up.
- No part of a route is left out, however brief, and nobody is rerouted. The dance is slowed or refused.
- If everyone has stopped for a skater that can't follow an allowed curve off the pond, it's tugged
  sideways and back, which brings it nearer to the edge. The dance pauses for a moment.
- Steering takes no notice of where lights are. But if a dance with lights hasn't settled in 100 ticks,
  a skater only gets a tug that helps whether it lands early or late in the tick.
- A starting coil is never swapped for one that would make more room, so a dance may begin with a short
  wait. If two skaters would touch on their starting coils, the dance is refused at its first moment,
  and if they can't settle there, at its last.
- A dance is refused once its clock has stood still for 500 ticks, or settling has taken that long.
- When a skater can't keep up, the refusal blames whichever accounts for most of its lag: its nearest
  neighbor, a curve off the pond, or a leap in its route.

Timing and `check`:
- A dance's milliseconds run from 0 to the one before its length, which is 0 again.
- Tightness is measured between the places that steering uses, which are in 65,536ths of a coil. A
  2,048th of a coil is added to each distance, for their rounding, before it's judged or cut to tenths.
- `check` orders stretches by their first millisecond, and not by the hundredths that it prints.
- A party's members all get a "moved" line, even one whose change is a whole number of its laps.
- A skater with `leeway 0` is a party that can't move, so it still needs room.
- If planning refuses a timed dance, no other timing is tried.

The report and the files:
- The same dance gives the same answer, table and animation on any machine. That includes when the
  search gives up, since it counts its work and not the time.
- A passage is reported as slowed, by whole seconds, when it plays at under 90% of full tempo.
- A refused dance writes nothing. Each file is replaced whole or not at all.
- An output never replaces the dance file, and the animation never replaces the table. Such a command
  changes no file that was there, though it leaves the table if both outputs name one new file.
- A light glows in a frame just if its coil was powered in the 40 ms up to it. For the first frame,
  those reach back into the table's end, and may overlap the last frame's.
