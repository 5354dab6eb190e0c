# Notes

## Open questions
1. Does rule 14 have to hold for one skater following another along a leg of over about 20 coils, when
   they don't reach their waypoints together? Places there are rounded by up to 0.002, so for now it can
   fall either way. Finer places would change tables (rule 12), unless tightness had places of its own.

## Rules that must always hold
1. No skater is tugged by a coil that wasn't meant for it.
2. No pulse powers more coils than the supply allows, counting the unwanted crossings.
3. A crowded passage slows everyone alike. Nobody's pulse is dropped, and partners stay in step.
4. Skaters never bump into each other.
5. The dance ends exactly as it began, so it can repeat all day.
6. The animation shows what the pulse table really does.
7. A timing moves partners by exactly the same amount, never beyond their leeway, and moves nobody else.
8. The chosen timing has room at every millisecond.
9. A timed dance gives the same table and animation as that dance with the chosen times written in.
10. A light's coil is powered exactly once in each tick, settling included, except that it's left dark
    in a tick in which it could break rule 1.
11. Lights never change which timing is chosen.
12. A dance without lights that was planned before there were lights gives the same report, table and
    animation, unless the allowance for rounding, below, changes its timing.
13. The report names just the lights that the table never powers.
14. A pair that's written exactly `reach` + 1.25 apart isn't tight, and one that's 0.001 closer is.

## Other rules
- A skater's own coil may not reach its neighbor, since that tugs the wrong figure too.
- If slowing down can't make room, the dance is refused, with the names and the time. It isn't rerouted.
- A tug may miss, if the skater glides out of reach before its coil's turn. Later ticks make it up.
- The pull of a coil, the drag of the ice and the tick of 20 ms are made up, and have to be measured
  before a table drives real coils.
- A skater gets at most one tug in a tick, and none while it's headed within 0.1 of a coil of its mark.
- A skater starts on the coil nearest to its first mark, even if another would make more room, so a
  dance may begin with a short wait.
- Two skaters can start on coils that are closer together than their routes ever are. If they would
  touch there, the dance is refused at its first moment, and if they can't settle, at its last.
- No part of a route is left out, however brief. It slows the dance, or the dance is refused.
- When a skater can't keep up, the refusal blames whichever accounts for most of its lag: its nearest
  neighbor, a curve off the pond, or a leap in its route.
- If everyone has stopped for a skater that can't follow an allowed curve off the pond, it's tugged
  sideways and back, which brings it nearer to the edge. The dance pauses for a moment.
- A dance is refused once its clock has stood still for 500 ticks, or settling has taken that long.
- A passage is reported as slowed, by whole seconds, when it plays at under 90% of full tempo.
- A refused dance writes nothing. Each file is replaced whole or not at all, the table first.
- An output never replaces the dance file, and the animation never replaces the table. Such a command
  changes no file that was there, though it leaves the table if both outputs name one new file.
- The same dance always gives the same table and the same animation.
- A dance's milliseconds run from 0 to the one before its length, which is 0 again.
- Tightness is measured between the places that steering uses, which are in 65,536ths of a coil. A
  2,048th of a coil is added to each distance, for their rounding, before it's judged or cut to tenths.
- `check` orders stretches by their first millisecond, and not by the hundredths that it prints.
- A party's members all get a "moved" line, even one whose change is a whole number of its laps.
- A skater with `leeway 0` is a party that can't move, so it still needs room.
- If planning refuses a timed dance, no other timing is tried.
- The search counts its work and not the time, so it gives up on the same dances on any machine.
- Steering takes no notice of where lights are. If it picks a light's coil to pull a skater, that one
  pulse does both jobs.
- If a dance with lights hasn't settled in 100 ticks, a skater only gets a tug that helps whether it
  lands early or late in the tick. Until then, one may be seen to quiver beside its coil.
- A light glows in a frame just if its coil was powered in the 40 ms up to it, so it flickers if ticks
  run very long. For the first frame, those reach back into the table's end, and may overlap the last's.
