# Notes

## Open questions
- **What counts as an unintended coil?** The spec doesn't say whether one skater's own coil may also
  reach its neighbor. Here it may not, since that tugs the wrong figure too.
- **What if slowing down doesn't help?** Two routes can pass so close that no coil can pull one
  skater without the other. Here that dance is refused, with the names and the time. It isn't
  rerouted.
- **Should a skater start somewhere other than the nearest coil, if that makes room?** Here it doesn't,
  so two skaters whose routes keep far enough apart can be refused at the first or the last moment.
  Choosing other homes would accept more dances, but would move where some figures stand.
- **May a tug miss?** A skater can glide out of its coil's reach before that coil's turn in the tick.
  Here that's let go, and later ticks make it up. Choosing only coils that can't miss would prevent it,
  but would leave steering fewer to choose from.
- **What are the real pond's numbers?** The spec gives no hardware. The pull of a coil, the drag of
  the ice and the tick of 20 ms are made up, and have to be measured before a table drives real coils.

## Rules that must always hold
1. No skater is tugged by a coil that wasn't meant for it.
2. No pulse powers more coils than the supply allows, counting the unwanted crossings.
3. A crowded passage slows everyone alike. Nobody's pulse is dropped, and partners stay in step.
4. Skaters never bump into each other.
5. The dance ends exactly as it began, so it can repeat all day.
6. The animation shows what the pulse table really does.

## Other rules
- A skater gets at most one tug in a tick, and none while it's headed within 0.1 of a coil of its mark.
- A skater starts on the coil nearest to its first mark, so a dance may begin with a short wait.
- Two skaters can start on coils that are closer together than their routes ever are. If they would
  touch there, the dance is refused at its first moment, and if they can't settle, at its last.
- No part of a route is left out, however brief. It slows the dance, or the dance is refused.
- When a skater can't keep up, the refusal blames whichever accounts for most of its lag: its nearest
  neighbor, a curve off the pond, or a leap in its route.
- A dance is refused once its clock has stood still for 500 ticks, or settling has taken that long.
- A passage is reported as slowed, by whole seconds, when it plays at under 90% of full tempo.
- A refused dance writes nothing. Each file is replaced whole or not at all, the table first.
- An output never replaces the dance file, and the animation never replaces the table. Such a command
  changes no file that was there, though it leaves the table if both outputs name one new file.
- The same dance always gives the same table and the same animation.
