# Reviews

## 2027-01-09, after lights (d996841)

### Bugs

**1. A light that's powered in every tick blinks off in the GIF's first frame.**

    pond 12 8 supply 1
    route spot 1
      at 0 2.3 2.3
    skater Ada red spot
    skater Ben blue spot shift 4.9 0
    light 11 7

Run `pond build d.pond --table d.pulses --animation d.gif`.
- Right: the light glows in all 38 frames. `pond list` shows it powered in all 75 ticks, and no tick
  runs long, so it's powered twice in any frame's 40 ms. README.md says that a light this far from
  every route is never dark, and NOTES.md that the animation shows what the table does (rule 6) and
  that such a light only flickers if ticks run very long.
- Seen: the first frame has no glow, and the other 37 do. So the light blinks once in each loop, and
  is missing from a still preview. Adding `light 35 19` to examples/village.pond does the same: it's
  dark in the first of 840 frames, and in no other. Most dances that were tried don't show it.

**2. `pond check` takes minutes on a formation that `build` plans in seconds.** Each of 400 skaters has
a route of its own, and they keep exactly the 2.75 apart that README.md asks for:

    awk 'BEGIN { print "pond 64 64 supply 40"
      for (i = 0; i < 400; i++) {
        printf "route r%d 600\n", i
        for (k = 0; k < 200; k++)
          printf "at %d %.2f %.2f\n", 3 * k, 1 + i % 20 * 2.75 + k % 2 * 2,
            1 + int(i / 20) * 2.75 + int(k / 2) % 2 * 2
        printf "skater s%d blue r%d\n", i, i
      } }' > d.pond

- Right: `everyone has room`, in seconds. README.md gives 3 to 6 seconds for ten minutes of 400
  well-spaced skaters whose routes sweep over each other. Spaced by 3, this takes 2 s, and `build`
  plans it as it stands in 3 s.
- Seen: the right answer after 55 s. Half an hour of it takes 183 s, against 10 s for `build`. Spaced
  by 2.5, so that there's something to report, ten minutes takes 52 s.
- With `leeway 1` on each skater, `build` refuses with `gave up looking for a timing`, though nobody
  needs to move. README.md's limit allows that.

### For the owner to decide
README.md or NOTES.md names each of these gaps. Each was tried, and could hurt a builder.
- **A light can be dark for the whole dance, with no warning.** With a skater standing at 2 2,
  `light 3 3` gives `0 pulses in 50 ticks`, and `check` says `everyone has room`. The ticket powers a
  light in every tick, but that would tug the skater (NOTES.md's open question). A builder could freeze
  the light in before finding out. Should the report name such lights?
- **An ordinary string of lights strobes in the GIF.** With lights along the top and bottom rows of
  examples/village.pond, its 32 s play in 116 s, and the corner lights are dark in 45% of the frames.
  That's true to the table, but the ticket asks for a warm glow.
- **Lights can get a dance refused,** if it has less room than README.md asks for. Of 20,000 random
  dances, 16 were accepted without their lights and refused with them. Four were tight, and twelve
  curved 0.26 to 0.35 off the pond, which `check` doesn't look for. The refusal doesn't mention lights.
- **Nothing limits the table's memory.** Twenty minutes of 4,096 lights at supply 1 takes 1 GB, even
  without `--table`, so a day would take some 70 GB (not run). Its report says `slowed to 0%`. A day
  of the village with its two rows of lights is fine: 16 s and 650 MB.
- **The search for five parties has no limit.** Five parties of 80 on one crowded ten-minute route,
  with `leeway 4`, took four minutes to be refused.
- **A failed build can leave a new table beside an old GIF.** If the animation can't be written, it
  exits with 3, but the table has already been replaced.

### What was tried, and held
- 20,000 random dances with lights, on ponds of 2 to 64 a side, with reaches of 1.25 to 4 and 1 to 64
  slots. The 12,506 tables were decoded and replayed by a separate program. No pulse broke the supply,
  no skater had two tugs in a tick or shared a coil, no light was powered twice, everyone ended exactly
  at home, and the report's pulses and ticks were right. Lights never changed what `check` printed.
- 5,000 random villages, comparing all that `check` prints with trying every timing at every
  millisecond. Somebody moved in 141, and 4,283 had no timing.
- 5,280 lone skaters along the edges and corners of ponds full of lights, within README.md's limits.
  None was refused.
- Odd numbers and names, a waypoint after a `light` line, outputs that name the dance or each other
  through links, tables cut short or doubled, and piping `build` into `list` (which refuses it, since
  the report follows the table).
- The GIFs were read with Go's decoder, and one frame was looked at.
