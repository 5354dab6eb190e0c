# Reviews

## 2027-01-09, after lights (d996841)

### Bugs

**1. A light that's powered in every tick blinks off in the GIF's first frame.**

    pond 12 8 supply 1
    route spot 1
      at 0 2.3 2.3
    skater Ada red spot
    skater Ben blue spot shift 4.9 0
    light 11 7

Run `pond build d.pond --table d.pulses --animation d.gif`.
- Right: the light glows in all 38 frames. `pond list` shows it powered in all 75 ticks, and no tick
  runs long, so it's powered twice in any frame's 40 ms. README.md says that a light this far from
  every route is never dark, and NOTES.md that the animation shows what the table does (rule 6) and
  that such a light only flickers if ticks run very long.
- Seen: the first frame has no glow, and the other 37 do. So the light blinks once in each loop, and
  is missing from a still preview. Adding `light 35 19` to examples/village.pond does the same: it's
  dark in the first of 840 frames, and in no other. Most dances that were tried don't show it.

**2. `pond check` takes minutes on a formation that `build` plans in seconds.** Each of 400 skaters has
a route of its own, and they keep exactly the 2.75 apart that README.md asks for:

    awk 'BEGIN { print "pond 64 64 supply 40"
      for (i = 0; i < 400; i++) {
        printf "route r%d 600\n", i
        for (k = 0; k < 200; k++)
          printf "at %d %.2f %.2f\n", 3 * k, 1 + i % 20 * 2.75 + k % 2 * 2,
            1 + int(i / 20) * 2.75 + int(k / 2) % 2 * 2
        printf "skater s%d blue r%d\n", i, i
      } }' > d.pond

- Right: `everyone has room`, in seconds. README.md gives 3 to 6 seconds for ten minutes of 400
  well-spaced skaters whose routes sweep over each other. Spaced by 3, this takes 2 s, and `build`
  plans it as it stands in 3 s.
- Seen: the right answer after 55 s. Half an hour of it takes 183 s, against 10 s for `build`. Spaced
  by 2.5, so that there's something to report, ten minutes takes 52 s.
- With `leeway 1` on each skater, `build` refuses with `gave up looking for a timing`, though nobody
  needs to move. README.md's limit allows that.

### For the owner to decide
README.md or NOTES.md names each of these gaps. Each was tried, and could hurt a builder.
- **A light can be dark for the whole dance, with no warning.** With a skater standing at 2 2,
  `light 3 3` gives `0 pulses in 50 ticks`, and `check` says `everyone has room`. The ticket powers a
  light in every tick, but that would tug the skater (NOTES.md's open question). A builder could freeze
  the light in before finding out. Should the report name such lights?
- **An ordinary string of lights strobes in the GIF.** With lights along the top and bottom rows of
  examples/village.pond, its 32 s play in 116 s, and the corner lights are dark in 45% of the frames.
  That's true to the table, but the ticket asks for a warm glow.
- **Lights can get a dance refused,** if it has less room than README.md asks for. Of 20,000 random
  dances, 16 were accepted without their lights and refused with them. Four were tight, and twelve
  curved 0.26 to 0.35 off the pond, which `check` doesn't look for. The refusal doesn't mention lights.
- **Nothing limits the table's memory.** Twenty minutes of 4,096 lights at supply 1 takes 1 GB, even
  without `--table`, so a day would take some 70 GB (not run). Its report says `slowed to 0%`. A day
  of the village with its two rows of lights is fine: 16 s and 650 MB.
- **The search for five parties has no limit.** Five parties of 80 on one crowded ten-minute route,
  with `leeway 4`, took four minutes to be refused.
- **A failed build can leave a new table beside an old GIF.** If the animation can't be written, it
  exits with 3, but the table has already been replaced.

### What was tried, and held
- 20,000 random dances with lights, on ponds of 2 to 64 a side, with reaches of 1.25 to 4 and 1 to 64
  slots. The 12,506 tables were decoded and replayed by a separate program. No pulse broke the supply,
  no skater had two tugs in a tick or shared a coil, no light was powered twice, everyone ended exactly
  at home, and the report's pulses and ticks were right. Lights never changed what `check` printed.
- 5,000 random villages, comparing all that `check` prints with trying every timing at every
  millisecond. Somebody moved in 141, and 4,283 had no timing.
- 5,280 lone skaters along the edges and corners of ponds full of lights, within README.md's limits.
  None was refused.
- Odd numbers and names, a waypoint after a `light` line, outputs that name the dance or each other
  through links, tables cut short or doubled, and piping `build` into `list` (which refuses it, since
  the report follows the table).
- The GIFs were read with Go's decoder, and one frame was looked at.

## 2027-01-09, a second look at the same code (cbe4d53)

The two bugs above are still open, and aren't repeated here.

### Bugs

**1. Lights can get a dance refused at its end though it has room, and two skaters get the blame.**

    pond 9 8 supply 1 reach 4 slots 1
    route a 1
      at 0 1.7 3.9
    route b 1
      at 0 7.4 4.8
    skater Ada red a
    skater Ben blue b
    light 0 0
    light 4 0

- Right: `pond build` plans it. The two stand 5.77 apart, which is more than README.md's `reach` + 1.25
  and even its `reach` + 1.7, and `check` says `everyone has room`. README.md says that lights don't get
  such a dance refused. Without either light, or either skater, it's planned.
- Seen: exit 1, with `at 1.00 s, Ben is too close to Ada for any coil to pull just one of them`. Nothing
  points the builder to the lights.
- It also happens with the usual 4 slots, and with moving skaters. Another case is `pond 19 9 supply 2
  reach 3`, with a light on every coil of row 0, and skaters who stand for a second at 17.7 3.3, at
  15.5 7.1 and at 10.9 6.4. It was seen in 49 of about 230,000 random dances with lights and room,
  always with a reach of 3 or more, and never without lights.

**2. A curve that goes less than 0.2 off the pond can be refused for curving off it.**

    pond 10 6 supply 1 reach 1.25 slots 1
    route r 1.2
      at 0    0     0.325
      at 0.24 0     0.325
      at 0.48 2.972 0.287
      at 0.72 0.009 0.536
      at 0.96 0     0.496
    skater Ada red r shift 0.015 -0.003
    skater Ben blue r shift 1.299 2.144

- Right: it's planned. README.md lets a curve go 0.2 past the outermost coils, and Ada's goes 0.198. The
  two keep 2.502 apart, their top speed is 18.6, and `check` says `everyone has room`. Without Ben, it's
  planned.
- Seen: exit 1, with `at 0.79 s, Ada's route curves off the pond`.
- Lights do the same to a lone, slower skater. This curve goes 0.199 off. It's refused in the same words
  at 2.78 s, and is planned without its lights:

      pond 4 6 supply 40 reach 1.3 slots 64
      route r 4
        at 0 0.576 0
        at 1 0.52  0
        at 2 0.54  0.828
        at 3 0.202 4.346
      skater Ada red r ahead 1.54 shift -0.068 0.156
      light 0 0
      light 1 0
      light 2 0
      light 2 1
      light 2 2

- It's minor. It was seen in 4 of 46,740 dances that curve 0.17 to 0.199 off, all at 0.196 or more and
  with a reach of 1.3 or less.

### For the owner to decide
- **Skaters who are written exactly far enough apart can be refused.** On `pond 12 8 supply 2`, take a
  route that stands at 5 2, Ada on it with `shift -1.3 0`, and Ben with `shift 1.45 0 leeway 1`. They're
  2.75 apart, but `build` says `no timing has room for Ben`, and `check` says `down to 2.7 apart`.
  NOTES.md names the rounding, but not that it can refuse a dance.
- **Nothing limits the GIF, or warns of its size.** Ten minutes of 400 skaters is planned in 3 s, but
  it plays for 58 minutes, and filming that took 98 s and wrote 867 MB. The report only comes afterward.
- **A table and a GIF of different dances can be left side by side in two more ways.** One is Ctrl-C
  during filming. The other is two builds at once with the same outputs (1 of 4 tries). Each file is whole.

### What was tried, and held
- 191,618 random dances, packed as tightly as README.md allows by a separate reading of the routes, with
  uneven waypoints, speeds of up to 19.8 and curves off the pond. A quarter had a light on every coil.
  Also 260,000 dances of up to 60 standing skaters. Only bug 1 got any of them refused.
- 47,125 such dances with curves of up to 0.45 off the pond. All 1,259 refusals blamed the curve.
- 400 skaters on a route of up to 108,000 waypoints: `check` took under 2 s. Ten minutes of 400 took 3
  to 5 s to plan with 64 slots or a supply of 1 or 4,096, and 76 s with 4,096 lights at supply 1.
- 250 dances of 2 ms to 1 s, on ponds from 2 by 2 to 64 by 64. The report's times and the GIF's length
  agreed with the table. One frame of the smallest pond was looked at.
- A dance through a pipe, and in CRLF, Latin-1 or UTF-16. Outputs that are folders, pipes or standard
  output, or that outgrow a file size limit. A build that was killed while filming left the old GIF whole.
