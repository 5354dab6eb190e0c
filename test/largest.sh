#!/bin/sh
# Plans the largest pond when it's packed with skaters, then with lights too, and then the longest dance.
set -eu

# 400 skaters each go around a small loop, all out of phase.
{
  printf 'pond 64 64 supply 40\nroute loop 4\nat 0 1 1.5\nat 1 1.3 1.2\nat 2 1.6 1.5\nat 3 1.3 1.8\n'
  awk 'BEGIN { for (i = 0; i < 400; i++)
    printf "skater s%d blue loop ahead %.2f shift %.1f %.1f\n",
      i, i * 0.37, i % 20 * 3.2, int(i / 20) * 3.2 }'
} > packed.pond
"$PROGRAM" build packed.pond --table packed.pulses --animation packed.gif > report
[ "$(grep -c 'starts on' report)" = 400 ]
grep -q '^slowed to .* from 0.00 s to 4.00 s' report
"$PROGRAM" list packed.pulses > listing
awk '$1 == "tick" && split($6, c, ",") * split($8, r, ",") > 40 { exit 1 }' listing

# There's a light on every coil, and the skater in the far corner is left out. No light is powered
# twice in a tick, and the one in that corner is never missed.
{
  grep -v '^skater s399 ' packed.pond
  awk 'BEGIN { for (i = 0; i < 4096; i++) print "light", i % 64, int(i / 64) }'
} > lit.pond
"$PROGRAM" build lit.pond --table lit.pulses --animation lit.gif > report
"$PROGRAM" list lit.pulses > listing
awk '$1 == "columns" { ticks = $8 }
  $1 == "tick" {
    if (split($6, c, ",") * split($8, r, ",") > 40) wrong = 1
    for (i in c) for (j in r) {
      if (last[c[i], r[j]] == $2 + 1) wrong = 1
      last[c[i], r[j]] = $2 + 1
      if (c[i] == 63 && r[j] == 63) corner++
    }
  }
  END { exit wrong || corner != ticks }' listing

# One skater goes back and forth for a whole day, while another crosses the pond just once each way.
cat > day.pond <<'END'
pond 64 64 supply 4
route short 20
  at 0 1 1
  at 10 15 1
route long 86400
  at 0 0 63
  at 43200 63 5
skater Ada red short
skater Ben blue long
END
"$PROGRAM" build day.pond --table day.pulses > report
grep -q '^86400.00 s of dance plays in 864' report
