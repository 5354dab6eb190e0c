#!/bin/sh
# Checks and times the largest dances, and one that it has to give up on.
set -eu

# Ten minutes of 400 skaters, each on a route of its own that sweeps over its neighbors' routes.
# It takes their spacing, the seconds between waypoints, and the end of each skater's line.
formation() {
  echo 'pond 64 64 supply 40'
  awk -v gap="$1" -v leg="$2" -v options="$3" 'BEGIN { for (i = 0; i < 400; i++) {
    printf "route r%d 600\n", i
    for (k = 0; k < 600 / leg; k++)
      printf "at %d %.2f %.2f\n", leg * k, 1 + i % 20 * gap + k % 2 * 2, 1 + int(i / 20) * gap + int(k / 2) % 2 * 2
    printf "skater s%d blue r%d %s\n", i, i, options
  } }'
}
formation 3.1 3 '' > fixed.pond
[ "$("$PROGRAM" check fixed.pond)" = 'everyone has room' ]
formation 3.1 3 'leeway 4' > free.pond
[ "$("$PROGRAM" check free.pond)" = 'everyone has room' ]

# With no room to spare, or too little, they're checked in seconds too, and nobody has to move.
for leg in 150 3; do
  formation 2.75 $leg '' > close.pond
  [ "$(timeout 20 "$PROGRAM" check close.pond)" = 'everyone has room' ]
  formation 2.75 $leg 'leeway 1' > close.pond
  "$PROGRAM" build close.pond > report
  [ "$(grep -c 'starts on' report)" = 400 ]
  [ "$(grep -c 'is moved by' report)" = 0 ]
done
formation 2.5 3 '' > tight.pond
timeout 20 "$PROGRAM" check tight.pond > report
[ "$(grep -c 'are tight from 0.00 s to 599.99 s, down to 2.5 apart' report)" = 760 ]
[ "$(wc -l < report)" -eq 760 ]

# Five skaters share a loop for a whole day, so that the search has to spread them out.
loop() {
  printf 'pond 64 64 supply 4\nroute day 86400\nat 0 40 40\nat 43200 60 60\nskater Old red day\n'
  printf 'route loop 12\nat 0 1 6\nat 3 6 1\nat 6 11 6\nat 9 6 11\n'
  awk -v count="$1" 'BEGIN { for (i = 0; i < count; i++) printf "skater s%d red loop leeway 4\n", i }'
}
loop 5 > five.pond
"$PROGRAM" check five.pond > report
[ "$(grep -c 'is moved by' report)" = 4 ]
[ "$(tail -n 1 report)" = 'everyone has room' ]

# Twelve don't fit, and there are too many ways to try.
loop 12 | sed 's/leeway 4/leeway 6/' > twelve.pond
status=0
"$PROGRAM" build twelve.pond --table twelve.pulses 2> complaint || status=$?
[ "$status" = 1 ]
[ "$(cat complaint)" = 'pond: twelve.pond: gave up looking for a timing' ]
[ ! -e twelve.pulses ]
status=0
"$PROGRAM" check twelve.pond > report || status=$?
[ "$status" = 1 ]
[ "$(head -n 1 report)" = 'gave up looking for a timing' ]

# Lost output is reported, as it is for the other commands.
status=0
"$PROGRAM" check five.pond > /dev/full 2> complaint || status=$?
[ "$status" = 3 ]
