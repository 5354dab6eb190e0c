#!/bin/sh
# Runs the built program, $PROGRAM, on the example. It starts in an empty folder.
set -eu
example=$(dirname "$0")/../examples/village.pond

"$PROGRAM" build "$example" --table first.pulses --animation village.gif > report
[ "$(head -c 6 village.gif)" = GIF89a ]
grep -q '^slowed to' report

# The same dance always gives the same table and the same animation.
"$PROGRAM" build "$example" --table second.pulses --animation second.gif > /dev/null
cmp first.pulses second.pulses
cmp village.gif second.gif

# No pulse in the table powers more than the example's six coils, and some power exactly that.
"$PROGRAM" list first.pulses > listing
most=$(awk '$1 == "tick" { n = split($6, c, ",") * split($8, r, ","); if (n > most) most = n }
  END { print most }' listing)
[ "$most" = 6 ]

# A report or a listing that doesn't fit on the disk exits with 3, like any other output.
status=0
"$PROGRAM" build "$example" > /dev/full 2> complaint || status=$?
[ "$status" = 3 ]
status=0
"$PROGRAM" list first.pulses > /dev/full 2> complaint || status=$?
[ "$status" = 3 ]
grep -q '^pond: ' complaint

# Neither example has lights, so each gives the report, table and animation that it always has.
checksum() {
  "$PROGRAM" build "$(dirname "$example")/$1.pond" --table plain.pulses --animation plain.gif > report
  cat report plain.pulses plain.gif | cksum
}
[ "$(checksum village)" = '1007897783 3612755' ]
[ "$(checksum snowflake)" = '1080765217 5398480' ]
