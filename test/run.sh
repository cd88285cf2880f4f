#!/bin/sh
# Runs the built program, $PROGRAM, on the example.
set -eu
cp "$(dirname "$0")"/../example/* .

"$PROGRAM" mark --terms terms.csv --mutations mutations.csv text.txt > marked
diff - marked <<'END'
Mae'r {dreth gyngor|treth gyngor} yng {Nghymru|Cymru}'n talu am {ofal|gofal} {iechyd meddwl|iechyd meddwl}.
Daw cynllun {datblygu cynaliadwy|datblygu cynaliadwy} gan y {cyngor sir|cyngor sir}, heb {TAW|TAW}.
END

"$PROGRAM" strip marked | cmp - text.txt

code=0
"$PROGRAM" strip marked > /dev/full 2> error || code=$?
test "$code" = 3
grep -q 'the output is incomplete' error
