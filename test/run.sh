#!/bin/sh
# Runs the built program, $PROGRAM, on the example.
set -eu
cp "$(dirname "$0")"/../example/* .

"$PROGRAM" mark --terms terms.csv --mutations mutations.csv text.txt > marked 2> report
diff - marked <<'END'
Mae'r {dreth gyngor|treth gyngor} yng {Nghymru|Cymru}'n talu am {ofal|gofal} {iechyd meddwl|iechyd meddwl}.
Daw cynllun {datblygu cynaliadwy|datblygu cynaliadwy} gan y {cyngor sir|cyngor sir}, heb {TAW|TAW}.
END
diff - report <<'END'
1:42: "ofal iechyd meddwl"
  old: "ofal iechyd" (soft form of gofal iechyd, weight 3)
  new: "ofal" (soft form of gofal, weight 1)
  new: "iechyd meddwl" (iechyd meddwl, weight 8)
  why: The old rule chose "gofal iechyd" over "gofal" because it is longer. That gave a weight of 3, where 9 was possible.
2:5: "cynllun datblygu cynaliadwy"
  old: "cynllun datblygu" (cynllun datblygu, weight 4)
  new: "datblygu cynaliadwy" (datblygu cynaliadwy, weight 9)
  why: The old rule chose "cynllun datblygu" over "datblygu cynaliadwy" because it starts earlier. That gave a weight of 4, where 9 was possible.
2 disagreements with the old marking. The total weight was 23, and is now 34.
END

"$PROGRAM" strip marked | cmp - text.txt

echo 'yng Nghymru, ond nid i Nghymru' |
  "$PROGRAM" mark --terms terms.csv --mutations mutations.csv --triggers triggers.csv > both 2>&1
diff - both <<'END'
yng {Nghymru|Cymru}, ond nid i Nghymru
1:24: no trigger before "Nghymru" (nasal form of Cymru), 1 in all
0 disagreements with the old marking. The total weight was 1, and is now 1.
END

echo 'Dwi am fyw yng Nghymru' |
  "$PROGRAM" mark --terms terms.csv --mutations mutations.csv --triggers triggers.csv \
    --include-triggers --no-compare > widened
echo 'Dwi am fyw {yng Nghymru|Cymru}' | diff - widened

code=0
"$PROGRAM" strip marked > /dev/full 2> error || code=$?
test "$code" = 3
grep -q 'the output is incomplete' error

code=0
"$PROGRAM" mark --terms terms.csv --mutations mutations.csv text.txt > marked 2> /dev/full || code=$?
test "$code" = 3
