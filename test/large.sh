#!/bin/sh
# Runs the built program, $PROGRAM, on 2.6 million readings.
set -eu

sh "$(dirname "$0")/../examples/simulate.sh" logs 500
mkdir curves
"$PROGRAM" logs/* -o chart.svg --curves curves > out 2> err
cat out err
[ "$(grep -cE '^[a-z]+ +3 +1500 ' out)" = 4 ]
[ "$(grep -c '>Bump<' chart.svg)" = 2 ]
[ "$(wc -c < chart.svg)" -lt 500000 ]
for switch in clicky linear silent tactile; do
  bottom=$(awk -F, 'END { print $2 " gf at " $1 " mm" }' "curves/$switch.csv")
  grep -qE "^$switch .* $bottom +±" out
done

# A million readings of a block, on a rig that bends by 0.02 mm under 100 gf.
LC_ALL=C awk 'BEGIN {
  print "travel_um,force"
  for (row = 0; row < 1000000; row++) {
    depth = 30 - (row % 500 < 250 ? 250 - row % 500 : row % 500 - 250)
    print depth "," (depth > 0 ? 5 * depth : 0)
  }
}' > block.csv

"$PROGRAM" logs/* --block block.csv -o chart.svg > out 2> err
cat out err
[ "$(grep -cE '^[a-z]+ +3 +1500 .* 0\.02 mm$' out)" = 4 ]
[ "$(grep -c '>flex 0.02 mm per 100 gf taken out<' chart.svg)" = 4 ]
