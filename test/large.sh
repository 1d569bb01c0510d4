#!/bin/sh
# Runs the built program, $PROGRAM, on 2.6 million readings.
set -eu

sh "$(dirname "$0")/../examples/simulate.sh" logs 500
"$PROGRAM" logs/* -o chart.svg > out 2> err
cat out err
[ "$(grep -cE '^[a-z]+ +3 +1500 ' out)" = 4 ]
[ "$(grep -c '>Bump<' chart.svg)" = 2 ]
[ "$(wc -c < chart.svg)" -lt 500000 ]
