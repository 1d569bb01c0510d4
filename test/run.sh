#!/bin/sh
# Tests the output and exit codes of the built program, $PROGRAM. It runs in an empty folder.
set -eu

# Runs a command, saves what it prints in the files out and err, and checks its exit code.
expect_exit() {
  expected_code=$1
  shift
  code=0
  "$@" > out 2> err || code=$?
  if [ "$code" != "$expected_code" ]; then
    echo "$*: expected exit code $expected_code, but got $code: $(cat err)"
    exit 1
  fi
}

expect_text() {
  grep -qF -- "$2" "$1" || { echo "expected '$2' in $1, but got: $(cat "$1")"; exit 1; }
}

sh "$(dirname "$0")/../examples/simulate.sh" logs
expect_exit 0 "$PROGRAM" logs/* -o chart.svg
expect_text err "skipped a stroke that doesn't reach the hard stop"
[ "$(grep -cE '^(linear|silent) +3 +15 +- +- ' out)" = 2 ]
grep -qE '^clicky +3 +15 +6[0-9]\.[0-9] gf at 1\.[67]' out
grep -qE '^tactile +3 +15 +71\.[0-9] gf at 0\.8' out
[ "$(grep -c '>Bump<' chart.svg)" = 2 ]

cp logs/linear/sample-1.csv before
ln -s logs/linear/sample-1.csv link.svg
for switch in linear silent; do
  expect_exit 2 "$PROGRAM" "logs/$switch" -o link.svg
  expect_text err 'the chart would replace a log'
  cmp before logs/linear/sample-1.csv
done

# A stream isn't a file that the chart would replace.
expect_exit 0 "$PROGRAM" logs/linear -o /dev/null
"$PROGRAM" logs/linear -o /dev/stdout 2> err | cat > out
expect_text out '</svg>'

mkdir curves
expect_exit 0 "$PROGRAM" logs/linear --curves curves
expect_exit 0 "$PROGRAM" logs/linear --curves -
cmp out curves/linear.csv
expect_exit 2 "$PROGRAM" logs/linear --curves nowhere
expect_text err 'nowhere: no such folder'

# Neither kind of link lets the curves replace a log.
ln logs/linear/sample-1.csv curves/silent.csv
ln -s ../logs/linear/sample-1.csv curves/clicky.csv
for switch in silent clicky; do
  expect_exit 2 "$PROGRAM" logs/tactile "logs/$switch" --curves curves
  expect_text err "curves/$switch.csv"
  cmp before "curves/$switch.csv"
  [ ! -e curves/tactile.csv ]
done

ln -s sample-1.csv logs/linear/soft.csv
ln logs/linear/sample-2.csv logs/linear/hard.csv
expect_exit 0 "$PROGRAM" logs/linear
grep -qE '^linear +3 +15 ' out
expect_text err "logs/linear/soft.csv: skipped a log that's the same as logs/linear/sample-1.csv"
expect_text err "logs/linear/sample-2.csv: skipped a log that's the same as logs/linear/hard.csv"

printf 'travel,force\n0,0\n' > short.csv
expect_exit 1 "$PROGRAM" short.csv
expect_text err 'no stroke is complete'

expect_exit 2 "$PROGRAM" missing
expect_text err 'no such file or folder'

expect_exit 0 "$PROGRAM" --help
expect_text out usage
