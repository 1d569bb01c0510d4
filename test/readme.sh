#!/bin/sh
# Runs README.md's examples on the built program, $PROGRAM, and compares the first with what it shows.
set -eu

project=$(dirname "$0")/..
mkdir tmp
ln -s "$PROGRAM" tmp/main
cp -R "$project/examples" examples

sed -n -E 's/^    ((sh|mkdir|tmp\/main) .*)/\1/p' "$project/README.md" > commands
sh -e commands > printed 2>&1
sed -n '/^```$/,/^```$/p' "$project/README.md" | grep -v '^```$' > shown
head -n 6 printed | diff shown -
grep -qx 'flex 0.03 mm per 100 gf' printed
grep -qx "    $(sed -n 3p tmp/curves/linear.csv)" "$project/README.md"
