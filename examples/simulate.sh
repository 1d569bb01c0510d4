#!/bin/sh
# simulate.sh FOLDER [STROKES]
# Writes logs of four made-up switches, with three samples of each, as a flawed rig might record
# them. It has noise, backlash, wild readings and a different zero in each log.
set -eu
folder=$1
strokes=${2:-5}
seed=0

for kind in clicky linear silent tactile; do
  mkdir -p "$folder/$kind"
  for sample in 1 2 3; do
    seed=$((seed + 1))
    LC_ALL=C awk -v kind="$kind" -v sample="$sample" -v strokes="$strokes" -v seed="$seed" '
      # Each awk has its own rand, so this one makes the logs the same everywhere.
      function uniform() { seed = (seed * 48271) % 2147483647; return seed / 2147483647 }
      function ridge(x, at, width) { return exp(-((x - at) / width) ^ 2) }

      function force(x, down,    f) {
        if (x <= 0) return 0
        if (kind == "linear") f = 33 + 5.5 * x
        if (kind == "silent") f = 42 + 6.5 * x + (x > 3.4 ? 130 * (x - 3.4) ^ 2 : 0)
        if (kind == "tactile") f = 34 + 7 * x + (down ? 28 : 17) * ridge(x, 0.8 + shift, 0.5)
        if (kind == "clicky") {
          f = 27 + 5 * x
          if (down && x < trigger - 0.05) f += 26 * ridge(x, trigger, 0.5)
          if (!down && x > reset + 0.05) f -= 12 * ridge(x, reset, 0.35)
        }
        f *= stiffness * (down ? 1.06 : 0.93)
        return f * (x < 0.06 ? x / 0.06 : 1) + (x > bottom ? 3000 * (x - bottom) : 0)
      }

      function record(x, down,    error) {
        error = 0.5 * (uniform() + uniform() - 1) + (uniform() < 0.0005 ? 80 : 0)
        printf "%.3f,%.2f,%d\n", x + 3.7 * sample - (down ? 0 : 0.04),
          force(x, down) + sample + error, (x > (down ? trigger : reset))
      }

      BEGIN {
        stiffness = 1 + 0.03 * (sample - 2)
        shift = 0.03 * (sample - 2)
        bottom = (kind == "clicky" ? 3.6 : kind == "silent" ? 3.7 : 4) + shift
        trigger = (kind == "clicky" ? 1.8 : kind == "tactile" ? 2.1 : 2) + shift
        reset = trigger - (kind == "clicky" ? 0.6 : 0.15)
        steps = int((bottom + 0.65) / 0.02)
        print "travel_mm,force_gf,contact"
        for (stroke = 0; stroke < strokes; stroke++) {
          for (i = 1; i <= steps; i++) record(i * 0.02 - 0.5, 1)
          for (i = steps - 1; i >= 0; i--) record(i * 0.02 - 0.5, 0)
        }

        # One log stops partway through a press.
        if (kind == "tactile" && sample == 3) for (i = 1; i < 99; i++) record(i * 0.02 - 0.5, 1)
      }' > "$folder/$kind/sample-$sample.csv"
  done
done
