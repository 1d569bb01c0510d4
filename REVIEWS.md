# Reviews

## 2027-01-08, at 65261c7

I ran the built program on 3,000 simulated rigs, with four kinds of key, any flex, and coarse, slow and
smoothed gauges. I also tried wild forces and positions at every row, logs cut short at every row,
block logs, odd names and headers, links, pipes, copies, and saving the curves among the logs. Nothing
panicked. 3,000 samples, 1,000 switches and 20,000 strokes each took under 2 s. No real rig was tried.

The inputs below come from this function. It logs one stroke of a linear key, of 37 gf plus 6 gf/mm,
with a stop at 4 mm. Its arguments are the step, how far above the key it starts, and a force to add.

```sh
stroke() { awk -v s="$1" -v c="$2" '
  function u() { r = r * 48271 % 2147483647; return 2 * r / 2147483647 - 1 }
  BEGIN { r = 1; n = int((c + 4.25) / s + 0.5); print "travel,force"
    for (i = 0; i <= 2 * n; i++) {
      x = (i <= n ? i : 2 * n - i) * s - c + 0.001
      f = x < 0 ? 0 : (i <= n ? 37 : 33) + 6 * x + (x > 4 ? 2000 * (x - 4) : 0)
      printf "%.3f,%.1f\n", x, f + ('"${3:-0}"') } }'; }
stroke 0.1 0.5 > red.csv    # gives a bottom of 61.0 gf at 4.05 mm, and 158 µJ lost
```

### Bugs, worst first

All but the last exit with 0, and give no warning.

**1. A log is overwritten if its first heading has a line break,** as a spreadsheet's cell may.

    mkdir old; awk '{ print (NR == 1 ? "\"Time\n(s)\"," : "0,") $0 }' red.csv > old/red.csv
    tmp/main old/red.csv             # reads it as a log, and prints its row
    tmp/main red.csv --curves old

- Right: exit 2, with nothing saved. "My logs are never overwritten" (NOTES.md, rule 6).
- Got: old/red.csv is replaced by the curves. Under the name a.txt, `-o a.txt` replaces it too.

**2. Two wild readings near the top of the key move the touch,** at 0.1 or 0.2 mm steps.

| Input | What's wild | Got |
|-|-|-|
| `stroke 0.1 0.5 'i == 6 ? -f : i == 7 ? -f : 0'` | 0 gf, at 0.1 and 0.2 mm down | bottom at 3.75 mm, 212 µJ |
| `stroke 0.1 0.5 'i == 2 ? 900 : i == 3 ? 900 : 0'` | 900 gf, at 0.3 and 0.2 mm above the key | bottom at 4.35 mm, 99 µJ |
| `stroke 0.1 0.5 'i == 88 ? -f : i == 89 ? -f : 0'` | 0 gf, at 0.3 and 0.2 mm on the way up | 68 µJ |

- Right: about 4.05 mm and 158 µJ, as for red.csv, or else a skipped stroke. NOTES.md says that up to
  three readings that are off by 10 gf and a factor of four take a neighbor's force, and that travel
  is measured from the first touch (rule 5).

**3. A linear key gets a bump if the probe starts well above it,** on a rig that's noisier under load.

    stroke 0.02 5 '(x < 0 ? 0.2 : 2) * u()' > shaky.csv    # ±2 gf on the key, ±0.2 gf clear of it

- Right: no bump, since the force is read within a band of 4 gf. SPEC.md labels a bump only when its
  drop exceeds the rig's noise. This noise isn't the slow wander that README.md leaves to `--noise`.
- Got: a bump of 55.4 gf at 2.77 mm, with a drop of 2.9 gf and a noise of 1.8 gf. The same log without
  its rows over 0.5 mm above the key gives a noise of 9.4 gf, and no bump.
- With normal noise of 1 gf on the key and 0.1 gf clear, 20 of 20 logs got a bump from 5 mm above, and
  10 of 20 from 3 mm. Logs of two strokes got none.

**4. A plain bump is missed in a log with no noise,** at the allowed step of 0.25 mm.

    stroke 0.25 0.5 'x > 0 ? 15 * exp(-((x - 1.2) / 0.4) ^ 2) : 0' > brown.csv

- Right: a bump of about 59 gf with a drop of 10 gf, as at 0.1 mm steps. The press reads 45.8, 54.7,
  59.3, 54.5, 49.8, 49.3, exact to 0.1 gf, and SPEC.md says that it detects any tactile bump.
- Got: no bump, and a noise of 13.6 gf. No option lowers that.

**5. A switch that's given as `.` is named `.`, so its curves replace another's.** With a log in each of
the folders red and brown:

    mkdir out; for d in red brown; do (cd $d; ../tmp/main . --curves ../out); done

- Right: out/red.csv and out/brown.csv. README.md says that a switch's name is its folder's.
- Got: one hidden file, `out/..csv`, in which brown's curves have replaced red's. The table names both
  switches `.`, and `--travel red=4` is refused.

**6. Another column whose name starts with "contact" stops the run.**

    sed '1s/$/,contact,contact_ohms/; 2,$s/$/,0,9999/' red.csv > ohms.csv

- Right: red.csv's figures. README.md says that other columns are ignored, as `force_raw` is.
- Got: exit 1, "the header has more than one contact column".

### For the owner to decide

These are as README.md or NOTES.md has them, but can hurt. None gives a warning, unless it says so.

- **A log that the program can't read isn't protected.** `red.csv --curves old` replaces old/red.csv if
  it starts with a line such as `HX711 ready` or `sep=,`, or is in UTF-16. Should `--curves` replace
  only files that look like saved curves?
- **A copy with other line ends is another sample.** A log and its CRLF copy count as two, which
  shrinks the spread. Should logs be compared by their readings?
- **Two wild readings that are under four times the force are a bump,** at steps of 0.05 mm or more.
  `stroke 0.05 0.5 'i == 40 ? 90 : i == 41 ? 90 : 0'` gives one of 136.0 gf.
- **A stop that yields can still be part of the key.** One that holds at 8 gf for 0.4 mm gives 69.0 gf
  at 4.39 mm, for 61 gf at 4 mm, even with `--travel 4`. Without a travel, a second spring of 110 gf
  at 2.6 mm hides a stop at 3.6 mm that holds at 25 gf, and gives 193.6 gf at 4.19 mm, for 168.6 gf.
  If that stop holds at 15 gf for 0.6 mm, and then yields at 80 gf/mm for 2.4 mm, the axis goes to
  400 gf. README.md's wording of the proof ruled that out, but the claim doesn't. `--travel 4` mends it.
- **Curves that are saved in a switch's folder** stop later runs on it with exit 1, even with
  `--curves -`. That's an open question in NOTES.md.
- **The limits that you've accepted still show.** A gauge that reads 30 gf low and never leaves the key
  gives a bottom of 21.5 gf, for 61. One narrow slip moves the bottom to 4.39 mm. A wander of ±5 gf gives
  one stroke a drop of 7.1 gf. Presses that all turn on a click count, and a click of 0.06 mm is lost.
  A late click that's taken for the bottom did give a warning, and so did too large a flex.
