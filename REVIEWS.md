# Reviews

Bugs 1, 2, 3, 7 and 9 below are fixed, within README.md's limits. Logs that the program can't read are
now protected, and saved curves are left out of every run. Bug 4's first input now gets its bump, but
its cause remains. In bug 8, the log with `x < 2` now triggers at 0.06 mm, with a warning. The other
findings stand.

## 2027-01-08, at 65261c7

I ran the built program on 3,000 simulated rigs, with four kinds of key, any flex, and coarse, slow and
smoothed gauges. I also tried wild forces and positions at every row, logs cut short at every row,
block logs, odd names and headers, links, pipes, copies, and saving the curves among the logs. Nothing
panicked. 3,000 samples, 1,000 switches and 20,000 strokes each took under 2 s. No real rig was tried.

The inputs below come from this function. It logs one stroke of a linear key, of 37 gf plus 6 gf/mm,
with a stop at 4 mm. Its arguments are the step, how far above the key it starts, and a force to add.

```sh
stroke() { awk -v s="$1" -v c="$2" '
  function u() { r = r * 48271 % 2147483647; return 2 * r / 2147483647 - 1 }
  BEGIN { r = 1; n = int((c + 4.25) / s + 0.5); print "travel,force"
    for (i = 0; i <= 2 * n; i++) {
      x = (i <= n ? i : 2 * n - i) * s - c + 0.001
      f = x < 0 ? 0 : (i <= n ? 37 : 33) + 6 * x + (x > 4 ? 2000 * (x - 4) : 0)
      printf "%.3f,%.1f\n", x, f + ('"${3:-0}"') } }'; }
stroke 0.1 0.5 > red.csv    # gives a bottom of 61.0 gf at 4.05 mm, and 158 µJ lost
```

### Bugs, worst first

All but the last exit with 0, and give no warning.

**1. A log is overwritten if its first heading has a line break,** as a spreadsheet's cell may.

    mkdir old; awk '{ print (NR == 1 ? "\"Time\n(s)\"," : "0,") $0 }' red.csv > old/red.csv
    tmp/main old/red.csv             # reads it as a log, and prints its row
    tmp/main red.csv --curves old

- Right: exit 2, with nothing saved. "My logs are never overwritten" (NOTES.md, rule 6).
- Got: old/red.csv is replaced by the curves. Under the name a.txt, `-o a.txt` replaces it too.

**2. Two wild readings near the top of the key move the touch,** at 0.1 or 0.2 mm steps.

| Input | What's wild | Got |
|-|-|-|
| `stroke 0.1 0.5 'i == 6 ? -f : i == 7 ? -f : 0'` | 0 gf, at 0.1 and 0.2 mm down | bottom at 3.75 mm, 212 µJ |
| `stroke 0.1 0.5 'i == 2 ? 900 : i == 3 ? 900 : 0'` | 900 gf, at 0.3 and 0.2 mm above the key | bottom at 4.35 mm, 99 µJ |
| `stroke 0.1 0.5 'i == 88 ? -f : i == 89 ? -f : 0'` | 0 gf, at 0.3 and 0.2 mm on the way up | 68 µJ |

- Right: about 4.05 mm and 158 µJ, as for red.csv, or else a skipped stroke. NOTES.md says that up to
  three readings that are off by 10 gf and a factor of four take a neighbor's force, and that travel
  is measured from the first touch (rule 5).

**3. A linear key gets a bump if the probe starts well above it,** on a rig that's noisier under load.

    stroke 0.02 5 '(x < 0 ? 0.2 : 2) * u()' > shaky.csv    # ±2 gf on the key, ±0.2 gf clear of it

- Right: no bump, since the force is read within a band of 4 gf. SPEC.md labels a bump only when its
  drop exceeds the rig's noise. This noise isn't the slow wander that README.md leaves to `--noise`.
- Got: a bump of 55.4 gf at 2.77 mm, with a drop of 2.9 gf and a noise of 1.8 gf. The same log without
  its rows over 0.5 mm above the key gives a noise of 9.4 gf, and no bump.
- With normal noise of 1 gf on the key and 0.1 gf clear, 20 of 20 logs got a bump from 5 mm above, and
  10 of 20 from 3 mm. Logs of two strokes got none.

**4. A plain bump is missed in a log with no noise,** at the allowed step of 0.25 mm.

    stroke 0.25 0.5 'x > 0 ? 15 * exp(-((x - 1.2) / 0.4) ^ 2) : 0' > brown.csv

- Right: a bump of about 59 gf with a drop of 10 gf, as at 0.1 mm steps. The press reads 45.8, 54.7,
  59.3, 54.5, 49.8, 49.3, exact to 0.1 gf, and SPEC.md says that it detects any tactile bump.
- Got: no bump, and a noise of 13.6 gf. No option lowers that.

**5. A switch that's given as `.` is named `.`, so its curves replace another's.** With a log in each of
the folders red and brown:

    mkdir out; for d in red brown; do (cd $d; ../tmp/main . --curves ../out); done

- Right: out/red.csv and out/brown.csv. README.md says that a switch's name is its folder's.
- Got: one hidden file, `out/..csv`, in which brown's curves have replaced red's. The table names both
  switches `.`, and `--travel red=4` is refused.

**6. Another column whose name starts with "contact" stops the run.**

    sed '1s/$/,contact,contact_ohms/; 2,$s/$/,0,9999/' red.csv > ohms.csv

- Right: red.csv's figures. README.md says that other columns are ignored, as `force_raw` is.
- Got: exit 1, "the header has more than one contact column".

### For the owner to decide

These are as README.md or NOTES.md has them, but can hurt. None gives a warning, unless it says so.

- **A log that the program can't read isn't protected.** `red.csv --curves old` replaces old/red.csv if
  it starts with a line such as `HX711 ready` or `sep=,`, or is in UTF-16. Should `--curves` replace
  only files that look like saved curves?
- **A copy with other line ends is another sample.** A log and its CRLF copy count as two, which
  shrinks the spread. Should logs be compared by their readings?
- **Two wild readings that are under four times the force are a bump,** at steps of 0.05 mm or more.
  `stroke 0.05 0.5 'i == 40 ? 90 : i == 41 ? 90 : 0'` gives one of 136.0 gf.
- **A stop that yields can still be part of the key.** One that holds at 8 gf for 0.4 mm gives 69.0 gf
  at 4.39 mm, for 61 gf at 4 mm, even with `--travel 4`. Without a travel, a second spring of 110 gf
  at 2.6 mm hides a stop at 3.6 mm that holds at 25 gf, and gives 193.6 gf at 4.19 mm, for 168.6 gf.
  If that stop holds at 15 gf for 0.6 mm, and then yields at 80 gf/mm for 2.4 mm, the axis goes to
  400 gf. README.md's wording of the proof ruled that out, but the claim doesn't. `--travel 4` mends it.
- **Curves that are saved in a switch's folder** stop later runs on it with exit 1, even with
  `--curves -`. That's an open question in NOTES.md.
- **The limits that you've accepted still show.** A gauge that reads 30 gf low and never leaves the key
  gives a bottom of 21.5 gf, for 61. One narrow slip moves the bottom to 4.39 mm. A wander of ±5 gf gives
  one stroke a drop of 7.1 gf. Presses that all turn on a click count, and a click of 0.06 mm is lost.
  A late click that's taken for the bottom did give a warning, and so did too large a flex.

## 2027-01-08, at cd681c5

The code is the same as above, so I looked at other things: the contact, light and short keys, rubber
domes, samples that differ, logs cut within a row, more forms of CSV and of file names, and the chart
in a browser. I ran 15,000 simulated rigs, of which 3,000 log by the clock, with pauses, tremor, drift,
ringing or a late position. 8,000 logs of nonsense gave no panic, and 1.9 million rows took 1 s. No
real rig was tried.

The inputs use `stroke` and red.csv from above, and this function, which adds a contact column:

```sh
contact() { awk -F, 'NR == 1 { print $0 ",contact"; next } { x = $1; print $0 "," ('"$1"') }'; }
```

### More bugs, worst first

All but the last exit with 0, and give no warning.

**7. A log that's cut within its last number counts an unfinished stroke,** as when a logger is killed
or is still writing. It takes a cut in the release's last 0.5 mm, with the force as the last column.

    head -n 93 red.csv | head -c -4 > cut.csv    # the last row, 0.001,33.0, is now 0.001,3

- Right: the stroke is skipped, as it is if that row is whole, since the probe never comes clear. Only
  complete strokes count (SPEC.md).
- Got: one stroke, and 253 µJ lost, where red.csv has 158. At 0.02 mm steps, each of the last 25 rows
  on the key does it, and gives 164 to 269 µJ. With the force in newtons, it's as little as 46 µJ.

**8. One wrong contact reading moves or loses the trigger, if the contact reads 1 when it's open.**

    stroke 0.25 0.5 | contact 'x < 2.4 && NR > 2' > low.csv    # only the first row's contact is wrong

- Right: a trigger at 2.50 mm. README.md takes the levels "either way around", and the same log with
  its levels swapped does give that.
- Got: a trigger of 17.8 gf at 0.06 mm, with the reset at 2.50 mm. With `x < 2`, there's no trigger.
- This log has two readings clear of the key. With one, which NOTES.md allows, the other wiring fails
  too: `stroke 0.02 0.01 | contact 'x > 2.4 || NR == 2'` triggers at 0.01 mm.

**9. A contact that closes, and opens again further down, gets no trigger or a late one,** as a worn
switch's may.

    contact 'x > 2 && x < 3' < red.csv > opens.csv
    contact 'x > 2 && (x < 2.4 || x > 2.9)' < red.csv > worn.csv

- Right: a trigger at 2.00 mm for both, or at least a warning. The contact closes there for 1 mm or
  0.4 mm, which is no bounce. NOTES.md takes the trigger from "the strokes in which the contact closed".
- Got: no trigger for opens.csv, as if it had no contact column, and 2.90 mm for worn.csv. A contact
  that chatters from 2 mm on, and is closed in two rows of five, triggers at the bottom.

**10. `--noise` lowers a light key's whole release,** if the probe clears the key by 0.2 mm or less.

    stroke 0.02 0.2 'x > 0 ? -24 - 4 * x : 0' > light.csv    # 13 to 21 gf down, and 4 gf less back up
    tmp/main light.csv --noise 10

- Right: 156 µJ lost, and a release of 11.0 gf at 1 mm, as the same command gives from 1 mm above the
  key. The log has ten readings of exactly 0 at each end, and NOTES.md says that one is enough.
- Got: 484 µJ (73%), a release of 2.7 gf at 1 mm, and a noise of 23.5 gf. Without `--noise`, the stroke
  is skipped for ending "with a different zero force", which it doesn't.

**11. A linear key gets a bump if some positions have many readings, and others few,** as on a rig
that's turned by hand. Here the gauge is off by up to 3 gf, and the probe hurries from 1 to 2.4 mm.

    awk -F, -v r=40 'NR == 1 { print; next } { for (j = NR > 16 && NR < 32 ? 1 : 20; j > 0; j--) {
      r = r * 48271 % 2147483647; printf "%s,%.1f\n", $1, $2 + 6 * r / 2147483647 - 3 } }' red.csv > hand.csv

- Right: no bump, since the force is read within a band of 6 gf. NOTES.md says that averaging isn't
  taken to reduce the noise.
- Got: a bump of 46.0 gf at 1.15 mm, with a drop of 5.3 gf and a noise of 4.0 gf. With one reading at
  each position, the noise is about 18 gf. Of the seeds `r=1` to `r=40`, two give a bump.

**12. The trigger's force can be that of 0.01 mm before its printed travel,** which matters on a click.

    stroke 0.025 0.5 'i <= n && x > 1 && x < 2.02 ? 30 * (x - 1) : 0' | contact 'x > 2.02' > click.csv

- Right: the mean press's force at the printed travel (NOTES.md), so that the saved curves agree.
- Got: a trigger of 68.9 gf at 2.03 mm, while `--curves -` has 57.4 gf at 2.03 mm, and 68.9 at 2.02.

**13. Two other columns with the same name stop the run.**

    sed '1s/$/,note,note/; 2,$s/$/,,/' red.csv > notes.csv

- Right: red.csv's figures. README.md says that other columns are ignored.
- Got: exit 1, "two columns have the same name".

Bug 4 also shows at finer steps on a short key. A dome with 1 mm of travel and a drop of 27 gf, logged
without noise at 0.1 mm steps, gets no bump and a noise of 40.9 gf.

### More for the owner to decide

None of these gives a warning, unless it says so.

- **A switch's figures can be unlike those of any of its samples,** since they're read from the mean
  press. Three clicks at 1.7, 1.9 and 2.1 mm each peak at 71 to 74 gf and drop 24.2 gf, but together
  they give 61.3 gf and 11.7 gf. Three silent samples that each bottom out at 75.6 gf, from 3.5 to
  3.9 mm, give 72.1 gf with a spread of ±0.0 gf. Should the table average the samples' own figures?
- **A sample whose contact never closes isn't reported.** With two dead samples of three, the table has
  3 samples, and the trigger of one. There's a warning only if a single log has both kinds of stroke.
- **A very light key can need 0.5 mm of clearance.** One that comes back up at 8 gf is skipped, as not
  "released all the way", if the probe clears it by 0.3 mm. NOTES.md once had this limit, but README.md
  doesn't, and NOTES.md now says that one clear reading is enough.
- **Skipped strokes count toward the noise.** Four shaky passes in the air before three good strokes
  raised it from 1.4 to 4.6 gf, which would hide a small bump. The skips were reported.
- **A log with its newest row first swaps the press and the release,** and gives a loss of -156 µJ.
  README.md asks for the rows in order. Should a negative loss get a warning?
- **Names that differ only at the end look the same in the chart,** such as "Gateron Oil King 55g lubed
  and filmed batch 1" and "… batch 2". A long title in capitals runs off the page.
