# forcecurve

Measures keyboard switches from the logs of a homemade force rig. It splits each log into presses
and releases, aligns them on the probe's first touch, averages them, and finds the tactile bump, the
trigger point and the bottom. It prints a table, and draws an SVG that compares the switches, hatches
the energy that each one loses and tints the range of its samples.

## Running it

    stet build
    sh examples/simulate.sh tmp/logs    # logs of four made-up switches
    tmp/main tmp/logs/* -o tmp/switches.svg

```
switch   samples  strokes                bump     drop             trigger    reset              bottom   spread          lost   noise
clicky         3       15  63.9 gf at 1.69 mm  25.8 gf  38.1 gf at 1.79 mm  1.19 mm  47.6 gf at 3.58 mm  ±1.6 gf  296 µJ (21%)  1.7 gf
linear         3       15                   -        -  46.6 gf at 1.99 mm  1.85 mm  58.2 gf at 3.98 mm  ±1.9 gf  223 µJ (12%)  1.6 gf
silent         3       15                   -        -  58.3 gf at 1.99 mm  1.85 mm  80.5 gf at 3.68 mm  ±4.1 gf  253 µJ (12%)  1.7 gf
tactile        3       15  71.7 gf at 0.81 mm  21.9 gf  51.7 gf at 2.09 mm  1.95 mm  65.6 gf at 3.98 mm  ±2.1 gf  362 µJ (16%)  1.6 gf
```

Each argument is a switch: either one log, or a folder with a .csv or .tsv log for each sample. Its
name is the folder's, or the log's without .csv or .tsv. A sample is one physical switch, and a stroke
is a press and its release. Logs in one folder that have the same bytes, such as copies or links, count
once: the first by name is kept, with a warning.

| Option | |
|-|-|
| `-o FILE` | Saves the SVG. It replaces only an empty file, or a chart, which starts with `<svg`. `-o -` prints it in place of the table. |
| `--curves FOLDER` | Saves each switch's mean curves there, as NAME.csv. `--curves -` prints one switch's in place of the table. |
| `--title TEXT` | Sets the chart's heading. |
| `--noise GF` | Takes the rig's noise to be at least this. It's measured from each log in any case. |
| `--tare GF` | Says roughly what the gauge reads with no load. Give it if that's over 15 gf from zero. |
| `--travel MM` | Says how far every key goes down, from 0.5 to 10 mm. |
| `--travel NAME=MM` | Says it for the switch with that name, and outranks the plain form. It may be repeated. |
| `--flex MM` | Says how far the rig bends under 100 gf, from 0 to 2 mm, and takes that out of the travel. |
| `--flex NAME=MM` | Says it for one switch, and outranks the plain form and `--block`. It may be repeated. |
| `--block LOG` | Measures the flex from a log of a solid block, in place of a plain `--flex`. With no switch, it just prints it. |

- **strokes** counts the complete ones, which start clear of the key, push at least 10 gf into the
  hard stop and come clear again, and end about where the switch's other strokes do. The rest
  are reported on standard error.
- **drop** is how far the force falls after the bump, and **reset** is where the contact opens again.
- **trigger** is no deeper than the first readings in a row that are all closed, and span 0.2 mm of
  travel or more, and nor is the reset. There's a warning if a counted press's contact then opens for
  that long before the bottom.
- **spread** is the standard deviation of the bottom force between samples, or between strokes if
  there's one sample.
- **lost** is the work of the press that the release doesn't give back.
- **flex** is what was taken out, for each 100 gf. It's only there with `--flex` or `--block`.

It exits with 1 for a log that it can't use, and with 2 for a wrong option or a file that it can't
read or write.

With a travel, the bottom is the first spike of 10 gf and the noise that starts within an eighth of
it, either way. An earlier steep climb is part of the key, unless it passes all the force before it by
150 gf. A stroke with such a climb, or with no spike in that stretch, is skipped. Without a travel the
bottom is guessed from the force, with a warning if a press goes on over 0.5 mm past it.

## Curves for a spreadsheet

    mkdir curves
    tmp/main red.csv brown --curves curves    # curves/red.csv and curves/brown.csv

These are the mean curves that the chart draws, with any flex taken out. There's a row for every
0.01 mm, from 0 up to and including the bottom, rounded as in the table:

    travel_mm,press_gf,release_gf
    0.00,0.0,0.0
    0.01,3.2,2.8

A file that's there already is replaced only if it's empty, or is saved curves, which have that first
line. Anything else, such as the log in `red.csv --curves .`, exits with 2 and saves nothing. So does a
folder that isn't there, two switches with the same name, no switch at all, or `--curves -` with more
than one switch or with `-o -`.

The curves may be saved among your logs. Every run leaves out a switch or a sample that's saved curves,
with a warning.

## The rig's flex

A load cell bends under load, which a log counts as travel. To measure that, put something solid, such
as a steel block, where the switch would be, and log it as you would a switch. Start clear of the block,
and press to at least 50 gf, but no harder than the gauge can bear. Take steps that are small enough
for several readings on the way there. A few presses are better than one.

    tmp/main --block block.csv                    # flex 0.40 mm per 100 gf
    tmp/main red brown --block block.csv
    tmp/main red brown theirs.csv --flex 0.4 --flex theirs=0

A line of position against force is fitted to each press, from 10 gf up to nine tenths of its highest
force. A press counts if it starts clear, reaches 50 gf and has three such readings, all within 0.1 mm
of the line, and its flex is in range. The flex is their mean, to 0.01 mm. A switch or a sample with
the block log's bytes is left out, with a warning.

A reading's travel is then its distance past the touch, less the rig's bending at its force. Every
curve and figure uses that travel, and so do `--travel` and the search for the bottom. The 0.25 mm
between rows is still the probe's. There's a warning if a counted press runs back by over 0.25 mm,
since the flex is then probably too large.

## Limits

- `--travel` is needed for a key with a steep click or a second spring in its last third, which can
  pass for the bottom. It's needed for a key under 3.5 mm whose stop yields before it has climbed
  150 gf, which can set the force axis. And it's needed if every press may have turned back on a click.
  The guess doesn't always warn of these.
- A gauge that wanders slowly needs `--noise` if a log has one stroke, or if it wanders nearly in step
  with the strokes.
- One or two narrow slips of the motor can move the bottom. A motor that loses over 0.5 mm gives no
  result.
- A gauge that reads low needs `--tare` if the probe never leaves the key.
- A log can't always show which readings at the top of the key are wild. With steps over 0.04 mm, such
  a stroke is skipped, with a warning, unless its press and its release agree on the key's travel.
- Two or three readings of 0 gf right at the touch look like a key that sticks. So a stroke is also
  skipped if its press or its release jumps onto the key that many steps late, and by over 0.15 mm.
  It counts if all of a log's two or more complete strokes do that. A slow gauge can lose a stroke so.
- Wild readings can still move the touch by one step, as a lone 0 gf right at the touch does. It can
  be several with steps of 0.05 mm or less, with a slow gauge or backlash, or if a press and its
  release are wrong alike.
- A click under 0.1 mm wide is removed as wild readings.
- A contact that closes or opens for under 0.2 mm is taken to bounce, with no warning. The trigger is
  then put where the fewest readings disagree, so one that chatters all the way can be late or missing.
- A stop that yields before it has climbed 10 gf and the noise is part of the key, even with `--travel`.
- Bending that isn't in proportion to the force is only partly removed.
- Too large a flex makes a key look short. A stop that yields is then known by its running back. If
  coarse steps, noise or a slow gauge hide that, it can set the force axis, even with `--travel`.
- A link in a folder can't lead out of it, even to come back in by `..`. One that does exits with 2.
  That goes for a log that's named on the command line too, if it's a link in the folder for `--curves`.
- `--curves` doesn't save through a symbolic link at NAME.csv, and exits with 2.
- Each file is saved whole or not at all. If one can't be written, those before it stay saved.

## Logs

    # Comments and other columns are ignored.
    travel_mm,force_gf,contact
    3.220,0.05,0
    3.240,11.42,0
    …

Rows are in the order that they were measured, at most 0.25 mm apart. Commas, semicolons or tabs may
separate the cells. Travel may start anywhere and count up or down, and pressing raises the force.

A last row that has no line end is always left out, without a message, since it may have been cut
short. That goes for a block log too.

| Column | Other names | Units |
|-|-|-|
| travel | position, displacement, distance, z | mm (the default), um, in |
| force | load, weight | gf (the default), g, kgf, mN, cN, N |
| contact (optional) | closed, actuated | 0 and 1, or true and false, either way around |

## What's proved, and what's tested

The proofs are about what's done with the measurements, and don't show that those are right. Reading
the logs and the options, removing wild readings, finding the turns and the first touch, and measuring
the noise are only tested. So are the trigger, the energy, printing the table and drawing the chart.
The tests use simulated rigs whose true values are known. No proof rules out a crash. REVIEWS.md lists
the wrong answers that have been seen.

**Presses and releases are never averaged together.** It's proved that the probe never rises within a
press, or sinks within a release. A switch's mean press is proved to be the mean of its samples', each
of which is the mean of its complete strokes' presses. The same goes for releases. It's proved that
every sample, or every stroke of an only sample, is handed to the tinted range. Making each press or
release into a curve, and keeping them apart in that range, are only tested.

**Only complete strokes count.** The sample size is proved to be the number of strokes that were judged
complete, and of the logs that have one. Every other stroke that was found is listed as skipped.
Below, one stroke *outpushes* another if it pushed over half again as hard as any force in the other's
press, up to its bottom. It's proved that a stroke that counts:
- was measured to have a spike of 10 gf or more, and to lift off within 0.5 mm of where it touched
- has a release that's at most 0.5 mm shorter than its press
- ends at most 0.5 mm short of any other that counts in its log
- ends at most 0.5 mm short of any that counts in another sample, or 1 mm if it outpushes that one
- isn't outvoted, which is when most samples end over 1 mm sooner and outpush it.

Comparing samples is proved to keep every stroke that's within 0.5 mm of the longest, leaving aside
those that are outvoted. The rest of the judging, that a good stroke passes it, and leaving out copies
of a log are only tested.

**A bump has to exceed the noise.** It's proved that a switch has a bump exactly when its mean press
falls by more than the noise in the table, and that the bump is the largest fall. That noise is proved
to be at least that of every log that counts, and a log's to be at least `--noise`. It isn't proved to
be the rig's real noise. If it's measured too low, a bump can be false, and if too high, one is missed.

**Taking out flex changes no force, and lengthens no travel.** It's proved that this step keeps every
reading with its force and its contact, and changes none if the flex is 0. Each travel is proved to be
the distance past the touch less the bending, but never less than the travel before it, or than zero.
Measuring a block's flex, giving each switch its own, the warning, and that a flex of 0 leaves the
table's figures as they were are only tested.

**The spike never sets the force axis.** This is proved for the spikes below, whatever the stop does
after them. The axis reaches up to every force in the loops. It goes at most half as far again as the
highest force that any complete stroke reads before its first such spike, or to 15 gf.

Such a spike is a climb of 100 gf/mm or more, after the first 0.2 mm. It has to pass all the force
before it by the noise, and by this much:

| | Where it starts | By |
|-|-|-|
| Without `--travel` | anywhere | 150 gf |
| | from 2.67 mm down, if it raises the force by half | 10 gf |
| | from 3.5 mm down | 10 gf |
| With `--travel` | from seven eighths of the travel down | 10 gf |

- If the force has risen by 100 gf/mm on average since some earlier reading, as it may after a second
  spring, the climb counts as starting back there. So a stop that follows a strong second spring may
  not be covered, unless it starts at or past a travel that you gave.
- The distances are with the flex taken out, so too large a flex can move a stop out of them.
- The noise here may be less than the table's, which adds what shows clear of the key and between
  presses.
- Finding any other spike, not taking a steep bump for one, and lowering a last reading that's already
  partway up the spike are only tested.

With `--travel`, the search for the stop is also proved to accept only a spike that starts within an
eighth of the travel. Skipping a stroke that has none, or a tall climb before it, is only tested.

**The saved curves agree with the table.** It's proved that there's a row for every 0.01 mm from 0 to
the bottom, with the mean press and the mean release there. The last row is proved to have the table's
figures for the bottom, and the row at a bump those for the bump. Rounding, joining the rows into text
and giving each switch its file are only tested.

**Your logs are never overwritten.** It's proved only that each file is checked before it's written.
The check itself is only tested, and so is saving nothing if any file is refused. It passes only a file
that's empty or starts as that kind of output does. `-o` also refuses the run's own logs, and any .csv
or .tsv name.
