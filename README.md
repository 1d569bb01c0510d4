# forcecurve

forcecurve measures keyboard switches from the logs of a homemade force rig, which pushes a probe onto
a key and records the travel, the force and the electrical contact. It splits each log into presses and
releases, aligns them on the probe's first touch, and averages them. It then finds the tactile bump,
the trigger point and the bottom.

It prints those figures as a table. It can also draw an SVG chart that compares the switches, hatches
the energy that each one loses and tints the range of its samples.

## Try it

Run these commands in the project's folder. They build the program as tmp/main, write logs of four
made-up switches, and measure them.

    stet build
    sh examples/simulate.sh tmp/logs
    tmp/main tmp/logs/* -o tmp/switches.svg

The last one saves the chart, which you can open in a browser, and prints this. The warning is
expected, since one of the logs stops partway through a press.

```
forcecurve: tmp/logs/tactile/sample-3.csv: line 2342: skipped a stroke that doesn't reach the hard stop
switch   samples  strokes                bump     drop             trigger    reset              bottom   spread          lost   noise
clicky         3       15  63.9 gf at 1.69 mm  25.8 gf  38.1 gf at 1.79 mm  1.19 mm  47.6 gf at 3.58 mm  ±1.6 gf  296 µJ (21%)  1.7 gf
linear         3       15                   -        -  46.6 gf at 1.99 mm  1.85 mm  58.2 gf at 3.98 mm  ±1.9 gf  223 µJ (12%)  1.6 gf
silent         3       15                   -        -  58.3 gf at 1.99 mm  1.85 mm  80.5 gf at 3.68 mm  ±4.1 gf  253 µJ (12%)  1.7 gf
tactile        3       15  71.7 gf at 0.81 mm  21.9 gf  51.7 gf at 2.09 mm  1.95 mm  65.6 gf at 3.98 mm  ±2.1 gf  362 µJ (16%)  1.6 gf
```

A *sample* is one physical switch, and a *stroke* is a press and its release. Forces are in
grams-force (gf).

- **strokes** counts the complete ones, which start clear of the key, push at least 10 gf into the
  hard stop and come clear again, and end about where the switch's other strokes do. The rest
  are reported on standard error.
- **bump** is the peak before the press's largest fall in force, and **drop** is how far it falls.
- **trigger** is where the contact closes, and **reset** is where it opens again. Neither is deeper
  than the first readings in a row that are all closed, and span 0.2 mm of travel or more. There's a
  warning if a counted press's contact then opens for that long before the bottom.
- **bottom** is where the key meets its hard stop. The steep climb in force there is the *spike*.
- **spread** is the standard deviation of the bottom force between samples, or between strokes if
  there's one sample.
- **lost** is the work of the press that the release doesn't give back.
- **noise** is how much the rig's readings vary. A drop has to be larger than that to make a bump.

## Measuring your own switches

Give one argument for each kind of switch. It can be one log, or a folder with a .csv or .tsv log for
each sample. The switch's name is the folder's, or the log's without .csv or .tsv. Logs in one folder
that have the same bytes, such as copies or links, count once: the first by name is kept, with a warning.

A log has a header, and then a row for each reading:

    # Comments and other columns are ignored.
    travel_mm,force_gf,contact
    3.220,0.05,0
    3.240,11.42,0
    …

Rows are in the order that they were measured, at most 0.25 mm apart. Commas, semicolons or tabs may
separate the cells. Travel may start anywhere and count up or down, and pressing raises the force.

A last row that has no line end is always left out, without a message, since it may have been cut
short. That goes for the log that's given to `--block` too.

| Column | Other names | Units |
|-|-|-|
| travel | position, displacement, distance, z | mm (the default), um, in |
| force | load, weight | gf (the default), g, kgf, mN, cN, N |
| contact (optional) | closed, actuated | 0 and 1, or true and false, either way around |

### Options

| Option | What it does |
|-|-|
| `-o FILE` | Saves the chart. It replaces only an empty file, or a chart, which starts with `<svg`. It refuses the run's own logs, and any .csv or .tsv name. It can write to a pipe or a terminal, and `-o -` prints the chart in place of the table. |
| `--curves FOLDER` | Saves each switch's mean curves there, as NAME.csv. `--curves -` prints one switch's in place of the table. |
| `--title TEXT` | Sets the chart's heading. |
| `--noise GF` | Takes the rig's noise to be at least this. It's measured from each log in any case. |
| `--tare GF` | Says roughly what the gauge reads with no load. Give it if that's over 15 gf from zero. |
| `--travel MM` | Says how far every key goes down, from 0.5 to 10 mm. |
| `--travel NAME=MM` | Says it for the switch with that name, and outranks the plain form. It may be repeated. |
| `--flex MM` | Says how far the rig bends under 100 gf, from 0 to 2 mm, and takes that out of the travel. |
| `--flex NAME=MM` | Says it for one switch, and outranks the plain form and `--block`. It may be repeated. |
| `--block LOG` | Measures the flex from a log of a solid block, in place of a plain `--flex`. With no switch, it just prints it. |

The program exits with 1 for a log that it can't use, and with 2 for a wrong option or a file that it
can't read or write.

With `--travel`, the bottom is the first spike that starts within an eighth of that travel, either way,
and climbs by at least 10 gf and at least the noise. An earlier steep climb is part of the key, unless
it passes all the force before it by 150 gf. A stroke with such a climb, or with no spike in that
stretch, is skipped. Without `--travel` the bottom is guessed from the force, with a warning if a press
goes on over 0.5 mm past it.

### Curves for a spreadsheet

This saves tmp/curves/linear.csv and tmp/curves/clicky.csv, from the made-up logs above.

    mkdir -p tmp/curves
    tmp/main tmp/logs/linear tmp/logs/clicky --curves tmp/curves

These are the mean curves that the chart draws, with any flex taken out. There's a row for every
0.01 mm, from 0 up to and including the bottom, rounded as in the table:

    travel_mm,press_gf,release_gf
    0.00,0.0,0.0
    0.01,11.8,10.3

A file that's there already is replaced only if it's empty, or is saved curves, which have that first
line. If it's anything else, such as a log, the program exits with 2 and saves nothing. It does the same
for a folder that isn't there, two switches with the same name, no switch at all, or `--curves -` with
more than one switch or with `-o -`.

The curves may be saved among your logs. Every run leaves out a switch or a sample that's saved curves,
with a warning.

### The rig's flex

A load cell bends under load, which a log counts as travel. To measure that, put something solid, such
as a steel block, where the switch would be, and log it as you would a switch. Start clear of the block,
and press to at least 50 gf, but no harder than the gauge can bear. Take steps that are small enough
for several readings on the way there. A few presses are better than one.

examples/block.csv is such a log. The first command below prints `flex 0.03 mm per 100 gf`, and the
second takes that out of two switches. The third gives the flex by hand, and says that one switch was
measured on a rig that doesn't bend.

    tmp/main --block examples/block.csv
    tmp/main tmp/logs/linear tmp/logs/silent --block examples/block.csv
    tmp/main tmp/logs/linear tmp/logs/silent --flex 0.03 --flex silent=0

With `--flex` or `--block`, the table has a **flex** column, which is what was taken out for each 100 gf.

A line of position against force is fitted to each press, from 10 gf up to nine tenths of its highest
force. A press counts if it starts clear, reaches 50 gf and has three such readings, all within 0.1 mm
of the line, and its flex is in range. The flex is their mean, to 0.01 mm. A switch or a sample with
the block log's bytes is left out, with a warning.

A reading's travel is then its distance past the touch, less the rig's bending at its force. Every
curve and figure uses that travel, and so do `--travel` and the search for the bottom. The 0.25 mm
between rows is still the probe's. There's a warning if a counted press runs back by over 0.25 mm,
since the flex is then probably too large.

## What's proved, and what's tested

In short, Stet proves five things about what's done with the measurements:
- The mean press is made only of presses, and the mean release only of releases.
- The sample size counts just the strokes that were judged complete.
- A bump is labeled only if its drop exceeds the noise in the table.
- A spike that's steep, tall and deep enough, as set out below, doesn't set the force axis.
- The saved curves have the table's figures for the bottom and the bump.

There are also smaller proofs about taking out flex, and about looking at a file before replacing it.

Nothing proves that the measurements themselves are right, or rules out a crash. Reading the logs and
the options, removing wild readings, finding the turns and the first touch, and measuring the noise are
only tested. So are the trigger, the energy, printing the table, drawing the chart, and handing each
log and option to the steps that are proved. The tests use simulated rigs whose true values are known,
and no real rig has been tried. The [limits](#limits) list the wrong answers that have been seen.

`stet prove` checks the proofs, and `stet test --scripts` runs the tests. The rest of this part says
just what each proof covers.

**Presses and releases are never averaged together.** It's proved that the probe never rises within a
press, or sinks within a release. A switch's mean press is proved to be the mean of its samples', each
of which is the mean of its complete strokes' presses. The same goes for releases. It's proved that
the tinted range is given as many pairs of curves as there are samples, or strokes of an only sample.
Making each press or release into a curve, and keeping them apart in that range, are only tested.

**Only complete strokes count.** The sample size is proved to be the number of strokes that were judged
complete, and of the logs that have one. Those strokes and the skipped ones are proved to add up to
all that were found, once it's settled which way is down.

Below, one stroke *outpushes* another if it pushed over half again as hard as any force in the other's
press, up to its bottom. It's proved that a stroke that counts:
- was measured to have a spike of 10 gf or more, and to lift off within 0.5 mm of where it touched
- has a release that's at most 0.5 mm shorter than its press
- ends at most 0.5 mm short of any other that counts in its log
- ends at most 0.5 mm short of any that counts in another sample, or 1 mm if it outpushes that one
- isn't outvoted, which is when most samples end over 1 mm sooner and outpush it.

Comparing samples is proved to keep every stroke that's within 0.5 mm of the longest, leaving aside
those that are outvoted. The rest of the judging, that a good stroke passes it, and leaving out copies
of a log are only tested.

**A bump has to exceed the noise.** It's proved that a switch has a bump exactly when its mean press
falls by more than the noise in the table, and that the bump is the largest fall. That noise is proved
to be at least that of every log that counts, and a log's to be at least `--noise`. It isn't proved to
be the rig's real noise. If it's measured too low, a bump can be false, and if too high, one is missed.

**Taking out flex changes no force, and lengthens no travel.** It's proved that this step keeps every
reading with its force and its contact, and changes none if the flex is 0. Each travel is proved to be
the distance past the touch less the bending, but never less than the travel before it, or than zero.
Measuring a block's flex, giving each switch its own, the warning, and that a flex of 0 leaves the
table's figures as they were are only tested.

**A clear spike doesn't set the force axis.** This is proved for the spikes below, whatever the stop
does after them. The axis reaches up to every force in the loops. It goes at most half as far again as
the highest force that any complete stroke reads before its first such spike, or to 15 gf.

Such a spike is a climb of 100 gf/mm or more, after the first 0.2 mm. It has to pass all the force
before it by the noise, and by this much:

| | Where it starts | By |
|-|-|-|
| Without `--travel` | anywhere | 150 gf |
| | from 2.67 mm down, if it raises the force by half | 10 gf |
| | from 3.5 mm down | 10 gf |
| With `--travel` | from seven eighths of the travel down | 10 gf |

- If the force has risen by 100 gf/mm on average since some earlier reading, as it may after a second
  spring, the climb counts as starting back there. So a stop that follows a strong second spring may
  not be covered, unless it starts at or past a travel that you gave.
- The distances are with the flex taken out, so too large a flex can move a stop out of them.
- The noise here may be less than the table's, which adds what shows clear of the key and between
  presses.
- Finding any other spike, not taking a steep bump for one, and lowering a last reading that's already
  partway up the spike are only tested.

With `--travel`, the search for the stop is also proved to accept only a spike that starts within an
eighth of the travel. Skipping a stroke that has none, or a tall climb before it, is only tested.

**The saved curves agree with the table.** It's proved that there's a row for every 0.01 mm from 0 to
the bottom, with the mean press and the mean release there. The last row is proved to have the table's
figures for the bottom, and the row at a bump those for the bump. Rounding, joining the rows into text
and giving each switch its file are only tested.

**A file is checked before it's replaced.** It's proved that the program writes a file only where its
check reported nothing, an empty file or the same kind of output, or a pipe or a terminal for the chart.
That the check never takes a log for one of those is only tested, and so is saving nothing if any file
is refused.

## Limits

These are the known cases that give a wrong answer or none. Most wrong answers come with no warning.

### Logs and files
- A log with its newest row first swaps the press and the release, and gives a negative loss.
- Two kinds of extra column aren't ignored, and exit with 1: a second one whose name starts with
  "contact", such as `contact_ohms`, and two that have the same name.
- A copy of a log with other line ends counts as another sample, which shrinks the spread.
- A switch that's given as `.` is named `.`, so its curves are saved as `..csv`, and can replace those
  of another that was given that way.
- A link in a folder can't lead out of it, even to come back in by `..`. One that does exits with 2.
  That goes for a log that's named on the command line too, if it's a link in the folder for `--curves`.
- `--curves` doesn't save through a symbolic link at NAME.csv, and exits with 2.
- Each file is saved whole or not at all. If one can't be written, those before it stay saved.

### The top of the key
- A gauge that reads low needs `--tare` if the probe never leaves the key.
- A very light key needs more clearance. One that comes back up at under 10 gf can be skipped, with a
  warning, unless the probe clears it by 0.5 to 1 mm.
- If the probe clears a light key by 0.2 mm or less, `--noise` can lower its whole release, which
  overstates the loss. Without `--noise`, that stroke can be skipped as if the gauge's zero had moved.
- A log can't always show which readings at the top of the key are wild. With steps over 0.04 mm, such
  a stroke is skipped, with a warning, unless its press and its release agree on the key's travel.
- Two or three readings of 0 gf right at the touch look like a key that sticks. So a stroke is also
  skipped if its press or its release jumps onto the key that many steps late, and by over 0.15 mm.
  It counts if all of a log's two or more complete strokes do that. A slow gauge can lose a stroke so.
- Wild readings can still move the touch by one step, as a lone 0 gf right at the touch does. It can
  be several with steps of 0.05 mm or less, with a slow gauge or backlash, or if a press and its
  release are wrong alike.

### The bump and the noise
- A gauge that wanders slowly needs `--noise` if a log has one stroke, or if it wanders nearly in step
  with the strokes.
- A linear key can get a bump if some positions have many readings and others few, as on a rig that's
  turned by hand.
- Two wild readings in a row that are under four times the force can be a bump, with steps of 0.05 mm
  or more.
- With coarse steps, a key's own curves can pass for noise and hide its bump, as on a 1 mm dome at
  0.1 mm steps. No option lowers the noise.
- Skipped strokes count toward the noise, so shaky ones can hide a small bump.
- A click under 0.1 mm wide is removed as wild readings.
- The figures are read from the mean press, which understates clicks that come at different depths.

### The contact
- A contact that closes or opens for under 0.2 mm is taken to bounce, with no warning. The trigger is
  then put where the fewest readings disagree, so one that chatters all the way can be late or missing.
- If only one or two readings are clear of the key, one wrong contact reading there can swap open and
  closed, and put the trigger at the top. The warning is then that the contact opens again.
- A sample whose contact never closes isn't reported, and the trigger is that of the others.
- The trigger's force can be that of 0.01 mm before its printed travel, which matters on a click.

### The bottom
- `--travel` is needed for a key with a steep click or a second spring in its last third, which can
  pass for the bottom. It's needed for a stop that yields before it has climbed 150 gf, on a key under
  3.5 mm or after a strong second spring, since that can set the force axis. And it's needed if every
  press may have turned back on a click. The guess doesn't always warn of these.
- A stop that yields before it has climbed 10 gf and the noise is part of the key, even with `--travel`.
- One or two narrow slips of the motor can move the bottom. A motor that loses over 0.5 mm gives no
  result.

### Flex
- Bending that isn't in proportion to the force is only partly removed.
- Too large a flex makes a key look short. A stop that yields is then known by its running back. If
  coarse steps, noise or a slow gauge hide that, it can set the force axis, even with `--travel`.

## The code

src/main.stet lists the steps of a run, and each other module says at its top what it's for. A log goes
through readings, strokes, sweeps, judging, samples, batches and switches, in that order. Tests are
beside the code that they try, and their simulated rigs and helpers are in src/testing. NOTES.md has the
rules that must always hold, and the finer ones that aren't given here.
