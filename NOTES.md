# Notes

## Rules that must always hold
1. Press and release readings are never averaged together.
2. Only complete strokes count toward the printed sample size, or shape the curves, wherever a log is
   cut.
3. A bump is labeled only when its drop exceeds the rig's noise on the key.
4. The spike at the hard stop never sets the force axis. When I give the right travel, that holds
   however the stop yields, once it has climbed 10 gf and the noise. If the flex is too large, it holds
   for a stop that yields only if the log shows it running back, which coarse steps, noise or a slow
   gauge can hide. README.md's limits say which stops need the travel.
5. Travel is measured from where the probe first touches the key, wherever my rig has its zero.
6. My logs are never overwritten, even those that the program can't read.
7. No log counts twice toward a switch's sample size.
8. Taking out flex never changes a reading's force or lengthens its travel, and a flex of 0 changes
   no figure.
9. The saved curves agree with the table: the last row has the bottom's travel and force, and the row
   at a bump has the bump's force.

## Other rules
These are the ones that neither SPEC.md nor README.md gives.

### Presses and releases
- Down is the end of the travel with the higher force, unless only the other way gives a complete
  stroke.
- A move backward of under 0.2 mm is jitter and not a turn, and its readings are left out. A pause at a
  turn belongs to the movement before it. Readings at one position in one press or release are averaged.
- Each press and each release gets its own zero for travel and force, which cancels backlash and
  drift. The touch and the contact's change are put halfway between the readings on either side.

### Wild readings
- A wild reading is replaced by the median of those at its position, or else by the closer of its
  neighbors' forces. These are wild:
  - One of several at a position that's over half the noise from their median, except at the deepest.
  - A lone peak or dip, where readings are at most 0.05 mm apart, so a sharp peak is shaved slightly.
    In coarser logs it has to be off by over 75% and 10 gf.
  - Several in a row within 0.1 mm that jump by more than the noise. Within 0.25 mm, or three readings,
    they have to be off by 10 gf and a factor of four.
- These look wild, but are kept:
  - Three or more such runs that go on to the end of a press, at most 0.5 mm apart, which are a slipping
    motor's spikes. With only one or two, the bottom is put after them.
  - With steps over 0.04 mm, up to three readings that show a load just above the key, if the last has
    from half to four thirds of the key's force, and at most three dropped ones follow. They're its top.

### The bottom
- The bottom is where the force starts to climb at 100 gf/mm, so the soft start of a silent switch's
  damper is part of its curve. A curve's last reading may be partway up the spike, so it's held to the
  slope of the two before it. The spike is drawn as a faint wall with no true height.
- If the stop gives way or the motor slips, the first spike is the bottom. README.md's table of spikes
  is for a 4 mm key. On a shorter key without `--travel`, its 2.67 and 3.5 mm are two thirds and seven
  eighths of the way to the spike that the press ends on.
- With `--travel`, a climb starts at the last reading before it, so steps of over a twelfth of the
  travel can put a stop's start too early. An early climb ends where it levels off, and its stroke is
  skipped if it runs on to the travel itself. A climb near the travel that stays under an earlier bump
  is still the bottom, unless it falls back and a higher one follows there.

### Complete strokes
- One reading clear of the key is enough, both to end a stroke and to start the next. A gauge may top
  out on the stop, once it has read 10 gf of the spike. With `--travel`, a release needs no spike.
- Besides README.md's reasons, a stroke is skipped if:
  - It has under 0.4 mm of travel before its spike.
  - The gauge's zero moves by over 8 gf and the noise during it.
  - The force falls back to under 2 gf partway down or up.
  - Its press or its release has a force that's over four times its bottom force, and 150 gf above it.
  - Its press or its release stayed on the key. That's assumed if it shows no preload, and the log's
    highest one had already touched the key at its top, and read a lower zero.
  - With `--travel`, its release's last 0.5 mm is heavier than all of the press by 10 gf and the noise,
    as when a key sticks over a stop that yields.
  - With steps over 0.04 mm, it has wild readings within six of a touch, and its press and its release
    differ in length by over a step and a half. If they're next to the touch, that's half a step, and
    only one of the two may have them. A slow gauge's step is from one value to the next.
- The strokes that are left are then compared in this order, with "outpushes" as README.md has it. A
  stroke is skipped if it ends:
  1. over 0.5 mm past its log's median stroke, and that one outpushes it
  2. over 0.5 mm short of its log's longest
  3. over 1 mm past all of a sample's strokes, any of which outpushes it, and that's so of over half of
     the samples that have complete strokes
  4. over 0.5 mm short of the longest in any sample, or 1 mm if it outpushes every stroke in them.

### Noise
- The noise is the largest of the following, and `--noise`. Averaging isn't taken to reduce it.
  - Six standard deviations of the curves' roughness, and more for a short log. That's measured on the
    key, down to 4 mm or to an eighth past `--travel` if that's less, by the probe's own positions.
    Readings clear of the key are added only if that raises it. A slow gauge's repeats count once.
  - Two of the finest count that the gauge shows on the key.
  - Six standard deviations of the force clear of the key.
  - Six of the differences in shape between a log's complete presses. That's one press's share of the
    median gap between two, for the median pair. Being heavier by the same force or the same share all
    along doesn't count, and nor does a click that moves. Of more than ten presses, ten are compared,
    which are the same in each run.

### A switch's figures
- Samples weigh the same, however many strokes each has. The mean ends at the mean bottom, and a
  shorter curve keeps its last force until there. Labeled forces are read from the mean press.
- The trigger is the mean of the strokes in which the contact closed, with a warning if a log has
  both kinds. A contact that closes only on the hard stop triggers at the bottom.
- Colors repeat after eight switches, and long names are cut short in the chart.

### Flex
- A force under the gauge's zero bends the rig by nothing. Where the travel runs back, the key is taken
  to stand still, so a contact that closes there triggers at the furthest travel so far.
- A climb that runs back is also a spike if it would be one with just the flex that makes it stand
  still, or at the probe's own position if it runs back by over 0.25 mm. It's then the bottom, or with
  `--travel` its stroke is skipped.
- A block's 10 gf, 50 gf and highest force are measured from each press's own zero. Its readings at
  one position count as one, and wild ones are left out of the fit. `--noise` and the 0.25 mm between
  readings don't apply to it.

### Files
- A sample with no complete stroke is left out. So is a switch whose files all have the block log's
  bytes or are saved curves, and it doesn't count toward `--curves -`'s one switch, or as a second
  switch with the same name. If no switch is left, the run is as if none was given.
- Nothing is saved if a row is bad, a switch has no complete stroke, or `--curves` or `-o` refuses a
  file. But on a disk that takes two switches' names for one, such as Red and red, the first one's
  curves are saved, and the run then exits with 2.
- `-o` refuses a file whose header names a travel and a force, even if it starts as a chart does.
- The first line of saved curves may end in CR LF, but a byte-order mark makes them another file.
