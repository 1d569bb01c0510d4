# Notes

## Open questions
- In a coarse log, a key that sticks two or three steps short of the top reads just as dropped readings
  do. Such a stroke is skipped, unless all of a log's two or more complete strokes do it. So a sticky
  key needs a second stroke, and a gauge that drops out alike in every stroke isn't caught. Is that the
  right way around?

## Rules that must always hold
1. Press and release readings are never averaged together.
2. Only complete strokes count toward the printed sample size, or shape the curves, wherever a log is
   cut.
3. A bump is labeled only when its drop exceeds the rig's noise on the key.
4. The spike at the hard stop never sets the force axis, even if the flex is too large. When I give
   the right travel, that holds however the stop yields.
5. Travel is measured from where the probe first touches the key, wherever my rig has its zero.
6. My logs are never overwritten, even those that the program can't read.
7. No log counts twice toward a switch's sample size.
8. Taking out flex never changes a reading's force or lengthens its travel, and a flex of 0 changes
   no figure.
9. The saved curves agree with the table: the last row has the bottom's travel and force, and the row
   at a bump has the bump's force.

## Other rules
- Down is the end of the travel with the higher force, unless only the other way gives a complete
  stroke.
- A move backward of under 0.2 mm is jitter and not a turn, and its readings are left out.
- Readings at one position in one press or release are averaged. One that's over half the noise from
  their median is replaced by it first, except at the deepest position. A pause at a turn belongs to
  the movement before it.
- One reading clear of the key is enough, both to end a stroke and to start the next.
- Where readings are at most 0.05 mm apart, each is replaced by the median of three, which shaves a
  sharp peak slightly. In coarser logs that's done only to one that's off by over 75% and 10 gf.
- Several wild readings in a row are replaced by the closer of their neighbors' forces. Within
  0.1 mm, that takes a jump of more than the noise. Within 0.25 mm, or three readings, they have to be
  off by 10 gf and a factor of four. Three or more such runs that go on to the end of a press, at most
  0.5 mm apart, are a slipping motor's spikes. With only one or two, the bottom is put after them.
  A longer run at a force that a key could have is taken to be real.
- With steps over 0.04 mm, up to three readings that show a load just above the key are its top, if the
  last has from half to four thirds of the key's force, and at most three dropped ones follow.
- With such steps, a stroke with wild readings within six of a touch counts only if its press and its
  release are as long as each other, to a step and a half. If they're next to the touch, that's half a
  step, and only one of the two may have them. A slow gauge's step is from one value to the next.
- Each press and each release gets its own zero for travel and force, which cancels backlash and
  drift. The touch and the contact's change are put halfway between the readings on either side.
- The bottom is where the force starts to climb at 100 gf/mm, so the soft start of a silent switch's
  damper is part of its curve. The spike is drawn as a faint wall with no true height.
- A curve's last reading may be partway up the spike, so it's held to the slope of the two before it.
- If the stop gives way or the motor slips, the first spike is the bottom. Without `--travel`, a steep
  climb is a spike, and not a bump, if it passes all the force before it by 150 gf. If it starts in
  the last third of the travel, 10 gf is enough if it raises the force by half, and in the last eighth
  it's enough anyway. It always has to pass the noise too. For this the travel is taken as at most 4 mm.
- A climb starts at the last reading before it. So with `--travel`, steps of over a twelfth of the
  travel can put a stop's start too early, and its stroke is skipped.
- With `--travel`, a climb near the travel that stays under an earlier bump is still the bottom, unless
  it falls back and a higher one follows there.
- With `--travel`, an earlier climb ends where it levels off. If it runs on to the travel itself, it
  may hide the stop, and the stroke is skipped.
- With `--travel`, a release needs no spike of its own. Its stroke is skipped if its last 0.5 mm is
  heavier than all of the press by 10 gf and the noise, as when a key sticks over a stop that yields.
- A stroke with under 0.4 mm of travel before its spike is skipped.
- A gauge may top out on the stop, as long as it reads 10 gf of the spike first.
- A stroke isn't complete if it ends over 0.5 mm short of its log's longest, or if the key comes back
  over 0.5 mm from where it was touched. Nor is it if the gauge's zero moves by over 8 gf and the
  noise during it, or if the force falls back to under 2 gf partway down or up.
- Nor is it complete if a spike ends its release over 0.5 mm short of its press, or if either has a
  force that's over four times its bottom force, and 150 gf above it.
- A press or release that shows no preload is taken to have stayed on the key, if the log's highest
  one had already touched the key at its top, and read a lower zero.
- Nor is a stroke complete if it ends over 1 mm short of the longest in any of the switch's samples. That's
  0.5 mm unless it pushed half again as hard as the heaviest force in any of their presses.
- Before those comparisons, a stroke is skipped if it ends over 0.5 mm past its log's median stroke,
  and that one pushed half again as hard as all of this one's press.
- Before samples are compared, a stroke is skipped if over half of the samples that have complete
  strokes outvote it. One does if all its strokes end over 1 mm sooner, and any of them pushed half
  again as hard as all of this one's press.
- The noise is the largest of six standard deviations of the curves' roughness (more for a short log),
  six of the force clear of the key, six of the differences in shape between a log's complete presses,
  two counts of the gauge, and `--noise`. Averaging isn't taken to reduce it.
- The gauge's count is the finest that it shows on the key. Roughness is measured there too, and the
  readings clear of the key are added only if that raises it.
- Roughness is measured down to 4 mm, or to an eighth past `--travel` if that's less. That's by the
  probe's positions, so that the flex can't change which readings are wild, or where the touch is.
- The difference in shape is one press's share of the median gap between two, for the median pair.
  Being heavier by the same force or the same share all along doesn't count, and nor does a click that
  moves. Of more than ten presses, ten are compared, which are the same in each run.
- If a slow gauge repeats its values, each counts once toward the roughness.
- Samples weigh the same, however many strokes each has. The mean ends at the mean bottom, and a
  shorter curve keeps its last force until there.
- The bump is the mean press's largest fall, and a second one isn't labeled. Labeled forces are read
  from the mean press.
- The trigger is the mean of the strokes in which the contact closed, with a warning if a log has
  both kinds. A contact that closes only on the hard stop triggers at the bottom.
- A force under the gauge's zero bends the rig by nothing.
- Where the travel runs back, the key is taken to stand still until the travel has caught up. So a
  contact that closes there triggers at the furthest travel so far.
- A climb that runs back shows that the flex is too large, and that the key is further down than it
  seems. So it's also a spike if it would be one with just the flex that makes it stand still, or at
  the probe's own position if it runs back by over 0.25 mm. It's then the bottom, or with `--travel`
  its stroke is skipped.
- A block's 10 gf, 50 gf and highest force are measured from each press's own zero. Its readings at
  one position count as one, and wild ones are left out of the fit. `--noise` and the 0.25 mm between
  readings don't apply to it.
- A folder that has only the block log's bytes, or saved curves, is left out too. If that leaves no
  switch, the run is as if none was given.
- A bad row, or a switch with no complete stroke, stops the run before anything is saved. A sample
  with no complete stroke is left out.
- `-o` refuses an input, any name that ends in .csv or .tsv, and any file whose header names a travel
  and a force, even if it's empty or starts as a chart does. It writes to a pipe or a terminal.
- The first line of saved curves may end in CR LF, but a byte-order mark makes them another file.
- If `--curves` or `-o` refuses a file, neither saves anything.
- A switch that's left out as the block log, or as saved curves, doesn't count toward `--curves -`'s
  one switch, or as a second switch with the same name.
- On a disk that takes two switches' names for one, such as Red and red, the first one's curves are
  saved, and the run then exits with 2.
- Colors repeat after eight switches, and long names are cut short in the chart.
