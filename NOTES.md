# Notes

## Open questions
- **Is a stroke one way, or down and up?** Here it's a press and the release that follows, so both
  sides of a loop come from the same keystrokes. A rig that logs only presses gets no result.
- **What is a sample?** Here it's one physical switch, with one log. The sample size is printed as
  both numbers: complete strokes, and the samples that gave any. A copy of a log, or a link to it,
  counts as another sample.
- **What does a log look like?** The spec gives no format, and no real log was at hand. README.md
  has the one that's read. The thresholds were only tried on simulated rigs.
- **When is a steep climb the hard stop, and when is it a bump?** The force alone can't always tell,
  so the rule below goes by how tall and how late it is. It errs in three known cases:
  - A steep click or second spring that raises the force by half in the last third is the bottom.
    If it does so only in the release, the stroke is skipped.
  - A stop that yields before it has climbed 150 gf can stay in the curve, and so set the axis, if the
    key is under 2.67 mm and the probe goes on by over half as far again. So can one that yields
    before it has raised the force by half, if the key is under 3.5 mm.
  - If every press of a switch turns back on the same steep bump, that's taken for the bottom.

  None of these prints a warning. An option that gives the key's travel would settle all three.
- **Should a stroke count if the motor slips?** Here it does if the key comes back within 0.5 mm of
  where it was touched, so a motor that loses more than that gives no result. One or two narrow slips
  look like wild readings, and move the bottom down. Most of a log's strokes outvote such a stroke,
  but a sample that has no others displaces the rest of its folder, which are reported as short.
  Samples could vote too, at the cost of dropping one that really is longer.
- **May the gauge be left unzeroed?** Here any steady force up to 15 gf is taken for its zero. If it
  reads low and the probe never once leaves the key, the spring passes for that zero, and the forces
  come out too light. A key under 10 gf may be skipped unless the probe clears it by 0.5 mm. Always
  trusting `--tare` would end both, and refuse more logs.
- **What is the rig's noise?** Here it's measured from each log. That can underrate a gauge that
  wanders slowly, above all one that snaps to zero, and so label a false bump. `--noise` mends that.
  It can overrate a short log from a coarse or slow gauge severalfold, and so hide a real bump.
  `--noise` could replace the measurement, where it now only raises it.

## Rules that must always hold
1. Press and release readings are never averaged together.
2. Only complete strokes count toward the printed sample size, or shape the curves.
3. A bump is labeled only when its drop exceeds the rig's noise.
4. The spike at the hard stop never sets the force axis.
5. Travel is measured from where the probe first touches the key, wherever my rig has its zero.
6. My logs are never overwritten.

## Other rules
- Down is the end of the travel with the higher force, unless only the other way gives a complete
  stroke.
- A move backward of under 0.2 mm is jitter and not a turn, and its readings are left out.
- Readings at one position in one press or release are averaged. One that's over half the noise from
  their median is replaced by it first, except at the deepest position. A pause at a turn belongs to
  the movement before it.
- One reading clear of the key is enough, both to end a stroke and to start the next.
- Where readings are at most 0.05 mm apart, each is replaced by the median of three, which shaves a
  sharp peak slightly. In coarser logs that's done only to one that's off by over 75% and 10 gf.
- Several wild readings in a row are replaced by the closer of their neighbors' forces. Within
  0.1 mm, that takes a jump of more than the noise. Within 0.25 mm, or three readings, they have to be
  off by 10 gf and a factor of four. Three or more such runs that go on to the end of a press, at most
  0.5 mm apart, are a slipping motor's spikes. With only one or two, the bottom is put after them.
  A longer run at a force that a key could have is taken to be real.
- Each press and each release gets its own zero for travel and force, which cancels backlash and
  drift. The touch and the contact's change are put halfway between the readings on either side.
- The bottom is where the force starts to climb at 100 gf/mm, so the soft start of a silent switch's
  damper is part of its curve. The spike is drawn as a faint wall with no true height.
- A curve's last reading may be partway up the spike, so it's held to the slope of the two before it.
- If the stop gives way or the motor slips, the first spike is the bottom. A steep climb is a spike,
  and not a bump, if it passes all the force before it by 150 gf. If it starts in the last third of
  the travel, 10 gf is enough if it raises the force by half, and in the last eighth it's enough
  anyway. It always has to pass the noise too. For this the travel is taken as at most 4 mm.
- A stroke with under 0.4 mm of travel before its spike is skipped.
- A gauge may top out on the stop, as long as it reads 10 gf of the spike first.
- A stroke isn't complete if it ends over 0.5 mm short of its log's longest, or if the key comes back
  over 0.5 mm from where it was touched. Nor is it if the gauge's zero moves by over 8 gf and the
  noise during it, or if the force falls back to under 2 gf partway down or up.
- Nor is it complete if a spike ends its release over 0.5 mm short of its press, or if either has a
  force that's over four times its bottom force, and 150 gf above it.
- A press or release that shows no preload is taken to have stayed on the key, if the log's highest
  one had already touched the key at its top, and read a lower zero.
- Nor is a stroke complete if it ends over 1 mm short of the longest in any of the switch's samples. That's
  0.5 mm unless it pushed half again as hard as the heaviest force in any of their presses.
- Before those comparisons, a stroke is skipped if it ends over 0.5 mm past its log's median stroke,
  and that one pushed half again as hard as all of this one's press.
- The noise is the largest of six standard deviations of the curves' roughness down to 4 mm (more
  for a short log), six of the force clear of the key, two counts of the gauge, and `--noise`.
  Averaging isn't taken to reduce it.
- If a slow gauge repeats its values, each counts once toward the roughness.
- Samples weigh the same, however many strokes each has. The mean ends at the mean bottom, and a
  shorter curve keeps its last force until there.
- The bump is the mean press's largest fall, and a second one isn't labeled. Labeled forces are read
  from the mean press.
- The trigger is the mean of the strokes in which the contact closed, with a warning if a log has
  both kinds. A contact that closes only on the hard stop triggers at the bottom.
- A bad row, or a switch with no complete stroke, stops the run before anything is saved. A sample
  with no complete stroke is left out.
- `-o` refuses an input, any name that ends in .csv or .tsv, and any file whose header names a travel
  and a force.
- Colors repeat after eight switches, and long names are cut short in the chart.
