# Notes

## Open questions
- **Is a stroke one way, or down and up?** Here it's a press and the release that follows, so both
  sides of a loop come from the same keystrokes. A rig that logs only presses gets no result.
- **What is a sample?** Here it's one physical switch, with one log. The sample size is printed as
  both numbers: complete strokes, and the samples that gave any.
- **What does a log look like?** The spec gives no format, and no real log was at hand. README.md
  has the one that's read. The thresholds were only tried on simulated rigs.

## Rules that must always hold
1. Press and release readings are never averaged together.
2. Only complete strokes count toward the printed sample size, or shape the curves.
3. A bump is labeled only when its drop exceeds the rig's noise.
4. The spike at the hard stop never sets the force axis.
5. Travel is measured from where the probe first touches the key, wherever my rig has its zero.
6. My logs are never overwritten.
