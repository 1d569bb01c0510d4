// Finds where the probe first touches the key, in one press or release.
import ./points { Point }
import ./stats
import ./thresholds { firm_force, largest_offset, steady_tolerance }
import ./units { mm }

const steady_distance = mm / 20

// The force that most of these points agree on, if it's light enough to be the gauge's offset.
fn steady_offset(stretch: [Point], noise: Int) -> Int? {
  forces = stretch.map(point => point.force)
  level = try stats.median(forces)
  steady = forces.count(force => (force - level).abs() <= steady_tolerance(noise))
  if steady * 3 > forces.size * 2 and level <= largest_offset { level } else { none }
}

// What the gauge reads with no load. It's taken as zero unless the top of the sweep shows
// otherwise.
pub fn idle_force(sweep: [Point], noise: Int) -> Int {
  last =
    sweep.find_where(point => point.position >= sweep[0].position + steady_distance) else return 0
  steady_offset(sweep[..last + 1], noise) else 0
}

// Returns the first point at which the probe is on the key, or none if it never is. This works back
// from a firm push, so that a tremor on the way down isn't taken for the touch.
pub fn first_touch(sweep: [Point], noise: Int) -> Size? {
  idle = idle_force(sweep, noise)
  for at in 1..sweep.size {
    if min(sweep[at - 1].force, sweep[at].force) < idle + firm_force(noise) { continue }

    // The whole way down is a better guide than its top, where a few readings may be off.
    approach = sweep[..at - 1]
    level = steady_offset(approach, noise) else idle
    clear = approach.find_last_where(point => point.force <= level + steady_tolerance(noise))
    return if clear is some(last) { last + 1 } else { 0 }
  }

  // A log that begins on the way up has a press of just one point.
  if sweep is [only] and only.force >= firm_force(noise) { 0 } else { none }
}
