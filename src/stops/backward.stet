// Finds a stop that too large a flex has moved up the key, where it would pass for a bump if it
// yields. It gives itself away by running back, which no key does while it's being pushed.
import ../flexes { Flex, bending }
import ../points { Point }
import ../repeats
import ../setups { Setup }
import ../thresholds
import ./by_travel
import ./guessed

// Returns the foot of the first climb that runs back, and that would be a spike where it may really
// start. The positions of `probe` are the probe's distances past the touch.
pub fn find(probe: [Point], setup: Setup) -> Size? {
  claim if result is some(foot) { foot < probe.size }

  (flex, noise) = (setup.flex, setup.noise)
  if flex == 0 { return none }
  start = try probe.find_where(point => point.position >= thresholds.preload_travel)
  var foot = start, fresh = start, highest = probe[start].force, highest_to_foot = highest
  for at in start + 1..probe.size {
    // A slow gauge's stale force makes the travel run ahead, and then back, with any flex.
    point = probe[at]
    if repeats.is_repeat(probe[fresh], point) { continue }
    (fresh, highest) = (at, max(highest, point.force))

    back = unbent(probe[foot], flex) - unbent(point, flex)
    if back <= 0 {
      (foot, highest_to_foot) = (at, highest)
    } else if back > bending(flex, noise) {
      real_foot = Point { ..probe[foot], position: real_travel(probe[foot], point, flex, noise) }
      if would_be_stop(real_foot, point.force, highest_to_foot, setup) { return foot }
    }
  }

  none
}

// Unlike a travel, this may be negative, as it is for all of a short key with far too much flex.
fn unbent(point: Point, flex: Flex) -> Int { point.position - bending(flex, point.force) }

// How far down the key may be, at the foot of a climb that runs back by more than the noise can.
fn real_travel(foot: Point, top: Point, flex: Flex, noise: Int) -> Int {
  back = unbent(foot, flex) - unbent(top, flex)

  // A flex that's plainly too large says nothing about where the key is.
  if back > flexes.most_run_back { return foot.position }

  // Each gram before the climb was overcorrected by as much as each gram on it.
  unbent(foot, flex) + (back - bending(flex, noise)) * foot.force / (top.force - foot.force)
}

// Whether a climb from `foot` to `force` is the stop, where `highest` is the most that came before.
fn would_be_stop(foot: Point, force: Int, highest: Int, setup: Setup) -> Bool {
  if setup.travel is some(known) {
    foot.position >= by_travel.earliest(known)
      and force - highest >= thresholds.firm_force(setup.noise)
  } else {
    foot.position >= thresholds.shortest_key
      and force >= guessed.spike_force(foot, highest, thresholds.full_travel, setup.noise)
  }
}
