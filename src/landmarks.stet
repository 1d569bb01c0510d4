// Finds the first touch, the hard stop and the contact's change in one press or release.
import ./points { Point }
import ./stats
import ./units { gf, mm }

// A steady force that's lighter than any switch's spring is an error in the gauge's zero.
pub const largest_offset = 15 * gf
const steady_distance = mm / 20

// Springs are under 30 gf/mm, and even a cushioned stop is well over this.
const stop_stiffness = 100 * gf / mm

// The travel of a full-size switch. What lies further down may be the stop giving way.
pub const full_travel = 4 * mm

// No bump climbs this far above the rest of a press.
pub const tallest_bump = 150 * gf

// A rise in force that can't be noise, or a brush against the probe.
pub fn firm_force(noise: Int) -> Int { max(10 * gf, noise) }

pub fn steady_tolerance(noise: Int) -> Int { max(gf, noise / 2) }

// The force that most of these points agree on, if it's light enough to be the gauge's offset.
fn steady_offset(stretch: [Point], noise: Int) -> Int? {
  forces = stretch.map(point => point.force)
  level = try stats.median(forces)
  steady = forces.count(force => (force - level).abs() <= steady_tolerance(noise))
  if steady * 3 > forces.size * 2 and level <= largest_offset { level } else { none }
}

// What the gauge reads with no load. It's taken as zero unless the top of the sweep shows
// otherwise.
pub fn idle_force(sweep: [Point], noise: Int) -> Int {
  last =
    sweep.find_where(point => point.position >= sweep[0].position + steady_distance) else return 0
  steady_offset(sweep[..last + 1], noise) else 0
}

// Returns the first point at which the probe is on the key, or none if it never is. This works back
// from a firm push, so that a tremor on the way down isn't taken for the touch.
pub fn first_touch(sweep: [Point], noise: Int) -> Size? {
  idle = idle_force(sweep, noise)
  for at in 1..sweep.size {
    if min(sweep[at - 1].force, sweep[at].force) < idle + firm_force(noise) { continue }

    // The whole way down is a better guide than its top, where a few readings may be off.
    approach = sweep[..at - 1]
    level = steady_offset(approach, noise) else idle
    clear = approach.find_last_where(point => point.force <= level + steady_tolerance(noise))
    return if clear is some(last) { last + 1 } else { 0 }
  }

  // A log that begins on the way up has a press of just one point.
  if sweep is [only] and only.force >= firm_force(noise) { 0 } else { none }
}

// Returns the last point of the key's travel. A stop that gives way, or a motor that slips on it,
// makes several spikes, and the travel ends at the first.
pub fn hard_stop(sweep: [Point], noise: Int) -> Size {
  require not sweep.is_empty()
  claim result < sweep.size and not is_past_spike(sweep, result, noise)

  // The travel isn't cut anywhere but at the start of a steep climb.
  claim result == sweep.size - 1 or climbs_steeply(sweep, result, result + 1)

  last_foot = foot_of_last_spike(sweep, noise)
  travel = min(last_foot.map(foot => sweep[foot].position) else full_travel, full_travel)
  foot_of_first_spike(sweep, travel, noise) else last_foot else foot_of_spike(sweep)
}

// Finds the spike that the sweep ends on. A gauge may top out, so the force can stay level after
// it.
fn foot_of_last_spike(sweep: [Point], noise: Int) -> Size? {
  require not sweep.is_empty()
  claim if result is some(foot) { climbs_steeply(sweep, foot, foot + 1) }

  last = sweep[sweep.size - 1]
  climbing =
    try sweep.find_last_where(point => (point.force - last.force).abs() > steady_tolerance(noise))
  foot = foot_of_spike(sweep[..climbing + 2])
  if foot <= climbing and last.force - sweep[foot].force >= firm_force(noise) { foot } else { none }
}

// Finds the first steep climb that's too tall to be a bump, on a key with about this much travel.
// Nothing after that climb is looked at, so the stop may then do anything.
fn foot_of_first_spike(sweep: [Point], travel: Int, noise: Int) -> Size? {
  require not sweep.is_empty() and travel <= full_travel
  claim if result is some(foot) { climbs_steeply(sweep, foot, foot + 1) }
  claim not is_past_spike(sweep, result else sweep.size, noise)

  var foot = 0, highest = sweep[0].force, highest_to_foot = highest
  for at, point in sweep {
    invariant foot == 0 and at == 0 or foot < at
    invariant every before in 0..foot { excess_rise(sweep[before], sweep[foot]) < 0 }
    invariant any before in 0..max(at, 1) { sweep[before].force == highest }
    invariant any before in 0..=foot { sweep[before].force == highest_to_foot }
    invariant every top in 0..at {
      every start in 0..top { not is_spike(sweep, start, top, noise) }
    }

    highest = max(highest, point.force)
    if leveled(point) < leveled(sweep[foot]) {
      (foot, highest_to_foot) = (at, highest)
    } else if point.force >= spike_force(sweep[foot], highest_to_foot, travel, noise) {
      return foot
    }
  }

  none
}

// The force that a steep climb from `foot` has to reach to be a spike, where `highest` is the most
// that came before the climb. The further down it is, the less likely a bump is.
pub fn spike_force(foot: Point, highest: Int, travel: Int, noise: Int) -> Int {
  (least, most) = (highest + firm_force(noise), highest + max(tallest_bump, noise))
  if 8 * foot.position >= 7 * travel { return least }
  if 3 * foot.position >= 2 * travel { (foot.force * 3 / 2).clamp(least, most) } else { most }
}

// This falls all along a spring, and rises only where the force climbs as it does at a hard stop.
pub fn leveled(point: Point) -> Int { point.force - stop_stiffness * point.position }

// Returns the last point before the force starts to climb as steeply as it does at a hard stop.
fn foot_of_spike(sweep: [Point]) -> Size {
  require not sweep.is_empty()
  claim result < sweep.size

  // The climb from here to any later point is steep, and the climb to here never was.
  claim every at in result..sweep.size { excess_rise(sweep[result], sweep[at]) >= 0 }
  claim every at in 0..result { excess_rise(sweep[at], sweep[result]) < 0 }

  sweep.find_min_by(leveled) else panic("the sweep has a point")
}

// How much more the force rises than it would at 100 gf/mm.
pub spec fn excess_rise(from: Point, to: Point) -> Int {
  to.force - from.force - 100 * (to.position - from.position)
}

// A steep climb begins at `foot`, and keeps up 100 gf/mm on average all the way to `top`.
pub spec fn climbs_steeply(sweep: [Point], foot: Int, top: Int) -> Bool {
  0 <= foot < top < sweep.size
    and (every at in 0..foot { excess_rise(sweep[at], sweep[foot]) < 0 })
    and (every at in foot..=top { excess_rise(sweep[foot], sweep[at]) >= 0 })
}

// A climb that's a spike on any key. It passes all the force before it by the noise, and by 150 gf.
// From 3.5 mm down, 10 gf is enough, as it is from 2.67 mm if the climb raises the force by half.
pub spec fn is_spike(sweep: [Point], foot: Int, top: Int, noise: Int) -> Bool {
  climbs_steeply(sweep, foot, top) and every at in 0..=foot {
    sweep[top].force - sweep[at].force >= max(noise, least_rise(sweep[foot], sweep[top]))
  }
}

spec fn least_rise(foot: Point, top: Point) -> Int {
  is_late = foot.position >= 3500 or (foot.position >= 2670 and 2 * top.force >= 3 * foot.force)
  if is_late { 10 * gf } else { 150 * gf }
}

pub spec fn is_past_spike(sweep: [Point], at: Int, noise: Int) -> Bool {
  any foot in 0..at {
    any top in 0..sweep.size { is_spike(sweep, foot, top, noise) }
  }
}

pub proof fn a_taller_spike_has_the_same_foot(sweep: [Point], taller: [Point]) {
  require not sweep.is_empty(), taller.size == sweep.size
  require every at in 0..sweep.size {
    taller[at].position == sweep[at].position and taller[at].force >= sweep[at].force
  }

  require every at in 0..=foot_of_spike(sweep) { taller[at].force == sweep[at].force }

  claim foot_of_spike(taller) == foot_of_spike(sweep)
}

// Returns the first point at which the contact is closed. That's the cut into an open part and a
// closed part that disagrees with the fewest points, so bounces and dropouts hardly move it.
pub fn first_closed(sweep: [Point], open_level: Bool) -> Size? {
  var best: Size? = none, best_lead = 0, closed_lead = 0
  for at, point in reverse sweep {
    closed_lead += if point.contact == open_level { -1 } else { 1 }
    if closed_lead > 0 and closed_lead >= best_lead { (best, best_lead) = (at, closed_lead) }
  }

  best
}
