// Guesses the hard stop from the force alone, when the key's travel isn't known.
import ../points { Point }
import ../stops { climbs_steeply, excess_rise, leveled }
import ../thresholds { firm_force, full_travel, steady_tolerance, tallest_bump }
import ../units { gf }

// Returns the last point of the key's travel. A stop that gives way, or a motor that slips on it,
// makes several spikes, and the travel ends at the first.
pub fn find(sweep: [Point], noise: Int) -> Size {
  require not sweep.is_empty()
  claim result < sweep.size and not is_past_spike(sweep, result, noise)

  // The travel isn't cut anywhere but at the start of a steep climb.
  claim result == sweep.size - 1 or climbs_steeply(sweep, result, result + 1)

  last_foot = foot_of_last_spike(sweep, noise)
  travel = min(last_foot.map(foot => sweep[foot].position) else full_travel, full_travel)
  foot_of_first_spike(sweep, travel, noise) else last_foot else foot_of_spike(sweep)
}

// Finds the spike that the sweep ends on. A gauge may top out, so the force can stay level after
// it.
fn foot_of_last_spike(sweep: [Point], noise: Int) -> Size? {
  require not sweep.is_empty()
  claim if result is some(foot) { climbs_steeply(sweep, foot, foot + 1) }

  last = sweep[sweep.size - 1]
  climbing =
    try sweep.find_last_where(point => (point.force - last.force).abs() > steady_tolerance(noise))
  foot = foot_of_spike(sweep[..climbing + 2])
  if foot <= climbing and last.force - sweep[foot].force >= firm_force(noise) { foot } else { none }
}

// Finds the first steep climb that's too tall to be a bump, on a key with about this much travel.
// Nothing after that climb is looked at, so the stop may then do anything.
fn foot_of_first_spike(sweep: [Point], travel: Int, noise: Int) -> Size? {
  require not sweep.is_empty() and travel <= full_travel
  claim if result is some(foot) { climbs_steeply(sweep, foot, foot + 1) }
  claim not is_past_spike(sweep, result else sweep.size, noise)

  var foot = 0, highest = sweep[0].force, highest_to_foot = highest
  for at, point in sweep {
    invariant foot == 0 and at == 0 or foot < at
    invariant every before in 0..foot { excess_rise(sweep[before], sweep[foot]) < 0 }
    invariant any before in 0..max(at, 1) { sweep[before].force == highest }
    invariant any before in 0..=foot { sweep[before].force == highest_to_foot }
    invariant every top in 0..at {
      every start in 0..top { not is_spike_on_any_key(sweep, start, top, noise) }
    }

    highest = max(highest, point.force)
    if leveled(point) < leveled(sweep[foot]) {
      (foot, highest_to_foot) = (at, highest)
    } else if point.force >= spike_force(sweep[foot], highest_to_foot, travel, noise) {
      return foot
    }
  }

  none
}

// The force that a steep climb from `foot` has to reach to be a spike, where `highest` is the most
// that came before the climb. The further down it is, the less likely a bump is.
pub fn spike_force(foot: Point, highest: Int, travel: Int, noise: Int) -> Int {
  (least, most) = (highest + firm_force(noise), highest + max(tallest_bump, noise))
  if 8 * foot.position >= 7 * travel { return least }
  if 3 * foot.position >= 2 * travel { (foot.force * 3 / 2).clamp(least, most) } else { most }
}

// Returns the last point before the force starts to climb as steeply as it does at a hard stop.
fn foot_of_spike(sweep: [Point]) -> Size {
  require not sweep.is_empty()
  claim result < sweep.size

  // The climb from here to any later point is steep, and the climb to here never was.
  claim every at in result..sweep.size { excess_rise(sweep[result], sweep[at]) >= 0 }
  claim every at in 0..result { excess_rise(sweep[at], sweep[result]) < 0 }

  sweep.find_min_by(leveled) else panic("the sweep has a point")
}

// A climb that's a spike on any key. It passes all the force before it by the noise, and by 150 gf.
// From 3.5 mm down, 10 gf is enough, as it is from 2.67 mm if the climb raises the force by half.
spec fn is_spike_on_any_key(sweep: [Point], foot: Int, top: Int, noise: Int) -> Bool {
  climbs_steeply(sweep, foot, top) and every at in 0..=foot {
    sweep[top].force - sweep[at].force >= max(noise, least_rise(sweep[foot], sweep[top]))
  }
}

spec fn least_rise(foot: Point, top: Point) -> Int {
  is_late = foot.position >= 3500 or (foot.position >= 2670 and 2 * top.force >= 3 * foot.force)
  if is_late { 10 * gf } else { 150 * gf }
}

pub spec fn is_past_spike(sweep: [Point], at: Int, noise: Int) -> Bool {
  any foot in 0..at {
    any top in 0..sweep.size { is_spike_on_any_key(sweep, foot, top, noise) }
  }
}

pub proof fn a_taller_spike_has_the_same_foot(sweep: [Point], taller: [Point]) {
  require not sweep.is_empty(), taller.size == sweep.size
  require every at in 0..sweep.size {
    taller[at].position == sweep[at].position and taller[at].force >= sweep[at].force
  }

  require every at in 0..=foot_of_spike(sweep) { taller[at].force == sweep[at].force }

  claim foot_of_spike(taller) == foot_of_spike(sweep)
}
