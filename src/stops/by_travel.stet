// Finds the hard stop of a key whose travel is known.
import ../points { Point }
import ../repeats
import ../stops { Stop, climbs_steeply, excess_rise, leveled }
import ../thresholds
import ../travels { Travel }
import ../units { gf }

// A hard stop starts within an eighth of the travel, either way.
pub fn earliest(travel: Travel) -> Int { travel - travel / 8 }
pub fn latest(travel: Travel) -> Int { travel + travel / 8 }

// Finds the first spike that starts about where the travel ends. Returns none if a climb that's too
// tall to be part of the key comes before that.
pub fn find(sweep: [Point], travel: Travel, noise: Int) -> Stop? {
  require not sweep.is_empty()
  claim if result is some(stop) {
    stop.foot < sweep.size and not is_past_spike(sweep, stop.foot, travel, noise)
  }

  claim if result is some(stop) and stop.has_spike {
    is_near_spike(sweep, stop.foot, travel, noise)
  }

  // The climb that's being followed starts at `foot`, and is steep as far as `top`.
  var foot = 0, top = 0, highest = sweep[0].force, highest_to_foot = highest
  var first_foot: Size? = none  // Of the first climb near the travel that's tall enough.
  for at, point in sweep {
    invariant foot == 0 and at == 0 or foot < at
    invariant every after in foot..at { excess_rise(sweep[foot], sweep[after]) >= 0 }
    invariant if sweep[foot].position < earliest(travel) {
      every after in foot..at { sweep[after].position < travel }
    }

    invariant any before in 0..max(at, 1) { sweep[before].force == highest }
    invariant any before in 0..=foot { sweep[before].force == highest_to_foot }
    invariant not is_past_spike(sweep, foot, travel, noise)
    invariant every end in 0..at {
      every start in 0..end { not is_spike_for_travel(sweep, start, end, travel, noise) }
    }

    if sweep[foot].position > latest(travel) { break }
    highest = max(highest, point.force)
    is_early = sweep[foot].position < earliest(travel)
    if leveled(point) < leveled(sweep[foot])
        or (is_early and ends_climb(sweep[top], point, noise)) {
      (foot, top, highest_to_foot) = (at, at, highest)
    } else if is_early {
      if point.force - highest_to_foot >= max(thresholds.tallest_bump, noise) { return none }

      // This climb runs on into the stop, so there's no telling where the spike starts.
      if point.position >= travel { break }
      if leveled(point) > leveled(sweep[top]) { top = at }
    } else if point.force - sweep[foot].force >= thresholds.firm_force(noise) {
      first = first_foot else foot
      first_foot = first

      // A climb that stays under an earlier bump is a second bump, if it falls back before one that
      // goes higher.
      if point.force > highest_to_foot {
        has_held = sweep[foot].force - sweep[first].force >= thresholds.firm_force(noise)
        return Stop { foot: if has_held { first } else { foot }, has_spike: true }
      }
    }
  }

  Stop { foot: first_foot else foot, has_spike: first_foot is not none }
}

// A second spring keeps the force up, so its climb has to be ended before the stop's can start.
fn ends_climb(top: Point, point: Point, noise: Int) -> Bool {
  leveled(top) - leveled(point) > noise and not repeats.is_repeat(top, point)
}

// A climb that has to be cut off. It keeps up 100 gf/mm, and passes all the force before it by 10
// gf and the noise. It starts at the travel or later, or in the last eighth if it's clear of
// earlier climbs.
spec fn is_spike_for_travel(sweep: [Point], foot: Int, top: Int, travel: Int, noise: Int) -> Bool {
  0 <= foot < top < sweep.size
    and (every at in foot..=top { excess_rise(sweep[foot], sweep[at]) >= 0 })
    and (every at in 0..=foot { sweep[top].force - sweep[at].force >= max(10 * gf, noise) })
    and (sweep[foot].position >= travel
      or (8 * sweep[foot].position >= 7 * travel and climbs_steeply(sweep, foot, top)))
}

pub spec fn is_past_spike(sweep: [Point], at: Int, travel: Int, noise: Int) -> Bool {
  any foot in 0..at {
    any top in 0..sweep.size { is_spike_for_travel(sweep, foot, top, travel, noise) }
  }
}

// A steep climb of 10 gf and the noise starts at `foot`, which is within an eighth of the travel.
spec fn is_near_spike(sweep: [Point], foot: Int, travel: Int, noise: Int) -> Bool {
  0 <= foot < sweep.size
    and 7 * travel <= 8 * sweep[foot].position <= 9 * travel
    and any top in foot..sweep.size {
      sweep[top].force - sweep[foot].force >= max(10 * gf, noise)
        and excess_rise(sweep[foot], sweep[top]) >= 0
    }
}
