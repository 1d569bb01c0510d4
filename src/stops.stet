// Finds the hard stop of a key whose travel is known, where `landmarks.hard_stop` has to guess.
import ./landmarks { leveled }
import ./points { Point }
import ./travels { Travel }
import ./units { mm }

// A slow gauge may repeat a force for this far, however steep the climb is.
const longest_repeat = mm / 4

// `foot` is the last point of the key's travel. If no spike starts there, the key shows no further.
pub data Stop { foot: Size, has_spike: Bool }

// A hard stop starts within an eighth of the travel, either way.
fn earliest(travel: Travel) -> Int { travel - travel / 8 }
pub fn latest(travel: Travel) -> Int { travel + travel / 8 }

// Finds the first spike that starts about where the travel ends. Returns none if a climb that's too
// tall to be part of the key comes before that.
pub fn find(sweep: [Point], travel: Travel, noise: Int) -> Stop? {
  require not sweep.is_empty()

  // The climb that's being followed starts at `foot`, and is steep as far as `top`.
  var foot = 0, top = 0, highest = sweep[0].force, highest_to_foot = highest
  var first_low: Size? = none
  for at, point in sweep {
    if sweep[foot].position > latest(travel) { break }
    highest = max(highest, point.force)
    is_early = sweep[foot].position < earliest(travel)
    if leveled(point) < leveled(sweep[foot])
        or (is_early and ends_climb(sweep[top], point, noise)) {
      (foot, top, highest_to_foot) = (at, at, highest)
    } else if is_early {
      if point.force - highest_to_foot >= max(landmarks.tallest_bump, noise) { return none }

      // This climb runs on into the stop, so there's no telling where the spike starts.
      if point.position >= travel { break }
      if leveled(point) > leveled(sweep[top]) { top = at }
    } else if point.force - sweep[foot].force >= landmarks.firm_force(noise) {
      if point.force > highest_to_foot { return Stop { foot, has_spike: true } }

      // A climb that stays under an earlier bump may be a second bump, if a higher one follows.
      if first_low is none { first_low = foot }
    }
  }

  Stop { foot: first_low else foot, has_spike: first_low is not none }
}

// A second spring keeps the force up, so its climb has to be ended before the stop's can start.
fn ends_climb(top: Point, point: Point, noise: Int) -> Bool {
  is_repeat = point.force == top.force and point.position - top.position <= longest_repeat
  leveled(top) - leveled(point) > noise and not is_repeat
}
