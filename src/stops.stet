// Finds the hard stop in one press or release. stops/ has the three searches: `by_travel` if the
// key's travel was given, `guessed` if not, and then `backward` in case the flex is too large.
import ./points { Point }
import ./setups { Setup }
import ./stops/backward
import ./stops/by_travel
import ./stops/guessed
import ./travels { Travel }
import ./units { gf, mm }

// Springs are under 30 gf/mm, and even a cushioned stop is well over this.
const stop_stiffness = 100 * gf / mm

// `foot` is the last point of the key's travel. If no spike starts there, the key shows no further.
pub data Stop { foot: Size, has_spike: Bool }

// `trace` is `probe` with the flex taken out, and its preload is taken up by the point `preloaded`.
// Returns none if there's a spike too early for the travel.
pub fn find(probe: [Point], trace: [Point], preloaded: Size, setup: Setup) -> Stop? {
  require preloaded < trace.size and probe.size == trace.size
  claim if result is some(stop) {
    stop.foot < trace.size
      and not is_past_spike(trace[preloaded..], stop.foot - preloaded, setup.travel, setup.noise)
  }

  stop = if setup.travel is some(travel) {
    try by_travel.find(trace[preloaded..], travel, setup.noise)
  } else {
    Stop { foot: guessed.find(trace[preloaded..], setup.noise), has_spike: true }
  }

  foot = preloaded + stop.foot
  earlier = backward.find(probe[..foot + 1], setup) else return Stop { ..stop, foot }
  if setup.travel is none { Stop { ..stop, foot: earlier } } else { none }
}

// Whether a spike that has to be cut off starts before the point `at`.
pub spec fn is_past_spike(sweep: [Point], at: Int, travel: Travel?, noise: Int) -> Bool {
  match travel {
    none => guessed.is_past_spike(sweep, at, noise)
    some(known) => by_travel.is_past_spike(sweep, at, known, noise)
  }
}

// This falls all along a spring, and rises only where the force climbs as it does at a hard stop.
pub fn leveled(point: Point) -> Int { point.force - stop_stiffness * point.position }

// How much more the force rises than it would at 100 gf/mm.
pub spec fn excess_rise(from: Point, to: Point) -> Int {
  to.force - from.force - 100 * (to.position - from.position)
}

// A steep climb begins at `foot`, and keeps up 100 gf/mm on average all the way to `top`.
pub spec fn climbs_steeply(sweep: [Point], foot: Int, top: Int) -> Bool {
  0 <= foot < top < sweep.size
    and (every at in 0..foot { excess_rise(sweep[at], sweep[foot]) < 0 })
    and (every at in foot..=top { excess_rise(sweep[foot], sweep[at]) >= 0 })
}
