// Checks a press's touch against its release's, where steps are so coarse that a few wild readings
// could move it far. Backlash shifts a whole sweep, so it's their lengths that have to agree.
import ./curves
import ./glitches { most_absurd }
import ./points { Point }
import ./sweeps { Sweep }
import ./thresholds
import ./units { mm }

// A key's press and release may really differ in length by this much.
const key_play = mm * 3 / 20

// Where wild readings were removed. Those that are next to the touch could be on either side of it.
pub type Wild = not_near | near | next_to_touch

// `step` is how far the probe moves between the gauge's values, at the touch.
pub data Evidence { step: Int, wild: Wild }

// `first` is the first point on the key. Returns none if the step to it is fine.
pub fn evidence(logged: [Point], cleaned: [Point], first: Size, noise: Int) -> Evidence? {
  step = logged[first].position - logged[first - 1].position
  if step <= glitches.fine_step { return none }

  var wild = Wild.not_near
  for at in max(first - 2 * most_absurd, 0)..min(first + 2 * most_absurd, logged.size) {
    if (logged[at].force - cleaned[at].force).abs() < thresholds.firm_force(noise) { continue }
    if wild is :not_near { wild = :near }
    if first - 1 <= at <= first { wild = :next_to_touch }
  }

  Evidence { step: max(step, shortest_hold(logged[first..])), wild }
}

// A slow gauge holds each of its values for several readings.
fn shortest_hold(sweep: [Point]) -> Int {
  starts = sweep.chunks_by(point => point.force).map(same => same[0].position)
  List.filled_by(starts.size - 1, at => starts[at + 1] - starts[at]).min() else 0
}

// Why a stroke's touch can't be trusted.
pub type Doubt = unconfirmed_mend | late_start

pub fn doubt(press: Sweep, release: Sweep, noise: Int) -> Doubt? {
  if is_unconfirmed(press, release) { return :unconfirmed_mend }
  is_late = starts_late(press, release, noise) or starts_late(release, press, noise)
  if is_late { :late_start } else { none }
}

fn shortfall(sweep: Sweep, other: Sweep) -> Int {
  curves.length(other.curve) - curves.length(sweep.curve)
}

// Whether wild readings were removed near a touch, and the other half of the stroke doesn't show
// that they were the right ones. Lengths may differ by a step from where the readings fall.
// Removing the wrong ones costs two steps or more, or just one if they're next to the touch.
fn is_unconfirmed(press: Sweep, release: Sweep) -> Bool {
  (some(down), some(up)) = (press.evidence, release.evidence) else return false
  (difference, step) = (shortfall(press, release).abs(), max(down.step, up.step))
  match (down.wild, up.wild) {
    (:next_to_touch, :next_to_touch) => true
    (:next_to_touch, _) | (_, :next_to_touch) => 2 * difference > step
    (:near, _) | (_, :near) => 2 * difference > 3 * step
    (:not_near, :not_near) => false
  }
}

// Whether a sweep jumps onto the key two or three readings after the other has. Then either its own
// readings there dropped out, or the other's are wild and have a force that a key could have.
fn starts_late(sweep: Sweep, other: Sweep, noise: Int) -> Bool {
  (some(own), some(others)) = (sweep.evidence, other.evidence) else return false
  (missing, step) = (shortfall(sweep, other), max(own.step, others.step))
  firm = thresholds.firm_force(noise)

  // The counts allow for uneven steps. The lengths may differ at the stop, and not at the touch.
  missing > key_play
    and 7 * step <= 4 * missing <= (4 * most_absurd + 2) * step
    and 2 * (sweep.touch - other.touch) > step
    and curves.force_at(sweep.curve, step / 2) >= firm
    and curves.force_at(other.curve, missing - step / 2) >= firm
}
