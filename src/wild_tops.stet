// Deals with wild readings at the top of the key. The force really does jump there, so good
// readings can look wild beside bad ones, and removing the wrong ones moves the touch. There are
// three steps:
// 1. `mend` comes before the glitch filter. With coarse steps, it decides whether a brief load or
//    the gap below it is the wild one, since the filter would take either for a lone wild reading.
// 2. `is_real_load` keeps the filter itself from removing the key's first readings where `mend`
//    has left a dropout after them, as it does with fine steps.
// 3. `doubt` comes once both halves of a stroke are aligned. With coarse steps, it checks them
//    against each other, for what one alone can't show. It mends nothing, and the stroke is
//    skipped.
import ./curves
import ./glitches { Run, most_absurd }
import ./points { Point }
import ./repeats
import ./stats
import ./sweeps { Sweep }
import ./thresholds
import ./touches
import ./units { mm }

// With steps up to this size, a few wild readings can't move the touch far.
const fine_step = mm / 25

// A wild run can move the touch from this many points away. The good points between them are then
// few enough to pass for a run themselves, so this is the longest run twice over.
const near_touch = 2 * most_absurd

// A key's press and release may really differ in length by this much.
const key_play = mm * 3 / 20

// Lengths that are compared with a step are in quarters of it. The readings of two sweeps fall in
// different places, which can make their lengths differ by a step, or by a step and a half if the
// steps are uneven.
const quarters_by_chance = 6

// Two dropped readings cost two steps. This is halfway from there to what chance can do.
const fewest_quarters_dropped = 7

// This is halfway from the longest wild run to one more reading, which is taken to be real.
const most_quarters_dropped = 4 * most_absurd + 2

// Just above the key, a brief load and the brief gap below it each look wild beside the other. If
// the load has the key's own force, the gauge dropped out in the gap. Otherwise the load is wild.
pub fn mend(sweep: [Point], noise: Int) -> List<Point> {
  var mended = copy sweep
  idle = touches.idle_force(sweep, noise)
  loaded = idle + thresholds.firm_force(noise)
  var top = first_lasting_load(sweep, loaded) else return mended
  if top == 0 or sweep[top].position - sweep[top - 1].position <= fine_step { return mended }

  lasting = sweep[top..=top + most_absurd].map(point => point.force - idle)
  key = stats.median(lasting) else panic("the load has points")
  while mended[..top].find_last_where(point => point.force >= loaded) is some(last) {
    gap = Run { start: last + 1, end: top }
    if gap.end - gap.start > most_absurd { break }
    above = mended[..last].find_last_where(point => point.force < loaded)
    load = Run { start: above.map(at => at + 1) else 0, end: gap.start }
    if could_lead_to(mended[last].force - idle, key) and gap.is_wild(mended, noise) {
      gap.mend(edit mended)
      top = load.start
    } else if load.start > 0 and load.is_wild(mended, noise) {
      load.mend(edit mended)
    } else {
      break
    }
  }

  mended
}

// Finds the first of more points in a row with this much force than could be wild.
fn first_lasting_load(sweep: [Point], force: Int) -> Size? {
  for at in 0..sweep.size - most_absurd {
    if sweep[at..=at + most_absurd].all(point => point.force >= force) { return at }
  }

  none
}

// A key's force may double on its way up a bump, and falls less.
fn could_lead_to(force: Int, later: Int) -> Bool { later <= 2 * force and 3 * force <= 4 * later }

// If the gauge drops out just after the touch, the first good readings stand alone too. They're
// known by their force, which comes back to within a quarter sooner than they lasted.
pub fn is_real_load(run: Run, sweep: [Point]) -> Bool {
  (clear, last) = (max(sweep[run.start - 1].force, sweep[run.end].force), sweep[run.end - 1].force)
  following = sweep[run.end..].first_items(run.end - run.start)
  clear <= thresholds.largest_offset
    and following.any(point => 4 * (point.force - last).abs() < last - clear)
}

// Where wild readings were removed. Those that are next to the touch could be on either side of it.
pub type Wild = not_near | near | next_to_touch

// `step` is how far the probe moves between the gauge's values, at the touch.
pub data Evidence { step: Int, wild: Wild }

// `first` is the first point on the key. Returns none if the step to it is fine.
pub fn evidence(logged: [Point], cleaned: [Point], first: Size, noise: Int) -> Evidence? {
  step = logged[first].position - logged[first - 1].position
  if step <= fine_step { return none }

  var wild = Wild.not_near
  for at in max(first - near_touch, 0)..min(first + near_touch, logged.size) {
    if (logged[at].force - cleaned[at].force).abs() < thresholds.firm_force(noise) { continue }
    if wild is :not_near { wild = :near }
    if first - 1 <= at <= first { wild = :next_to_touch }
  }

  Evidence { step: max(step, repeats.shortest_hold(logged[first..])), wild }
}

// Why a stroke's touch can't be trusted. A key that sticks has a late start too.
pub type Doubt = unconfirmed_mend | late_start

pub fn doubt(press: Sweep, release: Sweep, noise: Int) -> Doubt? {
  if is_unconfirmed(press, release) { return :unconfirmed_mend }
  is_late = starts_late(press, release, noise) or starts_late(release, press, noise)
  if is_late { :late_start } else { none }
}

// Backlash shifts a whole sweep, so it's the lengths that have to agree, and not the touches.
fn shortfall(sweep: Sweep, other: Sweep) -> Int {
  curves.length(other.curve) - curves.length(sweep.curve)
}

// Whether wild readings were removed near a touch, and the other half of the stroke doesn't show
// that they were the right ones. Removing the wrong ones costs two steps or more. Next to the touch
// it may cost just one, so there the lengths have to be nearer to equal than to that.
fn is_unconfirmed(press: Sweep, release: Sweep) -> Bool {
  (some(down), some(up)) = (press.evidence, release.evidence) else return false
  (difference, step) = (shortfall(press, release).abs(), max(down.step, up.step))
  match (down.wild, up.wild) {
    (:next_to_touch, :next_to_touch) => true
    (:next_to_touch, _) | (_, :next_to_touch) => 2 * difference > step
    (:near, _) | (_, :near) => 4 * difference > quarters_by_chance * step
    (:not_near, :not_near) => false
  }
}

// Whether a sweep jumps onto the key two or three readings after the other has. Then either its own
// readings there dropped out, or the other's are wild and have a force that a key could have.
fn starts_late(sweep: Sweep, other: Sweep, noise: Int) -> Bool {
  (some(own), some(others)) = (sweep.evidence, other.evidence) else return false
  (missing, step) = (shortfall(sweep, other), max(own.step, others.step))
  is_short_by_a_run = missing > key_play
    and fewest_quarters_dropped * step <= 4 * missing <= most_quarters_dropped * step

  // The lengths may differ at the stop instead, and then the touches are within half a step.
  is_short_at_top = 2 * (sweep.touch - other.touch) > step

  // A reading is half a step from a touch. So these are this sweep's first one on the key, and the
  // other's last before that.
  firm = thresholds.firm_force(noise)
  is_short_by_a_run
    and is_short_at_top
    and curves.force_at(sweep.curve, step / 2) >= firm
    and curves.force_at(other.curve, missing - step / 2) >= firm
}
