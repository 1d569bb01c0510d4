// Aligns one press or release. Each has its own zero for travel and force, which cancels the rig's
// backlash and drift.
import ./contacts
import ./curves { Curve }
import ./flexes
import ./glitches
import ./points { Point }
import ./readings { Reading }
import ./repeats
import ./setups { Setup }
import ./stats
import ./stops
import ./thresholds { preload_travel, shortest_key, widest_gap }
import ./touches
import ./travels { Travel }
import ./wild_tops { Evidence }

pub type Sweep {
  pub readonly top: Int,             // The highest reading, on the rig's scale.
  pub readonly touch: Int,           // On the rig's scale.
  pub readonly evidence: Evidence?,  // For the touch, if the readings there are far apart.
  pub readonly zero: Int,            // The median of the forces that were read clear of the key.
  pub readonly idle: List<Int>,      // Those forces, less their median.
  pub readonly curve: Curve,
  pub readonly bending: Int,  // How far the rig has bent at the curve's end.
  pub readonly spike: Int,  // How far the force climbs on the hard stop, past the curve's end.
  pub readonly overrun: Int,  // How far the travel goes on past the curve's end.
  pub readonly run_back: Int,  // How far the travel ever goes backward, with the flex taken out.
  pub readonly closed_from: Int?,  // The travel at which the contact closes.
  pub readonly opens_again: Bool,  // Whether it opens below that, before the curve's end.
  pub readonly uncut: ProofOnly<Uncut>,
}
  // No force in the curve is higher than the key's own.
  claim every force in @curve { @uncut.key_reaches(force) }

// All of a sweep from the touch down, with its spikes. The preload is taken up by `preloaded`.
pub data Uncut { trace: List<Point>, preloaded: Size, noise: Int, travel: Travel? }

// Whether the force gets this high before the first spike.
pub spec fn Uncut.key_reaches(self, force: Int) -> Bool {
  @preloaded < @trace.size and any at in 0..@trace.size {
    @trace[at].force >= force
      and not stops.is_past_spike(@trace[@preloaded..], at - @preloaded, @travel, @noise)
  }
}

pub type Unaligned = never_touches | never_clear | too_shallow | no_travel | early_spike | has_gap

// The points of a press or a release, as they were `logged`, and as a `sweep` without wild
// readings. `first` is the first that's on the key, and `zero` is the median force before it.
pub data Cleaned { logged: List<Point>, sweep: List<Point>, first: Size, zero: Int }

// This much of aligning needs no key, so it suits a solid block too.
pub fn clean(readings: [Reading], noise: Int) -> Cleaned {
  logged = points.merge(glitches.mend_pauses(readings, noise))
  sweep = glitches.remove(logged, noise)
  first = touches.first_touch(sweep, noise) else fail Unaligned.never_touches
  zero = stats.median(sweep[..first].map(point => point.force)) else fail Unaligned.never_clear
  Cleaned { logged, sweep, first, zero }
}

pub fn align(readings: [Reading], setup: Setup) -> Sweep {
  claim if succeeds { result.uncut.travel == setup.travel }

  Setup { noise, travel, flex } = setup
  Cleaned { logged, sweep, first, zero } = clean(readings, noise)
  for at in first..sweep.size {
    if sweep[at].position - sweep[at - 1].position > widest_gap { fail Unaligned.has_gap }
  }

  clear = sweep[..first]
  open_level = clear.count(point => point.contact) * 2 > clear.size
  touch = stats.mean([sweep[first - 1].position, sweep[first].position])
  probe = [Point { position: 0, force: 0, contact: open_level }]
    + sweep[first..].map(p => Point { ..p, position: p.position - touch, force: p.force - zero })
  trace = flexes.take_out(probe, flex)

  preloaded =
    trace.find_where(point => point.position >= preload_travel) else fail Unaligned.too_shallow
  stop = stops.find(probe, trace, preloaded, setup) else fail Unaligned.early_spike
  foot = stop.foot
  if trace[foot].position < shortest_key and foot < trace.size - 1 { fail Unaligned.no_travel }
  peak = trace[foot..].max_by(point => point.force) else panic("the foot is a point")
  contact = contacts.follow(readings, sweep[first..], trace, open_level)

  Sweep {
    top: sweep[0].position,
    touch,
    evidence: wild_tops.evidence(logged, sweep, first, noise),
    zero,
    idle: clear.map(point => point.force - zero),
    curve: curves.resample(without_toe(trace[..foot + 1])),
    bending: probe[foot].position - trace[foot].position,
    spike: if stop.has_spike { peak.force - trace[foot].force } else { 0 },
    overrun: trace[trace.size - 1].position - trace[foot].position,
    run_back: flexes.run_back(probe, flex),
    closed_from: contact.closed_from(),
    opens_again: contact.opens_again(foot),
    uncut: proof_only(Uncut { trace, preloaded, noise, travel }),
  }
}

// The last force before the steep climb may be partway up the spike already, since the stop seldom
// falls right on a reading. So it's held to the slope that led up to it. A slow gauge repeats each
// force over several points.
fn without_toe(key: [Point]) -> List<Point> {
  require not key.is_empty()
  claim result.size == key.size
  claim every at in 0..key.size { result[at].force <= key[at].force }

  // The first point is the touch, which isn't a reading, and may round to the position of one.
  var changes = repeats.changes(key[1..])
  changes.dedup_by(point => point.position)  // A travel that stands still gives no slope.
  [.., earlier, before, toe] = changes else return key
  if key[key.size - 1].position - toe.position > repeats.longest_repeat { return key }

  rise = max(before.force - earlier.force, 0)
  most =
    before.force + rise * (toe.position - before.position) / (before.position - earlier.position)
  key.map(p => if p.position < toe.position { p } else { Point { ..p, force: min(p.force, most) } })
}

// A light spring, or any spring on a gauge that reads low, can pass for the gauge's zero. Such a
// sweep shows no preload, and at its top a sweep that rose higher was already pushing on the key.
pub fn Sweep.stays_on_key(self, higher: Sweep, noise: Int) -> Bool {
  @top > higher.touch
    and @zero - higher.zero > thresholds.steady_tolerance(noise)
    and curves.force_at(@curve, preload_travel) < thresholds.firm_force(noise)
}
