// Measures the rig's noise, as the full height of the band in which a steady force may be read. A
// drop in force that fits inside that band says nothing about the switch.
import random
import ./curves { Curve }
import ./glitches
import ./judging { CompleteStroke }
import ./points { Point }
import ./readings { Reading }
import ./repeats
import ./stats
import ./stops/by_travel
import ./strokes { Stroke }
import ./thresholds
import ./touches
import ./travels { Travel }
import ./units { mm }

// The band reaches three standard deviations either way.
const deviations_in_band = 6

// Closer readings may share their error, as when a gauge smooths its values.
const independent_distance = mm / 20

// Comparing every pair of a long log's presses would be slow, and tell no more.
const most_compared = 10

// The noise from one reading to the next, which any stroke shows.
pub fn quick(strokes: [Stroke], travel: Travel?) -> Int {
  all = passes(strokes, travel)
  max(from_roughness(all), from_resolution(all))
}

// The noise that's too slow to look rough, which it takes aligned strokes to show.
pub fn slow(complete: [CompleteStroke], quick_noise: Int) -> Int {
  // One wild reading would swamp the rest, and the glitch filter can't judge a sweep's top point.
  idle = complete
    .flat_map(stroke => stroke.press.idle[1..] + stroke.release.idle[1..])
    .filter(force => force.abs() < thresholds.firm_force(quick_noise))
  max(from_idle(idle), from_shapes(complete.map(stroke => stroke.press.curve)))
}

// A press or a release. A rig may be far quieter clear of the key, so those points are kept apart.
pub type Pass { readings: [Reading], clear: List<Point>, on_key: List<Point> }

// Leaves out what's deeper than a key can go, where a slipping motor's spikes would pass for noise.
fn Pass.new(readings: [Reading], travel: Travel?) -> Pass {
  sweep = points.merge(readings)

  // The noise isn't known yet. Assuming much of it can only put the touch a little late.
  assumed = thresholds.firm_force(0)
  touch = touches.first_touch(glitches.remove(sweep, assumed), assumed)
    else return Pass { readings, clear: sweep, on_key: [] }
  depth = min(travel.map(by_travel.latest) else thresholds.full_travel, thresholds.full_travel)
  end = sweep.partition_point(point => point.position <= sweep[touch].position + depth)
  Pass { readings, clear: sweep[..touch], on_key: sweep[touch..end] }
}

pub fn passes(strokes: [Stroke], travel: Travel? = none) -> List<Pass> {
  var all = List<Pass>()
  for stroke in strokes {
    all += [Pass(stroke.press, travel), Pass(stroke.release, travel)]
  }

  all
}

// How far each point lies from the line through its neighbors.
fn residuals(stretch: [Point]) -> List<Int> {
  // Repeats look smooth, however wrong their values are.
  sweep = repeats.thinned(stretch)
  highest = sweep.max_by(point => point.force)?.force
  var found = List<Int>()
  for point in sweep {
    first_near = sweep.partition_point(p => p.position <= point.position - independent_distance)
    first_far = sweep.partition_point(p => p.position < point.position + independent_distance)
    before = sweep.get(first_near - 1) else continue
    after = sweep.get(first_far) else continue

    // Many scales snap to zero when they're unloaded, and all top out. Either would pass for a lack
    // of noise.
    is_level = before.force == point.force and point.force == after.force
    if is_level and (point.force == 0 or point.force == highest) { continue }
    found.push((point.force - points.force_between(before, after, point.position)).abs())
  }

  found
}

// The noise that shows as roughness in the curves. What's clear of the key can only raise it.
pub fn from_roughness(all: [Pass]) -> Int {
  on_key = all.flat_map(pass => residuals(pass.on_key))
  clear = all.flat_map(pass => residuals(pass.clear))
  max(band_of(on_key), band_of(on_key + clear))
}

// The noise that would leave these residuals. The median ignores a curve's few real corners.
fn band_of(all: [Int]) -> Int {
  typical = stats.median(all) else return 0

  // For normal noise, the median residual is 0.826 standard deviations.
  band = typical * deviations_in_band * 1000 / 826

  // A short log may look quiet by chance, so this adds about four standard errors of the estimate.
  band + band * 6 / all.size.isqrt()
}

// The smallest change in force between two readings in a row that aren't both clear of the key.
fn Pass.finest_change(self) -> Int? {
  touch = (try @on_key.first()).position
  var finest: Int? = none
  for at in 1..@readings.size {
    (before, after) = (@readings[at - 1], @readings[at])
    change = (after.force - before.force).abs()
    if change > 0 and max(before.position, after.position) >= touch {
      finest = min(change, finest else change)
    }
  }

  finest
}

// A gauge's last digit may be off by one either way. It may have more digits when it's unloaded.
fn from_resolution(all: [Pass]) -> Int {
  finest = all.filter_map(pass => pass.finest_change()).min() else return 0
  2 * finest
}

// The noise in forces that were read clear of the key. This sees vibration that's too slow to look
// rough.
fn from_idle(forces: [Int]) -> Int {
  deviation = stats.deviation(forces) else return 0
  deviation * deviations_in_band
}

// How far two presses typically lie apart, once they're brought to one level. The median ignores a
// click that has moved.
fn typical_gap(press: [Int], other: [Int]) -> Int {
  gaps = List.filled_by(min(press.size, other.size), at => press[at] - other[at])
  level = stats.median(gaps) else panic("a curve has a force")
  stats.median(gaps.map(gap => (gap - level).abs())) else panic("a curve has a force")
}

// A press may be heavier by the same force all along, or by the same share.
fn shape_difference(press: Curve, other: Curve) -> Int {
  size = min(press.size, other.size)
  (mean, other_mean) = (stats.mean(press[..size]), stats.mean(other[..size]))
  if other_mean <= 0 { return typical_gap(press, other) }
  min(typical_gap(press, other), typical_gap(press, other.map(force => force * mean / other_mean)))
}

// The noise that shows as differences in shape between one key's presses. This sees a gauge that
// wanders slowly, even if it snaps to zero when it's clear.
fn from_shapes(presses: [Curve]) -> Int {
  // A regular choice could fall in step with the wander. The seed is fixed, so that runs agree.
  var rng = random.new(1)
  chosen = rng.sample(presses, most_compared)

  var differences = List<Int>()
  for at, press in chosen {
    for other in chosen[..at] { differences.push(shape_difference(press, other)) }
  }

  // For normal noise, two presses are typically 0.954 standard deviations apart.
  typical = stats.median(differences) else return 0
  typical * deviations_in_band * 1000 / 954
}
