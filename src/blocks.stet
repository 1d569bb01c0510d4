// Measures the rig's flex from a log of the probe pressing a solid block.
import ./flexes { Flex }
import ./noise as rig_noise
import ./points { Point }
import ./readings { Reading }
import ./strokes
import ./sweeps { Cleaned }
import ./units { gf, mm }

const lightest_fitted = 10 * gf
const least_push = 50 * gf
const fewest_fitted = 3
const furthest_from_line = mm / 10

// A press's flex is kept in nanometers, so that only the mean is rounded noticeably.
const nanometers_per_mm = 1_000_000

// The flex is rounded as it's printed, so that --flex with that number gives the same figures.
const flex_step = mm / 100

// The slope of position against force by least squares, if all the points are near that line.
fn fitted_slope(fitted: [Point]) -> F64? {
  mean_force = fitted.sum(point => F64(point.force)) / F64(fitted.size)
  mean_position = fitted.sum(point => F64(point.position)) / F64(fitted.size)
  centered =
    fitted.map(point => (F64(point.force) - mean_force, F64(point.position) - mean_position))
  spread = centered.sum(((force, _)) => force * force)
  if spread == 0.0 { return none }

  slope = centered.sum(((force, position)) => force * position) / spread
  is_straight = centered.all(((force, position)) => {
    (position - slope * force).abs().round_to(3) <= F64(furthest_from_line)
  })

  if is_straight { slope } else { none }
}

// Returns the press's flex in nanometers, or none if it doesn't count.
fn press_flex(press: [Reading], noise: Int) -> Int? {
  Cleaned { logged, sweep, first, zero } = sweeps.clean(press, noise) catch _ { return none }
  highest = sweep[first..].map(point => point.force - zero).max() else panic("it touches")

  // A wild reading was given its neighbor's force, which is a whole step off the line.
  var fitted = List<Point>()
  for at in first..sweep.size {
    force = sweep[at].force - zero
    if sweep[at] == logged[at] and force >= lightest_fitted and 10 * force <= 9 * highest {
      fitted.push(sweep[at])
    }
  }

  if highest < least_push or fitted.size < fewest_fitted { return none }
  flex = try fitted_slope(fitted) * F64(flexes.rated_force) / F64(mm)
  (flex * F64(nanometers_per_mm)).round().to_int(0, flexes.option.most * nanometers_per_mm / mm)
}

fn mean_flex(log: [Reading]) -> Flex? {
  // A stiff rig's force climbs in large steps, which would pass for a coarse gauge. In a short log,
  // so would the corner at the touch for roughness, and then hide readings that have to be fitted.
  all = strokes.split(log)
  noise = min(rig_noise.from_roughness(rig_noise.passes(all)), lightest_fitted)

  counted = all.filter_map(stroke => press_flex(stroke.way_down(), noise))
  if counted.is_empty() { return none }
  step = flex_step * nanometers_per_mm / mm
  (counted.sum() + counted.size * step / 2) / (counted.size * step) * flex_step
}

// Returns none if no press counts.
pub fn measure(take log: List<Reading>) -> Flex? {
  claim if result is some(flex) { flex % 10 == 0 }

  readings.either_way(log, way => mean_flex(way), flex => flex is not none)
}
