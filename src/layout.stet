// Chooses the chart's axes, and keeps its labels apart.
import ./loops { Loop }
import ./units { gf, mm }

pub data Axis { low: Int, high: Int, tick: Int } where tick > 0 and low < high

// The first of 1, 2, 5, 10, 20… times `unit` that covers `span` in ten ticks.
fn tick_for(span: Int, unit: Int) -> Int {
  require unit > 0
  claim unit <= result <= max(unit, span / 4)

  var decade = unit
  loop {
    for factor in [1, 2, 5] {
      if 10 * factor * decade >= span { return factor * decade }
    }

    decade *= 10
  }
}

// A loop ends at the foot of the hard stop, so the spike isn't here to be seen.
pub fn force_axis(all: [Loop]) -> Axis {
  claim every each in all {
    every force in each.press + each.release { force <= result.high }
  }

  // Unless the axis is tiny, some loop reaches two thirds of the way up it.
  claim result.high <= 15 * gf or any each in all {
    any force in each.press + each.release { 3 * force >= 2 * result.high }
  }

  forces = all.flat_map(each => each.press + each.release)
  highest = max(forces.max() else 0, 10 * gf)
  tick = tick_for(highest, gf)

  // Noise may dip just under zero, which isn't worth a whole tick.
  low = if forces.min() is some(lowest) and lowest < -tick / 10 {
    -(-lowest).round_up(tick)
  } else {
    0
  }

  Axis { low, high: (highest + tick / 4).round_up(tick), tick }
}

pub fn travel_axis(all: [Loop]) -> Axis {
  longest = all.map(each => each.bottom()).max() else 0
  tick = tick_for(longest, mm / 10)
  Axis { low: 0, high: longest + tick / 2, tick }
}

// Moves labels from the places that they want, which are in order, until they're `gap` apart and
// between `low` and `high`. A crowd spreads evenly to both sides.
pub fn spread(wanted: [F64], gap: F64, low: F64, high: F64) -> List<F64> {
  var pushed = copy wanted, pulled = copy wanted
  for at in 1..wanted.size { pushed[at] = max(pushed[at], pushed[at - 1] + gap) }
  for at in reverse 1..wanted.size { pulled[at - 1] = min(pulled[at - 1], pulled[at] - gap) }

  List.filled_by(wanted.size, at => {
    (first, last) = (low + gap * F64(at), high - gap * F64(wanted.size - 1 - at))
    max(first, min(last, (pushed[at] + pulled[at]) / 2.0))
  })
}
