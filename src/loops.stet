// A loop is a press and a release on one travel scale. It may be one stroke, or a mean of many.
import ./curves { Curve }
import ./judging { CompleteStroke }
import ./stats

pub data Loop {
  press: Curve,
  release: Curve,
  trigger: Int?,  // The travel at which the press closes the contact.
  reset: Int?,    // The travel at which the release opens it.
} where press.size == release.size

pub spec fn Loop.is_under(self, limit: Int) -> Bool {
  (every force in @press { force <= limit }) and (every force in @release { force <= limit })
}

pub fn of_stroke(stroke: CompleteStroke) -> Loop {
  claim result.press == stroke.press.curve
  claim every force in result.release { stroke.release.curve.has(force) }
  claim every at in 0..result.press.size {
    result.release[at] == curves.held(stroke.release.curve, at)
  }

  size = stroke.press.curve.size
  bottom = curves.length(stroke.press.curve)

  // A membrane may close only under the force of the hard stop, where the rig bends but the key
  // goes no further.
  Loop {
    press: stroke.press.curve,
    release: List.filled_by(size, at => curves.force_at_step(stroke.release.curve, at)),
    trigger: stroke.press.closed_from.map(travel => min(travel, bottom)),
    reset: stroke.release.closed_from.map(travel => min(travel, bottom)),
  }
}

pub fn mean(loops: [Loop]) -> Loop {
  require not loops.is_empty()

  // Presses are averaged only with presses, and releases only with releases.
  claim result.press == curves.mean(loops.map(each => each.press), result.press.size)
  claim result.release == curves.mean(loops.map(each => each.release), result.press.size)
  claim result.press.size == stats.average(loops.map(each => each.press.size))
  claim every limit: Int {
    if loops.all(each => each.is_under(limit)) { result.is_under(limit) }
  }

  size = stats.mean(loops.map(each => each.press.size))
  Loop {
    press: curves.mean(loops.map(each => each.press), size),
    release: curves.mean(loops.map(each => each.release), size),
    trigger: mean_if_any(loops.filter_map(each => each.trigger)),
    reset: mean_if_any(loops.filter_map(each => each.reset)),
  }
}

fn mean_if_any(values: [Int]) -> Int? {
  if values.is_empty() { none } else { stats.mean(values) }
}

pub fn Loop.bottom(self) -> Int { curves.length(@press) }

// The work of the press that the release doesn't give back, in microjoules.
pub fn Loop.energy_lost(self) -> F64 { curves.work(@press) - curves.work(@release) }
