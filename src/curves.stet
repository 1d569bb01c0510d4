// Forces on the common travel scale, which starts at the first touch.
import ./points { Point }
import ./stats
import ./units { mm }

pub const step = mm / 100

// The force at each step of travel, from the first touch to the foot of the hard stop.
pub type Curve = List<Int> where it.size > 0

pub fn length(curve: Curve) -> Int { (curve.size - 1) * step }

// Past its own hard stop, a curve keeps its last force. That lets it be averaged with a slightly
// longer one, with no spike and no jump.
pub fn force_at_step(curve: Curve, at: Size) -> Int { curve[min(at, curve.size - 1)] }

pub spec fn held(curve: [Int], at: Int) -> Int { curve.get(at) else curve.last() else 0 }

// The positions of `trace` are travels, which rise from zero.
pub fn resample(trace: [Point]) -> Curve {
  require not trace.is_empty() and trace[0].position == 0
  claim every force in result { trace.any(point => force <= point.force) }

  var curve = List<Int>()
  for at in 1..trace.size {
    while curve.size * step < trace[at].position {
      curve.push(points.force_between(trace[at - 1], trace[at], curve.size * step))
    }
  }

  curve + [trace[trace.size - 1].force]
}

pub fn force_at(curve: Curve, travel: Size) -> Int { force_at_step(curve, travel / step) }

pub fn mean(curves: [Curve], size: Size) -> Curve {
  require not curves.is_empty() and size > 0
  claim result.size == size
  claim every at in 0..size {
    result[at] == stats.average(curves.map(curve => held(curve, at)))
  }

  claim every force in result {
    any curve in curves {
      any own in curve { force <= own }
    }
  }

  List.filled_by(size, at => mean_at(curves, at))
}

fn mean_at(curves: [Curve], at: Size) -> Int {
  require not curves.is_empty()
  claim result == stats.average(curves.map(curve => held(curve, at)))
  claim any curve in curves {
    any own in curve { result <= own }
  }

  stats.mean(curves.map(curve => force_at_step(curve, at)))
}

// The work that's done along the curve, in microjoules.
pub fn work(curve: Curve) -> F64 {
  area = (F64(curve.sum()) - F64(curve[0] + curve[curve.size - 1]) / 2.0) * F64(step)
  area / F64(units.gf * mm) * units.microjoules_per_gf_mm
}

test "uneven points are interpolated" {
  trace = [(0, 0), (20, 100), (25, 50), (35, 70)].map(((position, force)) => Point {
    position,
    force,
    contact: false,
  })

  expect resample(trace) == [0, 50, 100, 60, 70]
}
