// Forces on the common travel scale, which starts at the first touch.
import ./points { Point }
import ./units { mm }

pub const step = mm / 100

// The force at each step of travel, from the first touch to the foot of the hard stop.
pub type Curve = List<Int> where it.size > 0

pub fn length(curve: Curve) -> Int { (curve.size - 1) * step }

// Past its own hard stop, a curve keeps its last force. That lets it be averaged with a slightly
// longer one, with no spike and no jump.
pub fn force_at_step(curve: Curve, at: Size) -> Int { curve[min(at, curve.size - 1)] }

// The positions of `trace` are travels, which rise from zero.
pub fn resample(trace: [Point]) -> Curve {
  require not trace.is_empty() and trace[0].position == 0

  var curve = List<Int>()
  for at in 1..trace.size {
    while curve.size * step < trace[at].position {
      curve.push(points.force_between(trace[at - 1], trace[at], curve.size * step))
    }
  }

  curve + [trace[trace.size - 1].force]
}

test "uneven points are interpolated" {
  trace = [(0, 0), (20, 100), (25, 50), (35, 70)].map(((position, force)) => Point {
    position,
    force,
    contact: false,
  })

  expect resample(trace) == [0, 50, 100, 60, 70]
}
