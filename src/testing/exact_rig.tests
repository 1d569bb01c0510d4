// A rig that reads a key just at the corners of its curves, so that a test can know every digit of
// the answer. rig.tests takes even steps, and has a real rig's flaws. This one has only flex, and
// shares no code with the program either.

// A stretch of a key's curve, as the count of its readings and each one's step in mm and gf.
pub type Stretch = (Int, F64, F64)

// The travel and force at each reading. The first four take up the preload, over 0.1 mm.
pub fn path_of(preload: F64, stretches: [Stretch]) -> List<(F64, F64)> {
  var path = List.filled_by(4, at => (0.025 * F64(at + 1), preload * F64(at + 1) / 4.0))
  for (count, step, rise) in stretches {
    for _ in 0..count {
      (travel, force) = path[path.size - 1]
      path.push((travel + step, force + rise))
    }
  }

  path
}

// A key's true curves. The readings on its `stop` are taken both ways.
pub data Exact {
  press: List<(F64, F64)>,
  release: List<(F64, F64)>,
  stop: List<Stretch> = [(4, 0.0, 15.0)],
  trigger: F64 = 2.05,
  reset: F64 = 1.85,
}

fn exact_rows(path: [(F64, F64)], flex: F64, closed_from: F64) -> List<Text> {
  rows = path.map(((travel, force)) => {
    "{(1.0 + travel + flex * force / 100.0).to_fixed(3)},{force},{travel > closed_from}\n"
  })

  // The touch is halfway between the readings on either side of it.
  ["{(1.0 - path[0].0 - flex * path[0].1 / 100.0).to_fixed(3)},0,false\n"] + rows
}

// Logs this many strokes on a rig that bends by `flex`, and has no other flaw.
pub fn Exact.log(self, flex: F64, count: Size = 1) -> Text {
  (bottom, force) = @press[@press.size - 1]
  stop = path_of(0.0, @stop)[4..].map(((depth, rise)) => (bottom + depth - 0.1, force + rise))
  down = exact_rows(@press + stop, flex, @trigger)
  up = exact_rows(@release + stop[..stop.size - 1], flex, @reset).reversed()
  top = "0.750,0,false\n"
  "travel,force,contact\n{top}" + "{(down + up).join("")}{top}".repeat(count)
}

// The sheet for a key whose corners are all on whole steps, worked out from its true curves.
pub fn Exact.sheet(self) -> Text {
  var text = "travel_mm,press_gf,release_gf\n0.00,0.0,0.0\n"
  last = (100.0 * @press[@press.size - 1].0).round().to_int() else panic("it has a bottom")
  for step in 1..=last {
    travel = F64(step) / 100.0
    text.add("{travel.to_fixed(2)},{force_on(@press, travel)},{force_on(@release, travel)}\n")
  }

  text
}

fn force_on(path: [(F64, F64)], travel: F64) -> Text {
  next = path.find_where(point => point.0 > travel - 1e-6) else panic("it's above the bottom")
  (from, to) = (if next == 0 { (0.0, 0.0) } else { path[next - 1] }, path[next])
  (from.1 + (to.1 - from.1) * (travel - from.0) / (to.0 - from.0)).to_fixed(1)
}

pub fn exact_linear(preload: F64 = 30.0, steps: Int = 39) -> Exact {
  Exact {
    press: path_of(preload, [(steps, 0.1, 1.0)]),
    release: path_of(preload - 4.0, [(steps, 0.1, 1.0)]),
  }
}

// Its stop gives a little, so that even a rig with no flex moves between readings there.
pub fn firm_linear(preload: F64 = 30.0, steps: Int = 39) -> Exact {
  Exact { ..exact_linear(preload, steps), stop: [(2, 0.1, 100.0)] }
}

pub fn exact_tactile(preload: F64) -> Exact {
  Exact {
    press: path_of(preload, [(2, 0.1, 1.0), (6, 0.1, 5.0), (6, 0.1, -3.0), (25, 0.1, 1.0)]),
    release: path_of(preload - 4.0, [(2, 0.1, 1.0), (6, 0.1, 3.0), (6, 0.1, -1.0), (25, 0.1, 1.0)]),
    stop: [(4, 0.01, 20.0)],
  }
}

// Presses a solid block to 120 gf, in steps of 5 gf.
pub fn block_log(flex: F64) -> Text {
  rows = List.filled_by(
    29,
    at => "{(5.0 + F64(at - 4) * flex / 20.0).to_fixed(3)},{max(5 * at - 20, 0)}",
  )
  (["travel,force"] + rows + rows.reversed()[1..]).join("\n") + "\n"
}
