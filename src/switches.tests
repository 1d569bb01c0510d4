import ./curves
import ./testing/edits { rewritten }
import ./testing/program { measure }
import ./testing/rig { Key, Rig, is_near }

test "a noisy rig recovers a tactile switch's true values" (seed: u16) {
  switch = measure([Rig { noise: 0.3, touch: 12.0, seed }.full_strokes(Key { bump: 20.0 }, 3)])
  bump = switch.bump else panic("the bump was missed")
  expect (switch.sample_count, switch.stroke_count) == (1, 3)
  expect is_near(bump.peak * curves.step, 1.0, 0.04) and is_near(bump.drop, 17.5, 1.5)
  expect is_near(switch.mean.trigger, 2.0, 0.02) and is_near(switch.mean.reset, 1.7, 0.02)
  expect is_near(switch.mean.bottom(), 4.0, 0.02)
  expect (switch.mean.energy_lost() - 4.0 * 4.0 * 9.80665).abs() < 15.0
}

test "a sample that was pressed more often doesn't weigh more" {
  light = Rig {}.full_strokes(Key { preload: 40.0 }, 9)
  heavy = Rig {}.full_strokes(Key { preload: 50.0 }, 1)
  switch = measure([light, heavy])
  expect (switch.sample_count, switch.stroke_count, switch.members.size) == (2, 10, 2)
  expect switch.mean.press[200] == 57_000 and switch.mean.release[200] == 53_000
}

type Attempt = full | in_the_air | halfway | pressed_twice

test "incomplete strokes and samples change nothing" (attempts: [Attempt; 4]) {
  var turns: List<F64> = [-0.51, 4.11, -0.51]
  for attempt in attempts {
    match attempt {
      :full => turns += [4.11, -0.51]
      :in_the_air => turns += [-0.11, -0.51]
      :halfway => turns += [2.51, -0.51]
      :pressed_twice => turns += [4.11, 0.31, 4.11, -0.51]
    }
  }

  key = Key { bump: 20.0 }
  messy = measure([Rig {}.log(key, turns), Rig {}.log(Key { preload: 90.0 }, [-0.5, 3.0, -0.5])])
  expect messy.stroke_count == 1 + attempts.count(attempt => attempt is :full)
  expect messy.sample_count == 1
  expect messy.mean == measure([Rig {}.full_strokes(key, 1)]).mean
}

test "the rig's zero and direction change nothing" (zero: i16, counts_down: Bool) {
  log = Rig { noise: 0.3, backlash: 0.07 }.full_strokes(Key { bump: 20.0 }, 2)
  moved = rewritten(log, "travel_um,force,contact", row => {
    micrometers = 1000.0 * if counts_down { -row.mm() } else { row.mm() }
    "{F64(zero) + micrometers},{row.force},{row.contact}"
  })

  expect measure([moved]) == measure([log])
}
