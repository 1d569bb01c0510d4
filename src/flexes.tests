import ./curves
import ./judging { Flaw }
import ./testing/program { analyzed, measure }
import ./testing/rig { Key, Rig, bent, is_near, red }

// The travels of points that are given in micrometers and gf.
fn travels_of(probe: [(Int, Int)], flex: Flex) -> List<Int> {
  trace = probe.map(((position, force)) => Point { position, force: force * gf, contact: false })
  take_out(trace, flex).map(point => point.position)
}

expect travels_of([(0, 0), (100, 40), (1000, 50), (4280, 70)], 400) == [0, 0, 800, 4000]
expect travels_of([(100, -50)], 2000) == [100]
expect travels_of([(4280, 70), (4300, 170), (4700, 170)], 400) == [4000, 4000, 4020]

test "with its flex taken out, any rig recovers a tactile switch's true values" (flex: Flex) {
  bench = bent(flex, Rig { touch: 7.0, backlash: each(0.0, 0.1), offset: each(0.0, 12.0) })
  switch = measure([bench.full_strokes(Key { bump: 20.0 }, 2)], flex: flex)
  bump = switch.bump else panic("the bump was missed")
  expect switch.stroke_count == 2
  expect is_near(bump.peak * curves.step, 1.0, 0.04) and is_near(bump.drop, 17.5, 1.0)
  expect is_near(switch.mean.trigger, 2.0, 0.03) and is_near(switch.mean.reset, 1.7, 0.03)
  expect is_near(switch.mean.bottom(), 4.0, 0.03) and is_near(switch.mean.press.last(), 62.0, 0.2)
  expect is_near(switch.mean.press[300], 57.0, 0.2) and is_near(switch.mean.release[300], 53.0, 0.2)
  expect (switch.mean.energy_lost() - 4.0 * 4.0 * 9.80665).abs() < 10.0
}

test "noise that makes the travel jitter gives no bump, and adds only itself to the bottom force" (
  flex: Flex,
  seed: u16,
) {
  bench = bent(flex, Rig { noise: 0.5, step: each(0.005, 0.02, 0.1), seed })
  switch = measure([bench.full_strokes(red, 2)], flex: flex)
  expect switch.stroke_count == 2 and switch.bump is none
  expect is_near(switch.mean.bottom(), 4.0, 0.15) and is_near(switch.mean.press.last(), 61.0, 3.0)
}

test "readings on the stop never add to the bottom force, wherever they fall" (
  flex: Flex,
  shorter_by: u8,
) {
  key = Key { ..red, bottom: 4.0 - F64(shorter_by) / 1000.0, stop_stiffness: each(500.0, 1e6) }
  bench = bent(flex, Rig { step: each(0.02, 0.1, 0.24), overtravel: 0.3 })
  mean = measure([bench.full_strokes(key, 1)], flex: min(flex + each(0, 100), 2000)).mean

  // The last reading may be one step from the bottom, over which the spring changes by 1.5 gf.
  expect is_near(mean.press.max(), key.force(key.bottom, true), 1.5)
  expect is_near(mean.release.max(), key.force(key.bottom, false), 1.5)
}

test "a key may snap far ahead after a click, and a straight line joins those readings" {
  key = Key { spring: 0.0, click: 50.0 }
  press = measure([bent(2000).full_strokes(key, 1)], flex: 2000).mean.press
  expect is_near(press[190], 92.0, 2.0) and is_near(press[240], 67.0, 2.0)
  expect is_near(press[295], 42.0, 0.0)
}

test "the gap between readings is the probe's, even where the key stands still" {
  var lines = bent(2000).full_strokes(red, 1).lines().map(line => Text(line))

  // In the preload, on the stop, and at the start of the release.
  (first, count) = each((35, 15), (300, 15), (lines.size / 2 + 1, 125))
  lines.remove_range(first, first + count)
  expect analyzed(lines.join("\n") + "\n", 2000).skipped.map(skipped => skipped.flaw)
    == [Flaw.has_gap]
}

test "a contact that closes on the stop triggers at the bottom, though the travel runs back" {
  log = bent(400).full_strokes(Key { ..red, trigger: 4.04, reset: 4.03 }, 1)
  mean = measure([log], flex: 800).mean
  expect is_near(mean.trigger, F64(mean.bottom()) / 1000.0, 0.01)
}

test "a given travel is the key's, and so is the distance past the bottom" (flex: Flex) {
  key = Key { ..red, bottom: 1.8, second_spring: 60.0, second_spring_at: 1.2 }
  [stroke] = analyzed(bent(flex).full_strokes(key, 1), flex, 1800).complete else panic("skipped")
  expect is_near(stroke.travel(), 1.8, 0.03) and is_near(stroke.press.overrun, 0.08, 0.06)
}

test "samples that bend the rig by different amounts are compared by the key's travel" {
  logs = [20.0, 20.0, 100.0].map(preload => bent(2000).full_strokes(Key { preload }, 1))
  expect measure(logs, flex: 2000).sample_count == 3
}
