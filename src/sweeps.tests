import ./samples
import ./testing/rig { Key, Rig, is_near }

test "the rig's zeros, backlash and wiring don't change what's measured" {
  bench = Rig {
    touch: each(0.0, -37.5),
    offset: each(0.0, 9.0, -60.0),
    backlash: each(0.0, 0.15),
    inverts_contact: each(false, true),
    noise: 0.1,
  }

  sample = samples.analyze(readings.parse(bench.full_strokes(Key {}, 2)))
  expect sample.complete.size == 2 and sample.skipped.is_empty()
  for stroke in sample.complete {
    expect is_near(stroke.press.touch, bench.touch, 0.01)
    expect is_near(curves.length(stroke.press.curve), 4.0, 0.02)
    expect is_near(stroke.press.curve[200], 52.0, 0.4)
    expect is_near(stroke.release.curve[200], 48.0, 0.4)
    expect is_near(stroke.press.closed_from, 2.0, 0.01)
    expect is_near(stroke.release.closed_from, 1.7, 0.01)
  }
}

type Steps = Int where 0 <= it <= 8

test "a stroke that's repeated is measured alike each time, however little it clears the key" (
  clearance: Steps,
) {
  step = each(0.02, 0.1, 0.25)
  top = -step * F64(clearance)
  log = Rig { step }.log(Key { bump: each(0.0, 20.0) }, [top, 4.5, top, 4.5, top])
  complete = samples.analyze(readings.parse(log)).complete
  expect complete.size == 2
  expect complete[1].press.curve == complete[0].press.curve
}
