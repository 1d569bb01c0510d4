import ./testing/rig { Key, Rig, is_near }

fn roughness_of(log: [Reading]) -> Int { from_roughness(passes(strokes.split(log))) }
fn resolution_of(log: [Reading]) -> Int { from_resolution(passes(strokes.split(log))) }

test "roughness gives six deviations and a margin, whatever the switch's shape" {
  log = readings.parse(Rig { noise: 0.5 }.full_strokes(Key { bump: each(0.0, 30.0) }, 5))
  expect is_near(roughness_of(log), 3.0 * 1.13, 0.5)
}

test "a long wait at a snapped zero doesn't hide the noise" {
  var log = readings.parse(Rig { noise: 0.5 }.log(Key {}, [-9.01, 4.11, -9.01, 4.11, -9.01]))
  for edit reading in log {
    if reading.force < 5000 { reading.force = 0 }
  }

  expect is_near(roughness_of(log), 3.0 * 1.21, 0.5)
}

test "a gauge that tops out doesn't hide the noise" {
  bench = Rig { noise: 0.5, limit: 100.0, overtravel: 2.0 }
  log = readings.parse(bench.full_strokes(Key { bottom: 2.0 }, 5))
  expect is_near(roughness_of(log), 3.0 * 1.17, 0.5)
}

test "a motor that slips for longer than the key travels adds no noise" {
  key = Key { stop: :slips(280.0, 0.14, 0.14) }
  log = readings.parse(Rig { noise: 0.5, overtravel: 6.0 }.full_strokes(key, 5))
  expect is_near(roughness_of(log), 3.0 * 1.13, 0.5)
}

test "a gauge that reads whole grams is two grams noisy" {
  expect resolution_of(readings.parse(Rig { resolution: 1.0 }.full_strokes(Key {}, 1))) == 2000
}

expect from_idle([-100, 0, 100]) == 600

type Rows = Int where 1 <= it <= 12

test "the noise is measured in full, however long the gauge holds each value" (
  holds_for: Rows,
  seed: u16,
) {
  bench = Rig { noise: 1.0, holds_for, overtravel: 0.51, resolution: each(0.001, 0.1), seed }
  log = readings.parse(bench.full_strokes(Key {}, 8))
  expect 6000 <= roughness_of(log) <= 12_000
}

test "a coarse gauge that flickers between two counts isn't taken for a noisy one" {
  bench = Rig { resolution: 5.0, noise: each(0.0, 0.2), step: 0.01, holds_for: each(1, 3, 8) }
  expect roughness_of(readings.parse(bench.full_strokes(Key {}, 3))) == 0
}

test "differences in shape give six deviations of the error in one press" (seed: u16) {
  var rng = random.new(seed)
  presses: List<Curve> = List.filled_by(each(2, 5, 40), _ => {
    List.filled_by(4000, at => 40_000 + 5 * at + (500.0 * rng.normal()).to_int_clamped(-9999, 9999))
  })

  expect is_near(from_shapes(presses), 3.0, 0.35)
}

expect from_shapes([[0, 40_000, 50_000]]) == 0
expect from_shapes([[0, 0, 0], [0, 0, 0]]) == 0
