import ./samples
import ./testing/edits { with_forces, with_wild_rows }
import ./testing/program { measure }
import ./testing/rig { Key, Rig, is_near, red }
import ./units { gf }

fn roughness_of(log: [Reading]) -> Int { from_roughness(passes(strokes.split(log))) }
fn resolution_of(log: [Reading]) -> Int { from_resolution(passes(strokes.split(log))) }

test "roughness gives six deviations and a margin, whatever the switch's shape" {
  log = readings.parse(Rig { noise: 0.5 }.full_strokes(Key { bump: each(0.0, 30.0) }, 5))
  expect is_near(roughness_of(log), 3.0 * 1.13, 0.5)
}

test "a long wait at a snapped zero doesn't hide the noise" {
  var log = readings.parse(Rig { noise: 0.5 }.log(Key {}, [-9.01, 4.11, -9.01, 4.11, -9.01]))
  for edit reading in log {
    if reading.force < 5000 { reading.force = 0 }
  }

  expect is_near(roughness_of(log), 3.0 * 1.21, 0.5)
}

test "a gauge that tops out doesn't hide the noise" {
  bench = Rig { noise: 0.5, limit: 100.0, overtravel: 2.0 }
  log = readings.parse(bench.full_strokes(Key { bottom: 2.0 }, 5))
  expect is_near(roughness_of(log), 3.0 * 1.17, 0.5)
}

test "a motor that slips for longer than the key travels adds no noise" {
  key = Key { stop: :slips(280.0, 0.14, 0.14) }
  log = readings.parse(Rig { noise: 0.5, overtravel: 6.0 }.full_strokes(key, 5))
  expect is_near(roughness_of(log), 3.0 * 1.13, 0.5)
}

test "a gauge that reads whole grams is two grams noisy" {
  expect resolution_of(readings.parse(Rig { resolution: 1.0 }.full_strokes(Key {}, 1))) == 2000
}

expect from_idle([-100, 0, 100]) == 600

type Rows = Int where 1 <= it <= 12

test "the noise is measured in full, however long the gauge holds each value" (
  holds_for: Rows,
  seed: u16,
) {
  bench = Rig { noise: 1.0, holds_for, overtravel: 0.51, resolution: each(0.001, 0.1), seed }
  log = readings.parse(bench.full_strokes(Key {}, 8))
  expect 6000 <= roughness_of(log) <= 12_000
}

test "a coarse gauge that flickers between two counts isn't taken for a noisy one" {
  bench = Rig { resolution: 5.0, noise: each(0.0, 0.2), step: 0.01, holds_for: each(1, 3, 8) }
  expect roughness_of(readings.parse(bench.full_strokes(Key {}, 3))) == 0
}

test "differences in shape give six deviations of the error in one press" (seed: u16) {
  var rng = random.new(seed)
  presses: List<Curve> = List.filled_by(each(2, 5, 40), _ => {
    List.filled_by(4000, at => 40_000 + 5 * at + (500.0 * rng.normal()).to_int_clamped(-9999, 9999))
  })

  expect is_near(from_shapes(presses), 3.0, 0.35)
}

expect from_shapes([[0, 40_000, 50_000]]) == 0
expect from_shapes([[0, 0, 0], [0, 0, 0]]) == 0

test "a junk first reading doesn't raise the noise" {
  var log = readings.parse(Rig { noise: 0.2 }.full_strokes(Key {}, 1))
  clean = samples.analyze(log)
  log[0].force = each(9, 80, -80) * gf
  sample = samples.analyze(log)
  expect sample.complete.size == 1 and is_near(sample.noise - clean.noise, 0.0, 0.05)
}

test "a linear switch gets no bump from a bad rig" (seed: u16) {
  bench = each(
    Rig { noise: 1.0, seed },
    Rig { noise: 0.3, resolution: 1.0, seed },
    Rig { noise: 0.05, wobble: 1.0, seed },
    Rig { noise: 0.5, step: 0.1, seed },
  )
  expect measure([bench.full_strokes(Key { spring: 2.0 }, 1)]).bump is none
}

test "a short log that looks quiet by chance gets no bump" {
  bench = Rig { noise: 0.5, step: 0.1, seed: 519 }
  expect measure([bench.full_strokes(Key { spring: 2.0 }, 1)]).bump is none
}

test "a faint bump shows only on a rig that's quiet enough" {
  key = Key { bump: 5.0 }
  expect measure([Rig { noise: 0.1 }.full_strokes(key, 5)]).bump is not none
  expect measure([Rig { noise: 1.0 }.full_strokes(key, 5)]).bump is none
}

test "a gauge that repeats each value for 0.2 mm gives a linear switch no bump" {
  bench = Rig { noise: 1.0, holds_for: 10 }
  expect measure([bench.log(Key { spring: 2.0 }, [-0.19, 4.51, -0.25])]).bump is none
}

test "a gauge that wanders, and snaps to zero, gives a linear switch no bump" {
  switch = measure([Rig { wander: 5.0 }.log(red, [-0.5, 4.1, -0.5, 4.1, -0.5, 4.1, -0.5])])
  expect switch.stroke_count == 3 and switch.bump is none
}

type Strokes = Int where 2 <= it <= 16
type Cycles = Int where 1 <= it <= 12

// Hundredths of a cycle. A wander that's in step with the strokes can't be told from the key.
type Phase = Int where 15 <= it <= 85

test "a wander that's out of step with the strokes gives a linear switch no bump" (
  count: Strokes,
  cycles: Cycles,
  phase: Phase,
  height: u8,
) {
  wander_rows = 462.0 / (F64(cycles) + F64(phase) / 100.0)
  bench = Rig { wander: F64(height) / 32.0, wander_rows }
  expect measure([bench.full_strokes(Key { spring: each(2.0, 6.0) }, count)]).bump is none
}

// One log, with a stroke of each key.
fn strokes_of(keys: [Key], bench: Rig) -> Text {
  header = "travel,force,contact\n"
  header + keys.map(key => bench.full_strokes(key, 1).replace(header, "")).join("")
}

test "a press that's evenly heavier, or whose click comes a step later, adds no noise" {
  bench = each(Rig {}, Rig { step: 0.1, overtravel: 0.19 })
  key = Key { click: 45.0 }
  other = each(
    Key { ..key, preload: 48.0 },
    Key { ..key, preload: 44.0, spring: 5.5, friction: 2.2, click: 49.5 },
    Key { ..key, click_at: key.click_at + bench.step },
    Key { ..key, preload: 48.0, click_at: key.click_at + bench.step },
  )

  keys: List<Key> = each([key, other], [key, other, key], [other, other, key, key])
  expect measure([strokes_of(keys, bench)]).noise == measure([bench.full_strokes(key, 2)]).noise
}

test "an odd press among five, or one that's incomplete, adds no noise" {
  (key, odd) = (Key { bump: 5.0 }, Key { bump: 5.0, spring: 16.0 })
  clean = measure([Rig {}.full_strokes(key, 2)])
  expect measure([strokes_of([key, odd, key, key, key], Rig {})]).noise == clean.noise
  expect measure([strokes_of([key, Key { ..odd, bottom: 3.0 }], Rig {})]).noise == clean.noise
}

test "a linear key gets no bump from a long, quiet approach" {
  var rng = random.new(each(1..=40))
  start = each(-5.01, -3.01, -0.51)
  log = with_forces(Rig {}.log(red, [start, 4.11, start]), (position, force) => {
    force + rng.normal() * if position > 0.0 { 1.0 } else { 0.1 }
  })

  expect measure([log]).bump is none
}

type Clearance = Int where 1 <= it <= 20  // In millimeters.

test "the noise is at least the rig's on the key, whatever is read clear of it" (
  clearance: Clearance,
  seed: u16,
) {
  var rng = random.new(seed)
  start = -F64(clearance) - 0.01
  bench = Rig { offset: each(0.0, 9.0) }
  quiet = each(0.0, 0.1)

  // Under load, the gauge is either shaky or reads whole steps of 2 gf.
  (shake, count, band) = each((1.0, 0.1, 5000), (0.2, 2.0, 4000))
  log = with_forces(bench.log(red, [start, 4.11, start]), (position, force) => {
    if position < 0.0 { return force + quiet * rng.normal() }
    ((force + shake * rng.normal()) / count).round() * count
  })

  switch = measure([with_wild_rows(log, 10, each(0, 2), 900.0)])
  expect switch.noise >= band and switch.bump is none
}
