import ../judging { Flaw }
import ../layout
import ../loops
import ../readings
import ../samples
import ../setups { Setup }
import ../testing/edits { with_wild_rows }
import ../testing/program { analyzed }
import ../testing/rig { Key, Rig, is_near, red }
import ../units { gf }

// The bottom of a key's only stroke, which fails with its flaw if it's skipped.
fn bottom_of(key: Key, bench: Rig = Rig {}, travel: Travel = 4000) -> Int {
  sample = analyzed(bench.full_strokes(key, 1), travel: travel)
  if sample.skipped is [skipped] { fail skipped.flaw }
  sample.complete[0].travel()
}

test "a stop may start an eighth of the travel away, and no further" {
  bench = Rig { limit: 150.0 }
  expect bottom_of(Key { ..red, bottom: 3.52 }, bench) == 3510
  expect bottom_of(Key { ..red, bottom: 4.5 }, bench) == 4490
  expect bottom_of(Key { ..red, bottom: each(3.5, 4.52) }, bench) fails :misses_travel
}

test "at the travel, 10 gf and the noise are enough" {
  expect bottom_of(red, Rig { limit: 70.94 }) == 3990
  expect bottom_of(red, Rig { limit: 70.93 }) fails :misses_travel

  log = readings.parse(Rig { limit: 75.0 }.full_strokes(red, 1))
  expect samples.analyze(log, Setup { noise: 14_000, travel: 4000 }).complete.size == 1
  expect samples.analyze(log, Setup { noise: 15_000, travel: 4000 }).complete.is_empty()
}

test "an earlier climb is part of the key until it passes the force before it by 150 gf" {
  key = Key { ..red, second_spring_at: each(1.0, 3.4) }
  expect bottom_of(Key { ..key, second_spring: 149.8 }) == 3990
  expect bottom_of(Key { ..key, second_spring: 149.9 }) fails :early_spike
  expect bottom_of(Key { ..red, bottom: 3.0 }) fails :early_spike
}

test "a climb that only the release has may be too tall as well" {
  log = with_wild_rows(Rig {}.full_strokes(red, 1), 300, 20, 220.0)
  expect analyzed(log, travel: 4000).skipped.map(skipped => skipped.flaw) == [Flaw.early_spike]
}

test "a click that starts before the last eighth may end in it" {
  expect bottom_of(Key { ..red, click: 45.0, click_at: 3.75 }) == 3990
}

test "a second spring is part of the key on a noisy, a coarse or a slow gauge" (seed: u16) {
  bench = each(
    Rig { noise: 1.0, step: 0.005, seed },
    Rig { noise: 0.2, resolution: 5.0, seed },
    Rig { noise: 0.2, holds_for: 10, overtravel: 0.51, seed },
  )
  key = Key { ..red, second_spring: 120.0, second_spring_at: 3.2 }
  expect is_near(bottom_of(key, bench), 4.0, 0.2)
}

test "a slow gauge's steps up an early stop aren't each taken for a climb" {
  key = Key { ..red, bottom: 3.2, stop_stiffness: 300.0 }
  expect bottom_of(key, Rig { holds_for: 10, overtravel: 1.01 }) fails :early_spike
}

test "an early climb that runs on into the stop doesn't hide its spike" {
  // The force climbs from 3.4 mm to 4.1 mm, holds until 4.3 mm, and climbs again.
  key = Key { ..red, bottom: 3.4, stop_stiffness: 150.0, stop: :gives_way(105.0, 0.9) }
  expect bottom_of(key, Rig { overtravel: 1.31, noise: 0.1 }) fails :misses_travel
}

test "a stop needn't be pushed as hard as the key's bump" {
  key = Key { ..red, bump: 52.0 }
  expect bottom_of(key, Rig { limit: 80.0 }) == 3990
  expect bottom_of(Key { ..key, stop: :gives_way(15.0, 1.0) }, Rig { overtravel: 1.11 }) == 3990
}

test "a second bump near the stop isn't the bottom if it's under the first" {
  key = Key { ..red, bump: 70.0, click: 36.0, click_at: 3.85 }
  expect bottom_of(key) == 3990
}

test "a release may start above the spike that its press ended on" {
  expect bottom_of(red, Rig { overtravel: 0.01 }) == 3990
}

test "a motor that slips on a short key adds no noise" {
  key = Key { ..red, bottom: 1.2, stop: :slips(280.0, 0.14, 0.14) }
  sample = analyzed(Rig { noise: 0.5, overtravel: 3.0 }.full_strokes(key, 5), travel: 1200)
  expect sample.complete.size == 5 and is_near(sample.noise, 4.0, 1.0)
}

type Lag = Int where 0 <= it <= 25      // In steps of the rig.
type Yield = Int where 15 <= it <= 200  // Less friction, that's 10 gf more than the press.

test "a stop that yields doesn't set the axis by way of the release of a key that sticks" (
  lag: Lag,
  force: Yield,
) {
  // The key stays down by the lag, so the release meets the stop that much sooner after its touch.
  key = Key { ..red, bottom: 1.8, stop: :gives_way(F64(force), each(0.4, 1.0)) }
  var log = readings.parse(Rig { overtravel: 1.11, noise: 0.1 }.full_strokes(key, 1))
  for edit reading in log[log.size / 2..] {
    if reading.position < 20 * lag { reading.force = 0 }
  }

  complete = samples.analyze(log, Setup { travel: 1800 }).complete
  expect layout.force_axis(complete.map(loops.of_stroke)).high <= 50 * gf
  if lag <= 10 { expect complete.size == 1 }
}

test "a press that's so short that its touch passes for noise misses the travel too" {
  key = Key { ..red, click: 45.0, click_at: 0.55 }
  sample = analyzed(Rig {}.log(key, [-0.51, each(0.1, 0.334), -0.51]), travel: 1000)
  expect sample.skipped.map(skipped => skipped.flaw) == [Flaw.misses_travel]
}

type Weak = Int where 11 <= it <= 90

test "a stop that gives way under the force of a click is the bottom, however soon it holds again" (
  force: Weak,
  distance: u8,
) {
  key = Key { ..red, click: 80.0, stop: :gives_way(F64(force), F64(distance) / 250.0) }
  expect bottom_of(key, Rig { overtravel: 1.31 }) == 3990
}
