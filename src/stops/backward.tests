import ../judging { Flaw }
import ../layout
import ../loops
import ../samples { Sample }
import ../testing/program { analyzed }
import ../testing/rig { Key, Rig, StopKind, bent, is_near, red }
import ../travels { Travel }
import ../units { gf }

fn axis_top(sample: Sample) -> Int { layout.force_axis(sample.complete.map(loops.of_stroke)).high }

test "a solid stop never sets the force axis, whatever flex is given" (
  real: Flex,
  given: Flex,
  preload: u8,
) {
  key = Key { ..red, preload: 20.0 + F64(preload), bottom: each(1.2, 4.0) }
  log = bent(real, Rig { overtravel: each(0.11, 3.11), limit: each(400.0, 1e6) })
    .full_strokes(key, 1)
  travel: Travel? = each(none, (1000.0 * key.bottom).to_int(500, 10_000))
  expect is_near(axis_top(analyzed(log, given, travel)), 0.0, 1.3 * key.force(key.bottom, true))
}

type Yield = Int where 20 <= it <= 300

test "a stop that yields doesn't set the force axis, even if the flex is too large" (
  real: Flex,
  excess: Flex,
  force: Yield,
  distance: u8,
) {
  stop: StopKind = each(:gives_way(F64(force), F64(distance) / 64.0), :slips(F64(force), 0.2, 0.4))
  log = bent(real, Rig { overtravel: each(1.11, 6.11) }).full_strokes(Key { ..red, stop }, 1)
  expect axis_top(analyzed(log, min(real + excess, 2000), each(none, 4000))) <= 70 * gf
}

test "a stop that's moved up the key is the bottom, or is too early for the travel" {
  (real, given) = each((0, 805), (0, 2000), (400, 2000), (1000, 2000))
  stop: StopKind = each(:slips(20.0, 0.2, 0.4), :gives_way(20.0, 1.0))
  log = bent(real, Rig { overtravel: 2.11, noise: 0.05 }).full_strokes(Key { ..red, stop }, 1)
  sample = analyzed(log, given)
  expect is_near(sample.complete[0].travel(), 4.0 - 0.61 * F64(given - real) / 1000.0, 0.04)
  expect axis_top(sample) == 70 * gf
  expect analyzed(log, given, 4000).complete.is_empty()
}

test "a stop that runs back by over 0.25 mm is found, though coarse steps hide its place" {
  key = Key { ..red, bottom: 3.7, stop: :slips(25.0, 0.25, 0.5) }
  log = Rig { step: 0.1, overtravel: 2.11 }.full_strokes(key, 1)
  expect axis_top(analyzed(log, 2000)) == 70 * gf
}

test "a stop that yields isn't the preload of a short key that the flex has taken all of" {
  key = Key { ..red, preload: 60.0, bottom: 1.2, stop: :gives_way(40.0, 2.0) }
  sample = analyzed(Rig { overtravel: 2.11 }.full_strokes(key, 1), 2000, 1200)
  expect sample.skipped.map(skipped => skipped.flaw) == [Flaw.early_spike]
}

test "a late second spring is still the key's, on a noisy or slow gauge or with a little too much" (
  flex: Flex,
  seed: u16,
) {
  (bench, excess) = each(
    (Rig { noise: 1.0, step: 0.005, seed }, 0),
    (Rig { noise: 0.2, holds_for: 10, overtravel: 0.51, seed }, 0),
    (Rig {}, 100),
  )

  key = Key { ..red, second_spring: 60.0, second_spring_at: 3.2 }
  sample = analyzed(bent(flex, bench).full_strokes(key, 1), min(flex + excess, 2000), 4000)
  expect sample.skipped.is_empty() and is_near(sample.complete[0].travel(), 4.0, 0.25)
}
