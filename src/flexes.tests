import server/scenarios { CommandResult, run_command, write_file }
import ./curves
import ./judging { Flaw }
import ./testing/commands { refused, with_logs }
import ./testing/exact_rig { exact_tactile }
import ./testing/program { analyzed, measure }
import ./testing/rig { Key, Rig, bent, is_near, red }

// The travels of points that are given in micrometers and gf.
fn travels_of(probe: [(Int, Int)], flex: Flex) -> List<Int> {
  trace = probe.map(((position, force)) => Point { position, force: force * gf, contact: false })
  take_out(trace, flex).map(point => point.position)
}

expect travels_of([(0, 0), (100, 40), (1000, 50), (4280, 70)], 400) == [0, 0, 800, 4000]
expect travels_of([(100, -50)], 2000) == [100]
expect travels_of([(4280, 70), (4300, 170), (4700, 170)], 400) == [4000, 4000, 4020]

test "with its flex taken out, any rig recovers a tactile switch's true values" (flex: Flex) {
  bench = bent(flex, Rig { touch: 7.0, backlash: each(0.0, 0.1), offset: each(0.0, 12.0) })
  switch = measure([bench.full_strokes(Key { bump: 20.0 }, 2)], flex: flex)
  bump = switch.bump else panic("the bump was missed")
  expect switch.stroke_count == 2
  expect is_near(bump.peak * curves.step, 1.0, 0.04) and is_near(bump.drop, 17.5, 1.0)
  expect is_near(switch.mean.trigger, 2.0, 0.03) and is_near(switch.mean.reset, 1.7, 0.03)
  expect is_near(switch.mean.bottom(), 4.0, 0.03) and is_near(switch.mean.press.last(), 62.0, 0.2)
  expect is_near(switch.mean.press[300], 57.0, 0.2) and is_near(switch.mean.release[300], 53.0, 0.2)
  expect (switch.mean.energy_lost() - 4.0 * 4.0 * 9.80665).abs() < 10.0
}

test "noise that makes the travel jitter gives no bump, and adds only itself to the bottom force" (
  flex: Flex,
  seed: u16,
) {
  bench = bent(flex, Rig { noise: 0.5, step: each(0.005, 0.02, 0.1), seed })
  switch = measure([bench.full_strokes(red, 2)], flex: flex)
  expect switch.stroke_count == 2 and switch.bump is none
  expect is_near(switch.mean.bottom(), 4.0, 0.15) and is_near(switch.mean.press.last(), 61.0, 3.0)
}

test "readings on the stop never add to the bottom force, wherever they fall" (
  flex: Flex,
  shorter_by: u8,
) {
  key = Key { ..red, bottom: 4.0 - F64(shorter_by) / 1000.0, stop_stiffness: each(500.0, 1e6) }
  bench = bent(flex, Rig { step: each(0.02, 0.1, 0.24), overtravel: 0.3 })
  mean = measure([bench.full_strokes(key, 1)], flex: min(flex + each(0, 100), 2000)).mean

  // The last reading may be one step from the bottom, over which the spring changes by 1.5 gf.
  expect is_near(mean.press.max(), key.force(key.bottom, true), 1.5)
  expect is_near(mean.release.max(), key.force(key.bottom, false), 1.5)
}

test "a key may snap far ahead after a click, and a straight line joins those readings" {
  key = Key { spring: 0.0, click: 50.0 }
  press = measure([bent(2000).full_strokes(key, 1)], flex: 2000).mean.press
  expect is_near(press[190], 92.0, 2.0) and is_near(press[240], 67.0, 2.0)
  expect is_near(press[295], 42.0, 0.0)
}

test "the gap between readings is the probe's, even where the key stands still" {
  var lines = bent(2000).full_strokes(red, 1).lines().map(line => Text(line))

  // In the preload, on the stop, and at the start of the release.
  (first, count) = each((35, 15), (300, 15), (lines.size / 2 + 1, 125))
  lines.remove_range(first, first + count)
  expect analyzed(lines.join("\n") + "\n", 2000).skipped.map(skipped => skipped.flaw)
    == [Flaw.has_gap]
}

test "a contact that closes on the stop triggers at the bottom, though the travel runs back" {
  log = bent(400).full_strokes(Key { ..red, trigger: 4.04, reset: 4.03 }, 1)
  mean = measure([log], flex: 800).mean
  expect is_near(mean.trigger, F64(mean.bottom()) / 1000.0, 0.01)
}

test "a given travel is the key's, and so is the distance past the bottom" (flex: Flex) {
  key = Key { ..red, bottom: 1.8, second_spring: 60.0, second_spring_at: 1.2 }
  [stroke] = analyzed(bent(flex).full_strokes(key, 1), flex, 1800).complete else panic("skipped")
  expect is_near(stroke.travel(), 1.8, 0.03) and is_near(stroke.press.overrun, 0.08, 0.06)
}

test "samples that bend the rig by different amounts are compared by the key's travel" {
  logs = [20.0, 20.0, 100.0].map(preload => bent(2000).full_strokes(Key { preload }, 1))
  expect measure(logs, flex: 2000).sample_count == 3
}

test "--flex takes the rig's bending out of every figure" with scenarios {
  stdout = """
    switch   samples  strokes                bump     drop             trigger    reset              bottom   spread          lost   noise     flex
    tactile        2        3  64.0 gf at 0.90 mm  18.0 gf  51.5 gf at 2.05 mm  1.85 mm  71.0 gf at 4.00 mm  ±5.7 gf  226 µJ (11%)  2.0 gf  0.40 mm

    """
  with_logs(() => {
    write_file("tactile/a.csv", exact_tactile(28.0).log(0.4, 2))
    write_file("tactile/b.csv", exact_tactile(36.0).log(0.4))
    flexes = each("--flex 0.4", "--flex tactile=0.4", "--flex tactile=0.4 --flex 2")
    expect run_command("tactile {flexes}") == CommandResult { stdout }
  })
}

type Shake = Int where 0 <= it <= 100  // In fiftieths of a gram.

test "a flex of 0 changes no figure" (seed: u16, noise: Shake) with scenarios {
  with_logs(() => {
    bench = Rig { noise: F64(noise) / 50.0, step: each(0.02, 0.1), overtravel: 0.71, seed }
    write_file("red.csv", bench.full_strokes(Key { click: 45.0, stop: :gives_way(60.0, 0.4) }, 2))
    (without, zero) = (run_command("red.csv brown"), run_command("red.csv brown --flex 0"))
    expect zero.stdout.replace("     flex\n", "\n").replace("  0.00 mm\n", "\n") == without.stdout
    expect zero.stderr == without.stderr and zero.stdout.count("  0.00 mm\n") == 2
  })
}

test "only a corrected switch's panel states a flex" with scenarios {
  with_logs(() => {
    expect not run_command("red.csv brown -o -").stdout.contains("flex")
    svg = run_command("red.csv brown --flex brown=0.05 -o -").stdout
    expect svg.count("flex") == 1 and svg.contains(">flex 0.05 mm per 100 gf taken out</text>")
    expect svg.cut_text("n = 3 strokes").0.count("flex") == 0
  })
}

test "a --flex that can't be used is named" with scenarios {
  with_logs(() => {
    (earlier, value, reason) = each(
      (
        "",
        each("2.5", "2.0001", "-0.0001", "NaN", "1mm", "red", "red=3", "red="),
        "the flex has to be from 0 to 2 mm",
      ),
      ("", each("blue=1", "red.csv=1", "=1"), "no switch has that name"),
      ("--flex red=2 --flex 0 ", "red=2", "that switch's flex was given already"),
      ("--flex 0 --flex red=0 ", "0.4", "the flex of every switch was given already"),
    )

    expect run_command("red.csv brown {earlier}--flex {value}")
      == refused(2, "--flex {value}: {reason}")
  })
}
