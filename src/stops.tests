import server/scenarios { CommandResult, run_command, write_file }
import ./curves
import ./testing/commands { overrun_warning, with_logs }
import ./testing/program { measure }
import ./testing/rig { Key, Rig, StopKind, is_near, red }

test "the height of the spike changes nothing" {
  stiff = measure([Rig {}.full_strokes(Key { stop_stiffness: each(300.0, 900_000.0) }, 1)])
  expect stiff.members == measure([Rig {}.full_strokes(Key {}, 1)]).members
}

test "a motor that slips on the hard stop makes neither a bump nor a taller curve" {
  var lines = Rig {}.full_strokes(Key {}, 1).lines().map(line => Text(line))
  turn = lines.find_where(line => line.starts_with("4.110,")) else panic("the rig turns there")
  for at, force in [62, 62, 150, 280, 280, 61, 61, 150, 280] {
    lines.insert(turn + 1 + at, "{4.13 + 0.02 * F64(at)},{force},true")
  }

  switch = measure([lines.join("\n") + "\n"])
  expect switch.bump is none
  expect switch.mean == measure([Rig {}.full_strokes(Key {}, 1)]).mean
}

test "a stop that gives way or slips changes nothing, however far it goes" {
  key = Key { ..red, bump: each(0.0, 35.0), bottom: each(3.0, 4.0) }
  stop: StopKind = each(
    :gives_way(60.0, 0.8),
    :gives_way(60.0, 3.0),
    :slips(280.0, 0.2, 0.4),
    :slips(280.0, 0.14, 0.14),
    :slips(70.0, 0.3, 1.0),
    :slips(40.0, 0.2, 0.4),
    :slips(280.0, 0.06, 0.2),
  )

  overtravel = if stop is :gives_way(_, distance) { distance + 0.11 } else { each(3.11, 3.39) }
  switch = measure([Rig { overtravel }.full_strokes(Key { ..key, stop }, 2)])
  expect switch.members == measure([Rig {}.full_strokes(key, 2)]).members
}

test "a spike is found early in the travel if it's tall, and late even if it's low" {
  (bottom, force) = each((1.8, 200.0), (4.0, 15.0))
  key = Key { ..red, bottom, stop: :gives_way(force, 3.0) }
  switch = measure([Rig { overtravel: 3.11, noise: 0.1 }.full_strokes(key, 2)])
  expect is_near(switch.mean.bottom(), bottom, 0.02)
  expect is_near(switch.mean.press.max(), 37.0 + 6.0 * bottom, 0.3)
}

test "a steep click is a bump, and not the hard stop" {
  (click, click_at) = each((45.0, 1.9), (120.0, 2.5), (31.0, 3.3))
  switch = measure([Rig {}.full_strokes(Key { ..red, preload: 50.0, click, click_at }, 1)])
  expect is_near(switch.bump.map(bump => bump.peak * curves.step), click_at, 0.04)
  expect is_near(switch.mean.bottom(), 4.0, 0.02)
}

test "a gauge that tops out on the stop changes nothing" {
  key = each(red, Key { ..red, bump: 52.0 }, Key { ..red, bottom: 2.0 })
  bench = Rig { limit: 100.0, overtravel: each(0.11, 0.61, 3.01) }
  expect measure([bench.full_strokes(key, 2)]).members
    == measure([Rig {}.full_strokes(key, 2)]).members
}

test "no part of the spike is in a loop, wherever the readings fall on it" (
  shorter_by: u8,
  stiffer_by: u16,
) {
  bench = each(Rig { step: 0.05 }, Rig { step: 0.1 }, Rig { step: 0.25 }, Rig { holds_for: 10 })
  bottom = each(3.0, 4.0) - F64(shorter_by) / 1000.0
  key = Key { ..red, bottom, stop_stiffness: 150.0 + F64(stiffer_by) / 10.0 }
  mean = measure([bench.log(key, [-1.0, 5.0, -1.0])]).mean

  // The last reading may be one step from the bottom, over which the spring changes by 1.5 gf.
  expect is_near(mean.press.max(), key.force(bottom, true), 1.5)
  expect is_near(mean.release.max(), key.force(bottom, false), 1.5)
}

test "a stop that gives way, a motor that slips or a gauge that tops out doesn't show"
    with scenarios {
  with_logs(() => {
    write_file("red.csv", Rig {}.full_strokes(red, 1))
    (table, chart) = (run_command("red.csv"), run_command("red.csv -o -"))
    expect table.stdout.contains("60.9 gf at 3.99 mm") and chart.stdout.count(">80</text>") == 0

    (bench, key, distance) = each(
      (Rig { overtravel: 0.91 }, Key { ..red, stop: :gives_way(60.0, 0.8) }, "0.92"),
      (Rig { overtravel: 3.01 }, Key { ..red, stop: :slips(280.0, 0.2, 0.4) }, "3.02"),
      (Rig { overtravel: 0.61, limit: 100.0 }, red, "0.62"),
    )

    write_file("red.csv", bench.full_strokes(key, 1))
    stderr = overrun_warning("red.csv: line 2", distance)
    expect run_command("red.csv") == CommandResult { stdout: table.stdout, stderr }
    expect run_command("red.csv -o -") == CommandResult { stdout: chart.stdout, stderr }
  })
}
