import server/scenarios { CommandResult, run_command, write_file }
import ./readings
import ./testing/commands { coarse_log, plain, with_logs }
import ./testing/edits { with_wild_rows }
import ./testing/rig { Key, Rig, red }

// How many strokes count in each of these logs.
fn counts(logs: [Text]) -> List<Int> {
  batch = Batch(logs.map(log => samples.analyze(readings.parse(log))))
  batch.samples.map(sample => sample.complete.size)
}

test "a sample's only press doesn't count if it turns back on a steep click" {
  key = each(Key { ..red, click: 45.0 }, Key { ..red, preload: 70.0, click: 36.0, click_at: 3.4 })
  full = Rig {}.full_strokes(key, 3)
  short = Rig {}.log(key, [-0.51, key.click_at - 0.05, -0.51])
  expect counts([short]) == [1]
  expect counts([full, full, short]) == [3, 3, 0]
  expect counts([short, short, full]) == [0, 0, 3]
}

test "a sample that hits a hard stop may be up to 1 mm shorter than the rest" {
  full = Rig {}.full_strokes(red, 1)
  expect counts([full, Rig {}.full_strokes(Key { ..red, bottom: 3.0 }, 1)]) == [1, 1]
  expect counts([full, Rig {}.full_strokes(Key { ..red, bottom: 2.98 }, 1)]) == [1, 0]
}

test "one that's pushed only lightly may be up to 0.5 mm shorter" {
  (full, light) = (Rig {}.full_strokes(red, 1), Rig { limit: 80.0 })
  expect counts([full, light.full_strokes(Key { ..red, bottom: 3.5 }, 1)]) == [1, 1]
  expect counts([full, light.full_strokes(Key { ..red, bottom: 3.48 }, 1)]) == [1, 0]
}

type Count = Int where 1 <= it <= 3

test "most samples outvote the rest on a hard stop, however many strokes those have" (
  odd: Count,
  strokes: Count,
  distance: u8,
  place: u8,
) {
  bottom = 4.0 + each(-1.0, 1.0) * (1.04 + F64(distance) / 150.0)
  good = List.filled(odd + 1, Rig {}.full_strokes(red, 1))
  before = Int(place) % (good.size + 1)
  logs = good[..before]
    + List.filled(odd, Rig {}.full_strokes(Key { ..red, bottom }, strokes))
    + good[before..]
  expect counts(logs) == logs.map(log => if log == good[0] { 1 } else { 0 })
}

test "samples that turn back on a click don't outvote one that reaches the stop" (short: Count) {
  key = Key { ..red, click: each(45.0, 120.0) }
  logs = List.filled(short, Rig {}.log(key, [-0.51, 1.85, -0.51])) + [Rig {}.full_strokes(key, 1)]
  expect counts(logs) == List.filled(short, 0) + [1]
}

test "a sample is outvoted only from over 1 mm, and by over half of those that have strokes" {
  (good, empty) = (Rig {}.full_strokes(red, 1), Rig {}.log(red, [-0.51, 2.01, -0.51]))
  slipped = Rig {}.full_strokes(Key { ..red, bottom: 5.02 }, 1)
  expect counts([good, good, Rig {}.full_strokes(Key { ..red, bottom: 5.0 }, 1)]) == [1, 1, 1]
  expect counts([good, good, slipped, empty, empty]) == [1, 1, 0, 0, 0]
  expect counts([good, slipped]) == [0, 1]
  expect counts([good, good, slipped, slipped]) == [0, 0, 1, 1]
}

test "a sample that turns back on a click is reported, and isn't counted" with scenarios {
  with_logs(() => {
    key = Key { ..red, click: 45.0 }
    for at in 1..=2 {
      write_file("blue/{at}.csv", Rig { touch: F64(at) }.full_strokes(key, 3))
    }

    clean = run_command("blue")
    expect clean.stdout.contains("blue          2        6 ")
    expect clean.stdout.contains("60.9 gf at 3.99 mm")

    write_file("blue/3.csv", Rig {}.log(key, [-0.51, 1.85, -0.51]))
    stderr = "forcecurve: blue/3.csv: line 2: skipped a stroke that doesn't reach the hard stop\n"
    expect run_command("blue") == CommandResult { stdout: clean.stdout, stderr }
  })
}

test "one sample in which the motor slips doesn't displace three good ones" with scenarios {
  stdout = """
    switch  samples  strokes  bump  drop             trigger    reset              bottom   spread         lost   noise
    red           3        3     -     -  52.7 gf at 2.00 mm  1.80 mm  62.4 gf at 3.95 mm  ±3.1 gf  154 µJ (8%)  1.0 gf

    """
  with_logs(() => {
    for (name, preload) in [("a", 38.02), ("b", 40.02), ("c", 44.02)] {
      write_file("red/{name}.csv", coarse_log(Key { ..plain, preload }))
    }

    slipped = coarse_log(Key { ..plain, bottom: 5.3, stop_stiffness: 2005.0 }, [5.45])
    write_file("red/d.csv", with_wild_rows(with_wild_rows(slipped, 43, 1, 362.27), 71, 1, 358.27))
    stderr = "forcecurve: red/d.csv: line 2: skipped a stroke that goes past the hard stop that most strokes reach\n"
    expect run_command("red") == CommandResult { stdout, stderr }
  })
}
