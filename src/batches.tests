import ./readings
import ./testing/rig { Key, Rig, red }

// How many strokes count in each of these logs.
fn counts(logs: [Text]) -> List<Int> {
  batch = Batch(logs.map(log => samples.analyze(readings.parse(log))))
  batch.samples.map(sample => sample.complete.size)
}

test "a sample's only press doesn't count if it turns back on a steep click" {
  key = each(Key { ..red, click: 45.0 }, Key { ..red, preload: 70.0, click: 36.0, click_at: 3.4 })
  full = Rig {}.full_strokes(key, 3)
  short = Rig {}.log(key, [-0.51, key.click_at - 0.05, -0.51])
  expect counts([short]) == [1]
  expect counts([full, full, short]) == [3, 3, 0]
  expect counts([short, short, full]) == [0, 0, 3]
}

test "a sample that hits a hard stop may be up to 1 mm shorter than the rest" {
  full = Rig {}.full_strokes(red, 1)
  expect counts([full, Rig {}.full_strokes(Key { ..red, bottom: 3.0 }, 1)]) == [1, 1]
  expect counts([full, Rig {}.full_strokes(Key { ..red, bottom: 2.98 }, 1)]) == [1, 0]
}

test "one that's pushed only lightly may be up to 0.5 mm shorter" {
  (full, light) = (Rig {}.full_strokes(red, 1), Rig { limit: 80.0 })
  expect counts([full, light.full_strokes(Key { ..red, bottom: 3.5 }, 1)]) == [1, 1]
  expect counts([full, light.full_strokes(Key { ..red, bottom: 3.48 }, 1)]) == [1, 0]
}

type Count = Int where 1 <= it <= 3

test "most samples outvote the rest on a hard stop, however many strokes those have" (
  odd: Count,
  strokes: Count,
  distance: u8,
  place: u8,
) {
  bottom = 4.0 + each(-1.0, 1.0) * (1.04 + F64(distance) / 150.0)
  good = List.filled(odd + 1, Rig {}.full_strokes(red, 1))
  before = Int(place) % (good.size + 1)
  logs = good[..before]
    + List.filled(odd, Rig {}.full_strokes(Key { ..red, bottom }, strokes))
    + good[before..]
  expect counts(logs) == logs.map(log => if log == good[0] { 1 } else { 0 })
}

test "samples that turn back on a click don't outvote one that reaches the stop" (short: Count) {
  key = Key { ..red, click: each(45.0, 120.0) }
  logs = List.filled(short, Rig {}.log(key, [-0.51, 1.85, -0.51])) + [Rig {}.full_strokes(key, 1)]
  expect counts(logs) == List.filled(short, 0) + [1]
}

test "a sample is outvoted only from over 1 mm, and by over half of those that have strokes" {
  (good, empty) = (Rig {}.full_strokes(red, 1), Rig {}.log(red, [-0.51, 2.01, -0.51]))
  slipped = Rig {}.full_strokes(Key { ..red, bottom: 5.02 }, 1)
  expect counts([good, good, Rig {}.full_strokes(Key { ..red, bottom: 5.0 }, 1)]) == [1, 1, 1]
  expect counts([good, good, slipped, empty, empty]) == [1, 1, 0, 0, 0]
  expect counts([good, slipped]) == [0, 1]
  expect counts([good, good, slipped, slipped]) == [0, 0, 1, 1]
}
