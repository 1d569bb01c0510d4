import ./testing/edits { with_wild_rows }
import ./testing/program { measure }
import ./testing/rig { Key, Rig, is_near, red }

test "one stroke in which the motor slips twice doesn't displace nine good ones" {
  slipped = Rig {}.full_strokes(Key { ..red, bottom: 4.8 }, 1)
  (_, rows) = with_wild_rows(with_wild_rows(slipped, 226, 3, 280.0), 246, 3, 280.0).cut('\n')
  switch = measure([Rig {}.full_strokes(red, 9) + (rows else "")])
  expect switch.stroke_count == 9 and is_near(switch.mean.bottom(), 4.0, 0.02)
}

test "strokes that agree on a hard stop outvote fewer that end anywhere else" (
  distance: u8,
  place: u8,
) {
  (good, odd) = each((2, 1), (3, 2))
  bottom = 4.0 + each(-1.0, 1.0) * (0.54 + F64(distance) / 100.0)
  (header, some(rows)) = Rig {}.full_strokes(red, 1).cut('\n') else panic("a log has rows")
  (_, odd_rows) = Rig {}.full_strokes(Key { ..red, bottom }, odd).cut('\n')
  before = Int(place) % (good + 1)
  switch =
    measure(["{header}\n{rows.repeat(before)}{odd_rows else ""}{rows.repeat(good - before)}"])
  expect switch.members == measure([Rig {}.full_strokes(red, good)]).members
}

test "presses that turn back on a click don't outvote one that reaches the stop" {
  log = Rig {}.log(Key { ..red, click: 45.0 }, [-0.51, 1.85, -0.51, 1.85, -0.51, 4.11, -0.51])
  expect is_near(measure([log]).mean.bottom(), 4.0, 0.02)
}
