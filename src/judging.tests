import ./samples { Skipped }
import ./testing/edits { rows_of }
import ./testing/program { outcome }
import ./testing/rig { Key, Rig, red }

fn outcome_of(turns: [F64], key: Key = Key {}) -> (Int, List<Flaw>) {
  outcome(Rig { noise: 0.2 }.log(key, turns))
}

test "a stroke that's cut short at either end doesn't count" {
  expect outcome_of([1.0, 4.1, -0.5, 4.1, -0.5]) == (1, [:starts_on_key])
  expect outcome_of([4.1, -0.5, 4.1, -0.5]) == (1, [:starts_on_key])
  expect outcome_of([-0.5, 4.1, -0.5, 4.1]) == (1, [:not_released])
  expect outcome_of([-0.5, 4.1, -0.5, 4.1, 0.1]) == (1, [:not_released])
  expect outcome_of([-0.5, 4.1, 1.0, 4.1, -0.5]) == (0, [:not_released, :starts_on_key])
}

test "a press that turns back early doesn't count" {
  expect outcome_of([-0.5, each(0.1, 2.5, 3.95), -0.5]) == (0, [:no_hard_stop])
  expect outcome_of([-2.0, -1.0, -2.0, 4.1, -0.5]) == (1, [:never_touches])
  expect outcome_of([-0.5, 0.95, -0.5, 4.1, -0.5], Key { bump: 80.0 }) == (1, [:no_hard_stop])
  expect outcome_of([-0.5, 2.5, -0.5], Key { click: 45.0 }) == (0, [:no_hard_stop])
}

test "a stroke with readings missing doesn't count" {
  var lines = Rig {}.full_strokes(Key {}, 2).lines().map(line => Text(line))
  first = each(100, 233, 300)  // In the press, at the start of the release, and later in it.
  lines.remove_range(first, first + 20)
  expect outcome(lines.join("\n") + "\n") == (1, [:has_gap])
}

test "a key that sticks on the way up doesn't count" {
  var log = readings.parse(Rig {}.full_strokes(Key {}, 1))
  for edit reading in log {
    if reading.line > 240 and reading.position < 1000 { reading.force = 0 }
  }

  expect samples.analyze(log).skipped == [Skipped { line: 2, flaw: :not_released }]
}

test "coarse steps and a cushioned stop still make complete strokes" {
  key = Key { stop_stiffness: each(150.0, 50_000.0) }
  expect outcome(Rig { step: each(0.005, 0.1, 0.24) }.log(key, [-0.5, 4.5, -0.5])) == (1, [])
}

test "a gauge has to read 10 gf of the spike before it tops out" {
  expect outcome(Rig { limit: 71.0, overtravel: 0.61 }.full_strokes(red, 1)) == (1, [])
  expect outcome(Rig { limit: 70.9, overtravel: 0.61 }.full_strokes(red, 1)) == (0, [:no_hard_stop])
}

test "a key whose force changes just once can be read at every micrometer" {
  bench = Rig { step: 0.001, resolution: 5.0, overtravel: 0.0 }
  expect outcome(bench.full_strokes(Key { spring: 1.0 }, 1)) == (0, [:no_hard_stop])
}

test "a stroke that never leaves the key doesn't count when the gauge reads low" {
  turns = [-0.51, 4.11, -0.51, 4.11, 0.11, 4.11, 0.11, 4.11, -0.51]
  expect outcome(Rig { offset: -30.0, noise: 0.1 }.log(red, turns))
    == (1, [:not_released, :starts_on_key, :starts_on_key])
}

type Preload = Int where 13 <= it <= 60

test "just the strokes that start and end clear count, whatever the gauge's zero and the spring" (
  is_clear: [Bool; 5],
  depth: u8,
  preload: Preload,
) {
  on_key = 0.01 + F64(depth) / each(1000.0, 200.0)
  offset = each(12.0, 0.0, -15.0, -30.0, -45.0, -80.0)

  // With no reading at all that's clear of the key, nothing would show the gauge's zero.
  var tops = is_clear.map(clear => if clear { -0.51 } else { on_key })
  tops[each(0, 4)] = -0.51

  turns = tops[..4].flat_map(top => [top, 4.11]) + [tops[4]]
  log = Rig { offset, noise: 0.1 }.log(Key { preload: F64(preload) }, turns)
  expect outcome(log).0 == [0, 1, 2, 3].count(at => tops[at] < 0.0 and tops[at + 1] < 0.0)
}

test "a key with no preload counts after either of the rig's zeros is reset" {
  dome = Key { preload: 0.0, spring: 25.0, friction: 0.0 }
  (_, rows) = each(Rig { offset: 12.0 }, Rig { touch: 0.6 }).full_strokes(dome, 2).cut('\n')
  expect outcome(Rig {}.full_strokes(dome, 1) + (rows else "")).0 == 3
}

test "every stroke counts on a rig that comes back just to the top of the key" {
  expect outcome(Rig {}.log(red, [0.0, 4.1, 0.0, 4.1, 0.0, 4.1, 0.0])) == (3, [])
}

test "a probe that misses the key and hits the plate makes no stroke" {
  plate = Key { preload: 0.0, friction: 0.0, bottom: 0.0 }
  expect outcome(Rig { overtravel: 0.31 }.full_strokes(plate, 1)).0 == 0
}

test "wherever a log is cut, just the strokes count that came clear in a whole row" {
  line_end = each("\n", "\r\n")
  note = each("", "\"two{line_end}lines\"")
  var log = "travel,note,force{line_end}", came_clear = List<Int>(), was_on_key = false
  for row in rows_of(Rig { step: 0.2 }.log(red, [-0.5, 4.3, -0.5, 4.3, -0.5])) {
    log.add("{row.travel},{note},{row.force}{line_end}")
    is_on_key = not row.travel.starts_with("-")
    if was_on_key and not is_on_key { came_clear.push(log.size) }
    was_on_key = is_on_key
  }

  expect came_clear.size == 2
  for size in 20..=log.size {
    expect outcome(log.first_bytes(size)).0 == came_clear.count(end => end <= size)
  }
}
