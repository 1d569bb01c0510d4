import random
import ./curves
import ./testing/edits { rewritten, with_forces, with_wild_rows }
import ./testing/program { measure }
import ./testing/rig { Key, Rig, Stop, is_near, red }

test "a noisy rig recovers a tactile switch's true values" (seed: u16) {
  switch = measure([Rig { noise: 0.3, touch: 12.0, seed }.full_strokes(Key { bump: 20.0 }, 3)])
  bump = switch.bump else panic("the bump was missed")
  expect (switch.sample_count, switch.stroke_count) == (1, 3)
  expect is_near(bump.peak * curves.step, 1.0, 0.04) and is_near(bump.drop, 17.5, 1.5)
  expect is_near(switch.mean.trigger, 2.0, 0.02) and is_near(switch.mean.reset, 1.7, 0.02)
  expect is_near(switch.mean.bottom(), 4.0, 0.02)
  expect (switch.mean.energy_lost() - 4.0 * 4.0 * 9.80665).abs() < 15.0
}

test "a linear switch gets no bump from a bad rig" (seed: u16) {
  bench = each(
    Rig { noise: 1.0, seed },
    Rig { noise: 0.3, resolution: 1.0, seed },
    Rig { noise: 0.05, wobble: 1.0, seed },
    Rig { noise: 0.5, step: 0.1, seed },
  )
  expect measure([bench.full_strokes(Key { spring: 2.0 }, 1)]).bump is none
}

test "a short log that looks quiet by chance gets no bump" {
  bench = Rig { noise: 0.5, step: 0.1, seed: 519 }
  expect measure([bench.full_strokes(Key { spring: 2.0 }, 1)]).bump is none
}

test "a faint bump shows only on a rig that's quiet enough" {
  key = Key { bump: 5.0 }
  expect measure([Rig { noise: 0.1 }.full_strokes(key, 5)]).bump is not none
  expect measure([Rig { noise: 1.0 }.full_strokes(key, 5)]).bump is none
}

test "a sample that was pressed more often doesn't weigh more" {
  light = Rig {}.full_strokes(Key { preload: 40.0 }, 9)
  heavy = Rig {}.full_strokes(Key { preload: 50.0 }, 1)
  switch = measure([light, heavy])
  expect (switch.sample_count, switch.stroke_count, switch.members.size) == (2, 10, 2)
  expect switch.mean.press[200] == 57_000 and switch.mean.release[200] == 53_000
}

type Attempt = full | in_the_air | halfway | pressed_twice

test "incomplete strokes and samples change nothing" (attempts: [Attempt; 4]) {
  var turns: List<F64> = [-0.51, 4.11, -0.51]
  for attempt in attempts {
    match attempt {
      :full => turns += [4.11, -0.51]
      :in_the_air => turns += [-0.11, -0.51]
      :halfway => turns += [2.51, -0.51]
      :pressed_twice => turns += [4.11, 0.31, 4.11, -0.51]
    }
  }

  key = Key { bump: 20.0 }
  messy = measure([Rig {}.log(key, turns), Rig {}.log(Key { preload: 90.0 }, [-0.5, 3.0, -0.5])])
  expect messy.stroke_count == 1 + attempts.count(attempt => attempt is :full)
  expect messy.sample_count == 1
  expect messy.mean == measure([Rig {}.full_strokes(key, 1)]).mean
}

test "the height of the spike changes nothing" {
  stiff = measure([Rig {}.full_strokes(Key { stop_stiffness: each(300.0, 900_000.0) }, 1)])
  expect stiff.members == measure([Rig {}.full_strokes(Key {}, 1)]).members
}

test "a motor that slips on the hard stop makes neither a bump nor a taller curve" {
  var lines = Rig {}.full_strokes(Key {}, 1).lines().map(line => Text(line))
  turn = lines.find_where(line => line.starts_with("4.110,")) else panic("the rig turns there")
  for at, force in [62, 62, 150, 280, 280, 61, 61, 150, 280] {
    lines.insert(turn + 1 + at, "{4.13 + 0.02 * F64(at)},{force},true")
  }

  switch = measure([lines.join("\n") + "\n"])
  expect switch.bump is none
  expect switch.mean == measure([Rig {}.full_strokes(Key {}, 1)]).mean
}

test "a stop that gives way or slips changes nothing, however far it goes" {
  key = Key { ..red, bump: each(0.0, 35.0), bottom: each(3.0, 4.0) }
  stop: Stop = each(
    :gives_way(60.0, 0.8),
    :gives_way(60.0, 3.0),
    :slips(280.0, 0.2, 0.4),
    :slips(280.0, 0.14, 0.14),
    :slips(70.0, 0.3, 1.0),
    :slips(40.0, 0.2, 0.4),
    :slips(280.0, 0.06, 0.2),
  )

  overtravel = if stop is :gives_way(_, distance) { distance + 0.11 } else { each(3.11, 3.39) }
  switch = measure([Rig { overtravel }.full_strokes(Key { ..key, stop }, 2)])
  expect switch.members == measure([Rig {}.full_strokes(key, 2)]).members
}

test "a spike is found early in the travel if it's tall, and late even if it's low" {
  (bottom, force) = each((1.8, 200.0), (4.0, 15.0))
  key = Key { ..red, bottom, stop: :gives_way(force, 3.0) }
  switch = measure([Rig { overtravel: 3.11, noise: 0.1 }.full_strokes(key, 2)])
  expect is_near(switch.mean.bottom(), bottom, 0.02)
  expect is_near(switch.mean.press.max(), 37.0 + 6.0 * bottom, 0.3)
}

test "a steep click is a bump, and not the hard stop" {
  (click, click_at) = each((45.0, 1.9), (120.0, 2.5), (31.0, 3.3))
  switch = measure([Rig {}.full_strokes(Key { ..red, preload: 50.0, click, click_at }, 1)])
  expect is_near(switch.bump.map(bump => bump.peak * curves.step), click_at, 0.04)
  expect is_near(switch.mean.bottom(), 4.0, 0.02)
}

test "a gauge that tops out on the stop changes nothing" {
  key = each(red, Key { ..red, bump: 52.0 }, Key { ..red, bottom: 2.0 })
  bench = Rig { limit: 100.0, overtravel: each(0.11, 0.61, 3.01) }
  expect measure([bench.full_strokes(key, 2)]).members
    == measure([Rig {}.full_strokes(key, 2)]).members
}

test "the rig's zero and direction change nothing" (zero: i16, counts_down: Bool) {
  log = Rig { noise: 0.3, backlash: 0.07 }.full_strokes(Key { bump: 20.0 }, 2)
  moved = rewritten(log, "travel_um,force,contact", row => {
    micrometers = 1000.0 * if counts_down { -row.mm() } else { row.mm() }
    "{F64(zero) + micrometers},{row.force},{row.contact}"
  })

  expect measure([moved]) == measure([log])
}

test "no part of the spike is in a loop, wherever the readings fall on it" (
  shorter_by: u8,
  stiffer_by: u16,
) {
  bench = each(Rig { step: 0.05 }, Rig { step: 0.1 }, Rig { step: 0.25 }, Rig { holds_for: 10 })
  bottom = each(3.0, 4.0) - F64(shorter_by) / 1000.0
  key = Key { ..red, bottom, stop_stiffness: 150.0 + F64(stiffer_by) / 10.0 }
  mean = measure([bench.log(key, [-1.0, 5.0, -1.0])]).mean

  // The last reading may be one step from the bottom, over which the spring changes by 1.5 gf.
  expect is_near(mean.press.max(), key.force(bottom, true), 1.5)
  expect is_near(mean.release.max(), key.force(bottom, false), 1.5)
}

test "a gauge that repeats each value for 0.2 mm gives a linear switch no bump" {
  bench = Rig { noise: 1.0, holds_for: 10 }
  expect measure([bench.log(Key { spring: 2.0 }, [-0.19, 4.51, -0.25])]).bump is none
}

test "one stroke in which the motor slips twice doesn't displace nine good ones" {
  slipped = Rig {}.full_strokes(Key { ..red, bottom: 4.8 }, 1)
  (_, rows) = with_wild_rows(with_wild_rows(slipped, 226, 3, 280.0), 246, 3, 280.0).cut('\n')
  switch = measure([Rig {}.full_strokes(red, 9) + (rows else "")])
  expect switch.stroke_count == 9 and is_near(switch.mean.bottom(), 4.0, 0.02)
}

test "strokes that agree on a hard stop outvote fewer that end anywhere else" (
  distance: u8,
  place: u8,
) {
  (good, odd) = each((2, 1), (3, 2))
  bottom = 4.0 + each(-1.0, 1.0) * (0.54 + F64(distance) / 100.0)
  (header, some(rows)) = Rig {}.full_strokes(red, 1).cut('\n') else panic("a log has rows")
  (_, odd_rows) = Rig {}.full_strokes(Key { ..red, bottom }, odd).cut('\n')
  before = Int(place) % (good + 1)
  switch =
    measure(["{header}\n{rows.repeat(before)}{odd_rows else ""}{rows.repeat(good - before)}"])
  expect switch.members == measure([Rig {}.full_strokes(red, good)]).members
}

test "presses that turn back on a click don't outvote one that reaches the stop" {
  log = Rig {}.log(Key { ..red, click: 45.0 }, [-0.51, 1.85, -0.51, 1.85, -0.51, 4.11, -0.51])
  expect is_near(measure([log]).mean.bottom(), 4.0, 0.02)
}

test "a gauge that wanders, and snaps to zero, gives a linear switch no bump" {
  switch = measure([Rig { wander: 5.0 }.log(red, [-0.5, 4.1, -0.5, 4.1, -0.5, 4.1, -0.5])])
  expect switch.stroke_count == 3 and switch.bump is none
}

type Strokes = Int where 2 <= it <= 16
type Cycles = Int where 1 <= it <= 12

// Hundredths of a cycle. A wander that's in step with the strokes can't be told from the key.
type Phase = Int where 15 <= it <= 85

test "a wander that's out of step with the strokes gives a linear switch no bump" (
  count: Strokes,
  cycles: Cycles,
  phase: Phase,
  height: u8,
) {
  wander_rows = 462.0 / (F64(cycles) + F64(phase) / 100.0)
  bench = Rig { wander: F64(height) / 32.0, wander_rows }
  expect measure([bench.full_strokes(Key { spring: each(2.0, 6.0) }, count)]).bump is none
}

// One log, with a stroke of each key.
fn strokes_of(keys: [Key], bench: Rig) -> Text {
  header = "travel,force,contact\n"
  header + keys.map(key => bench.full_strokes(key, 1).replace(header, "")).join("")
}

test "a press that's evenly heavier, or whose click comes a step later, adds no noise" {
  bench = each(Rig {}, Rig { step: 0.1, overtravel: 0.19 })
  key = Key { click: 45.0 }
  other = each(
    Key { ..key, preload: 48.0 },
    Key { ..key, preload: 44.0, spring: 5.5, friction: 2.2, click: 49.5 },
    Key { ..key, click_at: key.click_at + bench.step },
    Key { ..key, preload: 48.0, click_at: key.click_at + bench.step },
  )

  keys: List<Key> = each([key, other], [key, other, key], [other, other, key, key])
  expect measure([strokes_of(keys, bench)]).noise == measure([bench.full_strokes(key, 2)]).noise
}

test "an odd press among five, or one that's incomplete, adds no noise" {
  (key, odd) = (Key { bump: 5.0 }, Key { bump: 5.0, spring: 16.0 })
  clean = measure([Rig {}.full_strokes(key, 2)])
  expect measure([strokes_of([key, odd, key, key, key], Rig {})]).noise == clean.noise
  expect measure([strokes_of([key, Key { ..odd, bottom: 3.0 }], Rig {})]).noise == clean.noise
}

test "a linear key gets no bump from a long, quiet approach" {
  var rng = random.new(each(1..=40))
  start = each(-5.01, -3.01, -0.51)
  log = with_forces(Rig {}.log(red, [start, 4.11, start]), (position, force) => {
    force + rng.normal() * if position > 0.0 { 1.0 } else { 0.1 }
  })

  expect measure([log]).bump is none
}

type Clearance = Int where 1 <= it <= 20  // In millimeters.

test "the noise is at least the rig's on the key, whatever is read clear of it" (
  clearance: Clearance,
  seed: u16,
) {
  var rng = random.new(seed)
  start = -F64(clearance) - 0.01
  bench = Rig { offset: each(0.0, 9.0) }
  quiet = each(0.0, 0.1)

  // Under load, the gauge is either shaky or reads whole steps of 2 gf.
  (shake, count, band) = each((1.0, 0.1, 5000), (0.2, 2.0, 4000))
  log = with_forces(bench.log(red, [start, 4.11, start]), (position, force) => {
    if position < 0.0 { return force + quiet * rng.normal() }
    ((force + shake * rng.normal()) / count).round() * count
  })

  switch = measure([with_wild_rows(log, 10, each(0, 2), 900.0)])
  expect switch.noise >= band and switch.bump is none
}
