import server/scenarios { CommandResult, run_command, write_file }
import ./readings
import ./samples { Sample, Skipped }
import ./testing/commands { coarse_log, plain, plain_table, with_logs }
import ./testing/edits { with_wild_rows }
import ./testing/program { outcome, spaced }
import ./testing/rig { Key, Rig, is_near, red }
import ./units { gf }

test "a dropout just after the touch doesn't take the first good readings with it" {
  expect glitches.remove(spaced(20, [0, 0, 37, 37, 37, 0, 0, 37, 37]))
    == spaced(20, [0, 0, 37, 37, 37, 37, 37, 37, 37])
  expect glitches.remove(spaced(20, [0, 0, 900, 900, 900, 0, 0, 37, 37]))
    == spaced(20, [0, 0, 0, 0, 0, 0, 0, 37, 37])
}

fn with_first_forces(force: Int) -> Sample {
  var log = readings.parse(Rig {}.full_strokes(Key {}, 1))
  for edit reading in log[..4] { reading.force = force }
  samples.analyze(log)
}

test "a few readings that are off at the top don't move the touch" {
  expect with_first_forces(each(-9, -2, 12) * gf).complete.map(stroke => stroke.press.touch) == [0]
}

test "a stroke doesn't count if wild readings at the top pass for the gauge's zero" {
  expect with_first_forces(each(-10, -900) * gf).skipped == [Skipped { line: 2, flaw: :zero_jumps }]
}

test "junk at the top of a long first approach costs only that stroke" {
  log = Rig {}.log(red, [-2.01, 4.11, -0.51, 4.11, -0.51])
  expect outcome(with_wild_rows(log, 0, 6, -120.0)).0 == 1
}

type Place = Int where -6 <= it <= 6  // Rows from the first one on the key.
type Grams = Int where 11 <= it <= 200

test "wild readings near the top of the key cost at most their stroke, and never move its touch" (
  place: Place,
  grams: Grams,
  seed: u16,
) {
  (step, is_press) = (each(0.1, 0.2), each(true, false))
  force = each(0.0, 900.0, -900.0, F64(grams))
  bench = Rig { step, backlash: each(0.0, 0.04), noise: 0.1, seed }
  log = bench.log(Key { ..red, bump: each(0.0, 20.0) }, [
    -9.5 * step,
    4.0 + 1.5 * step,
    -9.5 * step,
  ])
  first = if is_press { 10 + place } else { log.lines().size - 13 - place }
  sample = samples.analyze(readings.parse(with_wild_rows(log, first, 2, force)))

  // If only one of them is on the key, it may be a single believable reading that's wrong.
  is_absurd = force.abs() == 900.0
  error = if place == -1 and not is_absurd { step } else { 0.0 }
  for stroke in sample.complete {
    expect is_near(stroke.press.touch, 0.0, error)
    expect is_near(stroke.release.touch, -bench.backlash, error)
  }

  // A good reading on each side of the touch shows which ones are wild.
  if (is_absurd or force == 0.0) and (place < -2 or place > 0) { expect sample.complete.size == 1 }
}

test "wild readings next to the touch count only if the stroke's other half confirms it" {
  // The press is on the key from row 6, and the release until row 88.
  log = with_wild_rows(Rig { step: 0.1 }.log(red, [-0.55, 4.15, -0.55]), 6, 2, 900.0)
  expect outcome(log) == (1, [])
  expect outcome(with_wild_rows(log, 87, 2, 900.0)) == (0, [:unsure_touch])
}

// The key comes back up only as far as `short`, in each stroke.
fn sticking(short: Int, count: Int) -> Int {
  turns = [-0.55] + List.filled(count, [4.15, -0.55]).flat_map(stroke => stroke[..])
  var log = readings.parse(Rig { step: 0.1 }.log(red, turns))
  for at in 1..log.size {
    if log[at].position < min(short, log[at - 1].position) { log[at].force = 0 }
  }

  samples.analyze(log).complete.size
}

test "a key that sticks counts, unless wild readings could have looked the same" {
  expect sticking(each(100, 400), 1) == 1
  expect sticking(each(200, 300), 1) == 0
  expect sticking(each(200, 300), 2) == 2
}

test "no stroke is taken for a wild one because of where its readings fall" (
  deeper_by: u8,
  higher_by: u8,
) {
  bench = Rig { step: each(0.05, 0.1, 0.2), backlash: each(0.0, 0.15), holds_for: each(1, 2) }
  key = each(red, Key { ..red, bump: 20.0 }, Key { preload: 0.0, spring: 25.0 })
  turns = [-0.7, 4.6 + F64(deeper_by) / 1000.0, -0.7 - F64(higher_by) / 1000.0]
  expect not outcome(bench.log(key, turns)).1.has(:unsure_touch)
}

test "two wild readings near the top of the key don't move the touch" with scenarios {
  with_logs(() => {
    // The press is on the key from row 6, and the release until row 88.
    log = Rig { step: 0.1, touch: 1.0 }.log(plain, [-0.55, 4.15, -0.55])
    write_file("wild.csv", with_wild_rows(log, 3, 2, 900.0))
    expect run_command("wild.csv") == CommandResult { stdout: plain_table(["wild"]) }

    write_file("wild.csv", with_wild_rows(log, each(7, 8, 85, 86), 2, 0.0))
    result = run_command("wild.csv")
    expect result.stdout.contains("52.0 gf at 2.00 mm  1.80 mm  61.8 gf at 3.95 mm")
    expect result.stderr.is_empty()
  })
}

test "a stroke is skipped if its log can't show on which side of the touch wild readings are"
    with scenarios {
  with_logs(() => {
    // The second press is on the key from row 91, and its release until row 173.
    (row, force) = each((89, 900.0), (90, 900.0), (91, 0.0), (172, 0.0), (174, 900.0))
    write_file("wild.csv", with_wild_rows(coarse_log(plain, [4.15, 4.15]), row, 2, force))
    stderr = "forcecurve: wild.csv: line 91: skipped a stroke that may have wild readings where it touches or leaves the key\n"
    expect run_command("wild.csv") == CommandResult { stdout: plain_table(["wild"]), stderr }
  })
}
