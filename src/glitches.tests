import ./testing/edits { with_pauses, with_wild_rows }
import ./testing/program { measure, outcome, spaced }
import ./testing/rig { Key, Rig, is_near, red }

test "a wild reading goes, but an edge or a coarse peak stays" {
  expect remove(spaced(10, [40, 41, 900, 43, 44])) == spaced(10, [40, 41, 43, 44, 44])
  expect remove(spaced(10, [60, 60, 30, 30])) == spaced(10, [60, 60, 30, 30])
  expect remove(spaced(200, [40, 60, 45])) == spaced(200, [40, 60, 45])
  expect remove(spaced(200, [40, each(0, 340), 40])) == spaced(200, [40, 40, 40])
  expect remove([]).is_empty()
}

test "several wild readings in a row go too" {
  (step, count) = each((5, 40), (20, 2), (20, 11), (200, 3))
  forces = [40, 40] + List.filled(count, each(0, 900)) + [40, 40]
  expect remove(spaced(step, forces)) == spaced(step, List.filled(forces.size, 40))
}

test "good readings between wild ones stay" {
  forces = [40, 900, 900, 41, 41, 900, 900, 0, 0, 42, 42]
  expect remove(spaced(20, forces)) == spaced(20, [40, 41, 41, 41, 41, 41, 41, 41, 41, 42, 42])
}

test "a narrow run goes if it jumps by more than the noise" {
  sweep = spaced(20, [40, 40, 43, 43, 40, 40])
  expect remove(sweep, 3 * gf - 1) == spaced(20, List.filled(6, 40))
  expect remove(sweep, 3 * gf) == sweep
}

test "a sharp click, or a narrow bump that isn't absurd, stays" {
  sweep = each(
    spaced(20, [78, 81, 84, 87, 90, 90, 48, 48, 48]),
    spaced(20, [48, 48, 48, 90, 90, 87, 84, 81, 78]),
    spaced(20, [40, 40, 90, 90, 90, 90, 90, 40, 40]),
    spaced(200, [40, 90, 90, 40]),
    spaced(200, [-30, -2, 15, 15, -2, -2]),  // The gauge reads 30 gf too low.
  )

  expect remove(sweep) == sweep
}

type Row = Int where 0 <= it < 462  // The rows of one stroke.
type Burst = Int where 1 <= it <= 4

test "wild readings anywhere in a stroke make no bump, and don't set the axis" (
  row: Row,
  count: Burst,
  force: i16,
) {
  log = Rig { noise: 0.1 }.full_strokes(red, 3)
  switch = measure([with_wild_rows(log, 463 + row, count, F64(force))])
  strokes_touched = if row + count > 462 { 2 } else { 1 }
  expect switch.bump is none and switch.stroke_count >= 3 - strokes_touched
  expect is_near(switch.mean.bottom(), 4.0, 0.06)
  expect switch.members.all(member => (member.press + member.release).all(each => each < 75_000))
}

test "wild readings beside the top, the touch or the stop make no bump" {
  (row, count, force) =
    each((2, 2, 10.0), (19, 4, 45.0), (25, 2, 45.0), (27, 2, 110.0), (223, 2, 25.0))
  log = Rig { noise: 0.1 }.full_strokes(red, 3)
  expect measure([with_wild_rows(log, 462 + row, count, force)]).bump is none
}

test "two wild readings in a row leave a real bump as it was" {
  log = Rig {}.full_strokes(Key { ..red, bump: each(0.0, 20.0) }, 3)
  switch = measure([with_wild_rows(log, 462 + each(40, 60, 130, 220), 2, each(900.0, 0.0))])
  expect switch.stroke_count == 3 and switch.bump == measure([log]).bump
}

test "one dropped reading among five at a position makes no bump" {
  log = with_pauses(Rig { step: 0.1 }.full_strokes(red, 1), 5)
  expect measure([with_wild_rows(log, 122, 1, 0.0)]).bump is none
}

type Pause = Int where 2 <= it <= 9

test "wild readings make no bump while half of those at their position are good" (
  pause: Pause,
  row: u16,
  force: i16,
) {
  log = with_pauses(Rig { step: 0.1, overtravel: 0.29 }.full_strokes(red, 2), pause)
  (first, count) = (Int(row) % (96 * pause), each(1, pause / 2))
  switch = measure([with_wild_rows(log, first, count, F64(force) / each(1.0, 100.0))])
  expect switch.bump is none and is_near(switch.mean.bottom(), 4.0, 0.15)
}

test "a wild reading in the first pause costs no stroke" {
  log = with_pauses(Rig { step: 0.1, overtravel: 0.29 }.full_strokes(red, 2), 2)
  expect measure([with_wild_rows(log, 0, 1, 642.0)]).stroke_count == 2
}

test "a pause keeps a coarse bump's peak, and a spike that's all at one position" {
  log = Rig { step: 0.2 }.log(Key { ..red, bump: 20.0 }, [-0.6, 4.2, -0.6])
  expect measure([with_pauses(log, each(2, 3))]).bump == measure([log]).bump
  expect measure([with_wild_rows(with_pauses(log, 5), 120, 4, 61.0)]).stroke_count == 1
}

type Outage = Int where 12 <= it <= 60

test "a gauge that fails for long, anywhere in a stroke, leaves no trace in the loops" (
  row: Row,
  count: Outage,
) {
  log = Rig { noise: 0.1 }.full_strokes(red, 3)
  switch = measure([with_wild_rows(log, 463 + row, count, each(900.0, 0.0, -900.0))])

  // A failure right at the touch or the stop can move it by 0.5 mm, which is 3 gf of the spring.
  for member in switch.members {
    for at in 3..member.press.size {
      travel = F64(at) / 100.0
      expect is_near(member.press[at], red.force(min(travel, 4.0), true), 3.5)
      expect is_near(member.release[at], red.force(min(travel, 4.0), false), 3.5)
    }
  }
}

test "a stroke doesn't count if the gauge fails for too long to be mended" {
  log = Rig {}.full_strokes(red, 2)
  expect outcome(with_wild_rows(log, 100, 11, each(0.0, 900.0))) == (2, [])
  expect outcome(with_wild_rows(log, 100, 12, 0.0)) == (1, [:drops_out])
  expect outcome(with_wild_rows(log, 100, 12, 900.0)) == (1, [:no_hard_stop])
}

test "a stroke doesn't count if the gauge fails for too long on the way up" {
  log = with_wild_rows(Rig {}.full_strokes(red, 2), 380, 14, each(900.0, 0.0, -900.0))
  expect outcome(log).0 == 1
}
