import ./testing/program { spaced }

test "a wild reading goes, but an edge or a coarse peak stays" {
  expect remove(spaced(10, [40, 41, 900, 43, 44])) == spaced(10, [40, 41, 43, 44, 44])
  expect remove(spaced(10, [60, 60, 30, 30])) == spaced(10, [60, 60, 30, 30])
  expect remove(spaced(200, [40, 60, 45])) == spaced(200, [40, 60, 45])
  expect remove(spaced(200, [40, each(0, 340), 40])) == spaced(200, [40, 40, 40])
  expect remove([]).is_empty()
}

test "several wild readings in a row go too" {
  (step, count) = each((5, 40), (20, 2), (20, 11), (200, 3))
  forces = [40, 40] + List.filled(count, each(0, 900)) + [40, 40]
  expect remove(spaced(step, forces)) == spaced(step, List.filled(forces.size, 40))
}

test "good readings between wild ones stay" {
  forces = [40, 900, 900, 41, 41, 900, 900, 0, 0, 42, 42]
  expect remove(spaced(20, forces)) == spaced(20, [40, 41, 41, 41, 41, 41, 41, 41, 41, 42, 42])
}

test "a dropout just after the touch doesn't take the first good readings with it" {
  expect remove(spaced(20, [0, 0, 37, 37, 37, 0, 0, 37, 37]))
    == spaced(20, [0, 0, 37, 37, 37, 37, 37, 37, 37])
  expect remove(spaced(20, [0, 0, 900, 900, 900, 0, 0, 37, 37]))
    == spaced(20, [0, 0, 0, 0, 0, 0, 0, 37, 37])
}

test "a narrow run goes if it jumps by more than the noise" {
  sweep = spaced(20, [40, 40, 43, 43, 40, 40])
  expect remove(sweep, 3 * gf - 1) == spaced(20, List.filled(6, 40))
  expect remove(sweep, 3 * gf) == sweep
}

test "a sharp click, or a narrow bump that isn't absurd, stays" {
  sweep = each(
    spaced(20, [78, 81, 84, 87, 90, 90, 48, 48, 48]),
    spaced(20, [48, 48, 48, 90, 90, 87, 84, 81, 78]),
    spaced(20, [40, 40, 90, 90, 90, 90, 90, 40, 40]),
    spaced(200, [40, 90, 90, 40]),
    spaced(200, [-30, -2, 15, 15, -2, -2]),  // The gauge reads 30 gf too low.
  )

  expect remove(sweep) == sweep
}
