import ./testing/program { spaced }
import ./units { gf }

test "the touch is where the push begins, and not an earlier tremor" {
  expect first_touch(spaced(20, [0, 0, 0, 0, 4, 4, 0, 3, 20, 40]), 0) == 7
  expect first_touch(spaced(20, [0, 0, 0, 0, 90, 0, 0, 40, 40]), 0) == 7
  expect first_touch(spaced(20, [0, 40, 40, 41, 41]), 0) == 1
}

test "a small offset is the gauge's, and a large one is the key's spring" {
  expect first_touch(spaced(20, [12, 12, 12, 12, 12, 50, 50]), 0) == 5
  expect first_touch(spaced(20, [-45, -45, -45, -45, -5, -5]), 0) == 4
  expect first_touch(spaced(20, [40, 40, 40, 40, 41, 60, 60]), 0) == 0
}

test "a spring that's lighter than the noise isn't taken for the gauge's offset" {
  expect first_touch(spaced(20, [0, 0, 0, 0] + List.filled(20, 40) + [60, 60]), 50 * gf) == 4
}

test "a probe may never touch the key" {
  expect first_touch(spaced(20, [0, 1, 0, 1, 0]), 0) is none
  expect first_touch([], 0) is none
}
