// Points that are 0.02 mm apart, with forces in gf.
fn sweep_of(forces: [Int]) -> List<Point> {
  List.filled_by(forces.size, at => {
    Point { position: at * 20, force: forces[at] * 1000, contact: false }
  })
}

fn closes_at(levels: Str, open_level: Bool = false) -> Size? {
  sweep = List.filled_by(levels.size, at => {
    Point { position: at, force: 0, contact: levels[at] == '1' }
  })

  first_closed(sweep, open_level)
}

test "the touch is where the push begins, and not an earlier tremor" {
  expect first_touch(sweep_of([0, 0, 0, 0, 4, 4, 0, 3, 20, 40]), 0) == 7
  expect first_touch(sweep_of([0, 0, 0, 0, 90, 0, 0, 40, 40]), 0) == 7
  expect first_touch(sweep_of([0, 40, 40, 41, 41]), 0) == 1
}

test "a small offset is the gauge's, and a large one is the key's spring" {
  expect first_touch(sweep_of([12, 12, 12, 12, 12, 50, 50]), 0) == 5
  expect first_touch(sweep_of([-45, -45, -45, -45, -5, -5]), 0) == 4
  expect first_touch(sweep_of([40, 40, 40, 40, 41, 60, 60]), 0) == 0
}

test "a spring that's lighter than the noise isn't taken for the gauge's offset" {
  expect first_touch(sweep_of([0, 0, 0, 0] + List.filled(20, 40) + [60, 60]), 50 * gf) == 4
}

test "a probe may never touch the key" {
  expect first_touch(sweep_of([0, 1, 0, 1, 0]), 0) is none
  expect first_touch([], 0) is none
}

test "the hard stop isn't a steep bump, and a gauge may top out on it" {
  var forces = List.filled(100, 40)
  forces[20] = 90
  expect foot_of_spike(sweep_of(forces + [200, 500, 500, 500])) == 99
  expect foot_of_spike(sweep_of(forces)) == 99
}

test "the contact's change survives bounces and dropouts" {
  expect closes_at("00001111") == 4
  expect closes_at("00010111") == 3
  expect closes_at("01000111") == 5
  expect closes_at("00111101") == 2
  expect closes_at("11100000", open_level: true) == 3
  expect closes_at("00010000") is none
}

test "a tall, late bump isn't taken for a slip on the stop" {
  forces = List.filled_by(200, at => 30 + max(0, 25 - (at - 160).abs()))
  expect hard_stop(sweep_of(forces + [200, 500]), 0) == 199
}

test "a second spring that starts before the last third isn't the hard stop" {
  expect hard_stop(sweep_of(List.filled(125, 50) + List.filled(75, 95) + [200, 500]), 0) == 199
}
