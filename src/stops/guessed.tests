import ../testing/program { spaced }

test "the hard stop isn't a steep bump, and a gauge may top out on it" {
  var forces = List.filled(100, 40)
  forces[20] = 90
  expect foot_of_spike(spaced(20, forces + [200, 500, 500, 500])) == 99
  expect foot_of_spike(spaced(20, forces)) == 99
}

test "a tall, late bump isn't taken for a slip on the stop" {
  forces = List.filled_by(200, at => 30 + max(0, 25 - (at - 160).abs()))
  expect find(spaced(20, forces + [200, 500]), 0) == 199
}

test "a second spring that starts before the last third isn't the hard stop" {
  expect find(spaced(20, List.filled(125, 50) + List.filled(75, 95) + [200, 500]), 0) == 199
}
