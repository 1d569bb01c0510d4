test "loops of different lengths meet at their mean bottom" {
  short = Loop { press: [0, 10], release: [0, 4], trigger: 10, reset: none }
  long = Loop { press: [0, 20, 30, 40], release: [0, 8, 10, 12], trigger: none, reset: none }
  expect mean([short, long])
    == Loop { press: [0, 15, 20], release: [0, 6, 7], trigger: 10, reset: none }
}

test "10 gf of friction over 4 mm loses 392 microjoules" {
  flat = Loop {
    press: List.filled(401, 50_000),
    release: List.filled(401, 40_000),
    trigger: none,
    reset: none,
  }

  expect flat.energy_lost().to_fixed(3) == "392.266"
}

type Pairs = List<(u16, u16)> where it.size > 0

test "no release pulls a press down, and no press pulls a release up" (
  first: Pairs,
  more: List<Pairs>,
) {
  average = mean(([first] + more).map(pairs => Loop {
    press: pairs.map(pair => 1_000_000_000 + Int(pair.0)),
    release: pairs.map(pair => Int(pair.1)),
    trigger: none,
    reset: none,
  }))

  expect average.press.all(force => force >= 1_000_000_000)
  expect average.release.all(force => force < 65_536)
}
