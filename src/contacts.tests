fn closes_at(levels: Str, open_level: Bool = false) -> Size? {
  sweep = List.filled_by(levels.size, at => {
    Point { position: at, force: 0, contact: levels[at] == '1' }
  })

  first_closed(sweep, open_level)
}

test "the contact's change survives bounces and dropouts" {
  expect closes_at("00001111") == 4
  expect closes_at("00010111") == 3
  expect closes_at("01000111") == 5
  expect closes_at("00111101") == 2
  expect closes_at("11100000", open_level: true) == 3
  expect closes_at("00010000") is none
}
