import ./testing/program { measure }
import ./testing/rig { Key, Rig, bent }

test "a sheet has a row for each step, rounded as in the table" {
  mean = Loop {
    press: [0, 3_249, 3_250, 1_234_560],
    release: [-49, -50, 2_850, 99_950],
    trigger: none,
    reset: none,
  }

  expect sheet(mean) == """
    travel_mm,press_gf,release_gf
    0.00,0.0,0.0
    0.01,3.2,-0.1
    0.02,3.3,2.9
    0.03,1234.6,100.0

    """
}

// Words a line of a sheet as the table words a place on the press.
fn as_in_table(line: Str) -> Text {
  cells = line.split(',').list()
  "{cells[1]} gf at {cells[0]} mm"
}

test "a sheet ends at the table's bottom, and has its bump" (seed: u16, flex: u8, deeper_by: u8) {
  bench = bent(flex, Rig { noise: 0.3, seed })
  keys = [Key { bump: 25.0 }, Key { bump: 20.0, bottom: 4.0 + F64(deeper_by) / 1000.0 }]
  switch = measure(keys.map(key => bench.full_strokes(key, 1)), flex: flex)

  (cells, text) = (row(switch), sheet(switch.mean))
  places = text.lines()[1..].map(line => as_in_table(line))
  expect places.last() == cells[7] and places.has(cells[3])
  for at, place in places {
    expect place.ends_with(" {at / 100}.{(at % 100).zero_pad(2)} mm")
  }
}
