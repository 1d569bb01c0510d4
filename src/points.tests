fn spaced(step: Int, forces: [Int]) -> List<Point> {
  List.filled_by(forces.size, at => Point {
    position: at * step,
    force: forces[at] * gf,
    contact: false,
  })
}

test "a release is turned over, and a pause becomes one point" {
  release = [
    Reading { line: 1, position: 20, force: 50, contact: true },
    Reading { line: 2, position: 10, force: 44, contact: true },
    Reading { line: 3, position: 10, force: 40, contact: false },
  ]

  expect merge(release).map(p => (p.position, p.force, p.contact))
    == [(10, 42, false), (20, 50, true)]
}

test "a wild reading goes, but an edge or a coarse peak stays" {
  expect without_glitches(spaced(10, [40, 41, 900, 43, 44])) == spaced(10, [40, 41, 43, 44, 44])
  expect without_glitches(spaced(10, [60, 60, 30, 30])) == spaced(10, [60, 60, 30, 30])
  expect without_glitches(spaced(200, [40, 60, 45])) == spaced(200, [40, 60, 45])
  expect without_glitches(spaced(200, [40, each(0, 340), 40])) == spaced(200, [40, 40, 40])
  expect without_glitches([]).is_empty()
}
