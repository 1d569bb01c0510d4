test "a release is turned over, and a pause becomes one point" {
  release = [
    Reading { line: 1, position: 20, force: 50, contact: true },
    Reading { line: 2, position: 10, force: 44, contact: true },
    Reading { line: 3, position: 10, force: 40, contact: false },
  ]

  expect merge(release).map(p => (p.position, p.force, p.contact))
    == [(10, 42, false), (20, 50, true)]
}
