fn refusal(text: Str) -> Text {
  _ = parse(text) catch problem { return problem.message() }
  "accepted"
}

test "columns are found by name, among comments and other columns" {
  log = "\u{feff}# rig 2, cold\r\ntime,Contact,Force (gf),travel_mm\r\n \r\n7, ON, 45.5, 1.25\r\n"
  expect parse(log) == [Reading { line: 4, position: 1250, force: 45_500, contact: true }]
}

test "units, separators and decimal commas" {
  log = each(
    "travel,force\n2.54,101.972\n",
    "# a, b, c\nposition [µm];load [N]\n2540;1,0\n",
    "distance_in\tforce_raw\tforce_cN\n0.1\t83311\t100\n",
    "z,force/mN\n2.54,1000\n",
    "z,weight kg\n2.54,0.101972\n",
  )

  expect parse(log).map(row => (row.position, row.force, row.contact)) == [(2540, 101_972, false)]
}

test "a height is turned into a depth" {
  expect parse("z,force\n12,0\n11,40\n10,50\n").map(row => row.position)
    == [-12_000, -11_000, -10_000]
}

test "a log that can't be trusted is refused, with its line" {
  expect refusal("") == "the header has no travel column"
  expect refusal("travel,time") == "the header has no force column"
  expect refusal("travel,z,force") == "the header has more than one travel column"
  expect refusal("travel_steps,force") == "the travel column has to be in mm, um or in"
  expect refusal("travel,force\n# note\n1,x\n") == "line 3: the force isn't a number"
  expect refusal("travel,force\n1e30,1\n") == "line 2: the travel is out of range"
  expect refusal("travel,force,contact\n1,1,2\n") == "line 2: the contact isn't 0 or 1"
  expect refusal("travel,force\n1,nan\n").starts_with("line 2: the force")
  expect refusal("travel,force\n1,2\n3\n").contains("line 3")
}

test "any reading is read back exactly" (position: Measured, force: Measured, contact: Bool) {
  log = "travel,force,contact\n{F64(position) / 1000.0},{F64(force) / 1000.0},{contact}\n"
  expect parse(log) == [Reading { line: 2, position, force, contact }]
}

test "a dome that collapses isn't taken for a height" {
  log = parse("z,force\n0,0\n0.5,90\n1,90\n1.5,70\n2,20\n2.5,20\n3,20\n3.5,20\n4,50\n")
  expect log[1].position == 500
}

test "a header needs no line end, and a stray quote isn't taken for a cut" {
  expect parse("# rig 2\ntravel,force").is_empty()
  expect refusal("travel,force\r1,2\r").contains("CR")
  expect refusal("travel,force,note\n1,2,\"oops\n3,4,\n5,6").contains("line 2")
}
