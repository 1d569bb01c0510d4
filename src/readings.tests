import server/scenarios { CommandResult, run_command, write_file }
import ./testing/commands { coarse_log, plain, plain_table, with_logs }
import ./testing/edits { rewritten, with_wild_rows }
import ./testing/rig { Key, Rig, red }

fn refusal(text: Str) -> Text {
  _ = parse(text) catch problem { return problem.message() }
  "accepted"
}

test "columns are found by name, among comments and other columns" {
  log = "\u{feff}# rig 2, cold\r\ntime,Contact,Force (gf),travel_mm\r\n \r\n7, ON, 45.5, 1.25\r\n"
  expect parse(log) == [Reading { line: 4, position: 1250, force: 45_500, contact: true }]
}

test "units, separators and decimal commas" {
  log = each(
    "travel,force\n2.54,101.972\n",
    "# a, b, c\nposition [µm];load [N]\n2540;1,0\n",
    "distance_in\tforce_raw\tforce_cN\n0.1\t83311\t100\n",
    "z,force/mN\n2.54,1000\n",
    "z,weight kg\n2.54,0.101972\n",
  )

  expect parse(log).map(row => (row.position, row.force, row.contact)) == [(2540, 101_972, false)]
}

test "a height is turned into a depth" {
  expect parse("z,force\n12,0\n11,40\n10,50\n").map(row => row.position)
    == [-12_000, -11_000, -10_000]
}

test "a log that can't be trusted is refused, with its line" {
  expect refusal("") == "the header has no travel column"
  expect refusal("travel,time") == "the header has no force column"
  expect refusal("travel,z,force") == "the header has more than one travel column"
  expect refusal("travel_steps,force") == "the travel column has to be in mm, um or in"
  expect refusal("travel,force\n# note\n1,x\n") == "line 3: the force isn't a number"
  expect refusal("travel,force\n1e30,1\n") == "line 2: the travel is out of range"
  expect refusal("travel,force,contact\n1,1,2\n") == "line 2: the contact isn't 0 or 1"
  expect refusal("travel,force\n1,nan\n").starts_with("line 2: the force")
  expect refusal("travel,force\n1,2\n3\n").contains("line 3")
}

test "any reading is read back exactly" (position: Measured, force: Measured, contact: Bool) {
  log = "travel,force,contact\n{F64(position) / 1000.0},{F64(force) / 1000.0},{contact}\n"
  expect parse(log) == [Reading { line: 2, position, force, contact }]
}

test "a dome that collapses isn't taken for a height" {
  log = parse("z,force\n0,0\n0.5,90\n1,90\n1.5,70\n2,20\n2.5,20\n3,20\n3.5,20\n4,50\n")
  expect log[1].position == 500
}

test "a header needs no line end, and a stray quote isn't taken for a cut" {
  expect parse("# rig 2\ntravel,force").is_empty()
  expect refusal("travel,force\r1,2\r").contains("CR")
  expect refusal("travel,force,note\n1,2,\"oops\n3,4,\n5,6").contains("line 2")
}

test "a spreadsheet's log and a 3D printer's give the same figures" with scenarios {
  with_logs(() => {
    sheet = rewritten(coarse_log(plain), "# rig 2\nTime;Position (um);Load (kgf);Closed", row => {
      kilograms = (row.gf() / 1000.0).to_fixed(5).replace(".", ",")
      "{row.number};{(1000.0 * row.mm()).to_fixed(0)};{kilograms};{row.contact}"
    })

    printer = rewritten(coarse_log(plain), "z\tweight\tactuated", row => {
      level = if row.contact == "true" { 0 } else { 1 }
      "{(30.0 - row.mm()).to_fixed(2)}\t{row.force}\t{level}"
    })

    write_file("sheet.csv", sheet)
    write_file("printer.tsv", printer)
    stdout = """
      switch   samples  strokes  bump  drop             trigger    reset              bottom  spread         lost   noise
      sheet          1        1     -     -  52.0 gf at 2.00 mm  1.80 mm  61.8 gf at 3.95 mm       -  154 µJ (8%)  1.0 gf
      printer        1        1     -     -  52.0 gf at 2.00 mm  1.80 mm  61.8 gf at 3.95 mm       -  154 µJ (8%)  1.0 gf

      """
    expect run_command("sheet.csv printer.tsv") == CommandResult { stdout }
  })
}

test "--tare corrects a gauge that wasn't zeroed" with scenarios {
  with_logs(() => {
    zeroed = run_command("red.csv")
    write_file("red.csv", Rig { offset: 123.0 }.full_strokes(Key {}, 1))
    expect run_command("red.csv").stderr.contains("use --tare")
    expect run_command("red.csv --tare 120") == zeroed
  })
}

test "a gauge that reads far too high gives no stroke without --tare" with scenarios {
  stderr = """
    forcecurve: heavy.csv: line 2: skipped a stroke that doesn't start clear of the key (if the gauge wasn't zeroed, use --tare)
    forcecurve: heavy.csv: no stroke is complete

    """
  with_logs(() => {
    write_file("heavy.csv", Rig { step: 0.1, offset: 123.0 }.log(plain, [-0.25, 4.15, -0.25]))
    expect run_command("heavy.csv") == CommandResult { exit_code: 1, stderr }
    expect run_command("heavy.csv --tare 120") == CommandResult { stdout: plain_table(["heavy"]) }
  })
}

test "a wild first reading doesn't turn a short log upside down" with scenarios {
  with_logs(() => {
    write_file("red.csv", with_wild_rows(Rig { step: 0.1 }.full_strokes(red, 2), 0, 1, 900.0))
    expect run_command("red.csv").stdout.contains("red           1        2 ")
  })
}

type Burst = Int where 1 <= it <= 5

test "wild readings at either end of the travel cost no stroke but their own" (
  count: Burst,
  force: i16,
  counts_down: Bool,
) with scenarios {
  with_logs(() => {
    // The first stroke goes both highest and deepest, in rows 0 and 55.
    log = Rig { step: 0.1, touch: 5.0 }.log(red, [-1.05, 4.45, -0.55, 4.15, -0.55])
    wild = with_wild_rows(log, each(0, 55), count, F64(force))
    write_file("red.csv", if counts_down { wild.replace("\n", "\n-") } else { wild })
    expect run_command("red.csv").stdout.contains("49.0 gf at 2.00 mm")
  })
}

// Makes the force each row's last cell, so that a row which is cut short may still be read.
fn with_force_last(log: Str) -> Text {
  rewritten(log, "travel,contact,force", row => "{row.travel},{row.contact},{row.force}")
}

test "a stroke doesn't count if the log is cut within its last force on the key" with scenarios {
  with_logs(() => {
    (one, two) =
      (with_force_last(coarse_log(plain)), with_force_last(coarse_log(plain, [4.15, 4.15])))
    write_file(
      "cut.csv",
      two.trim_suffix("8.270\n0.950,false,0.000\n0.850,false,0.000\n0.750,false,0.000\n"),
    )
    write_file("torn.csv", one + "0.")
    write_file("whole.csv", one.trim_end())
    stderr = "forcecurve: cut.csv: line 91: skipped a stroke that isn't released all the way\n"
    expect run_command("cut.csv") == CommandResult { stdout: plain_table(["cut"]), stderr }
    expect run_command("torn.csv whole.csv")
      == CommandResult { stdout: plain_table(["torn", "whole"]) }
  })
}
