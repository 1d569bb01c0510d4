// These tests run the real main on a simulated machine.
import server/scenarios { CommandResult, run_command, write_file }
import ./testing/commands {
  coarse_log, overrun_warning, plain, plain_table, refused, sheet_warning, with_logs,
}
import ./testing/edits { rewritten, with_contact, with_wild_rows }
import ./testing/exact_rig { block_log }
import ./testing/rig { Key, Rig, red }

test "a stop that gives way, a motor that slips or a gauge that tops out doesn't show"
    with scenarios {
  with_logs(() => {
    write_file("red.csv", Rig {}.full_strokes(red, 1))
    (table, chart) = (run_command("red.csv"), run_command("red.csv -o -"))
    expect table.stdout.contains("60.9 gf at 3.99 mm") and chart.stdout.count(">80</text>") == 0

    (bench, key, distance) = each(
      (Rig { overtravel: 0.91 }, Key { ..red, stop: :gives_way(60.0, 0.8) }, "0.92"),
      (Rig { overtravel: 3.01 }, Key { ..red, stop: :slips(280.0, 0.2, 0.4) }, "3.02"),
      (Rig { overtravel: 0.61, limit: 100.0 }, red, "0.62"),
    )

    write_file("red.csv", bench.full_strokes(key, 1))
    stderr = overrun_warning("red.csv: line 2", distance)
    expect run_command("red.csv") == CommandResult { stdout: table.stdout, stderr }
    expect run_command("red.csv -o -") == CommandResult { stdout: chart.stdout, stderr }
  })
}

test "a sample that turns back on a click is reported, and isn't counted" with scenarios {
  with_logs(() => {
    key = Key { ..red, click: 45.0 }
    for at in 1..=2 {
      write_file("blue/{at}.csv", Rig { touch: F64(at) }.full_strokes(key, 3))
    }

    clean = run_command("blue")
    expect clean.stdout.contains("blue          2        6 ")
    expect clean.stdout.contains("60.9 gf at 3.99 mm")

    write_file("blue/3.csv", Rig {}.log(key, [-0.51, 1.85, -0.51]))
    stderr = "forcecurve: blue/3.csv: line 2: skipped a stroke that doesn't reach the hard stop\n"
    expect run_command("blue") == CommandResult { stdout: clean.stdout, stderr }
  })
}

test "a contact that sometimes fails is reported" with scenarios {
  with_logs(() => {
    (_, dead) = Rig {}.full_strokes(Key { trigger: 9.0 }, 1).cut('\n')
    write_file("worn.csv", Rig {}.full_strokes(Key {}, 1) + (dead else ""))
    expect run_command("worn.csv").stderr
      == "forcecurve: worn.csv: the contact stayed open in 1 of 2 strokes\n"
  })
}

test "a drop has to exceed --noise, and not just equal it" with scenarios {
  with_logs(() => {
    expect run_command("brown --noise 16.899").stdout.contains("66.6 gf at 0.99 mm")
    expect run_command("brown --noise 16.9").stdout.contains("3     -     -  52.0 gf")
  })
}

test "--tare corrects a gauge that wasn't zeroed" with scenarios {
  with_logs(() => {
    zeroed = run_command("red.csv")
    write_file("red.csv", Rig { offset: 123.0 }.full_strokes(Key {}, 1))
    expect run_command("red.csv").stderr.contains("use --tare")
    expect run_command("red.csv --tare 120") == zeroed
  })
}

test "each failure has its message and exit code" with scenarios {
  with_logs(() => {
    write_file("bad.csv", "travel,force\n1,heavy\n")
    write_file("blank.csv", "travel,force\n")
    expect run_command("red.csv bad.csv") == refused(1, "bad.csv: line 2: the force isn't a number")
    expect run_command("blank.csv") == refused(1, "blank.csv: no stroke is complete")
    expect run_command("empty") == refused(1, "empty: the folder has no .csv or .tsv file")
    expect run_command("gone.csv") == refused(2, "gone.csv: no such file or folder")
    expect run_command(each("", "red.csv --noise -1", "red.csv --tare 1e99")).exit_code == 2
  })
}

test "a wild first reading doesn't turn a short log upside down" with scenarios {
  with_logs(() => {
    write_file("red.csv", with_wild_rows(Rig { step: 0.1 }.full_strokes(red, 2), 0, 1, 900.0))
    expect run_command("red.csv").stdout.contains("red           1        2 ")
  })
}

type Burst = Int where 1 <= it <= 5

test "wild readings at either end of the travel cost no stroke but their own" (
  count: Burst,
  force: i16,
  counts_down: Bool,
) with scenarios {
  with_logs(() => {
    // The first stroke goes both highest and deepest, in rows 0 and 55.
    log = Rig { step: 0.1, touch: 5.0 }.log(red, [-1.05, 4.45, -0.55, 4.15, -0.55])
    wild = with_wild_rows(log, each(0, 55), count, F64(force))
    write_file("red.csv", if counts_down { wild.replace("\n", "\n-") } else { wild })
    expect run_command("red.csv").stdout.contains("49.0 gf at 2.00 mm")
  })
}

test "one sample in which the motor slips doesn't displace three good ones" with scenarios {
  stdout = """
    switch  samples  strokes  bump  drop             trigger    reset              bottom   spread         lost   noise
    red           3        3     -     -  52.7 gf at 2.00 mm  1.80 mm  62.4 gf at 3.95 mm  ±3.1 gf  154 µJ (8%)  1.0 gf

    """
  with_logs(() => {
    for (name, preload) in [("a", 38.02), ("b", 40.02), ("c", 44.02)] {
      write_file("red/{name}.csv", coarse_log(Key { ..plain, preload }))
    }

    slipped = coarse_log(Key { ..plain, bottom: 5.3, stop_stiffness: 2005.0 }, [5.45])
    write_file("red/d.csv", with_wild_rows(with_wild_rows(slipped, 43, 1, 362.27), 71, 1, 358.27))
    stderr = "forcecurve: red/d.csv: line 2: skipped a stroke that goes past the hard stop that most strokes reach\n"
    expect run_command("red") == CommandResult { stdout, stderr }
  })
}

test "without --block, a switch is needed" with scenarios {
  with_logs(() => {
    expect run_command(each("", "--flex 0.4"))
      == refused(2, "too few arguments for SWITCH...: expected at least 1 (see --help)")
  })
}

test "a run on nothing but saved curves has no switch" with scenarios {
  with_logs(() => {
    (sheet, warning) = (each("out", "out/linear.csv"), sheet_warning("out/linear.csv"))
    (options, problem) =
      each(("", "there's no switch to measure"), (" -o -", "-o needs a switch to draw"))
    expect run_command("{sheet}{options}")
      == CommandResult { exit_code: 2, stderr: "{warning}forcecurve: {problem}\n" }
    expect run_command("{sheet} --curves -") == refused(2, "--curves -: there's no switch")
    expect run_command("{sheet} --block block.csv")
      == CommandResult { stdout: "flex 0.40 mm per 100 gf\n", stderr: warning }
  })
}

// Makes the force each row's last cell, so that a row which is cut short may still be read.
fn with_force_last(log: Str) -> Text {
  rewritten(log, "travel,contact,force", row => "{row.travel},{row.contact},{row.force}")
}

test "a stroke doesn't count if the log is cut within its last force on the key" with scenarios {
  with_logs(() => {
    (one, two) =
      (with_force_last(coarse_log(plain)), with_force_last(coarse_log(plain, [4.15, 4.15])))
    write_file(
      "cut.csv",
      two.trim_suffix("8.270\n0.950,false,0.000\n0.850,false,0.000\n0.750,false,0.000\n"),
    )
    write_file("torn.csv", one + "0.")
    write_file("whole.csv", one.trim_end())
    stderr = "forcecurve: cut.csv: line 91: skipped a stroke that isn't released all the way\n"
    expect run_command("cut.csv") == CommandResult { stdout: plain_table(["cut"]), stderr }
    expect run_command("torn.csv whole.csv")
      == CommandResult { stdout: plain_table(["torn", "whole"]) }
  })
}

// The key is touched at 1 mm on the rig's scale, and its contact is open between these travels.
fn worn_log(from: F64, to: F64, depths: [F64] = [4.15]) -> Text {
  with_contact(coarse_log(plain, depths), (row, position) => {
    travel = position - 1.0
    travel > (if row % 88 <= 44 { 2.0 } else { 1.8 }) and not (from < travel < to)
  })
}

fn worn_warning(place: Str) -> Text {
  "forcecurve: {place}: the contact opens again before the bottom\n"
}

test "a contact that opens again further down triggers where it first closed" with scenarios {
  with_logs(() => {
    write_file("worn.csv", worn_log(2.4, 2.9))
    write_file("opens.csv", worn_log(2.9, 9.0))
    stderr = worn_warning("worn.csv: line 2") + worn_warning("opens.csv: line 2")
    expect run_command("worn.csv opens.csv")
      == CommandResult { stdout: plain_table(["worn", "opens"]), stderr }
  })
}

test "a log is warned of once, if a counted press's contact opens again for 0.2 mm" with scenarios {
  with_logs(() => {
    // The readings are at 2.05 mm, 2.15 mm and so on, and the bottom is at 3.95 mm.
    (from, to, is_warned) = each(
      (2.4, 2.7, true),
      (2.4, 2.6, false),
      (2.3, 2.9, true),
      (2.2, 2.9, false),  // What closed before that was a bounce.
      (3.7, 9.0, true),
      (3.8, 9.0, false),
    )

    write_file("worn.csv", worn_log(from, to, [4.15, 4.15]))
    result = run_command("worn.csv")
    expect result.stderr == if is_warned { worn_warning("worn.csv: line 2") } else { "" }
    expect result.stdout.contains(if from == 2.2 { "at 2.90 mm  1.80" } else { "at 2.00 mm  1.80" })
  })
}

test "a contact isn't warned of for a release, or for a press that doesn't count" with scenarios {
  with_logs(() => {
    log = with_contact(coarse_log(plain, [4.15, 3.55]), (row, position) => {
      position > (if row <= 44 { 3.0 } else { 2.8 }) and (row <= 44 or not (3.4 < position < 3.9))
    })

    write_file("worn.csv", log)
    stderr = "forcecurve: worn.csv: line 91: skipped a stroke that doesn't reach the hard stop\n"
    expect run_command("worn.csv") == CommandResult { stdout: plain_table(["worn"]), stderr }
  })
}

test "two wild readings near the top of the key don't move the touch" with scenarios {
  with_logs(() => {
    // The press is on the key from row 6, and the release until row 88.
    log = Rig { step: 0.1, touch: 1.0 }.log(plain, [-0.55, 4.15, -0.55])
    write_file("wild.csv", with_wild_rows(log, 3, 2, 900.0))
    expect run_command("wild.csv") == CommandResult { stdout: plain_table(["wild"]) }

    write_file("wild.csv", with_wild_rows(log, each(7, 8, 85, 86), 2, 0.0))
    result = run_command("wild.csv")
    expect result.stdout.contains("52.0 gf at 2.00 mm  1.80 mm  61.8 gf at 3.95 mm")
    expect result.stderr.is_empty()
  })
}

test "a stroke is skipped if its log can't show on which side of the touch wild readings are"
    with scenarios {
  with_logs(() => {
    // The second press is on the key from row 91, and its release until row 173.
    (row, force) = each((89, 900.0), (90, 900.0), (91, 0.0), (172, 0.0), (174, 900.0))
    write_file("wild.csv", with_wild_rows(coarse_log(plain, [4.15, 4.15]), row, 2, force))
    stderr = "forcecurve: wild.csv: line 91: skipped a stroke that may have wild readings where it touches or leaves the key\n"
    expect run_command("wild.csv") == CommandResult { stdout: plain_table(["wild"]), stderr }
  })
}

test "a spreadsheet's log and a 3D printer's give the same figures" with scenarios {
  with_logs(() => {
    sheet = rewritten(coarse_log(plain), "# rig 2\nTime;Position (um);Load (kgf);Closed", row => {
      kilograms = (row.gf() / 1000.0).to_fixed(5).replace(".", ",")
      "{row.number};{(1000.0 * row.mm()).to_fixed(0)};{kilograms};{row.contact}"
    })

    printer = rewritten(coarse_log(plain), "z\tweight\tactuated", row => {
      level = if row.contact == "true" { 0 } else { 1 }
      "{(30.0 - row.mm()).to_fixed(2)}\t{row.force}\t{level}"
    })

    write_file("sheet.csv", sheet)
    write_file("printer.tsv", printer)
    stdout = """
      switch   samples  strokes  bump  drop             trigger    reset              bottom  spread         lost   noise
      sheet          1        1     -     -  52.0 gf at 2.00 mm  1.80 mm  61.8 gf at 3.95 mm       -  154 µJ (8%)  1.0 gf
      printer        1        1     -     -  52.0 gf at 2.00 mm  1.80 mm  61.8 gf at 3.95 mm       -  154 µJ (8%)  1.0 gf

      """
    expect run_command("sheet.csv printer.tsv") == CommandResult { stdout }
  })
}

test "a gauge that reads far too high gives no stroke without --tare" with scenarios {
  stderr = """
    forcecurve: heavy.csv: line 2: skipped a stroke that doesn't start clear of the key (if the gauge wasn't zeroed, use --tare)
    forcecurve: heavy.csv: no stroke is complete

    """
  with_logs(() => {
    write_file("heavy.csv", Rig { step: 0.1, offset: 123.0 }.log(plain, [-0.25, 4.15, -0.25]))
    expect run_command("heavy.csv") == CommandResult { exit_code: 1, stderr }
    expect run_command("heavy.csv --tare 120") == CommandResult { stdout: plain_table(["heavy"]) }
  })
}

// Adds a ridge of this height at 1.05 mm, which is 0.5 mm wide on either side.
fn ridged_log(height: F64) -> Text {
  rewritten(coarse_log(plain), "travel,force,contact", row => {
    ridge = height * max(0.0, 1.0 - 2.0 * (row.mm() - 2.05).abs())
    "{row.travel},{row.gf() + ridge},{row.contact}"
  })
}

test "--noise hides a faint bump, and not a firm one" with scenarios {
  stdout = """
    switch  samples  strokes                bump     drop             trigger    reset              bottom  spread         lost   noise
    faint         1        1                   -        -  52.0 gf at 2.00 mm  1.80 mm  61.8 gf at 3.95 mm       -  154 µJ (8%)  6.0 gf
    firm          1        1  64.8 gf at 1.05 mm  15.0 gf  52.0 gf at 2.00 mm  1.80 mm  61.8 gf at 3.95 mm       -  154 µJ (7%)  6.0 gf

    """
  with_logs(() => {
    write_file("faint.csv", ridged_log(7.5))
    write_file("firm.csv", ridged_log(17.5))
    expect run_command("faint.csv firm.csv --noise 6") == CommandResult { stdout }
  })
}

test "a log with no contact column has no trigger" with scenarios {
  stdout = """
    switch  samples  strokes  bump  drop  trigger  reset              bottom   spread         lost   noise
    bare          1        2     -     -        -      -  61.8 gf at 3.95 mm  ±0.0 gf  154 µJ (8%)  1.0 gf

    """
  with_logs(() => {
    log = coarse_log(plain, [4.15, 2.55, 4.15])
    write_file("bare.csv", rewritten(log, "travel,force", row => "{row.travel},{row.force}"))
    stderr = "forcecurve: bare.csv: line 91: skipped a stroke that doesn't reach the hard stop\n"
    expect run_command("bare.csv") == CommandResult { stdout, stderr }
  })
}

test "the trigger is that of the strokes in which the contact closed" with scenarios {
  stdout = """
    switch  samples  strokes  bump  drop             trigger    reset              bottom   spread         lost   noise
    flaky         1        2     -     -  52.0 gf at 2.00 mm  1.80 mm  61.8 gf at 3.95 mm  ±0.0 gf  154 µJ (8%)  1.0 gf

    """
  with_logs(() => {
    log = with_contact(coarse_log(plain, [4.15, 4.15]), (row, position) => {
      row < 88 and position > (if row <= 44 { 3.0 } else { 2.8 })
    })

    write_file("flaky.csv", log)
    stderr = "forcecurve: flaky.csv: the contact stayed open in 1 of 2 strokes\n"
    expect run_command("flaky.csv") == CommandResult { stdout, stderr }
  })
}

test "one bad row among good ones stops the run" with scenarios {
  with_logs(() => {
    write_file("bad.csv", coarse_log(plain).replace("1.550,44.770", "1.550,ERR"))
    expect run_command("red.csv bad.csv")
      == refused(1, "bad.csv: line 10: the force isn't a number")
  })
}

test "of two reasons to refuse a run, the earlier is given" with scenarios {
  with_logs(() => {
    write_file("blank.csv", "travel,force\n")
    write_file("block.csv", block_log(0.4))
    write_file("taken/red.csv", "notes")
    (command, exit_code, message) = each(
      ("empty --travel 0", u8(1), "empty: the folder has no .csv or .tsv file"),
      ("red.csv --flex 3 --travel 0", u8(2), "--travel 0: the travel has to be from 0.5 to 10 mm"),
      ("--block gone --flex 1 --flex 3", u8(2), "--flex 3: the flex has to be from 0 to 2 mm"),
      (
        "--block gone --flex 1 -o -",
        u8(2),
        "--block and a plain --flex can't both give every flex",
      ),
      ("--block gone -o - --curves nowhere", u8(2), "--curves nowhere: there's no switch"),
      ("--block gone -o -", u8(2), "-o needs a switch to draw"),
      ("red.csv --block gone --curves nowhere", u8(2), "gone: no such file or folder"),
      (
        "block.csv --block block.csv --curves nowhere",
        u8(2),
        "--curves nowhere: there's no switch",
      ),
      ("blank.csv --curves nowhere", u8(2), "--curves nowhere: no such folder"),
      ("blank.csv -o red.csv", u8(1), "blank.csv: no stroke is complete"),
      ("red.csv -o red.csv --curves taken", u8(2), "red.csv: the chart would replace a log"),
      (
        "red.csv -o nowhere/chart.svg --curves taken",
        u8(2),
        "taken/red.csv: the curves would replace something that isn't saved curves",
      ),
    )

    expect run_command(command) == refused(exit_code, message)
  })
}
