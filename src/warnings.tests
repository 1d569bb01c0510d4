import server/scenarios { CommandResult, run_command, write_file }
import ./testing/commands { coarse_log, overrun_warning, plain, with_logs }
import ./testing/exact_rig { Exact, exact_linear }
import ./testing/rig { Key, Rig }

test "incomplete strokes are reported, and aren't counted" with scenarios {
  with_logs(() => {
    clean = run_command("red.csv")
    write_file("red.csv", Rig {}.log(Key {}, [-0.51, 4.11, -0.51, 2.01, -0.51, 3.01, -0.51, 4.11]))
    stderr = """
      forcecurve: red.csv: line 465: skipped a stroke that doesn't reach the hard stop, and 1 more like it
      forcecurve: red.csv: line 1069: skipped a stroke that isn't released all the way

      """
    expect run_command("red.csv") == CommandResult { stdout: clean.stdout, stderr }
  })
}

test "without --travel, a log is warned of once if a press goes well past its bottom"
    with scenarios {
  stdout = """
    switch  samples  strokes  bump  drop             trigger    reset              bottom  spread         lost   noise
    deep          1        1     -     -  52.0 gf at 2.00 mm  1.80 mm  61.8 gf at 3.95 mm       -  154 µJ (8%)  1.0 gf

    """
  with_logs(() => {
    write_file("deep.csv", coarse_log(plain, [4.75]))
    stderr = overrun_warning("deep.csv: line 2", "0.80")
    expect run_command("deep.csv") == CommandResult { stdout, stderr }
    expect run_command("deep.csv --travel 4") == CommandResult { stdout }

    // The bottom is at 3.95 mm.
    write_file("deep.csv", coarse_log(plain, [4.45, 4.55, 4.75]))
    expect run_command("deep.csv").stderr == overrun_warning("deep.csv: line 97", "0.60")
  })
}

test "a press that doesn't count isn't warned of for going past its bottom" with scenarios {
  with_logs(() => {
    write_file("brown/3.csv", coarse_log(Key { ..plain, bottom: 2.0 }, [2.75]))
    expect run_command("brown").stderr
      == "forcecurve: brown/3.csv: line 2: skipped a stroke that doesn't reach the hard stop\n"
  })
}

fn run_back_warning(place: Str, distance: Str) -> Text {
  "forcecurve: {place}: a press runs back by {distance} mm"
    + " (the flex is probably too large: see --flex)\n"
}

test "a stop on which the travel runs back is still the bottom, with a warning" with scenarios {
  stdout = """
    switch  samples  strokes  bump  drop             trigger    reset              bottom  spread         lost   noise     flex
    mine          1        1     -     -  49.5 gf at 2.05 mm  1.85 mm  69.0 gf at 4.00 mm       -  155 µJ (8%)  2.0 gf  0.40 mm
    theirs        1        1     -     -  49.5 gf at 2.05 mm  1.85 mm  69.0 gf at 4.00 mm       -  155 µJ (8%)  2.0 gf        -

    """
  with_logs(() => {
    mine = Exact { ..exact_linear(), stop: [(2, 0.0, 15.0), (4, -0.1, 50.0)] }
    write_file("mine.csv", mine.log(0.4))
    write_file("theirs.csv", Exact { ..mine, stop: [(2, 0.1, 100.0)] }.log(0.0))
    stderr = run_back_warning("mine.csv: line 2", "0.40")
    expect run_command("mine.csv theirs.csv --flex mine=0.4") == CommandResult { stdout, stderr }
  })
}

test "a log is warned of once, if a press that counts runs back by over 0.25 mm" with scenarios {
  with_logs(() => {
    command = "red.csv --flex 0.4" + each("", " --travel 4")
    write_file("red.csv", Exact { ..exact_linear(), stop: [(5, -0.05, 50.0)] }.log(0.4, 3))
    expect run_command(command).stderr.is_empty()

    log = Exact { ..exact_linear(), stop: [(4, -0.05, 50.0), (1, -0.051, 50.0)] }.log(0.4, 3)
    write_file("red.csv", log)
    expect run_command(command).stderr == run_back_warning("red.csv: line 2", "0.25")

    // The only press that runs back isn't released.
    write_file("red.csv", exact_linear().log(0.4) + log.lines()[2..51].join("\n") + "\n")
    expect run_command(command).stderr
      == "forcecurve: red.csv: line 99: skipped a stroke that isn't released all the way\n"
  })
}
