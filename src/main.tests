// How a run is refused. The other tests of the whole command are beside the code that they try.
import server/scenarios { CommandResult, run_command, write_file }
import ./testing/commands { coarse_log, plain, refused, sheet_warning, with_logs }

test "each failure has its message and exit code" with scenarios {
  with_logs(() => {
    write_file("bad.csv", "travel,force\n1,heavy\n")
    write_file("blank.csv", "travel,force\n")
    expect run_command("red.csv bad.csv") == refused(1, "bad.csv: line 2: the force isn't a number")
    expect run_command("blank.csv") == refused(1, "blank.csv: no stroke is complete")
    expect run_command("empty") == refused(1, "empty: the folder has no .csv or .tsv file")
    expect run_command("gone.csv") == refused(2, "gone.csv: no such file or folder")
    expect run_command(each("", "red.csv --noise -1", "red.csv --tare 1e99")).exit_code == 2
  })
}

test "without --block, a switch is needed" with scenarios {
  with_logs(() => {
    expect run_command(each("", "--flex 0.4"))
      == refused(2, "too few arguments for SWITCH...: expected at least 1 (see --help)")
  })
}

test "a run on nothing but saved curves has no switch" with scenarios {
  with_logs(() => {
    (sheet, warning) = (each("out", "out/linear.csv"), sheet_warning("out/linear.csv"))
    (options, problem) =
      each(("", "there's no switch to measure"), (" -o -", "-o needs a switch to draw"))
    expect run_command("{sheet}{options}")
      == CommandResult { exit_code: 2, stderr: "{warning}forcecurve: {problem}\n" }
    expect run_command("{sheet} --curves -") == refused(2, "--curves -: there's no switch")
    expect run_command("{sheet} --block block.csv")
      == CommandResult { stdout: "flex 0.40 mm per 100 gf\n", stderr: warning }
  })
}

test "one bad row among good ones stops the run" with scenarios {
  with_logs(() => {
    write_file("bad.csv", coarse_log(plain).replace("1.550,44.770", "1.550,ERR"))
    expect run_command("red.csv bad.csv")
      == refused(1, "bad.csv: line 10: the force isn't a number")
  })
}

test "of two reasons to refuse a run, the earlier is given" with scenarios {
  with_logs(() => {
    write_file("blank.csv", "travel,force\n")
    write_file("taken/red.csv", "notes")
    (command, exit_code, message) = each(
      ("empty --travel 0", u8(1), "empty: the folder has no .csv or .tsv file"),
      ("red.csv --flex 3 --travel 0", u8(2), "--travel 0: the travel has to be from 0.5 to 10 mm"),
      ("--block gone --flex 1 --flex 3", u8(2), "--flex 3: the flex has to be from 0 to 2 mm"),
      (
        "--block gone --flex 1 -o -",
        u8(2),
        "--block and a plain --flex can't both give every flex",
      ),
      ("--block gone -o - --curves nowhere", u8(2), "--curves nowhere: there's no switch"),
      ("--block gone -o -", u8(2), "-o needs a switch to draw"),
      ("red.csv --block gone --curves nowhere", u8(2), "gone: no such file or folder"),
      (
        "block.csv --block block.csv --curves nowhere",
        u8(2),
        "--curves nowhere: there's no switch",
      ),
      ("blank.csv --curves nowhere", u8(2), "--curves nowhere: no such folder"),
      ("blank.csv -o red.csv", u8(1), "blank.csv: no stroke is complete"),
      ("red.csv -o red.csv --curves taken", u8(2), "red.csv: the chart would replace a log"),
      (
        "red.csv -o nowhere/chart.svg --curves taken",
        u8(2),
        "taken/red.csv: the curves would replace something that isn't saved curves",
      ),
    )

    expect run_command(command) == refused(exit_code, message)
  })
}
