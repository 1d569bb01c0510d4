import server/scenarios {
  CommandResult, check_all_or_nothing, main_host, read_file, run_command, write_file,
}
import ./testing/commands { nothing_is_saved, old_sheet, refused, with_logs }
import ./testing/exact_rig { Exact, exact_tactile, firm_linear }

test "the chart is saved beside the table, or printed in its place" with scenarios {
  with_logs(() => {
    expect run_command("red.csv brown -o both.svg --title Mine") == run_command("red.csv brown")
    printed = run_command("red.csv brown -o - --title Mine").stdout
    expect printed.starts_with("<svg") and printed.ends_with("</svg>\n")
    expect printed.contains(">Mine</text>") and read_file("both.svg") == printed
  })
}

test "whatever fails, the chart is the old one or the new one" with scenarios {
  with_logs(() => {
    write_file("red.svg", "<svg>old</svg>")
    check_all_or_nothing("red.csv -o red.svg")
  })
}

test "--curves - prints the curves in place of the table" with scenarios {
  with_logs(() => {
    low = Exact { ..firm_linear(32.0, 17), trigger: 1.05, reset: 0.85 }
    write_file("low.csv", low.log(0.0))
    stdout = low.sheet()
    expect stdout.starts_with(old_sheet) and stdout.ends_with("\n1.80,49.0,45.0\n")
    expect run_command("low.csv --curves -") == CommandResult { stdout }
    expect run_command("low.csv --curves - -o chart.svg") == CommandResult { stdout }
    expect read_file("chart.svg") == run_command("low.csv -o -").stdout
  })
}

test "the curves are the mean of the samples, with the flex taken out" with scenarios {
  with_logs(() => {
    write_file("tactile/a.csv", exact_tactile(28.0).log(0.4, 2))
    write_file("tactile/b.csv", exact_tactile(36.0).log(0.4))
    stdout = exact_tactile(32.0).sheet()
    expect stdout.contains("\n0.90,64.0,48.0\n") and stdout.ends_with("\n4.00,71.0,67.0\n")
    flex = each("--flex 0.4", "--block block.csv")
    expect run_command("tactile {flex} --curves -") == CommandResult { stdout }
  })
}

test "--curves saves a file for each switch, beside the table and the chart" with scenarios {
  stdout = """
    switch   samples  strokes                bump     drop             trigger    reset              bottom   spread          lost   noise
    linear         1        1                   -        -  49.5 gf at 2.05 mm  1.85 mm  69.0 gf at 4.00 mm        -   155 µJ (8%)  2.0 gf
    tactile        2        3  64.0 gf at 0.90 mm  18.0 gf  51.5 gf at 2.05 mm  1.85 mm  71.0 gf at 4.00 mm  ±5.7 gf  226 µJ (11%)  2.0 gf

    """
  with_logs(() => {
    write_file("out/linear.csv", each(old_sheet, "", old_sheet.cut('\n').0))
    svg = run_command("linear.csv tactile -o -").stdout
    if each(true, false) {
      expect run_command("linear.csv tactile --curves out -o chart.svg") == CommandResult { stdout }
      expect read_file("chart.svg") == svg
    } else {
      expect run_command("linear.csv tactile/ --curves out/ -o -") == CommandResult { stdout: svg }
    }

    sheet = firm_linear().sheet()
    expect sheet.lines().size == 1 + 401 and sheet.ends_with("\n4.00,69.0,65.0\n")
    expect read_file("out/linear.csv") == sheet
    expect read_file("out/tactile.csv") == exact_tactile(32.0).sheet()
  })
}

test "a --curves that can't be used prints and saves nothing but its message" with scenarios {
  with_logs(() => {
    // Measuring tactile would warn of this copy.
    write_file("tactile/c.csv", exact_tactile(36.0).log(0.0))
    write_file("worn/linear.tsv", firm_linear(28.0).log(0.0))
    (others, curves, problem) = each(
      (
        "linear.csv tactile -o chart.svg",
        each("nowhere", "linear.csv", "linear.csv/out"),
        "no such folder",
      ),
      (
        "tactile linear.csv {each("worn/linear.tsv", "linear.csv")} -o chart.svg",
        "out",
        "two switches are named linear, so they would share a file",
      ),
      (
        each("", "block.csv ") + "--block block.csv" + each("", " -o chart.svg"),
        each("-", "out"),
        "there's no switch",
      ),
      ("linear.csv tactile" + each("", " -o chart.svg"), "-", "only one switch can be printed"),
      ("tactile -o -", "-", "-o - prints the chart, and only one of them can be printed"),
    )

    expect run_command("{others} --curves {curves}") == refused(2, "--curves {curves}: {problem}")
    expect nothing_is_saved()
  })
}

test "no curves are saved if the chart is refused, or a log can't be used" with scenarios {
  with_logs(() => {
    write_file("blank.csv", "travel,force\n")
    expect run_command("linear.csv tactile --curves out -o out/tactile.csv")
      == refused(2, "out/tactile.csv: the chart would replace a log")
    expect run_command("linear.csv tactile blank.csv --curves out")
      == refused(1, "blank.csv: no stroke is complete")
    expect nothing_is_saved()
  })
}

test "whatever fails, a switch's curves are the old ones or the new ones" with scenarios {
  with_logs(() => check_all_or_nothing("linear.csv --curves out"))
}

test "names that differ in case get a file each, unless the disk takes them for one"
    with scenarios {
  with_logs(() => {
    write_file("Tactile.csv", firm_linear().log(0.0))
    ignores_case = each(false, true)
    main_host().edit_disk(disk => { disk.ignores_case = ignores_case })
    result = run_command("tactile Tactile.csv --curves out")
    expect read_file("out/tactile.csv") == exact_tactile(32.0).sheet()
    if ignores_case {
      expect result == refused(2, "out/Tactile.csv: two switches would share this file")
    } else {
      expect result.exit_code == 0 and read_file("out/Tactile.csv") == firm_linear().sheet()
    }
  })
}
