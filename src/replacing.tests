import server/scenarios { read_file, read_file_bytes, run_command, write_file }
import ./testing/commands {
  coarse_log, nothing_is_saved, old_sheet, plain, refused, sheet_warning, with_logs,
}
import ./testing/exact_rig { block_log, exact_tactile, firm_linear }
import ./testing/rig { Key, Rig }

test "a log is never overwritten" with scenarios {
  with_logs(() => {
    log = Rig {}.full_strokes(Key {}, 1)
    write_file("red.txt", log)
    out = each("./red.txt", "./red.csv")
    expect run_command("red.txt -o {out}") == refused(2, "{out}: the chart would replace a log")
    expect read_file("red.txt") == log and read_file("red.csv") == log
  })
}

test "a log isn't overwritten under another name, or from inside its folder" with scenarios {
  with_logs(() => {
    (log, other) = (Rig {}.full_strokes(Key {}, 1), read_file("brown/2.CSV"))
    write_file("red.txt", log)
    out = each("brown/../red.txt", "brown/2.CSV")
    expect run_command("brown red.txt -o {out}")
      == refused(2, "{out}: the chart would replace a log")
    expect read_file("red.txt") == log and read_file("brown/2.CSV") == other
  })
}

test "a log isn't overwritten when `-o *.txt` makes it the output" with scenarios {
  with_logs(() => {
    log = Rig {}.full_strokes(Key {}, 1)
    write_file("a.txt", log)
    write_file("b.txt", log)
    expect run_command("-o a.txt b.txt") == refused(2, "a.txt: the chart would replace a log")
    expect read_file("a.txt") == log
  })
}

test "no log is overwritten, whatever its name, its layout or its rows" (rows: Text)
    with scenarios {
  with_logs(() => {
    out = each("run", "run.log", ".run.csv", "run.svg")
    header =
      each("travel,force", "\u{feff}# rig 2\r\n\r\ntime;Z [um];Load (N)\r", "z_steps\tweight")
    write_file(out, "{header}\n{rows}")
    expect run_command("red.csv -o {out}") == refused(2, "{out}: the chart would replace a log")
    expect read_file(out) == "{header}\n{rows}"
  })
}

fn utf16(ascii: Str) -> List<u8> {
  var bytes: List<u8> = [0xff, 0xfe]
  for byte in ascii.bytes { bytes += [byte, 0] }
  bytes
}

test "a log isn't overwritten, even if its first line isn't a header" with scenarios {
  with_logs(() => {
    log = coarse_log(plain)
    rows = log.lines()[1..].map(row => "0,{row}\n").join("")
    raw = each(
      concat(["HX711 ready\n", log]),
      concat([rows]),
      utf16(log),
      concat(["\"Time\n(s)\",travel,force,contact\n", rows]),
    )

    (option, path) = each(("--curves raw", "raw/linear.csv"), ("-o raw.txt", "raw.txt"))
    write_file(path, raw)
    result = run_command("linear.csv {option}")
    expect result.exit_code == 2 and result.stdout.is_empty() and result.stderr.contains(path)
    expect read_file_bytes(path) == raw
  })
}

test "the block log is never overwritten" with scenarios {
  with_logs(() => {
    write_file("block.svg", block_log(0.1))
    out = each("block.svg", "brown/../block.svg")
    expect run_command("red.csv --block block.svg -o {out}")
      == refused(2, "{out}: the chart would replace a log")
    expect read_file("block.svg") == block_log(0.1)
  })
}

test "the curves never replace a log, and then nothing is saved" with scenarios {
  with_logs(() => {
    write_file("out/blue.csv", each(block_log(0.4), "# rig 2\nZ [um];Load (N)\nunreadable"))
    write_file("blue.tsv", firm_linear().log(0.0))
    write_file("rig/block.csv", firm_linear().log(0.0))
    (others, folder, log) = each(
      ("linear.csv", ".", "linear.csv"),
      ("linear.csv", "out/..", "linear.csv"),
      ("linear.csv blue.tsv", "out", "blue.csv"),
      ("rig/block.csv --block block.csv", ".", "block.csv"),
    )

    path = "{folder}/{log}"
    before = read_file(path)
    result = run_command("tactile {others} --curves {folder} -o chart.svg")
    expect result.exit_code == 2 and result.stdout.is_empty()
    expect result.stderr.ends_with("{log}: the curves would replace a log\n")
    expect before is not none and read_file(path) == before
    expect nothing_is_saved() and read_file("tactile.csv") is none
  })
}

test "an earlier chart is replaced, whatever its name or its title" with scenarios {
  with_logs(() => {
    out = each("red.svg", "chart")
    expect run_command("brown -o {out} --title a,travel,force,b").exit_code == 0
    expect run_command("red.csv -o {out}").exit_code == 0
    expect read_file(out) == run_command("red.csv -o -").stdout
  })
}

test "curves that are saved among a switch's logs are replaced after a sample is added"
    with scenarios {
  with_logs(() => {
    command = "blue --curves " + each("blue", "out/../blue/")
    write_file("blue/a.csv", exact_tactile(28.0).log(0.0))
    expect run_command(command).exit_code == 0
    expect read_file("blue/blue.csv") == exact_tactile(28.0).sheet()

    write_file("blue/b.csv", exact_tactile(36.0).log(0.0))
    result = run_command(command)
    expect result.stdout.contains("blue          2        2 ")
    expect result.stderr == sheet_warning("blue/blue.csv")
    expect read_file("blue/blue.csv") == exact_tactile(32.0).sheet()
    expect run_command("blue") == result

    // A sample may have the switch's own name.
    write_file("blue/blue.csv", exact_tactile(32.0).log(0.0))
    expect run_command(command).stderr.ends_with("blue.csv: the curves would replace a log\n")
    expect read_file("blue/blue.csv") == exact_tactile(32.0).log(0.0)
  })
}

// The first line of a file, and whether that makes it saved curves or a chart.
table Opening    | text: Str                              | is_sheet: Bool | is_chart: Bool {
  any_text       | ""                                     | false          | false
  sheet          | "travel_mm,press_gf,release_gf\n"      | true           | false
  sheet_with_cr  | "travel_mm,press_gf,release_gf\r\n"    | true           | false
  longer_header  | "travel_mm,press_gf,release_gf,load\n" | false          | false
  later_header   | "\ntravel_mm,press_gf,release_gf\n"    | false          | false
  chart          | "<svg>\n"                              | false          | true
  later_chart    | " <svg>\n"                             | false          | false
  log_like_chart | "<svg,travel,force\n"                  | false          | false
}

test "a run replaces only what's empty or its own kind of output, or else saves nothing" (
  opening: Opening,
  rest: List<u8>,
) with scenarios {
  with_logs(() => {
    bytes = concat([opening.text, rest])
    (path, is_own) = each(("out/tactile.csv", opening.is_sheet), ("chart.svg", opening.is_chart))
    write_file(path, bytes)
    result = run_command("linear.csv tactile --curves out -o chart.svg")
    if is_own or bytes.is_empty() {
      expect result.exit_code == 0 and read_file("out/tactile.csv") == exact_tactile(32.0).sheet()
      expect read_file("chart.svg") == run_command("linear.csv tactile -o -").stdout
    } else {
      expect result.exit_code == 2 and result.stdout.is_empty() and result.stderr.contains(path)
      expect read_file_bytes(path) == bytes and read_file("out/linear.csv") == old_sheet
      expect ["out/tactile.csv", "chart.svg"].count(saved => read_file_bytes(saved) is none) == 1
    }
  })
}

test "a folder in the place of an output is refused before anything is saved" with scenarios {
  with_logs(() => {
    path = each("out/tactile.csv", "chart.svg")
    write_file("{path}/notes.txt", "")
    result = run_command("linear.csv tactile --curves out -o chart.svg")
    expect result.exit_code == 2 and result.stderr.contains(path)
    expect read_file("out/linear.csv") == old_sheet
  })
}
