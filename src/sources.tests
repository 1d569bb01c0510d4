import server/scenarios { CommandResult, read_file, run_command, write_file }
import ./testing/commands {
  block_warning, coarse_log, copy_warning, old_sheet, plain, plain_table, sheet_warning, with_logs,
}
import ./testing/exact_rig { block_log, exact_linear, firm_linear }
import ./testing/rig { Key }

test "a file is one sample, and a folder is several" with scenarios {
  summary = """
    switch  samples  strokes                bump     drop             trigger    reset              bottom   spread         lost   noise
    red           1        1                   -        -  52.0 gf at 2.00 mm  1.70 mm  62.0 gf at 3.99 mm        -  156 µJ (8%)  0.2 gf
    brown         2        3  66.6 gf at 0.99 mm  16.9 gf  52.0 gf at 2.00 mm  1.70 mm  62.0 gf at 3.99 mm  ±2.8 gf  156 µJ (7%)  0.2 gf

    """
  with_logs(() => {
    expect run_command("red.csv brown/") == CommandResult { stdout: summary }
  })
}

test "a copy of a log isn't another sample" with scenarios {
  stdout = """
    switch  samples  strokes  bump  drop             trigger    reset              bottom   spread         lost   noise
    red           2        2     -     -  53.0 gf at 2.00 mm  1.80 mm  62.8 gf at 3.95 mm  ±4.2 gf  154 µJ (8%)  1.0 gf

    """
  with_logs(() => {
    for (name, preload) in [("a", 38.02), ("b", 44.02), ("b2", 44.02)] {
      write_file("red/{name}.csv", coarse_log(Key { ..plain, preload }))
    }

    stderr = copy_warning("red/b2.csv", "red/b.csv")
    expect run_command("red") == CommandResult { stdout, stderr }
  })
}

type Pick = Int where 0 <= it <= 2

test "each log in a folder counts once, however many copies it has" (picks: [Pick; 5])
    with scenarios {
  with_logs(() => {
    var stderr = ""
    for at in reverse 0..picks.size {
      log = coarse_log(Key { ..plain, preload: 40.0 + F64(picks[at]) })
      write_file("all/red/{at}.csv", log)
      first = picks.find(picks[at]) else panic("it's one of them")
      if first == at {
        write_file("once/red/{at}.csv", log)
      } else {
        stderr = copy_warning("all/red/{at}.csv", "all/red/{first}.csv") + stderr
      }
    }

    out = each("", " -o -")
    stdout = run_command("once/red{out}").stdout
    expect run_command("all/red{out}") == CommandResult { stdout, stderr }
  })
}

test "logs that differ by a byte, or are separate arguments, all count" with scenarios {
  with_logs(() => {
    write_file("red/1.csv", coarse_log(plain))
    write_file("red/2.csv", coarse_log(plain) + "\n")
    result = run_command("red red red/1.csv")
    expect result.stdout.count("red           2        2 ") == 2
    expect result.stdout.count("1             1        1 ") == 1 and result.stderr.is_empty()
  })
}

test "a sample with the block log's bytes is left out, as is a folder of nothing else"
    with scenarios {
  with_logs(() => {
    write_file("block.txt", block_log(0.1))
    stdout = run_command("brown --block block.txt").stdout
    copies = ["brown/0.csv", "brown/3.csv", "rig/block.csv"]
    for name in copies { write_file(name, block_log(0.1)) }
    stderr = copies.map(name => block_warning(name)).join("")
    expect run_command("brown rig --block block.txt") == CommandResult { stdout, stderr }
    expect stdout.contains("brown         2        3 ")
  })
}

test "the block log isn't a second switch for --curves, and gets no file" with scenarios {
  with_logs(() => {
    write_file("linear.csv", exact_linear().log(0.4))
    write_file("rig/linear.csv", block_log(0.4))
    command = "block.csv rig/linear.csv linear.csv --block block.csv --curves"
    stderr = block_warning("block.csv") + block_warning("rig/linear.csv")
    expect run_command("{command} -") == CommandResult { stdout: firm_linear().sheet(), stderr }
    expect run_command("{command} out").exit_code == 0
    expect read_file("out/linear.csv") == firm_linear().sheet()
      and read_file("out/block.csv") is none
  })
}

test "saved curves are neither a sample nor a switch, and don't share a switch's name"
    with scenarios {
  with_logs(() => {
    write_file("linear/a.csv", coarse_log(plain))
    for name in ["linear/linear.csv", "linear.csv"] { write_file(name, old_sheet) }
    stderr = ["linear/linear.csv", "linear.csv", "out/linear.csv"]
      .map(name => sheet_warning(name))
      .join("")
    sheet = run_command("linear/a.csv --curves -").stdout
    expect run_command("linear linear.csv out --curves -")
      == CommandResult { stdout: sheet, stderr }
    expect run_command("linear linear.csv out --curves .")
      == CommandResult { stdout: plain_table(["linear"]), stderr }
    expect read_file("linear.csv") == sheet and read_file("out.csv") is none
  })
}
