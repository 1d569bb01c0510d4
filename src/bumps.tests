import server/scenarios { CommandResult, run_command, write_file }
import ./testing/commands { coarse_log, plain, with_logs }
import ./testing/edits { rewritten }

test "a drop has to exceed --noise, and not just equal it" with scenarios {
  with_logs(() => {
    expect run_command("brown --noise 16.899").stdout.contains("66.6 gf at 0.99 mm")
    expect run_command("brown --noise 16.9").stdout.contains("3     -     -  52.0 gf")
  })
}

// Adds a ridge of this height at 1.05 mm, which is 0.5 mm wide on either side.
fn ridged_log(height: F64) -> Text {
  rewritten(coarse_log(plain), "travel,force,contact", row => {
    ridge = height * max(0.0, 1.0 - 2.0 * (row.mm() - 2.05).abs())
    "{row.travel},{row.gf() + ridge},{row.contact}"
  })
}

test "--noise hides a faint bump, and not a firm one" with scenarios {
  stdout = """
    switch  samples  strokes                bump     drop             trigger    reset              bottom  spread         lost   noise
    faint         1        1                   -        -  52.0 gf at 2.00 mm  1.80 mm  61.8 gf at 3.95 mm       -  154 µJ (8%)  6.0 gf
    firm          1        1  64.8 gf at 1.05 mm  15.0 gf  52.0 gf at 2.00 mm  1.80 mm  61.8 gf at 3.95 mm       -  154 µJ (7%)  6.0 gf

    """
  with_logs(() => {
    write_file("faint.csv", ridged_log(7.5))
    write_file("firm.csv", ridged_log(17.5))
    expect run_command("faint.csv firm.csv --noise 6") == CommandResult { stdout }
  })
}
