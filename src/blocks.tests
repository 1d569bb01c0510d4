import server/scenarios { CommandResult, read_file, run_command, write_file }
import ./testing/commands { block_warning, refused, with_logs }
import ./testing/edits { with_pauses, with_wild_rows }
import ./testing/exact_rig { Exact, block_log, exact_linear, exact_tactile, path_of }
import ./testing/rig { Key, Rig, bent, block, is_near, red }

fn flex_of(log: Str) -> Flex? { measure(readings.parse(log)) }

// Logs presses that each come down through the air, and then read these distances and forces.
fn log_of(presses: [List<(F64, F64)>], offset: F64 = 0.0) -> Text {
  var text = "travel,force,contact\n"
  air: List<(F64, F64)> = [(-0.3, 0.0), (-0.2, 0.0), (-0.1, 0.0), (0.0, 0.0)]
  for press in presses {
    for (position, force) in air + press + press.reversed()[1..] + air.reversed() {
      text.add("{position.to_fixed(3)},{force + offset},0\n")
    }
  }

  text
}

fn press_of(flex: F64, forces: [F64]) -> List<(F64, F64)> {
  forces.map(force => (flex * force / 100.0, force))
}

// A press that climbs to 120 gf, in steps of 10 gf.
fn ramp(flex: F64) -> List<(F64, F64)> {
  press_of(flex, List.filled_by(12, at => 10.0 * F64(at + 1)))
}

type Hundredths = Int where 5 <= it <= 195

test "a flawed rig's flex is measured to a hundredth" (hundredths: Hundredths, seed: u16) {
  flex = F64(hundredths) / 100.0
  bench = each(
    Rig { noise: 0.5, offset: 12.0, backlash: 0.1, seed },
    Rig { noise: 0.1, offset: -40.0, resolution: 1.0, seed },
    Rig { noise: 0.1, limit: 150.0, seed },
  )

  log = Rig { ..bench, flex, touch: 3.0, step: 0.01, overtravel: 3.0 * flex }.full_strokes(block, 3)
  expect is_near(flex_of(each(log, log.replace("\n", "\n-").trim_suffix("-"))), flex, 0.01)
}

test "the flex is the mean of the presses that count, to the nearest hundredth" {
  expect flex_of(log_of([ramp(0.3), ramp(2.5), ramp(0.3), ramp(0.6)])) == 400
  expect flex_of(log_of([ramp(0.4), ramp(0.41)])) == 410
  expect flex_of(log_of([press_of(0.4046, [1000.0, 2000.0, 3000.0, 4000.0])])) == 400
}

test "a press's flex has to be in range" {
  expect flex_of(log_of([ramp(2.0)])) == 2000
  expect flex_of(log_of([ramp(2.01)])) is none
  expect flex_of(log_of([press_of(0.004, [50.0, 100.0, 150.0, 200.0])])) == 0
}

test "a press has to reach 50 gf, with three readings from 10 gf to nine tenths of its highest" {
  offset = each(0.0, 12.0, -30.0)
  expect flex_of(log_of([press_of(1.0, [10.0, 30.0, 45.0, 50.0])], offset)) == 1000

  forces = each([10.0, 30.0, 40.0, 49.9], [9.9, 30.0, 45.0, 50.0], [10.0, 30.0, 45.1, 50.0])
  expect flex_of(log_of([press_of(1.0, forces)], offset)) is none
}

test "every fitted reading has to be within 0.1 mm of the line, and no other" {
  // The middle one of three is two thirds as far from the line as from its neighbors' mean.
  (middle, flex) = each((0.65, some(1000)), (0.652, none))
  expect flex_of(log_of([[(0.25, 25.0), (middle, 50.0), (0.75, 75.0), (1.0, 100.0)]])) == flex

  slack = [(0.2, 4.0), (0.4, 8.0)] + ramp(0.4).map(((position, force)) => (position + 0.5, force))
  expect flex_of(log_of([slack + [(1.2, 120.0), (1.4, 121.0)]])) == 400
}

test "a press has to start clear, but needn't be released" {
  lines = log_of([ramp(0.4)]).lines()
  expect flex_of(lines[..17].join("\n") + "\n") == 400
  expect flex_of((lines[..1] + lines[7..]).join("\n") + "\n") is none
}

type Row = Int where 0 <= it <= 15  // The rows of the press.

test "a wild reading changes nothing" (row: Row) {
  wild = with_wild_rows(log_of([ramp(1.5)]), row, 1, each(900.0, -900.0))
  expect flex_of(each(wild, with_pauses(wild, 3))) == 1500
}

test "a switch isn't a block, however hard it's pushed" (flex: Flex) {
  key = each(red, Key { bump: 20.0 }, Key { click: 45.0 }, Key { bottom: 1.0 })
  bench = Rig { flex: F64(flex) / 1000.0, overtravel: each(0.11, 3.0) }
  expect flex_of(bench.full_strokes(key, 1)) is none
}

test "any readings at all can be measured or refused" (log: List<Reading>) { _ = measure(log) }

expect flex_of("travel,force\n") is none

test "--block measures the flex, and its log isn't a switch" with scenarios {
  stdout = """
    switch  samples  strokes                bump     drop             trigger    reset              bottom   spread          lost   noise     flex
    click         1        2  74.0 gf at 1.50 mm  26.0 gf  51.5 gf at 2.25 mm  1.65 mm  69.0 gf at 4.00 mm  ±0.0 gf  287 µJ (14%)  2.0 gf  1.20 mm

    """
  with_logs(() => {
    press = path_of(30.0, [(9, 0.1, 1.0), (5, 0.1, 7.0), (1, 0.4, -26.0), (21, 0.1, 1.0)])
    write_file(
      "click.csv",
      Exact { ..exact_linear(), press, trigger: 2.25, reset: 1.65 }.log(1.2, 2),
    )
    write_file("block.csv", block_log(1.2))
    expect run_command("block.csv click.csv --block block.csv")
      == CommandResult { stdout, stderr: block_warning("block.csv") }
  })
}

test "with no switch, --block prints the flex, and can't draw" with scenarios {
  with_logs(() => {
    // The rig counts down, and its gauge reads 3 gf high and tops out.
    rows = List.filled_by(
      37,
      at => "{(5.08 - 0.02 * F64(at)).to_fixed(3)},{(5 * at - 17).clamp(3, 103)}",
    )
    stroke = rows[1..] + rows.reversed()[1..]
    write_file("block.csv", (["travel,force", rows[0]] + stroke + stroke).join("\n") + "\n")

    (switch, stderr) = each(("", ""), ("block.csv ", block_warning("block.csv")))
    command = "{switch}--block block.csv"
    expect run_command(command) == CommandResult { stdout: "flex 0.40 mm per 100 gf\n", stderr }
    expect run_command("{command} -o {each("-", "block.svg")}")
      == CommandResult { exit_code: 2, stderr: "{stderr}forcecurve: -o needs a switch to draw\n" }
    expect read_file("block.svg") is none
  })
}

test "a switch's own flex outranks --block, and a plain one is refused" with scenarios {
  stdout = """
    switch  samples  strokes  bump  drop             trigger    reset              bottom  spread         lost   noise     flex
    low           1        1     -     -  41.5 gf at 1.05 mm  0.85 mm  49.0 gf at 1.80 mm       -  69 µJ (10%)  2.0 gf  1.20 mm
    red           1        1     -     -  49.5 gf at 2.05 mm  1.85 mm  69.0 gf at 4.00 mm       -  155 µJ (8%)  2.0 gf  0.40 mm

    """
  with_logs(() => {
    write_file("low.csv", Exact { ..exact_linear(32.0, 17), trigger: 1.05, reset: 0.85 }.log(1.2))
    write_file("red.csv", exact_linear().log(0.4))
    write_file("block.csv", block_log(1.2))
    expect run_command("low.csv red.csv --block block.csv --flex red=0.4 --travel low=1.8")
      == CommandResult { stdout }
    expect run_command("red.csv --flex 0.4 --block block.csv")
      == refused(2, "--block and a plain --flex can't both give every flex")
  })
}

test "a block log that can't be used is named" with scenarios {
  with_logs(() => {
    write_file("brown.csv", Exact { ..exact_tactile(28.0), stop: [(4, 0.0, 15.0)] }.log(0.4))
    write_file("bad.csv", "travel,force\n1,heavy\n")
    (log, exit_code, problem) = each(
      (
        "brown.csv",
        u8(1),
        "no press starts clear, and climbs to 50 gf in a straight line as on a solid block, with a flex from 0 to 2 mm",
      ),
      ("bad.csv", u8(1), "line 2: the force isn't a number"),
      ("gone.csv", u8(2), "no such file or folder"),
    )

    expect run_command("red.csv --block {log}") == refused(exit_code, "{log}: {problem}")
  })
}

test "--tare corrects the block log too" with scenarios {
  with_logs(() => {
    write_file(
      "block.csv",
      Rig { flex: 0.4, offset: 123.0, overtravel: 0.5 }.full_strokes(block, 1),
    )
    expect run_command("--block block.csv").exit_code == 1
    expect run_command("--block block.csv --tare 120").stdout == "flex 0.40 mm per 100 gf\n"
  })
}

type Thousandths = Int where 300 <= it <= 1900

test "--flex with the number that --block prints gives the same table and chart" (
  thousandths: Thousandths,
) with scenarios {
  with_logs(() => {
    flex = F64(thousandths) / 1000.0
    write_file("block.csv", block_log(flex))
    write_file("red.csv", bent(thousandths).full_strokes(red, 1))
    printed = run_command("--block block.csv").stdout.words().get(1) else panic("it has a number")
    out = each("", " -o -")
    measured = run_command("red.csv --block block.csv{out}")
    expect measured.exit_code == 0 and run_command("red.csv --flex {printed}{out}") == measured
  })
}

test "a block log's last row counts only with its line end" with scenarios {
  with_logs(() => {
    // These cuts are all in the press, on either side of the 50 gf that it has to reach.
    cut = block_log(0.4).first_bytes(each(110..170))
    write_file("block.csv", cut.cut_last('\n').0 + "\n")
    whole_rows = run_command("--block block.csv")
    write_file("block.csv", cut)
    expect run_command("--block block.csv") == whole_rows
  })
}
