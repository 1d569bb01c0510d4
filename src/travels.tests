import server/scenarios { CommandResult, run_command, write_file }
import ./testing/commands { coarse_log, plain, refused, with_logs }
import ./testing/rig { Key, Rig, StopKind, red }

const two_stage = Key { ..plain, second_spring: 80.0, trigger: 3.5, reset: 3.3 }

test "with --travel, a late click or second spring isn't the bottom" with scenarios {
  summary = """
    switch  samples  strokes                 bump     drop              trigger    reset               bottom   spread          lost   noise
    double        1        1                    -        -  139.5 gf at 3.50 mm  3.30 mm  141.8 gf at 3.95 mm        -   154 µJ (6%)  1.0 gf
    click         1        2  102.3 gf at 3.05 mm  44.5 gf   80.0 gf at 3.10 mm  2.60 mm   61.8 gf at 3.95 mm  ±0.0 gf  242 µJ (12%)  1.0 gf

    """
  with_logs(() => {
    click = Key {
      ..plain,
      click: 45.0,
      click_at: 3.050001,
      clicks_on_release: false,
      trigger: 3.1,
      reset: 2.6,
    }

    write_file("double.csv", coarse_log(two_stage))
    write_file("click.csv", coarse_log(click, [4.15, 4.15]))
    expect run_command("double.csv click.csv --travel 4") == CommandResult { stdout: summary }
  })
}

test "a switch's own travel outranks the plain one, and finds a stop that yields" with scenarios {
  summary = """
    switch  samples  strokes  bump  drop              trigger    reset               bottom  spread         lost   noise
    low           1        1     -     -   47.0 gf at 1.00 mm  0.80 mm   50.8 gf at 1.75 mm       -   68 µJ (9%)  1.0 gf
    double        1        1     -     -  139.5 gf at 3.50 mm  3.30 mm  141.8 gf at 3.95 mm       -  154 µJ (6%)  1.0 gf

    """
  with_logs(() => {
    // Its stop is at 1.8 mm, and gives way at 100 gf.
    low = Key {
      ..plain,
      second_spring: 100.0,
      second_spring_at: 1.8,
      stop_stiffness: 3005.0,
      trigger: 1.0,
      reset: 0.8,
    }

    write_file("low.csv", coarse_log(low))
    write_file("double.csv", coarse_log(two_stage))
    travels = each("--travel low=1.8 --travel 4", "--travel double=4 --travel low=1.8")
    expect run_command("low.csv double.csv {travels}") == CommandResult { stdout: summary }
  })
}

test "with --travel, presses that all turn back on a click don't count" with scenarios {
  stderr = """
    forcecurve: early.csv: line 2: skipped a stroke that meets no hard stop within an eighth of --travel, and 1 more like it
    forcecurve: early.csv: no stroke is complete

    """
  with_logs(() => {
    write_file("early.csv", coarse_log(Key { ..plain, click: 45.0, click_at: 1.850001 }, [
      1.85, 1.85,
    ]))
    expect run_command("early.csv --travel 4") == CommandResult { exit_code: 1, stderr }
  })
}

type Tenths = Int where 10 <= it <= 100  // A key's travel, in tenths of a millimeter.
type Percent = Int where 0 <= it <= 100
type Climb = Int where 0 <= it <= 145

// A key with a click or a second spring, which is `place` of the way to its last eighth.
fn key_with_climb(travel: Tenths, height: F64, place: Percent, is_click: Bool) -> Key {
  key = Key { ..red, bottom: F64(travel) / 10.0 }
  at = 0.55 + (key.bottom * 7.0 / 8.0 - 0.57) * F64(place) / 100.0
  if is_click { return Key { ..key, click: height, click_at: at } }
  Key { ..key, second_spring: height, second_spring_at: at }
}

test "with --travel, the bottom is at the stop, whatever climbs the key has before it" (
  travel: Tenths,
  height: Climb,
  place: Percent,
  is_click: Bool,
) with scenarios {
  with_logs(() => {
    key = key_with_climb(travel, F64(height), place, is_click)
    write_file("red.csv", Rig {}.full_strokes(key, 1))
    last = key.bottom - 0.01
    expect run_command("red.csv --travel {key.bottom}").stdout
      .contains(" {key.force(last, true).to_fixed(1)} gf at {last.to_fixed(2)} mm ")
  })
}

test "with --travel, a press that turns back before the stop never counts" (
  travel: Tenths,
  height: u8,
  place: Percent,
  is_click: Bool,
  depth: Percent,
) with scenarios {
  with_logs(() => {
    key = key_with_climb(travel, F64(height), place, is_click)
    turn = 0.1 + (key.bottom - 0.1) * F64(depth) / 100.0
    write_file("red.csv", Rig {}.log(key, [-0.51, turn, -0.51]))
    result = run_command("red.csv --travel {key.bottom}")
    expect result.exit_code == 1 and result.stderr.contains("--travel")
  })
}

test "with --travel, neither the table nor the chart shows how the stop yields" (
  travel: Tenths,
  harder_by: u8,
  distance: Percent,
  slips: Bool,
) with scenarios {
  with_logs(() => {
    key = Key { ..red, bottom: F64(travel) / 10.0, trigger: 0.8, reset: 0.6 }
    force = 10.0 + F64(harder_by)
    stop: StopKind = if slips {
      :slips(force, 0.2, 0.4)
    } else {
      :gives_way(force, F64(distance) / 25.0)
    }

    write_file("solid/red.csv", Rig {}.full_strokes(key, 1))
    write_file("red.csv", Rig { overtravel: 3.11 }.full_strokes(Key { ..key, stop }, 1))

    options = "--travel {key.bottom}" + each("", " -o -")
    solid = run_command("solid/red.csv {options}")
    expect solid.exit_code == 0 and run_command("red.csv {options}") == solid
  })
}

test "a --travel that can't be used is named" with scenarios {
  with_logs(() => {
    (earlier, value, reason) = each(
      (
        "",
        each("0.4999", "10.0001", "-4", "NaN", "4mm", "red", "red=11", "red="),
        "the travel has to be from 0.5 to 10 mm",
      ),
      ("", each("blue=4", "red.csv=4", "1=4", "=4"), "no switch has that name"),
      ("--travel red=4 --travel 4 ", "red=4", "that switch's travel was given already"),
      ("--travel 4 --travel red=4 ", "3.9", "the travel of every switch was given already"),
    )

    expect run_command("red.csv brown {earlier}--travel {value}")
      == refused(2, "--travel {value}: {reason}")
  })
}

test "a folder's travel covers all its samples, and no other switch" with scenarios {
  with_logs(() => {
    write_file("red.csv", Rig {}.full_strokes(Key { bottom: 2.0 }, 1))
    expect run_command("red.csv brown/ --travel brown=4") == run_command("red.csv brown/")
    expect run_command("red.csv brown/ --travel brown=2").stderr.count("--travel") == 2
  })
}
