import server/scenarios { CommandResult, run_command, write_file }
import ./testing/commands { coarse_log, plain, plain_table, with_logs }
import ./testing/edits { rewritten, with_contact, with_pauses }
import ./testing/program { measure }
import ./testing/rig { Key, Rig, red }

fn closes_at(levels: Str, open_level: Bool = false) -> Size? {
  sweep = List.filled_by(levels.size, at => {
    Point { position: at, force: 0, contact: levels[at] == '1' }
  })

  first_closed(sweep, open_level)
}

test "the contact's change survives bounces and dropouts" {
  expect closes_at("00001111") == 4
  expect closes_at("00010111") == 3
  expect closes_at("01000111") == 5
  expect closes_at("00111101") == 2
  expect closes_at("11100000", open_level: true) == 3
  expect closes_at("00010000") is none
}

type StreakSize = Int where 1 <= it <= 60  // How many rows a contact stays at one level.

test "a contact that stays closed for 0.2 mm has triggered, whatever it does before or after" (
  streaks: [StreakSize; 8],
) {
  // The levels take turns from the touch down, and are the same on the way up.
  var levels = List<Bool>()
  for at, rows in streaks { levels.grow_by(rows, at % 2 == 1) }
  (step, pause, open_level) = (each(0.02, 0.1), each(1, 3), each(false, true))
  log = Rig { step }.log(red, [-5.5 * step, 4.2 + step / 2.0, -5.5 * step])
  is_closed = List.filled_by((4.0 / step).to_int_clamped(0, 200), at => levels.get(at) else false)
  mean = measure([
    with_contact(with_pauses(log, pause), (_, position) => {
      (is_closed.get((position / step).floor().to_int_clamped(-9, 999)) else false) != open_level
    }),
  ]).mean

  rows = (0.2 / step).round().to_int_clamped(0, 10) + 1
  for top in 0..=is_closed.size - rows {
    if is_closed[top..top + rows].all(closed => closed) {
      for change in [mean.trigger, mean.reset] {
        travel = change else panic("the contact's change was missed")
        expect F64(travel) / 1000.0 <= step * (F64(top) + 0.5)
        expect is_closed[(F64(travel) / 1000.0 / step + 0.1).to_int_clamped(0, 999)]
      }
    }
  }
}

test "a contact that chatters during each pause isn't steady" {
  log = with_contact(
    with_pauses(Rig { step: 0.1 }.log(red, [-0.55, 4.15, -0.55]), 2),
    (row, position) => { position > 2.0 or (1.0 < position < 1.4 and row % 2 == 1) },
  )

  expect measure([log]).mean.trigger == 2000
}

test "a contact that sometimes fails is reported" with scenarios {
  with_logs(() => {
    (_, dead) = Rig {}.full_strokes(Key { trigger: 9.0 }, 1).cut('\n')
    write_file("worn.csv", Rig {}.full_strokes(Key {}, 1) + (dead else ""))
    expect run_command("worn.csv").stderr
      == "forcecurve: worn.csv: the contact stayed open in 1 of 2 strokes\n"
  })
}

test "the trigger is that of the strokes in which the contact closed" with scenarios {
  stdout = """
    switch  samples  strokes  bump  drop             trigger    reset              bottom   spread         lost   noise
    flaky         1        2     -     -  52.0 gf at 2.00 mm  1.80 mm  61.8 gf at 3.95 mm  ±0.0 gf  154 µJ (8%)  1.0 gf

    """
  with_logs(() => {
    log = with_contact(coarse_log(plain, [4.15, 4.15]), (row, position) => {
      row < 88 and position > (if row <= 44 { 3.0 } else { 2.8 })
    })

    write_file("flaky.csv", log)
    stderr = "forcecurve: flaky.csv: the contact stayed open in 1 of 2 strokes\n"
    expect run_command("flaky.csv") == CommandResult { stdout, stderr }
  })
}

test "a log with no contact column has no trigger" with scenarios {
  stdout = """
    switch  samples  strokes  bump  drop  trigger  reset              bottom   spread         lost   noise
    bare          1        2     -     -        -      -  61.8 gf at 3.95 mm  ±0.0 gf  154 µJ (8%)  1.0 gf

    """
  with_logs(() => {
    log = coarse_log(plain, [4.15, 2.55, 4.15])
    write_file("bare.csv", rewritten(log, "travel,force", row => "{row.travel},{row.force}"))
    stderr = "forcecurve: bare.csv: line 91: skipped a stroke that doesn't reach the hard stop\n"
    expect run_command("bare.csv") == CommandResult { stdout, stderr }
  })
}

// The key is touched at 1 mm on the rig's scale, and its contact is open between these travels.
fn worn_log(from: F64, to: F64, depths: [F64] = [4.15]) -> Text {
  with_contact(coarse_log(plain, depths), (row, position) => {
    travel = position - 1.0
    travel > (if row % 88 <= 44 { 2.0 } else { 1.8 }) and not (from < travel < to)
  })
}

fn worn_warning(place: Str) -> Text {
  "forcecurve: {place}: the contact opens again before the bottom\n"
}

test "a contact that opens again further down triggers where it first closed" with scenarios {
  with_logs(() => {
    write_file("worn.csv", worn_log(2.4, 2.9))
    write_file("opens.csv", worn_log(2.9, 9.0))
    stderr = worn_warning("worn.csv: line 2") + worn_warning("opens.csv: line 2")
    expect run_command("worn.csv opens.csv")
      == CommandResult { stdout: plain_table(["worn", "opens"]), stderr }
  })
}

test "a log is warned of once, if a counted press's contact opens again for 0.2 mm" with scenarios {
  with_logs(() => {
    // The readings are at 2.05 mm, 2.15 mm and so on, and the bottom is at 3.95 mm.
    (from, to, is_warned) = each(
      (2.4, 2.7, true),
      (2.4, 2.6, false),
      (2.3, 2.9, true),
      (2.2, 2.9, false),  // What closed before that was a bounce.
      (3.7, 9.0, true),
      (3.8, 9.0, false),
    )

    write_file("worn.csv", worn_log(from, to, [4.15, 4.15]))
    result = run_command("worn.csv")
    expect result.stderr == if is_warned { worn_warning("worn.csv: line 2") } else { "" }
    expect result.stdout.contains(if from == 2.2 { "at 2.90 mm  1.80" } else { "at 2.00 mm  1.80" })
  })
}

test "a contact isn't warned of for a release, or for a press that doesn't count" with scenarios {
  with_logs(() => {
    log = with_contact(coarse_log(plain, [4.15, 3.55]), (row, position) => {
      position > (if row <= 44 { 3.0 } else { 2.8 }) and (row <= 44 or not (3.4 < position < 3.9))
    })

    write_file("worn.csv", log)
    stderr = "forcecurve: worn.csv: line 91: skipped a stroke that doesn't reach the hard stop\n"
    expect run_command("worn.csv") == CommandResult { stdout: plain_table(["worn"]), stderr }
  })
}
