import ./testing/edits { with_contact, with_pauses }
import ./testing/program { measure }
import ./testing/rig { Rig, red }

fn closes_at(levels: Str, open_level: Bool = false) -> Size? {
  sweep = List.filled_by(levels.size, at => {
    Point { position: at, force: 0, contact: levels[at] == '1' }
  })

  first_closed(sweep, open_level)
}

test "the contact's change survives bounces and dropouts" {
  expect closes_at("00001111") == 4
  expect closes_at("00010111") == 3
  expect closes_at("01000111") == 5
  expect closes_at("00111101") == 2
  expect closes_at("11100000", open_level: true) == 3
  expect closes_at("00010000") is none
}

type StreakSize = Int where 1 <= it <= 60  // How many rows a contact stays at one level.

test "a contact that stays closed for 0.2 mm has triggered, whatever it does before or after" (
  streaks: [StreakSize; 8],
) {
  // The levels take turns from the touch down, and are the same on the way up.
  var levels = List<Bool>()
  for at, rows in streaks { levels.grow_by(rows, at % 2 == 1) }
  (step, pause, open_level) = (each(0.02, 0.1), each(1, 3), each(false, true))
  log = Rig { step }.log(red, [-5.5 * step, 4.2 + step / 2.0, -5.5 * step])
  is_closed = List.filled_by((4.0 / step).to_int_clamped(0, 200), at => levels.get(at) else false)
  mean = measure([
    with_contact(with_pauses(log, pause), (_, position) => {
      (is_closed.get((position / step).floor().to_int_clamped(-9, 999)) else false) != open_level
    }),
  ]).mean

  rows = (0.2 / step).round().to_int_clamped(0, 10) + 1
  for top in 0..=is_closed.size - rows {
    if is_closed[top..top + rows].all(closed => closed) {
      for change in [mean.trigger, mean.reset] {
        travel = change else panic("the contact's change was missed")
        expect F64(travel) / 1000.0 <= step * (F64(top) + 0.5)
        expect is_closed[(F64(travel) / 1000.0 / step + 0.1).to_int_clamped(0, 999)]
      }
    }
  }
}

test "a contact that chatters during each pause isn't steady" {
  log = with_contact(
    with_pauses(Rig { step: 0.1 }.log(red, [-0.55, 4.15, -0.55]), 2),
    (row, position) => { position > 2.0 or (1.0 < position < 1.4 and row % 2 == 1) },
  )

  expect measure([log]).mean.trigger == 2000
}
