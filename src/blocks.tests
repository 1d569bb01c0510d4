import ./testing/edits { with_pauses, with_wild_rows }
import ./testing/rig { Key, Rig, block, is_near, red }

fn flex_of(log: Str) -> Flex? { measure(readings.parse(log)) }

// Logs presses that each come down through the air, and then read these distances and forces.
fn log_of(presses: [List<(F64, F64)>], offset: F64 = 0.0) -> Text {
  var text = "travel,force,contact\n"
  air: List<(F64, F64)> = [(-0.3, 0.0), (-0.2, 0.0), (-0.1, 0.0), (0.0, 0.0)]
  for press in presses {
    for (position, force) in air + press + press.reversed()[1..] + air.reversed() {
      text.add("{position.to_fixed(3)},{force + offset},0\n")
    }
  }

  text
}

fn press_of(flex: F64, forces: [F64]) -> List<(F64, F64)> {
  forces.map(force => (flex * force / 100.0, force))
}

// A press that climbs to 120 gf, in steps of 10 gf.
fn ramp(flex: F64) -> List<(F64, F64)> {
  press_of(flex, List.filled_by(12, at => 10.0 * F64(at + 1)))
}

type Hundredths = Int where 5 <= it <= 195

test "a flawed rig's flex is measured to a hundredth" (hundredths: Hundredths, seed: u16) {
  flex = F64(hundredths) / 100.0
  bench = each(
    Rig { noise: 0.5, offset: 12.0, backlash: 0.1, seed },
    Rig { noise: 0.1, offset: -40.0, resolution: 1.0, seed },
    Rig { noise: 0.1, limit: 150.0, seed },
  )

  log = Rig { ..bench, flex, touch: 3.0, step: 0.01, overtravel: 3.0 * flex }.full_strokes(block, 3)
  expect is_near(flex_of(each(log, log.replace("\n", "\n-").trim_suffix("-"))), flex, 0.01)
}

test "the flex is the mean of the presses that count, to the nearest hundredth" {
  expect flex_of(log_of([ramp(0.3), ramp(2.5), ramp(0.3), ramp(0.6)])) == 400
  expect flex_of(log_of([ramp(0.4), ramp(0.41)])) == 410
  expect flex_of(log_of([press_of(0.4046, [1000.0, 2000.0, 3000.0, 4000.0])])) == 400
}

test "a press's flex has to be in range" {
  expect flex_of(log_of([ramp(2.0)])) == 2000
  expect flex_of(log_of([ramp(2.01)])) is none
  expect flex_of(log_of([press_of(0.004, [50.0, 100.0, 150.0, 200.0])])) == 0
}

test "a press has to reach 50 gf, with three readings from 10 gf to nine tenths of its highest" {
  offset = each(0.0, 12.0, -30.0)
  expect flex_of(log_of([press_of(1.0, [10.0, 30.0, 45.0, 50.0])], offset)) == 1000

  forces = each([10.0, 30.0, 40.0, 49.9], [9.9, 30.0, 45.0, 50.0], [10.0, 30.0, 45.1, 50.0])
  expect flex_of(log_of([press_of(1.0, forces)], offset)) is none
}

test "every fitted reading has to be within 0.1 mm of the line, and no other" {
  // The middle one of three is two thirds as far from the line as from its neighbors' mean.
  (middle, flex) = each((0.65, some(1000)), (0.652, none))
  expect flex_of(log_of([[(0.25, 25.0), (middle, 50.0), (0.75, 75.0), (1.0, 100.0)]])) == flex

  slack = [(0.2, 4.0), (0.4, 8.0)] + ramp(0.4).map(((position, force)) => (position + 0.5, force))
  expect flex_of(log_of([slack + [(1.2, 120.0), (1.4, 121.0)]])) == 400
}

test "a press has to start clear, but needn't be released" {
  lines = log_of([ramp(0.4)]).lines()
  expect flex_of(lines[..17].join("\n") + "\n") == 400
  expect flex_of((lines[..1] + lines[7..]).join("\n") + "\n") is none
}

type Row = Int where 0 <= it <= 15  // The rows of the press.

test "a wild reading changes nothing" (row: Row) {
  wild = with_wild_rows(log_of([ramp(1.5)]), row, 1, each(900.0, -900.0))
  expect flex_of(each(wild, with_pauses(wild, 3))) == 1500
}

test "a switch isn't a block, however hard it's pushed" (flex: Flex) {
  key = each(red, Key { bump: 20.0 }, Key { click: 45.0 }, Key { bottom: 1.0 })
  bench = Rig { flex: F64(flex) / 1000.0, overtravel: each(0.11, 3.0) }
  expect flex_of(bench.full_strokes(key, 1)) is none
}

test "any readings at all can be measured or refused" (log: List<Reading>) { _ = measure(log) }

expect flex_of("travel,force\n") is none
