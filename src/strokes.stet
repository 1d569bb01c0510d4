// Splits a log into presses and releases.
import ./readings { Reading }
import ./units { mm }

// A shorter move backward is jitter in the position sensor or the hand, and not a turn.
const shortest_turn = mm / 5

table Direction | sign: Int {
  down          | 1
  up            | -1
}

// A press and the release that follows it, either of which may be unfinished.
pub type Stroke {
  pub readonly origin: Reading?,  // The last reading of the stroke before, where the probe turned.
  pub readonly press: List<Reading>,
  pub readonly release: List<Reading>,
}
  // The probe never rises during a press, and never sinks during a release.
  claim only_moves(@press, :down) and only_moves(@release, :up)

// The origin may be the only reading that shows the probe clear of the key before the press.
pub fn Stroke.way_down(self) -> List<Reading> {
  if @origin is some(origin) { [origin] + @press } else { @press }
}

pub fn Stroke.end(self) -> Reading { @release.last() else @press[@press.size - 1] }

spec fn only_moves(readings: [Reading], direction: Direction) -> Bool {
  every i in 1..readings.size {
    match direction {
      :down => readings[i - 1].position <= readings[i].position
      :up => readings[i - 1].position >= readings[i].position
    }
  }
}

fn progress(from: Reading, to: Reading, direction: Direction) -> Int {
  (to.position - from.position) * direction.sign
}

// Counts the readings before the probe turns back. A pause at the turn belongs to the movement that
// led to it, since friction still acts that way.
fn count_before_turn(readings: [Reading], direction: Direction) -> Size {
  if readings.is_empty() { return 0 }
  var furthest = 0
  for at, reading in readings {
    gain = progress(readings[furthest], reading, direction)
    if gain <= -shortest_turn { break }
    if gain >= 0 { furthest = at }
  }

  furthest + 1
}

// Leaves out the readings that were taken while the probe had slipped back.
fn advancing(readings: [Reading], direction: Direction) -> List<Reading> {
  claim only_moves(result, direction)

  var kept = List<Reading>()
  for reading in readings {
    if kept.last() is some(last) and progress(last, reading, direction) < 0 { continue }
    kept.push(reading)
  }

  kept
}

pub fn split(readings: [Reading]) -> List<Stroke> {
  var strokes = List<Stroke>(), start = 0
  while start < readings.size {
    turn = start + count_before_turn(readings[start..], :down)
    end = turn + count_before_turn(readings[turn..], :up)
    press = advancing(readings[start..turn], :down)
    release = advancing(readings[turn..end], :up)

    // What's left after the last release may be only jitter.
    if start == 0 or progress(readings[start - 1], readings[turn - 1], :down) >= shortest_turn {
      strokes.push(Stroke { origin: readings.get(start - 1), press, release })
    }

    start = end
  }

  strokes
}
