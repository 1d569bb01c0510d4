// Follows the contact through one press or release, from the top down.
import ./landmarks
import ./points { Point }
import ./readings { Reading }
import ./stats
import ./units { mm }

// A contact that keeps its level over this much travel isn't bouncing.
const steady_travel = mm / 5

// Readings in a row that have one level. They were taken at the points `top..=end` of the trace.
data Run { top: Size, end: Size, is_closed: Bool }

// `trace` is the touch, and then a point for each position on the key, at its travel.
pub type Contact { trace: [Point], open_level: Bool, runs: List<Run> }

// `on_key` has the trace's points after the touch, at their positions on the rig's scale. A point
// keeps just one level, so it takes the readings to show chatter during a pause.
pub fn follow(readings: [Reading], on_key: [Point], trace: [Point], open_level: Bool) -> Contact {
  var runs = List<Run>()
  for same in readings.chunks_by(reading => reading.contact) {
    (from, to) = (same[0].position, same[same.size - 1].position)
    top = 1 + on_key.partition_point(point => point.position < min(from, to))
    end = on_key.partition_point(point => point.position <= max(from, to))
    if top <= end {
      runs.push(Run { top, end, is_closed: same[0].contact != open_level })
    }
  }

  Contact { trace, open_level, runs: runs.sorted_by(run => run.top) }
}

fn Contact.is_steady(self, top: Size, end: Size) -> Bool {
  @trace[end].position - @trace[top].position >= steady_travel
}

fn Contact.first_steady_closure(self) -> Run? {
  @runs.first_where(run => run.is_closed and @is_steady(run.top, run.end))
}

// The travel at which the contact closes. That's no deeper than any closure that isn't a bounce.
pub fn Contact.closed_from(self) -> Int? {
  by_vote = landmarks.first_closed(@trace[1..], @open_level).map(at => at + 1)
  steady = @first_steady_closure()?.top
  closed = if steady is some(top) { min(top, by_vote else top) } else { try by_vote }
  stats.mean([@trace[closed - 1].position, @trace[closed].position])
}

// Whether it closes and then opens by the point `bottom`, and neither is a bounce.
pub fn Contact.opens_again(self, bottom: Size) -> Bool {
  closure = @first_steady_closure() else return false
  @runs.any(run => {
    not run.is_closed and run.top >= closure.end and @is_steady(run.top, min(run.end, bottom))
  })
}
