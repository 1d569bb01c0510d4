// Follows the contact through one press or release, from the top down.
import ./points { Point }
import ./readings { Reading }
import ./stats
import ./units { mm }

// A contact that keeps its level over this much travel isn't bouncing.
const steady_travel = mm / 5

// Readings in a row that have one level. They were taken at the points `top..=end` of the trace.
data Streak { top: Size, end: Size, is_closed: Bool }

// `trace` is the touch, and then a point for each position on the key, at its travel.
pub type Contact { trace: [Point], open_level: Bool, streaks: List<Streak> }

// `on_key` has the trace's points after the touch, at their positions on the rig's scale. A point
// keeps just one level, so it takes the readings to show chatter during a pause.
pub fn follow(readings: [Reading], on_key: [Point], trace: [Point], open_level: Bool) -> Contact {
  var streaks = List<Streak>()
  for same in readings.chunks_by(reading => reading.contact) {
    (from, to) = (same[0].position, same[same.size - 1].position)
    top = 1 + on_key.partition_point(point => point.position < min(from, to))
    end = on_key.partition_point(point => point.position <= max(from, to))
    if top <= end {
      streaks.push(Streak { top, end, is_closed: same[0].contact != open_level })
    }
  }

  Contact { trace, open_level, streaks: streaks.sorted_by(streak => streak.top) }
}

fn Contact.is_steady(self, top: Size, end: Size) -> Bool {
  @trace[end].position - @trace[top].position >= steady_travel
}

fn Contact.first_steady_closure(self) -> Streak? {
  @streaks.first_where(streak => streak.is_closed and @is_steady(streak.top, streak.end))
}

// The travel at which the contact closes. That's no deeper than any closure that isn't a bounce.
pub fn Contact.closed_from(self) -> Int? {
  by_vote = first_closed(@trace[1..], @open_level).map(at => at + 1)
  steady = @first_steady_closure()?.top
  closed = if steady is some(top) { min(top, by_vote else top) } else { try by_vote }
  stats.mean([@trace[closed - 1].position, @trace[closed].position])
}

// Whether it closes and then opens by the point `bottom`, and neither is a bounce.
pub fn Contact.opens_again(self, bottom: Size) -> Bool {
  closure = @first_steady_closure() else return false
  @streaks.any(streak => {
    not streak.is_closed
      and streak.top >= closure.end
      and @is_steady(streak.top, min(streak.end, bottom))
  })
}

// Returns the first point at which the contact is closed. That's the cut into an open part and a
// closed part that disagrees with the fewest points, so bounces and dropouts hardly move it.
fn first_closed(sweep: [Point], open_level: Bool) -> Size? {
  var best: Size? = none, best_lead = 0, closed_lead = 0
  for at, point in reverse sweep {
    closed_lead += if point.contact == open_level { -1 } else { 1 }
    if closed_lead > 0 and closed_lead >= best_lead { (best, best_lead) = (at, closed_lead) }
  }

  best
}
