// Turns the readings of one press or one release into points, ordered from the top down.
import ./readings { Reading }
import ./stats
import ./units { gf, mm }

pub data Point { position: Int, force: Int, contact: Bool }

// Nothing in a switch makes the force rise and fall again within this distance.
const widest_glitch = mm / 10

// Makes one point for each position. Its force is the mean of the readings there, and its contact
// is the last of them.
pub fn merge(readings: [Reading]) -> List<Point> {
  ordered = readings.sorted_by(reading => reading.position)
  var points = List<Point>()
  for pause in ordered.chunks_by(reading => reading.position) {
    last = pause[pause.size - 1]
    force = stats.mean(pause.map(reading => Int(reading.force)))
    points.push(Point { position: last.position, force, contact: last.contact })
  }

  points
}

// Replaces each force with the median of three, which removes a lone wild reading and leaves a
// click's edge sharp. Where points are far apart, a lone peak may be real, so it stays unless it's
// out of all proportion to its neighbors.
pub fn without_glitches(points: [Point]) -> List<Point> {
  var cleaned = copy points
  for at in 1..points.size - 1 {
    (before, after) = (points[at - 1], points[at + 1])
    (low, high) = (min(before.force, after.force), max(before.force, after.force))
    median = points[at].force.clamp(low, high)
    is_wild = (points[at].force - median).abs() > max(median * 3 / 4, 10 * gf)
    if is_wild or after.position - before.position <= widest_glitch { cleaned[at].force = median }
  }

  cleaned
}

// The force at `position` on the straight line between two points.
pub fn force_between(before: Point, after: Point, position: Int) -> Int {
  require before.position <= position < after.position
  claim min(before.force, after.force) <= result <= max(before.force, after.force)

  rise = after.force - before.force
  before.force + rise * (position - before.position) / (after.position - before.position)
}
