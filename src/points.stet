// Turns the readings of one press or one release into points, ordered from the top down.
import ./readings { Reading }
import ./stats

pub data Point { position: Int, force: Int, contact: Bool }

// Makes one point for each position. Its force is the mean of the readings there, and its contact
// is the last of them.
pub fn merge(readings: [Reading]) -> List<Point> {
  ordered = readings.sorted_by(reading => reading.position)
  var points = List<Point>()
  for pause in ordered.chunks_by(reading => reading.position) {
    last = pause[pause.size - 1]
    force = stats.mean(pause.map(reading => Int(reading.force)))
    points.push(Point { position: last.position, force, contact: last.contact })
  }

  points
}

// The force at `position` on the straight line between two points.
pub fn force_between(before: Point, after: Point, position: Int) -> Int {
  require before.position <= position < after.position
  claim min(before.force, after.force) <= result <= max(before.force, after.force)

  rise = after.force - before.force
  before.force + rise * (position - before.position) / (after.position - before.position)
}
