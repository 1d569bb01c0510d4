// A gauge that's slower than the log repeats each value until it has measured again. A steady force
// or a coarse gauge gives equal values too, and nothing in a log tells the two apart. So there's
// more than one way to look for repeats, and each says when it's the right one.
import ./points { Point }
import ./units { mm }

// A slow gauge may repeat a force for this far, however steep the climb is.
pub const longest_repeat = mm / 4

// For a search that goes point by point, and mustn't depend on what comes after the spike.
pub fn is_repeat(earlier: Point, point: Point) -> Bool {
  point.force == earlier.force and point.position - earlier.position <= longest_repeat
}

// The first point with each new force. This is for slopes and steps, to which an equal force adds
// nothing, whatever its cause.
pub fn changes(sweep: [Point]) -> List<Point> {
  sweep.chunks_by(point => point.force).map(same => same[0])
}

// How far the probe moves between the gauge's values. This allows for error at the touch, so it
// takes the shortest distance, which is the strictest.
pub fn shortest_hold(sweep: [Point]) -> Int {
  starts = changes(sweep)
  List.filled_by(starts.size - 1, at => starts[at + 1].position - starts[at].position).min() else 0
}

// One point for each time that the gauge really measured. This is for the noise, so unlike
// `changes` it keeps a value that was measured twice, which shows how quiet the gauge is. It goes
// by a short hold and not the shortest, which may have been cut off at either end of the sweep.
pub fn thinned(sweep: [Point]) -> List<Point> {
  holds = sweep.chunks_by(point => point.force).sorted_by(hold => hold.size)
  short = holds.get(holds.size / 10) else return sweep
  if short[short.size - 1].position - short[0].position > longest_repeat { return sweep }
  sweep.chunks(short.size).map(same => same[0])
}
