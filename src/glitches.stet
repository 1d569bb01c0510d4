// Removes the readings that a gauge got wrong, before they can pass for a bump or a spike.
// wild_tops.stet has what's special about the top of the key.
import ./points { Point }
import ./readings { Reading }
import ./stats
import ./units { gf, mm }
import ./wild_tops

// Nothing in a switch makes the force rise and fall again within this distance.
const widest_glitch = mm / 10

// An absurd force is removed over this distance, or this many points if they're far apart.
const widest_absurd = mm / 4
pub const most_absurd = 3

// The spikes of a slipping motor are this many or more, and follow each other this closely.
const fewest_slips = 3
const slip_distance = mm / 2

// Mends the readings that disagree with the rest at their position, before averaging shrinks them
// to the size of a bump. The readings on either side break a tie. At the deepest position the force
// may really climb, against a stop that doesn't bend.
pub fn mend_pauses(sweep: [Reading], noise: Int) -> List<Reading> {
  deepest = sweep.max_by(reading => reading.position)?.position
  var mended = copy sweep, end = 0
  for pause in sweep.chunks_by(reading => reading.position) {
    start = end
    end += pause.size
    if pause.size == 1 or pause[0].position == deepest { continue }

    own = pause.map(reading => Int(reading.force)).sorted()
    around = sweep[max(start - 1, 0)..min(end + 1, sweep.size)].map(reading => Int(reading.force))
    median = stats.median(around) else panic("a pause has readings")
    agreed = median.clamp(own[0], own[own.size - 1])
    for edit reading in mended[start..end] {
      if (reading.force - agreed).abs() > noise / 2 { reading.force = agreed }
    }
  }

  mended
}

pub fn remove(sweep: [Point], noise: Int = 0) -> List<Point> {
  var cleaned = without_lone(wild_tops.mend(sweep, noise))

  // Removing one run may uncover another beside it.
  for _ in 0..2 {
    runs = wild_runs(cleaned, noise)
    if runs.is_empty() { break }
    for run in runs[..count_before_slips(runs, cleaned)] { run.mend(edit cleaned) }
  }

  cleaned
}

// Replaces each force with the median of three, which removes a lone wild reading and leaves a
// click's edge sharp. Where points are far apart, a lone peak may be real, so it stays unless it's
// out of all proportion to its neighbors.
fn without_lone(sweep: [Point]) -> List<Point> {
  var cleaned = copy sweep
  for at in 1..sweep.size - 1 {
    lone = Run { start: at, end: at + 1 }
    median = expected_force(sweep, lone, at)
    is_wild = (sweep[at].force - median).abs() > max(median * 3 / 4, 10 * gf)
    if is_wild or lone.width(sweep) <= widest_glitch { cleaned[at].force = median }
  }

  cleaned
}

// Points in a row that may be wild. They're `start..end`, and have a neighbor on each side.
pub data Run { start: Int, end: Int }

fn Run.width(self, sweep: [Point]) -> Int { sweep[@end].position - sweep[@start - 1].position }

// The force of one of a run's points, if it's brought between those of the run's neighbors.
fn expected_force(sweep: [Point], run: Run, at: Int) -> Int {
  (before, after) = (sweep[run.start - 1].force, sweep[run.end].force)
  sweep[at].force.clamp(min(before, after), max(before, after))
}

pub fn Run.mend(self, edit sweep: [Point]) {
  for at in @start..@end { sweep[at].force = expected_force(sweep, self, at) }
}

fn wild_runs(sweep: [Point], noise: Int) -> List<Run> {
  var runs = List<Run>(), start = 1
  while start < sweep.size {
    if longest_wild_run(sweep, start, noise) is some(run) {
      runs.push(run)
      start = run.end
    }

    start += 1
  }

  runs
}

fn longest_wild_run(sweep: [Point], start: Int, noise: Int) -> Run? {
  if (sweep[start].force - sweep[start - 1].force).abs() <= min(noise, 10 * gf) { return none }
  var longest: Run? = none
  for end in start + 2..sweep.size {
    run = Run { start, end }
    if end - start > most_absurd and run.width(sweep) > widest_absurd { break }
    if run.is_wild(sweep, noise) and not wild_tops.is_real_load(run, sweep) { longest = run }
  }

  longest
}

// How much the force changes on the way to this point.
fn step_to(sweep: [Point], at: Int) -> Int? {
  ((try sweep.get(at)).force - (try sweep.get(at - 1)).force).abs()
}

// The smaller of the steps to two points. Where the sweep ends, nothing shows a climb.
fn steady_climb(sweep: [Point], near: Int, far: Int) -> Int {
  step = step_to(sweep, near) else return 0
  min(step, step_to(sweep, far) else step)
}

// A narrow run only has to jump away from its neighbors, where a real peak is climbed step by step.
// A wider one has to be absurd, which is off by a factor of four.
pub fn Run.is_wild(self, sweep: [Point], noise: Int) -> Bool {
  is_narrow = @width(sweep) <= widest_glitch
  climb_before = steady_climb(sweep, @start - 1, @start - 2)
  climb_after = steady_climb(sweep, @end + 1, @end + 2)

  // Under a negative offset, every force would look out of proportion.
  zero = min(sweep[0].force, 0)
  for at in @start..@end {
    (force, expected) = (sweep[at].force, expected_force(sweep, self, at))
    climb = if expected == sweep[@start - 1].force { climb_before } else { climb_after }
    error = (force - expected).abs()
    is_absurd = error > 10 * gf and is_out_of_proportion(force - zero, expected - zero)
    if not is_absurd and not (is_narrow and error > max(noise, 3 * climb)) { return false }
  }

  true
}

fn is_out_of_proportion(a: Int, b: Int) -> Bool { max(a, b) > 4 * min(a, b) }

// A motor that slips makes one narrow spike after another, to the end of the sweep. Those have to
// stay, since the first of them marks the hard stop.
fn count_before_slips(runs: [Run], sweep: [Point]) -> Size {
  var count = runs.size, next = sweep.size - 1
  for run in reverse runs {
    if sweep[next].position - sweep[run.end].position > slip_distance { break }
    (count, next) = (count - 1, run.start)
  }

  if runs.size - count >= fewest_slips { count } else { runs.size }
}
