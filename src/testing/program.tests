// Helpers that call the program, or make its values. The rigs do neither.
import ../batches { Batch }
import ../flexes { Flex }
import ../judging { Flaw }
import ../points { Point }
import ../readings
import ../samples { Sample }
import ../setups { Setup }
import ../switches { Switch }
import ../travels { Travel }
import ../units { gf }

// Points that are `step` micrometers apart, with forces in gf.
pub fn spaced(step: Int, forces: [Int]) -> List<Point> {
  List.filled_by(forces.size, at => Point {
    position: at * step,
    force: forces[at] * gf,
    contact: false,
  })
}

pub fn analyzed(log: Str, flex: Flex = 0, travel: Travel? = none) -> Sample {
  samples.analyze(readings.parse(log), Setup { travel, flex })
}

// How many of a log's strokes count, and why the others don't.
pub fn outcome(log: Str) -> (Int, List<Flaw>) {
  sample = analyzed(log)
  (sample.complete.size, sample.skipped.map(skipped => skipped.flaw))
}

// Runs the program's analysis on the logs of one switch's samples.
pub fn measure(logs: [Text], name: Str = "test", flex: Flex = 0) -> Switch {
  all = logs.map(log => samples.analyze_either_way(readings.parse(log), Setup { flex }))
  switches.combine(name, Batch(all)) else panic("no stroke is complete")
}
