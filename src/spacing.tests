import ./points { Point }
import ./units { gf }

// Points that are `step` micrometers apart, with forces in gf.
pub fn spaced(step: Int, forces: [Int]) -> List<Point> {
  List.filled_by(forces.size, at => Point {
    position: at * step,
    force: forces[at] * gf,
    contact: false,
  })
}
