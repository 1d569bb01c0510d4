// Takes the rig's own bending out of the travel.
import ./per_switch { LengthOption }
import ./points { Point }
import ./units { gf, mm }

pub const option = LengthOption { name: "flex", least: 0, most: 2 * mm }

// How far the rig bends under `rated_force`.
pub type Flex = Int where option.least <= it <= option.most

pub const rated_force = 100 * gf

// A key can't rise while it's being pushed, so if it seems to by more, the flex is too large.
pub const most_run_back = mm / 4

pub fn text(flex: Flex) -> Text { "flex {units.mm_text(flex)} per 100 gf" }

// `force` is measured from the gauge's zero. Noise that dips under that is no load.
pub fn bending(flex: Flex, force: Int) -> Int {
  (flex * max(force, 0) + rated_force / 2) / rated_force
}

// The key's travel, where the point's position is the probe's distance past the touch.
fn travel_at(point: Point, flex: Flex) -> Int {
  max(point.position - bending(flex, point.force), 0)
}

// Turns the probe's distances past the touch into the key's travels. Where the travel runs back,
// the key is taken to stand still, so a climb there is as steep as a climb can be.
pub fn take_out(probe: [Point], flex: Flex) -> List<Point> {
  require every at in 0..probe.size {
    probe[at].position >= if at == 0 { 0 } else { probe[at - 1].position }
  }

  // No reading is lost, changed in force or given a longer travel, and no flex changes nothing.
  claim result.size == probe.size
  claim every at in 0..probe.size {
    result[at].force == probe[at].force
      and result[at].contact == probe[at].contact
      and 0 <= result[at].position <= probe[at].position
  }

  claim if flex == 0 { result == probe }

  // A reading's travel is its own, or that of the reading before it if that's further.
  claim every at in 0..probe.size {
    result[at].position
      == max(own_travel(probe[at], flex), if at == 0 { 0 } else { result[at - 1].position })
  }

  var trace = List<Point>(), furthest = 0
  for point in probe {
    furthest = max(furthest, travel_at(point, flex))
    trace.push(Point { ..point, position: furthest })
  }

  trace
}

// The distance past the touch, less the bending to the nearest micrometer.
spec fn own_travel(point: Point, flex: Int) -> Int {
  if point.force <= 0 { return point.position }
  point.position - (2 * flex * point.force + 100_000) / 200_000
}

// The most that the travel ever falls short of the furthest that it has been.
pub fn run_back(probe: [Point], flex: Flex) -> Int {
  var furthest = 0, most = 0
  for point in probe {
    travel = travel_at(point, flex)
    furthest = max(furthest, travel)
    most = max(most, furthest - travel)
  }

  most
}
