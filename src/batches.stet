// Compares the strokes of a switch's samples. A press that turns back on a steep bump looks
// complete in a log of its own, until another sample's goes further.
import ./samples { CompleteStroke, Sample }
import ./units { mm }

// Samples of one kind of switch may really bottom out this far apart.
const travel_spread = mm

// The samples of one kind of switch, once their strokes have been compared.
pub type Batch { pub readonly samples: List<Sample> }

pub fn Batch.new(all: [Sample]) -> Batch {
  longest = all.flat_map(sample => sample.complete.map(stroke => stroke.travel())).max() else 0
  heaviest = all.flat_map(sample => sample.complete.map(heaviest_force)).max() else 0
  Batch {
    samples: all.map(sample => sample.without_short(stroke => is_short(stroke, longest, heaviest))),
  }
}

fn heaviest_force(stroke: CompleteStroke) -> Int {
  stroke.press.curve.max() else panic("a curve has a force")
}

// A sample with less travel than the rest shows it by standing up to more force than any bump.
fn is_short(stroke: CompleteStroke, longest: Int, heaviest: Int) -> Bool {
  push = stroke.press.curve[stroke.press.curve.size - 1] + stroke.press.spike
  longest - stroke.travel()
    > if 2 * push > 3 * heaviest { travel_spread } else { samples.same_place }
}
