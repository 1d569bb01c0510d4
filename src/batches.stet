// Compares the strokes of a switch's samples. A press that turns back on a steep bump looks
// complete in a log of its own, until another sample's goes further. So does one in which the
// motor slipped, until the others stop sooner.
import ./judging { CompleteStroke }
import ./samples { Sample }
import ./units { mm }

// Samples of one kind of switch may really bottom out this far apart.
const travel_spread = mm

// The samples of one kind of switch, once their strokes have been compared.
pub type Batch { pub readonly samples: List<Sample> }
  // No stroke that counts turned back before another's bottom, whichever sample that is in.
  claim every sample in @samples {
    every other in @samples { keeps_up_with(sample, other) }
  }

spec fn keeps_up_with(sample: Sample, other: Sample) -> Bool {
  every stroke in sample.complete {
    every longer in other.complete {
      longer.travel() - stroke.travel() <= 500
        or (longer.travel() - stroke.travel() <= 1000 and outpushes(stroke, longer))
    }
  }
}

spec fn outpushes(stroke: CompleteStroke, other: CompleteStroke) -> Bool {
  push = (stroke.press.curve.last() else 0) + stroke.press.spike
  every force in other.press.curve { 2 * push > 3 * force }
}

spec fn stops_well_before(sample: Sample, stroke: CompleteStroke) -> Bool {
  (every other in sample.complete { stroke.travel() - other.travel() > 1000 })
    and (any other in sample.complete { outpushes(other, stroke) })
}

spec fn is_outvoted(stroke: CompleteStroke, all: [Sample]) -> Bool {
  2 * all.count(sample => stops_well_before(sample, stroke))
    > all.count(sample => not sample.complete.is_empty())
}

spec fn is_nearly_longest(stroke: CompleteStroke, all: [Sample]) -> Bool {
  every sample in all {
    every other in sample.complete {
      other.travel() - stroke.travel() <= 500 or is_outvoted(other, all)
    }
  }
}

pub fn Batch.new(all: [Sample]) -> Batch {
  claim result.samples.size == all.size
  claim every at, sample in result.samples {
    sample.stroke_total() == all[at].stroke_total() and sample.noise == all[at].noise
  }

  // No stroke is added, and none counts that went well past the stop that most samples met.
  claim every at, sample in result.samples {
    every stroke in sample.complete {
      all[at].complete.has(stroke) and not is_outvoted(stroke, all)
    }
  }

  // Of the rest, none that's within 0.5 mm of the longest is lost.
  claim every at, sample in result.samples {
    every stroke in all[at].complete {
      if is_nearly_longest(stroke, all) and not is_outvoted(stroke, all) {
        sample.complete.has(stroke)
      }
    }
  }

  agreed = all.map(sample => without_outvoted(sample, all))
  (longest, heaviest) = (longest_travel(agreed), heaviest_force(agreed))
  kept = agreed.map(sample => without_short(sample, longest, heaviest))
  prove every sample in kept {
    every stroke in sample.complete {
      stroke.travel() <= longest and stroke.press.curve.all(force => force <= heaviest)
    }
  }

  Batch { samples: kept }
}

fn without_outvoted(sample: Sample, all: [Sample]) -> Sample {
  claim result.stroke_total() == sample.stroke_total() and result.noise == sample.noise
  claim every stroke in result.complete {
    sample.complete.has(stroke) and not is_outvoted(stroke, all)
  }

  claim every stroke in sample.complete { result.complete.has(stroke) or is_outvoted(stroke, all) }

  sample.without(:overshoots, stroke => overshoots(stroke, all))
}

// If a stroke slides well past the place where most samples met a hard stop, the rig slipped.
fn overshoots(stroke: CompleteStroke, all: [Sample]) -> Bool {
  claim result == is_outvoted(stroke, all)

  heaviest = stroke.press.curve.max() else panic("a curve has a force")
  against = all.count(sample => {
    sample.complete.all(other => stroke.travel() - other.travel() > travel_spread)
      and sample.complete.any(other => other.pushes_past(heaviest))
  })

  2 * against > all.count(sample => not sample.complete.is_empty())
}

fn longest_travel(all: [Sample]) -> Int {
  claim every sample in all {
    every stroke in sample.complete { stroke.travel() <= result }
  }

  claim result == 0 or all.any(sample => sample.complete.any(stroke => stroke.travel() == result))

  all.flat_map(sample => sample.complete.map(stroke => stroke.travel())).max() else 0
}

fn heaviest_force(all: [Sample]) -> Int {
  claim every sample in all {
    every stroke in sample.complete { stroke.press.curve.all(force => force <= result) }
  }

  all.flat_map(sample => sample.complete.flat_map(stroke => stroke.press.curve)).max() else 0
}

fn without_short(sample: Sample, longest: Int, heaviest: Int) -> Sample {
  sample.without(
    :no_hard_stop,
    stroke => longest - stroke.travel() > allowed_shortfall(stroke, heaviest),
  )
}

// A sample with less travel than the rest shows it by standing up to more force than any bump.
fn allowed_shortfall(stroke: CompleteStroke, heaviest: Int) -> Int {
  if stroke.pushes_past(heaviest) { travel_spread } else { judging.same_place }
}
