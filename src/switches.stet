// Combines the samples of one kind of switch. The table and the chart both show these results.
import ./batches { Batch }
import ./bumps { Bump }
import ./curves
import ./flexes { Flex }
import ./judging { CompleteStroke }
import ./loops { Loop }
import ./samples { Sample }
import ./stats

pub type Switch {
  pub readonly name: Text,
  pub readonly sample_count: Int,
  pub readonly stroke_count: Int,
  pub readonly noise: Size,
  pub readonly flex: Flex?,  // What was taken out of its travel, if the user gave one.
  pub readonly mean: Loop,
  // What was averaged: a loop for each sample, or for each stroke if there's only one sample.
  pub readonly members: List<Loop>,
  pub readonly bump: Bump?,
}
  // A switch has a bump only if its mean press falls by more than the noise.
  claim if @bump is some(bump) { bumps.is_real(bump, @mean.press, @noise) }

  // It's the largest fall, and no such fall goes without one.
  claim every valley in 0..@mean.press.size {
    every peak in 0..valley {
      @mean.press[peak] - @mean.press[valley] <= (@bump?.drop else @noise)
    }
  }

fn stroke_loops(sample: Sample) -> List<Loop> {
  claim result.size == sample.complete.size
  claim every limit: Int {
    if key_is_under(sample, limit) {
      every each in result { each.is_under(limit) }
    }
  }

  sample.complete.map(loops.of_stroke)
}

fn sample_loop(sample: Sample) -> Loop {
  require not sample.complete.is_empty()
  claim is_sample_loop(result, sample)
  claim every limit: Int {
    if key_is_under(sample, limit) { result.is_under(limit) }
  }

  each = stroke_loops(sample)
  mean = loops.mean(each)
  prove each.map(one => one.press.size) == sample.complete.map(stroke => stroke.press.curve.size)
  prove every at in 0..mean.press.size {
    each.map(one => one.press).map(curve => curves.held(curve, at))
      == sample.complete.map(stroke => stroke_force(stroke, :press, at))
  }

  prove every at in 0..mean.press.size {
    each.map(one => one.release).map(curve => curves.held(curve, at))
      == sample.complete.map(stroke => stroke_force(stroke, :release, at))
  }

  mean
}

fn sample_loops(used: [Sample]) -> List<Loop> {
  require every sample in used { not sample.complete.is_empty() }
  claim result.size == used.size
  claim every index in 0..used.size { is_sample_loop(result[index], used[index]) }
  claim every index in 0..used.size {
    every limit: Int {
      if key_is_under(used[index], limit) { result[index].is_under(limit) }
    }
  }

  var each = List<Loop>()
  for sample in used { each.push(sample_loop(sample)) }
  each
}

fn mean_loop(used: [Sample]) -> Loop {
  require not used.is_empty()
  require every sample in used { not sample.complete.is_empty() }
  claim is_mean_loop(result, used)

  each = sample_loops(used)
  mean = loops.mean(each)
  prove every index in 0..used.size {
    every at in 0..mean.press.size {
      curves.held(each[index].press, at) == sample_force(used[index], :press, at)
        and curves.held(each[index].release, at) == sample_force(used[index], :release, at)
    }
  }

  prove every at in 0..mean.press.size {
    each.map(one => one.press).map(curve => curves.held(curve, at))
      == used.map(sample => sample_force(sample, :press, at))
  }

  prove every at in 0..mean.press.size {
    each.map(one => one.release).map(curve => curves.held(curve, at))
      == used.map(sample => sample_force(sample, :release, at))
  }

  mean
}

// Each sample has the same weight, however many times it was pressed.
pub fn combine(name: Str, batch: Batch, flex: Flex? = none) -> Switch? {
  claim (result is none) == batch.samples.all(sample => sample.complete.is_empty())
  claim if result is some(switch) {
    switch.stroke_count == batch.samples.sum(sample => sample.complete.size)
      and switch.sample_count == batch.samples.count(sample => not sample.complete.is_empty())
  }

  claim if result is some(switch) {
    every sample in batch.samples { sample.complete.is_empty() or sample.noise <= switch.noise }
  }

  // The mean press is made of the complete strokes' presses, and the mean release of their
  // releases.
  claim if result is some(switch) { is_mean_loop(switch.mean, counted(batch)) }

  // No sample, or stroke of an only sample, is missing from the variation or the axes.
  claim if result is some(switch) {
    switch.members.size
      == if counted(batch) is [only] { only.complete.size } else { switch.sample_count }
  }

  // No spike gets into the loops that the force axis is chosen from.
  claim if result is some(switch) {
    every limit: Int {
      if batch.samples.all(sample => key_is_under(sample, limit)) {
        every member in switch.members { member.is_under(limit) }
      }
    }
  }

  used = batch.samples.filter(sample => not sample.complete.is_empty())
  noisiest = try used.max_by(sample => sample.noise)
  members = if used is [only] { stroke_loops(only) } else { sample_loops(used) }
  mean = mean_loop(used)
  bump = bumps.find(mean.press, noisiest.noise)

  Switch {
    name,
    sample_count: used.size,
    stroke_count: batch.samples.sum(sample => sample.complete.size),
    noise: noisiest.noise,
    flex,
    mean,
    members,
    bump,
  }
}

pub spec fn key_is_under(sample: Sample, limit: Int) -> Bool {
  every stroke in sample.complete { stroke.key_is_under(limit) }
}

// What follows defines the mean loop for the claims, straight from the strokes.

type Half = press | release

spec fn counted(batch: Batch) -> [Sample] {
  batch.samples.filter(sample => not sample.complete.is_empty())
}

spec fn is_mean_loop(mean: Loop, all: [Sample]) -> Bool {
  mean.press.size == stats.average(all.map(sample => sample_size(sample)))
    and every at in 0..mean.press.size {
      mean.press[at] == stats.average(all.map(sample => sample_force(sample, :press, at)))
        and mean.release[at] == stats.average(all.map(sample => sample_force(sample, :release, at)))
    }
}

spec fn is_sample_loop(mean: Loop, sample: Sample) -> Bool {
  mean.press.size == sample_size(sample) and every at in 0..mean.press.size {
    mean.press[at] == sample_force(sample, :press, at)
      and mean.release[at] == sample_force(sample, :release, at)
  }
}

spec fn sample_size(sample: Sample) -> Int {
  stats.average(sample.complete.map(stroke => stroke.press.curve.size))
}

// A sample keeps its last force past its own bottom, and so does a stroke.
spec fn sample_force(sample: Sample, half: Half, at: Int) -> Int {
  step = min(at, sample_size(sample) - 1)
  stats.average(sample.complete.map(stroke => stroke_force(stroke, half, step)))
}

spec fn stroke_force(stroke: CompleteStroke, half: Half, at: Int) -> Int {
  match half {
    :press => curves.held(stroke.press.curve, at)
    :release => curves.held(stroke.release.curve, min(at, stroke.press.curve.size - 1))
  }
}
