// Combines the samples of one kind of switch. The table and the chart both show these results.
import ./batches { Batch }
import ./bumps { Bump }
import ./loops { Loop }
import ./samples { Sample }

pub type Switch {
  pub readonly name: Text,
  pub readonly sample_count: Int,
  pub readonly stroke_count: Int,
  pub readonly noise: Size,
  pub readonly mean: Loop,
  // What was averaged: a loop for each sample, or for each stroke if there's only one sample.
  pub readonly members: List<Loop>,
  pub readonly bump: Bump?,
}
  // A switch has a bump only if its mean press falls by more than the noise.
  claim if @bump is some(bump) { bumps.is_real(bump, @mean.press, @noise) }

fn stroke_loops(sample: Sample) -> List<Loop> { sample.complete.map(loops.of_stroke) }

// Each sample has the same weight, however many times it was pressed.
pub fn combine(name: Str, batch: Batch) -> Switch? {
  claim (result is none) == batch.samples.all(sample => sample.complete.is_empty())
  claim if result is some(switch) {
    switch.stroke_count == batch.samples.sum(sample => sample.complete.size)
      and switch.sample_count == batch.samples.count(sample => not sample.complete.is_empty())
  }

  claim if result is some(switch) {
    every sample in batch.samples { sample.complete.is_empty() or sample.noise <= switch.noise }
  }

  used = batch.samples.filter(sample => not sample.complete.is_empty())
  noisiest = try used.max_by(sample => sample.noise)
  members = if used is [only] {
    stroke_loops(only)
  } else {
    used.map(sample => loops.mean(stroke_loops(sample)))
  }

  mean = loops.mean(members)
  bump = bumps.find(mean.press, noisiest.noise)

  Switch {
    name,
    sample_count: used.size,
    stroke_count: batch.samples.sum(sample => sample.complete.size),
    noise: noisiest.noise,
    mean,
    members,
    bump,
  }
}
