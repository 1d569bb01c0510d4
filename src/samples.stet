// Decides which of a log's strokes count. A log is of one sample, or physical switch.
import ./judging { CompleteStroke, Flaw, same_place }
import ./noise as rig_noise
import ./readings { Reading, either_way }
import ./setups { Setup }
import ./stats
import ./strokes { Stroke }
import ./wild_tops

pub data Skipped { line: Int, flaw: Flaw }
pub data Sample { complete: List<CompleteStroke>, skipped: List<Skipped>, noise: Size }

pub spec fn Sample.stroke_total(self) -> Int { @complete.size + @skipped.size }

// The noise in `given` is the least that the rig's is taken to be.
pub fn analyze(readings: [Reading], given: Setup = Setup {}) -> Sample {
  claim result.noise >= given.noise
  claim every stroke in result.complete { stroke.is_cut_by(given.travel) }

  // Each stroke is either counted or reported, and none that counts is much shorter than another.
  claim result.stroke_total() == strokes.split(readings).size
  claim every stroke in result.complete {
    every other in result.complete { other.travel() - stroke.travel() <= 500 }
  }

  // Strokes are judged by the quick noise, since it takes complete ones to show the slow noise.
  all = strokes.split(readings)
  quick_noise = max(given.noise, rig_noise.quick(all, given.travel))
  var sample = judge_each(all, Setup { ..given, noise: quick_noise })
    .without_unsure_touches(quick_noise)
    .without_overshoots()
    .without_short_strokes()

  sample.noise = max(quick_noise, rig_noise.slow(sample.complete, quick_noise))
  sample
}

// Tries the log upside down too, if no stroke is complete.
pub fn analyze_either_way(take log: List<Reading>, given: Setup = Setup {}) -> Sample {
  claim result.noise >= given.noise
  claim every stroke in result.complete { stroke.is_cut_by(given.travel) }
  claim every stroke in result.complete {
    every other in result.complete { other.travel() - stroke.travel() <= 500 }
  }

  either_way(log, way => analyze(way, given), sample => not sample.complete.is_empty())
}

fn judge_each(all: [Stroke], setup: Setup) -> Sample {
  claim result.stroke_total() == all.size
  claim every stroke in result.complete { stroke.is_cut_by(setup.travel) }

  highest = judging.highest_sweep(all, setup)
  var sample = Sample { complete: [], skipped: [], noise: setup.noise }
  for stroke in all {
    complete = judging.judge(stroke, highest, setup) catch flaw {
      sample.skipped.push(Skipped { line: stroke.press[0].line, flaw })
      continue
    }

    sample.complete.push(complete)
  }

  sample
}

// Sets aside the strokes that a comparison with others shows to have this flaw.
pub fn Sample.without(self, flaw: Flaw, has_flaw: fn(CompleteStroke) -> Bool) -> Sample {
  claim result.complete == @complete.filter(stroke => not has_flaw(stroke))
  claim result.stroke_total() == @stroke_total() and result.noise == @noise

  var complete = List<CompleteStroke>(), skipped = @skipped
  for stroke in @complete {
    if has_flaw(stroke) {
      skipped.push(Skipped { line: stroke.line, flaw })
    } else {
      complete.push(stroke)
    }
  }

  Sample { complete, skipped: skipped.sorted_by(each => each.line), noise: @noise }
}

// Sets aside the strokes whose touch may have been moved by wild readings. Dropped readings look
// like a key that sticks, so what every one of several strokes does is taken to be the key's doing.
fn Sample.without_unsure_touches(take self, noise: Int) -> Sample {
  claim result.stroke_total() == @stroke_total()
  claim every stroke in result.complete { @complete.has(stroke) }

  doubts = @complete.map(stroke => wild_tops.doubt(stroke.press, stroke.release, noise))
  key_sticks = doubts.count(doubt => doubt == :late_start) > 1 and not doubts.has(none)
  @without(:unsure_touch, stroke => match wild_tops.doubt(stroke.press, stroke.release, noise) {
    none => false
    some(:late_start) => not key_sticks
    some(:unconfirmed_mend) => true
  })
}

// If a stroke slides past the place where most of them met a hard stop, the rig slipped.
fn Sample.without_overshoots(take self) -> Sample {
  claim result.stroke_total() == @stroke_total()
  claim every stroke in result.complete { @complete.has(stroke) }

  travel = stats.median(@complete.map(stroke => stroke.travel())) else return self
  usual = @complete.first_where(stroke => stroke.travel() == travel) else panic("it's the median")
  @without(:overshoots, stroke => {
    heaviest = stroke.press.curve.max() else panic("a curve has a force")
    stroke.travel() - travel > same_place and usual.pushes_past(heaviest)
  })
}

// A press that turns back on a steep bump looks as if it hit the stop, until another goes further.
fn Sample.without_short_strokes(take self) -> Sample {
  claim result.stroke_total() == @stroke_total()
  claim every stroke in result.complete { @complete.has(stroke) }
  claim every stroke in result.complete {
    every other in result.complete { other.travel() - stroke.travel() <= 500 }
  }

  longest = @complete.map(stroke => stroke.travel()).max() else 0
  @without(:no_hard_stop, stroke => longest - stroke.travel() > same_place)
}
