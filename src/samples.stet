// Decides which of a log's strokes are complete. A log is of one sample, or physical switch.
import ./curves { Curve }
import ./flexes { Flex }
import ./landmarks
import ./noise as rig_noise
import ./readings { Reading, turn_over }
import ./stats
import ./strokes { Stroke }
import ./sweeps { Sweep }
import ./touches
import ./travels { Travel }
import ./units { gf, mm }

// Two measurements of one place may differ by this much, from backlash or coarse steps.
pub const same_place = mm / 2

// A gauge's zero doesn't drift this far within one stroke.
const largest_drift = 8 * gf

// A key that could be held down with less than this would never come back up.
const lightest_key = 2 * gf

pub table Flaw  | reason: Str {
  never_touches | "doesn't touch the key"
  starts_on_key | "doesn't start clear of the key (if the gauge wasn't zeroed, use --tare)"
  no_travel     | "meets something hard before the key has moved"
  no_hard_stop  | "doesn't reach the hard stop"
  misses_travel | "meets no hard stop within an eighth of --travel"
  early_spike   | "has a spike too early for --travel"
  overshoots    | "goes past the hard stop that most strokes reach"
  not_released  | "isn't released all the way"
  has_gap       | "has a gap of over 0.25 mm between readings"
  zero_jumps    | "ends with a different zero force than it began with"
  drops_out     | "reads no force partway down or up"
  stray_spike   | "has a spike that isn't at the hard stop"
  unsure_touch  | "may have wild readings where it touches or leaves the key"
}

pub type CompleteStroke {
  pub readonly line: Int,
  pub readonly press: Sweep,
  pub readonly release: Sweep,
}
  // It ran into something hard, and the key came back to where it started.
  claim @press.spike >= 10 * gf and -500 <= @press.touch - @release.touch <= 500

  // Its release was measured from near the bottom, so little of its loop is filled in.
  claim (@press.curve.size - @release.curve.size) * curves.step <= 500

pub fn CompleteStroke.travel(self) -> Int { curves.length(@press.curve) }

// A stroke shows that it met a hard stop by standing up to half again as much force as any bump.
pub fn CompleteStroke.pushes_past(self, bump: Int) -> Bool {
  2 * (@press.curve[@press.curve.size - 1] + @press.spike) > 3 * bump
}

// Until the first spike, neither the press nor the release is heavier than this.
pub spec fn CompleteStroke.key_is_under(self, limit: Int) -> Bool {
  not @press.uncut.key_reaches(limit + 1) and not @release.uncut.key_reaches(limit + 1)
}

// Those spikes were looked for by this travel, or by the guess if it's none.
spec fn CompleteStroke.is_cut_by(self, travel: Travel?) -> Bool {
  @press.uncut.travel == travel and @release.uncut.travel == travel
}

pub data Skipped { line: Int, flaw: Flaw }
pub data Sample { complete: List<CompleteStroke>, skipped: List<Skipped>, noise: Size }

pub spec fn Sample.stroke_total(self) -> Int { @complete.size + @skipped.size }

type Verdict = complete(CompleteStroke) | flawed(Flaw)

// A dropout that's too long to be removed as a glitch would pass for the fall after a bump, or for
// lost energy.
fn drops_out(curve: Curve, noise: Int) -> Bool {
  firm = curve.find_where(force => force >= landmarks.firm_force(noise)) else return false
  curve[firm..].any(force => force < lightest_key)
}

// A spike that starts right at the touch passes for the preload, so the curve isn't cut there.
fn has_absurd_peak(curve: Curve) -> Bool {
  bottom = curve[curve.size - 1]
  curve.any(force => force > max(4 * bottom, bottom + landmarks.tallest_bump))
}

// If a key sticks, its release meets the stop sooner after its own touch, which may be too early
// for a spike. It shows by being heavier than all of the press.
fn ends_on_stop(release: Curve, press: Curve, noise: Int) -> Bool {
  heaviest = press.max() else panic("a curve has a force")
  ending = release.first_items(press.size).last_items(same_place / curves.step + 1)
  ending.any(force => force - heaviest >= landmarks.firm_force(noise))
}

// The press or release that rose highest is the likeliest to have come clear of the key.
fn highest_sweep(all: [Stroke], noise: Int, flex: Flex) -> Sweep? {
  stroke = try all.min_by(each => min(each.press[0].position, each.end().position))
  is_press = stroke.press[0].position <= stroke.end().position
  readings = if is_press { stroke.press } else { stroke.release }
  sweeps.align(readings, noise, flex: flex) catch _ { return none }
}

// Aligns a press or a release, unless the highest one shows that it never came clear.
fn align_if_clear(
  readings: [Reading],
  highest: Sweep?,
  noise: Int,
  travel: Travel?,
  flex: Flex,
) -> Sweep {
  sweep = sweeps.align(readings, noise, travel, flex)
  if highest is some(higher) and sweep.stays_on_key(higher, noise) {
    fail sweeps.Unaligned.never_clear
  }

  sweep
}

fn judge(stroke: Stroke, highest: Sweep?, noise: Int, travel: Travel?, flex: Flex) -> Verdict {
  claim if result is :complete(complete) { complete.is_cut_by(travel) }

  no_stop: Flaw = if travel is none { :no_hard_stop } else { :misses_travel }
  press = align_if_clear(stroke.way_down(), highest, noise, travel, flex) catch problem {
    return :flawed(match problem {
      :never_touches => if travel is none { :never_touches } else { :misses_travel }
      :never_clear => :starts_on_key
      :too_shallow => no_stop
      :no_travel => if travel is none { :no_travel } else { :misses_travel }
      :early_spike => :early_spike
      :has_gap => :has_gap
    })
  }

  if press.spike < landmarks.firm_force(noise) { return :flawed(no_stop) }
  if drops_out(press.curve, noise) { return :flawed(:drops_out) }

  release = align_if_clear(stroke.release, highest, noise, travel, flex) catch problem {
    return :flawed(match problem {
      :has_gap => :has_gap
      :early_spike => :early_spike
      else => :not_released
    })
  }

  if (press.touch - release.touch).abs() > same_place { return :flawed(:not_released) }
  if (press.zero - release.zero).abs() > max(largest_drift, noise) { return :flawed(:zero_jumps) }

  bottom = press.touch + curves.length(press.curve) + press.bending
  if bottom - stroke.release[0].position > sweeps.widest_gap { return :flawed(:has_gap) }
  if drops_out(release.curve, noise) { return :flawed(:drops_out) }

  is_cut_short = curves.length(press.curve) - curves.length(release.curve) > same_place
  if is_cut_short or has_absurd_peak(press.curve) or has_absurd_peak(release.curve) {
    return :flawed(:stray_spike)
  }

  if travel is not none and ends_on_stop(release.curve, press.curve, noise) {
    return :flawed(:early_spike)
  }

  if touches.is_unconfirmed(press, release) { return :flawed(:unsure_touch) }
  :complete(CompleteStroke { line: stroke.press[0].line, press, release })
}

// Sets aside the strokes that a comparison with others shows to have this flaw.
pub fn Sample.without(self, flaw: Flaw, has_flaw: fn(CompleteStroke) -> Bool) -> Sample {
  claim result.complete == @complete.filter(stroke => not has_flaw(stroke))
  claim result.stroke_total() == @stroke_total() and result.noise == @noise

  var complete = List<CompleteStroke>(), skipped = @skipped
  for stroke in @complete {
    if has_flaw(stroke) {
      skipped.push(Skipped { line: stroke.line, flaw })
    } else {
      complete.push(stroke)
    }
  }

  Sample { complete, skipped: skipped.sorted_by(each => each.line), noise: @noise }
}

// If a stroke slides past the place where most of them met a hard stop, the rig slipped.
fn Sample.without_overshoots(take self) -> Sample {
  claim result.stroke_total() == @stroke_total()
  claim every stroke in result.complete { @complete.has(stroke) }

  travel = stats.median(@complete.map(stroke => stroke.travel())) else return self
  usual = @complete.first_where(stroke => stroke.travel() == travel) else panic("it's the median")
  @without(:overshoots, stroke => {
    heaviest = stroke.press.curve.max() else panic("a curve has a force")
    stroke.travel() - travel > same_place and usual.pushes_past(heaviest)
  })
}

// What every one of several strokes does is the key's doing, as when it sticks, and not the
// gauge's.
fn Sample.without_unseen_runs(take self) -> Sample {
  claim result.stroke_total() == @stroke_total()
  claim every stroke in result.complete { @complete.has(stroke) }

  if @complete.size > 1 and @complete.all(stroke => stroke.may_hide_run(@noise)) { return self }
  @without(:unsure_touch, stroke => stroke.may_hide_run(@noise))
}

fn CompleteStroke.may_hide_run(self, noise: Int) -> Bool {
  touches.starts_late(@press, @release, noise) or touches.starts_late(@release, @press, noise)
}

// `known_noise` is the least that the rig's noise is taken to be. Without the key's `travel`, its
// bottom is guessed from the force.
pub fn analyze(
  readings: [Reading],
  known_noise: Size = 0,
  travel: Travel? = none,
  flex: Flex = 0,
) -> Sample {
  claim result.noise >= known_noise
  claim every stroke in result.complete { stroke.is_cut_by(travel) }

  // Each stroke is either counted or reported, and none that counts is much shorter than another.
  claim result.stroke_total() == strokes.split(readings).size
  claim every stroke in result.complete {
    every other in result.complete { other.travel() - stroke.travel() <= 500 }
  }

  all = strokes.split(readings)
  passes = rig_noise.passes(all, travel)
  measured = max(rig_noise.from_roughness(passes), rig_noise.from_resolution(passes))
  noise = max(known_noise, measured)

  highest = highest_sweep(all, noise, flex)
  var judged = Sample { complete: [], skipped: [], noise }
  for stroke in all {
    match judge(stroke, highest, noise, travel, flex) {
      :complete(complete) => judged.complete.push(complete)
      :flawed(flaw) => judged.skipped.push(Skipped { line: stroke.press[0].line, flaw })
    }
  }

  judged = judged.without_unseen_runs().without_overshoots()

  // A press that turns back on a steep bump looks as if it hit the stop, until another goes
  // further.
  longest = judged.complete.map(stroke => stroke.travel()).max() else 0
  var sample = judged.without(:no_hard_stop, stroke => longest - stroke.travel() > same_place)

  // One wild reading would swamp the rest, and the glitch filter can't judge a sweep's top point.
  idle = sample.complete
    .flat_map(stroke => stroke.press.idle[1..] + stroke.release.idle[1..])
    .filter(force => force.abs() < landmarks.firm_force(noise))
  presses = sample.complete.map(stroke => stroke.press.curve)
  sample.noise = max(noise, max(rig_noise.from_idle(idle), rig_noise.from_shapes(presses)))
  sample
}

// Which way is down is guessed from a few readings at each end of a log, and those may be wild.
pub fn analyze_either_way(
  take log: List<Reading>,
  known_noise: Size = 0,
  travel: Travel? = none,
  flex: Flex = 0,
) -> Sample {
  claim result.noise >= known_noise
  claim every stroke in result.complete { stroke.is_cut_by(travel) }

  sample = analyze(log, known_noise, travel, flex)
  if not sample.complete.is_empty() { return sample }

  turn_over(edit log)
  turned = analyze(log, known_noise, travel, flex)
  if turned.complete.is_empty() { sample } else { turned }
}
