// Judges whether one stroke is complete, by its own readings. samples.stet and batches.stet then
// compare it with others.
import ./curves { Curve }
import ./readings { Reading }
import ./setups { Setup }
import ./strokes { Stroke }
import ./sweeps { Sweep }
import ./thresholds
import ./travels { Travel }
import ./units { gf, mm }

// Two measurements of one place may differ by this much, from backlash or coarse steps.
pub const same_place = mm / 2

// A gauge's zero doesn't drift this far within one stroke.
const largest_drift = 8 * gf

// A key that could be held down with less than this would never come back up.
const lightest_key = 2 * gf

pub table Flaw  | reason: Str {
  never_touches | "doesn't touch the key"
  starts_on_key | "doesn't start clear of the key (if the gauge wasn't zeroed, use --tare)"
  no_travel     | "meets something hard before the key has moved"
  no_hard_stop  | "doesn't reach the hard stop"
  misses_travel | "meets no hard stop within an eighth of --travel"
  early_spike   | "has a spike too early for --travel"
  overshoots    | "goes past the hard stop that most strokes reach"
  not_released  | "isn't released all the way"
  has_gap       | "has a gap of over 0.25 mm between readings"
  zero_jumps    | "ends with a different zero force than it began with"
  drops_out     | "reads no force partway down or up"
  stray_spike   | "has a spike that isn't at the hard stop"
  unsure_touch  | "may have wild readings where it touches or leaves the key"
}

pub type CompleteStroke {
  pub readonly line: Int,
  pub readonly press: Sweep,
  pub readonly release: Sweep,
}
  // It ran into something hard, and the key came back to where it started.
  claim @press.spike >= 10 * gf and -500 <= @press.touch - @release.touch <= 500

  // Its release was measured from near the bottom, so little of its loop is filled in.
  claim (@press.curve.size - @release.curve.size) * curves.step <= 500

pub fn CompleteStroke.travel(self) -> Int { curves.length(@press.curve) }

// A stroke shows that it met a hard stop by standing up to half again as much force as any bump.
pub fn CompleteStroke.pushes_past(self, bump: Int) -> Bool {
  2 * (@press.curve[@press.curve.size - 1] + @press.spike) > 3 * bump
}

// Until the first spike, neither the press nor the release is heavier than this.
pub spec fn CompleteStroke.key_is_under(self, limit: Int) -> Bool {
  not @press.uncut.key_reaches(limit + 1) and not @release.uncut.key_reaches(limit + 1)
}

// Those spikes were looked for by this travel, or by the guess if it's none.
pub spec fn CompleteStroke.is_cut_by(self, travel: Travel?) -> Bool {
  @press.uncut.travel == travel and @release.uncut.travel == travel
}

// Fails with the first flaw that's found. `highest` is the log's `highest_sweep`.
pub fn judge(stroke: Stroke, highest: Sweep?, setup: Setup) -> CompleteStroke fails Flaw {
  claim if succeeds { result.is_cut_by(setup.travel) }

  press = press_of(stroke, highest, setup) catch flaw { fail flaw.worded_for(setup.travel) }
  release = release_of(stroke, highest, setup)
  check_comes_back(press, release, setup.noise)
  check_release_is_whole(stroke, press, release, setup.noise)
  check_no_stray_spike(press, release, setup)
  CompleteStroke { line: stroke.press[0].line, press, release }
}

// With a travel, a press that finds no stop may only show that the travel is wrong.
fn Flaw.worded_for(self, travel: Travel?) -> Flaw {
  finds_no_stop = self is :never_touches | :no_travel | :no_hard_stop
  if finds_no_stop and travel is not none { :misses_travel } else { self }
}

fn press_of(stroke: Stroke, highest: Sweep?, setup: Setup) -> Sweep fails Flaw {
  claim if succeeds {
    result.spike >= 10 * gf and result.uncut.travel == setup.travel
  }

  press = align_if_clear(stroke.way_down(), highest, setup) catch problem {
    fail match problem {
      :never_touches => Flaw.never_touches
      :never_clear => Flaw.starts_on_key
      :too_shallow => Flaw.no_hard_stop
      :no_travel => Flaw.no_travel
      :early_spike => Flaw.early_spike
      :has_gap => Flaw.has_gap
    }
  }

  if press.spike < thresholds.firm_force(setup.noise) { fail Flaw.no_hard_stop }
  if drops_out(press.curve, setup.noise) { fail Flaw.drops_out }
  press
}

fn release_of(stroke: Stroke, highest: Sweep?, setup: Setup) -> Sweep fails Flaw {
  claim if succeeds { result.uncut.travel == setup.travel }

  align_if_clear(stroke.release, highest, setup) catch problem {
    fail match problem {
      :has_gap => Flaw.has_gap
      :early_spike => Flaw.early_spike
      else => Flaw.not_released
    }
  }
}

// The key has to come back to where it was touched, and the gauge to its zero.
fn check_comes_back(press: Sweep, release: Sweep, noise: Int) {
  if (press.touch - release.touch).abs() > same_place { fail Flaw.not_released }
  if (press.zero - release.zero).abs() > max(largest_drift, noise) { fail Flaw.zero_jumps }
}

// The release has to be read from the bottom, and all the way up.
fn check_release_is_whole(stroke: Stroke, press: Sweep, release: Sweep, noise: Int) {
  bottom = press.touch + curves.length(press.curve) + press.bending
  if bottom - stroke.release[0].position > thresholds.widest_gap { fail Flaw.has_gap }
  if drops_out(release.curve, noise) { fail Flaw.drops_out }
}

// No spike may have cut the release short, or be left in either curve.
fn check_no_stray_spike(press: Sweep, release: Sweep, setup: Setup) {
  is_cut_short = curves.length(press.curve) - curves.length(release.curve) > same_place
  if is_cut_short or has_absurd_peak(press.curve) or has_absurd_peak(release.curve) {
    fail Flaw.stray_spike
  }

  if setup.travel is not none and ends_on_stop(release.curve, press.curve, setup.noise) {
    fail Flaw.early_spike
  }
}

// A dropout that's too long to be removed as a glitch would pass for the fall after a bump, or for
// lost energy.
fn drops_out(curve: Curve, noise: Int) -> Bool {
  firm = curve.find_where(force => force >= thresholds.firm_force(noise)) else return false
  curve[firm..].any(force => force < lightest_key)
}

// A spike that starts right at the touch passes for the preload, so the curve isn't cut there.
fn has_absurd_peak(curve: Curve) -> Bool {
  bottom = curve[curve.size - 1]
  curve.any(force => force > max(4 * bottom, bottom + thresholds.tallest_bump))
}

// If a key sticks, its release meets the stop sooner after its own touch, which may be too early
// for a spike. It shows by being heavier than all of the press.
fn ends_on_stop(release: Curve, press: Curve, noise: Int) -> Bool {
  heaviest = press.max() else panic("a curve has a force")
  ending = release.first_items(press.size).last_items(same_place / curves.step + 1)
  ending.any(force => force - heaviest >= thresholds.firm_force(noise))
}

// The press or release that rose highest is the likeliest to have come clear of the key.
pub fn highest_sweep(all: [Stroke], setup: Setup) -> Sweep? {
  stroke = try all.min_by(each => min(each.press[0].position, each.end().position))
  is_press = stroke.press[0].position <= stroke.end().position
  readings = if is_press { stroke.press } else { stroke.release }

  // Only its top is of use, so it mustn't be refused for missing the travel.
  sweeps.align(readings, Setup { ..setup, travel: none }) catch _ { return none }
}

// Aligns a press or a release, unless the highest one shows that it never came clear.
fn align_if_clear(readings: [Reading], highest: Sweep?, setup: Setup) -> Sweep {
  sweep = sweeps.align(readings, setup)
  if highest is some(higher) and sweep.stays_on_key(higher, setup.noise) {
    fail sweeps.Unaligned.never_clear
  }

  sweep
}
