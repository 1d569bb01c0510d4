// A simulated switch and rig, whose true values the tests know. They work in mm and gf, and share
// no code with the program.
import math { tau }
import random

// What happens past the bottom. Each `force` is how far the spike climbs before something yields.
pub type StopKind =
  | solid
  | gives_way(force: F64, distance: F64)  // It holds that force for the distance, and then climbs.
  | slips(force: F64, width: F64, period: F64)  // One spike of this width in each period.

pub data Key {
  preload: F64 = 40.0,
  spring: F64 = 5.0,  // gf for each mm
  friction: F64 = 2.0,  // It adds to a press, and takes from a release.
  bump: F64 = 0.0,  // The height of a ridge that rises from 0.5 mm, peaks at 1 mm and ends at 1.5.
  click: F64 = 0.0,  // The height of a ramp that's 0.3 mm long, and ends in a sheer drop.
  click_at: F64 = 1.9,  // Where it drops.
  clicks_on_release: Bool = true,
  second_spring: F64 = 0.0,  // The force that's added all at once, and stays.
  second_spring_at: F64 = 3.0,
  trigger: F64 = 2.0,
  reset: F64 = 1.7,
  bottom: F64 = 4.0,
  stop_stiffness: F64 = 2000.0,  // gf for each mm
  stop: StopKind = :solid,
}

// Its press starts at 37 gf, and bottoms out at 4 mm and 61 gf.
pub const red = Key { preload: 35.0, spring: 6.0 }

pub const block = Key { preload: 0.0, spring: 0.0, friction: 0.0, bottom: 0.0, stop_stiffness: 1e9 }

fn Key.spike(self, depth: F64) -> F64 {
  match @stop {
    :solid => @stop_stiffness * depth
    :gives_way(force, distance) =>
      min(@stop_stiffness * depth, force) + @stop_stiffness * max(0.0, depth - distance)
    :slips(force, width, period) => {
      since_slip = depth - (depth / period).floor() * period
      if since_slip < width { min(@stop_stiffness * since_slip, force) } else { 0.0 }
    }
  }
}

pub fn Key.force(self, travel: F64, is_press: Bool) -> F64 {
  if travel <= 0.0 { return 0.0 }
  ridge = @bump * max(0.0, 1.0 - 2.0 * (travel - 1.0).abs())
  clicks = travel <= @click_at and (is_press or @clicks_on_release)
  ramp = if clicks { @click * max(0.0, 1.0 - (@click_at - travel) / 0.3) } else { 0.0 }
  second = if travel > @second_spring_at { @second_spring } else { 0.0 }
  spike = @spike(max(0.0, travel - @bottom))
  friction = if is_press { @friction } else { -@friction }
  @preload + @spring * min(travel, @bottom) + ridge + ramp + second + spike + friction
}

pub data Rig {
  step: F64 = 0.02,
  overtravel: F64 = 0.11,  // How far a full stroke goes past the bottom.
  touch: F64 = 0.0,        // The position that's logged at the top of the key.
  backlash: F64 = 0.0,
  flex: F64 = 0.0,  // How far it bends under 100 gf.
  offset: F64 = 0.0,  // What the gauge reads with no load.
  noise: F64 = 0.0,  // A standard deviation.
  wobble: F64 = 0.0,  // The amplitude of a slow vibration.
  wander: F64 = 0.0,  // The amplitude of a slow error that snaps to zero when the gauge is clear.
  wander_rows: F64 = 50.0,  // Its period.
  resolution: F64 = 0.001,
  holds_for: Int = 1,  // A slow gauge gives each of its values for this many rows.
  limit: F64 = 1e6,    // Where the gauge tops out.
  inverts_contact: Bool = false,
  seed: Int = 1,
}

// Where the probe has to be, to hold the key at this travel.
fn Rig.reach(self, key: Key, travel: F64, is_press: Bool) -> F64 {
  travel + @flex * key.force(travel, is_press) / 100.0
}

// Moves the key on from `travel` until it balances the bent rig, and returns its travel and force.
// It stands still while the force climbs a sheer step, and snaps ahead where the force drops.
fn Rig.settle(self, key: Key, travel: F64, probe: F64, is_press: Bool) -> (F64, F64) {
  if @flex == 0.0 or probe <= 0.0 { return (probe, key.force(probe, is_press)) }
  nudge = if is_press { 0.0005 } else { -0.0005 }
  var at = max(travel, 0.0) + if is_press { 0.0 } else { -nudge }  // A press stops short of it.
  while (probe - @reach(key, at + nudge, is_press)) * nudge > 0.0 { at += nudge }
  (here, next) = (key.force(at, is_press), key.force(at + nudge, is_press))
  (at, (100.0 * (probe - at) / @flex).clamp(min(here, next), max(here, next)))
}

// Logs the probe's way through each of the `turns`, which are its distances past the touch.
pub fn Rig.log(self, key: Key, turns: [F64]) -> Text {
  var text = "travel,force,contact\n", rng = random.new(@seed), is_closed = false, time = 0.0
  var row = 0, force = 0.0, travel = 0.0
  for leg in 1..turns.size {
    (from, to) = (turns[leg - 1], turns[leg])
    steps = ((to - from).abs() / @step).round().to_int() else panic("a leg has a length")
    for step in (if leg == 1 { 0 } else { 1 })..=steps {
      probe = from + (to - from) * F64(step) / F64(steps)
      (settled, load) = @settle(key, travel, probe, to > from)
      travel = settled
      is_closed = travel > if is_closed { key.reset } else { key.trigger }
      time += @step
      error = @offset + @noise * rng.normal() + @wobble * (time * 12.0).sin()
      wander = if travel > 0.0 { @wander * (tau * F64(row) / @wander_rows).sin() } else { 0.0 }
      sensed = min(load + error + wander, @limit)
      if row % @holds_for == 0 { force = (sensed / @resolution).round() * @resolution }
      row += 1
      position = probe + @touch - (if to > from { 0.0 } else { @backlash })
      text.add("{position.to_fixed(3)},{force.to_fixed(3)},{is_closed != @inverts_contact}\n")
    }
  }

  text
}

pub fn Rig.full_strokes(self, key: Key, count: Int) -> Text {
  var turns: List<F64> = [-0.51]
  for _ in 0..count {
    turns += [@reach(key, key.bottom, true) + @overtravel, -0.51]
  }

  @log(key, turns)
}

// Whether `thousandths` of a unit is within `tolerance` of `expected` units.
pub fn is_near(thousandths: Int?, expected: F64, tolerance: F64) -> Bool {
  thousandths is some(value) and (F64(value) / 1000.0 - expected).abs() <= tolerance + 1e-9
}

// A rig with this flex in micrometers, which pushes 100 gf or more into a solid stop.
pub fn bent(flex: Int, bench: Rig = Rig {}) -> Rig {
  Rig { ..bench, flex: F64(flex) / 1000.0, overtravel: bench.overtravel + F64(flex) / 1000.0 }
}
