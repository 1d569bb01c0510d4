// Lengths are whole micrometers and forces are whole milligrams-force. Both are finer than a
// homemade rig can measure, and whole numbers keep sums and comparisons exact.

pub const mm = 1000
pub const gf = 1000
pub const microjoules_per_gf_mm = 9.80665

// What a log may hold: a kilometer or a tonne either way, so that products can't overflow.
pub type Measured = Int where -1_000_000_000 <= it <= 1_000_000_000

// Converts a number of some unit, where `scale` is that unit in micrometers or milligrams-force.
pub fn measure(number: F64, scale: F64) -> Measured? {
  Measured.of(try (number * scale).round().to_int())
}

expect measure(1.2346, 1000.0) == 1235
expect measure(1e300, 1000.0) is none

pub fn mm_number(length: Int) -> Text { (F64(length) / F64(mm)).round_to(2).to_fixed(2) }
pub fn gf_number(force: Int) -> Text { (F64(force) / F64(gf)).round_to(1).to_fixed(1) }

pub fn mm_text(length: Int) -> Text { "{mm_number(length)} mm" }
pub fn gf_text(force: Int) -> Text { "{gf_number(force)} gf" }

expect mm_text(1996) == "2.00 mm"
expect gf_text(-4) == "0.0 gf"
