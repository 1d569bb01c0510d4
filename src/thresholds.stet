// What a key and a gauge can be expected to do, where several modules have to agree on it.
import ./units { gf, mm }

// A wider gap between readings could hide a bump.
pub const widest_gap = mm / 4

// The force climbs steeply as it takes up the spring's preload, but that's not the hard stop.
pub const preload_travel = mm / 5

// A shorter travel is only the start of a spike, which passed for the preload.
pub const shortest_key = 2 * preload_travel

// A steady force that's lighter than any switch's spring is an error in the gauge's zero.
pub const largest_offset = 15 * gf

// The travel of a full-size switch. What lies further down may be the stop giving way.
pub const full_travel = 4 * mm

// No bump climbs this far above the rest of a press.
pub const tallest_bump = 150 * gf

// A rise in force that can't be noise, or a brush against the probe.
pub fn firm_force(noise: Int) -> Int { max(10 * gf, noise) }

// How far a steady force may be read from its level.
pub fn steady_tolerance(noise: Int) -> Int { max(gf, noise / 2) }
