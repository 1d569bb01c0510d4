// The travels that the user gives for their switches.
import ./units { mm }

pub type Travel = Int where mm / 2 <= it <= 10 * mm
