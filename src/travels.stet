// The travels that the user gives for their switches.
import ./per_switch { LengthOption }
import ./units { mm }

pub const option = LengthOption { name: "travel", least: mm / 2, most: 10 * mm }

pub type Travel = Int where option.least <= it <= option.most

expect option.parse(["0.5", "a=b=10"], ["a=b", "c"]).of("a=b") == 10 * mm
expect option.parse(["0.5", "a=b=10"], ["a=b", "c"]).of("c") == mm / 2
expect option.parse(["a=4"], ["a", "c"]).of("c") is none
