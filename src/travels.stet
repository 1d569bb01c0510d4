// The travels that the user gives for their switches.
import ./per_switch { PerSwitch }
import ./units { mm }

pub type Travel = Int where mm / 2 <= it <= 10 * mm

pub const range = "from 0.5 to 10 mm"

fn parse_travel(text: Str) -> Travel? {
  millimeters = try text.to_float()
  if 0.5 <= millimeters <= 10.0 { Travel.of(try units.measure(millimeters, F64(mm))) } else { none }
}

pub fn parse(values: [Text], names: [Text]) -> PerSwitch<Travel> {
  per_switch.parse(values, names, parse_travel)
}

expect parse(["0.5", "a=b=10"], ["a=b", "c"]).of("a=b") == 10 * mm
expect parse(["0.5", "a=b=10"], ["a=b", "c"]).of("c") == mm / 2
expect parse(["a=4"], ["a", "c"]).of("c") is none
