// The travels that the user gives for their switches.
import ./units { mm }

pub type Travel = Int where mm / 2 <= it <= 10 * mm

// `plain` covers every switch that isn't named.
pub type Travels { plain: Travel? = none, named: Map<Text, Travel> = Map() }

// `value` is what the user gave.
pub data Refusal { value: Text, reason: Reason }

pub table Reason | message: Str {
  out_of_range   | "the travel has to be from 0.5 to 10 mm"
  unknown_name   | "no switch has that name"
  name_twice     | "that switch's travel was given already"
  plain_twice    | "the travel of every switch was given already"
}

fn parse_travel(text: Str) -> Travel? {
  millimeters = try text.to_float()
  if 0.5 <= millimeters <= 10.0 { Travel.of(try units.measure(millimeters, F64(mm))) } else { none }
}

// Each value is MM or NAME=MM, where NAME is one of `names`, and may have a = of its own.
pub fn parse(values: [Text], names: [Text]) -> Travels {
  var travels = Travels {}
  for value in values {
    (name, length) = value.cut_last('=')
    travel = parse_travel(length else value) else fail Refusal { value, reason: :out_of_range }
    if length is none {
      if travels.plain is not none { fail Refusal { value, reason: :plain_twice } }
      travels.plain = travel
    } else {
      if not names.has(name) { fail Refusal { value, reason: :unknown_name } }
      if travels.named.has(name) { fail Refusal { value, reason: :name_twice } }
      travels.named[name] = travel
    }
  }

  travels
}

pub fn Travels.of(self, name: Str) -> Travel? { @named.get(name) else @plain }

expect parse(["0.5", "a=b=10"], ["a=b", "c"]).of("a=b") == 10 * mm
expect parse(["0.5", "a=b=10"], ["a=b", "c"]).of("c") == mm / 2
expect parse(["a=4"], ["a", "c"]).of("c") is none
