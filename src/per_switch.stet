// Reads an option that gives a length for every switch, or for some of them by name.
import ./failures { Failure, bad_command }
import ./units { mm }

// The option is `--name`, and its lengths are from `least` to `most`.
pub data LengthOption { name: Text, least: Int, most: Int }

fn in_mm(length: Int) -> F64 { F64(length) / F64(mm) }

pub fn LengthOption.range(self) -> Text { "from {in_mm(@least)} to {in_mm(@most)} mm" }

// The range applies to the number as it was typed, before it's rounded.
fn LengthOption.length(self, text: Str) -> Int? {
  typed = try text.to_float()
  if in_mm(@least) <= typed <= in_mm(@most) { units.measure(typed, F64(mm)) } else { none }
}

// `plain` covers every switch that isn't named.
pub type PerSwitch { pub readonly plain: Int? = none, named: Map<Text, Int> = Map() }

// Each value is MM or NAME=MM, where NAME is one of `names`, and may have a = of its own.
pub fn LengthOption.parse(self, values: [Text], names: [Text]) -> PerSwitch {
  var given = PerSwitch {}
  for value in values {
    (name, number) = value.cut_last('=')
    length =
      @length(number else value) else fail @refusal(value, "the {@name} has to be {@range()}")
    if number is none {
      if given.plain is not none {
        fail @refusal(value, "the {@name} of every switch was given already")
      }

      given.plain = length
    } else {
      if not names.has(name) { fail @refusal(value, "no switch has that name") }
      if given.named.has(name) {
        fail @refusal(value, "that switch's {@name} was given already")
      }

      given.named[name] = length
    }
  }

  given
}

fn LengthOption.refusal(self, value: Str, reason: Str) -> Failure {
  bad_command("--{@name} {value}: {reason}")
}

pub fn PerSwitch.of(self, name: Str) -> Int? { @named.get(name) else @plain }
