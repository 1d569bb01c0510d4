// Reads an option that's given for every switch, or for some of them by name.

// `plain` covers every switch that isn't named.
pub type PerSwitch<T: Plain> { pub readonly plain: T? = none, named: Map<Text, T> = Map() }

// `value` is what the user gave.
pub data Refusal { value: Text, reason: Reason }

pub type Reason = out_of_range | unknown_name | name_twice | plain_twice

// `noun` is what the option gives.
pub fn Reason.message(self, noun: Str, range: Str) -> Text {
  match self {
    :out_of_range => "the {noun} has to be {range}"
    :unknown_name => "no switch has that name"
    :name_twice => "that switch's {noun} was given already"
    :plain_twice => "the {noun} of every switch was given already"
  }
}

// Each value is MM or NAME=MM, where NAME is one of `names`, and may have a = of its own.
pub fn parse<T: Plain>(values: [Text], names: [Text], parse_mm: fn(Str) -> T?) -> PerSwitch<T> {
  var given = PerSwitch<T> {}
  for value in values {
    (name, length) = value.cut_last('=')
    parsed = parse_mm(length else value) else fail Refusal { value, reason: :out_of_range }
    if length is none {
      if given.plain is not none { fail Refusal { value, reason: :plain_twice } }
      given.plain = parsed
    } else {
      if not names.has(name) { fail Refusal { value, reason: :unknown_name } }
      if given.named.has(name) { fail Refusal { value, reason: :name_twice } }
      given.named[name] = parsed
    }
  }

  given
}

pub fn PerSwitch.of(self, name: Str) -> T? { @named.get(name) else @plain }
