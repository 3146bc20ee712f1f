// Collects the readings for a lookup, and puts them in the schema's order.

import ./schema { Schema }

pub type InvalidReadings = not_a_pair(Text) | unknown_input(Text) | repeated(Text) | missing(Text)

pub InvalidReadings is Shown {
  fn text(self) -> Text {
    match self {
      :not_a_pair(argument) => "expected NAME=VALUE, but got '{argument}'"
      :unknown_input(name) => "the image has no input named '{name}'"
      :repeated(name) => "there are two readings for {name}"
      :missing(name) => "there's no reading for {name}"
    }
  }
}

// Takes arguments such as `hour=7`, in any order.
pub fn from_arguments(schema: Schema, arguments: [Text]) -> List<Str> {
  var names = List<Str>(), values = List<Str>()
  for argument in arguments {
    (name, some(value)) = argument.cut('=') else fail InvalidReadings.not_a_pair(argument)
    names.push(name)
    values.push(value)
  }

  positions(schema, names).map(position => values[position])
}

// Returns where each input is among the names.
fn positions(schema: Schema, names: [Str]) -> List<Int> {
  for i, name in names {
    if not schema.inputs.any(input => input.name == name) {
      fail InvalidReadings.unknown_input(name)
    }

    if names[..i].has(name) { fail InvalidReadings.repeated(name) }
  }

  schema.inputs.map(input => names.find(input.name) else fail InvalidReadings.missing(input.name))
}
