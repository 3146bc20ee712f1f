// Collects the readings for a lookup, and puts them in the schema's order.

import ./schema { Schema }

pub type InvalidReadings =
  | not_a_pair(Text)
  | unknown_input(Text)
  | repeated(Text)
  | missing(Text)
  | not_utf8
  | wrong_cell_count(expected: Int)

pub InvalidReadings is Shown {
  fn text(self) -> Text {
    match self {
      :not_a_pair(argument) => "expected NAME=VALUE, but got '{argument}'"
      :unknown_input(name) => "the image has no input named '{name}'"
      :repeated(name) => "there are two readings for {name}"
      :missing(name) => "there's no reading for {name}"
      :not_utf8 => "the line isn't UTF-8"
      :wrong_cell_count(expected) => "expected {expected} cells"
    }
  }
}

// Takes arguments such as `hour=7`, in any order.
pub fn from_arguments(schema: Schema, arguments: [Text]) -> List<Str> {
  var names = List<Str>(), values = List<Str>()
  for argument in arguments {
    (name, some(value)) = argument.cut('=') else fail InvalidReadings.not_a_pair(argument)
    names.push(name)
    values.push(value)
  }

  positions(schema, names).map(position => values[position])
}

// The order of the columns in a log of readings.
pub type Columns { positions: List<Int> }

// Takes a line of the inputs' names, in any order, with commas between them.
pub fn Columns.new(schema: Schema, line: [u8]) -> Columns {
  Columns { positions: positions(schema, cells(line)) }
}

pub fn Columns.readings(self, line: [u8]) -> List<Str> {
  from line

  values = cells(line)
  if values.size != @positions.size { fail InvalidReadings.wrong_cell_count(@positions.size) }
  @positions.map(position => values[position])
}

fn cells(line: [u8]) -> List<Str> {
  text = line.utf8() else fail InvalidReadings.not_utf8
  text.split(',').map(cell => cell.trim())
}

// Returns where each input is among the names.
fn positions(schema: Schema, names: [Str]) -> List<Int> {
  for i, name in names {
    if not schema.inputs.any(input => input.name == name) {
      fail InvalidReadings.unknown_input(name)
    }

    if names[..i].has(name) { fail InvalidReadings.repeated(name) }
  }

  schema.inputs.map(input => names.find(input.name) else fail InvalidReadings.missing(input.name))
}
