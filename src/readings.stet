// Collects the readings for a lookup, and puts them in the schema's order.

import ./schema { Schema }

pub type InvalidReadings =
  | not_a_pair(Text)
  | unknown_input(Text)
  | repeated(Text)
  | missing(Text)
  | not_utf8
  | wrong_cell_count(expected: Int)

pub InvalidReadings is Shown {
  fn text(self) -> Text {
    match self {
      :not_a_pair(argument) => "expected NAME=VALUE, but got '{argument}'"
      :unknown_input(name) => "the image has no input named '{name}'"
      :repeated(name) => "there are two readings for {name}"
      :missing(name) => "there's no reading for {name}"
      :not_utf8 => "the line isn't UTF-8"
      :wrong_cell_count(expected) => "expected {expected} cells"
    }
  }
}

// Takes arguments such as `hour=7`, in any order.
pub fn from_arguments(schema: Schema, arguments: [Text]) -> List<Str> {
  claim if succeeds {
    result.size == schema.inputs.size and every i, input in schema.inputs {
      any argument in arguments { is_pair(argument, input.name, result[i]) }
    }
  }

  var names = List<Str>(), values = List<Str>()
  for at, argument in arguments {
    invariant names.size == at and values.size == at
    invariant every i in 0..at { is_pair(arguments[i], names[i], values[i]) }

    (name, some(value)) = argument.cut('=') else fail InvalidReadings.not_a_pair(argument)
    names.push(name)
    values.push(value)
  }

  positions(schema, names).map(position => values[position])
}

spec fn is_pair(argument: [u8], name: [u8], value: [u8]) -> Bool {
  argument == name + ['='] + value
}

// The order of the columns in a log of readings.
pub type Columns { pub readonly positions: List<Int> }

// Whether the line has a cell at that position, and it holds the text.
spec fn has_cell(line: [u8], position: Int, text: [u8]) -> Bool {
  0 <= position < line.parts(',').size and line.parts(',')[position].trim() == text
}

// Takes a line of the inputs' names, in any order, with commas between them.
pub fn Columns.new(schema: Schema, line: [u8]) -> Columns {
  claim if succeeds {
    result.positions.size == schema.inputs.size
      and every i, input in schema.inputs { has_cell(line, result.positions[i], input.name) }
  }

  Columns { positions: positions(schema, cells(line)) }
}

pub fn Columns.readings(self, line: [u8]) -> List<Str> {
  from line
  claim if succeeds {
    result.size == @positions.size
      and every i, position in @positions { has_cell(line, position, result[i]) }
  }

  values = cells(line)
  if values.size != @positions.size { fail InvalidReadings.wrong_cell_count(@positions.size) }
  @positions.map(position => values[position])
}

fn cells(line: [u8]) -> List<Str> {
  claim if succeeds {
    every i, cell in result { has_cell(line, i, cell) }
  }

  text = line.utf8() else fail InvalidReadings.not_utf8
  text.split(',').map(cell => cell.trim())
}

// Returns where each input is among the names.
fn positions(schema: Schema, names: [Str]) -> List<Int> {
  claim if succeeds {
    result.size == schema.inputs.size and every i, input in schema.inputs {
      0 <= result[i] < names.size and names[result[i]] == input.name
    }
  }

  for i, name in names {
    if not schema.inputs.any(input => input.name == name) {
      fail InvalidReadings.unknown_input(name)
    }

    if names[..i].has(name) { fail InvalidReadings.repeated(name) }
  }

  schema.inputs.map(input => names.find(input.name) else fail InvalidReadings.missing(input.name))
}
