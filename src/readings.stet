// Collects the readings for a lookup, and puts them in the schema's order. One that no node tests
// may be left out, and is then empty.

import ./policy { Policy, has_test_of }

pub type InvalidReadings =
  | not_a_pair(Text)
  | unknown_input(Text)
  | repeated(Text)
  | missing(Text)
  | not_utf8
  | reading_not_utf8(Text)
  | wrong_cell_count(expected: Int)

pub InvalidReadings is Shown {
  fn text(self) -> Text {
    match self {
      :not_a_pair(argument) => "expected NAME=VALUE, but got '{argument}'"
      :unknown_input(name) => "the image has no input named '{name}'"
      :repeated(name) => "there are two readings for {name}"
      :missing(name) => "there's no reading for {name}"
      :not_utf8 => "the line isn't UTF-8"
      :reading_not_utf8(name) => "the line isn't UTF-8 in its reading for {name}"
      :wrong_cell_count(expected) => "expected {expected} cells"
    }
  }
}

// Takes arguments such as `hour=7`, in any order.
pub fn from_arguments(policy: Policy, arguments: [Text]) -> List<Str> {
  claim if succeeds {
    result.size == policy.schema.inputs.size and every i, input in policy.schema.inputs {
      if has_test_of(policy.nodes, i)
          or (any argument in arguments { argument.cut('=').0 == input.name }) {
        any argument in arguments { is_pair(argument, input.name, result[i]) }
      } else {
        result[i] == ""
      }
    }
  }

  var names = List<Str>(), values = List<Str>()
  for at, argument in arguments {
    invariant names.size == at and values.size == at

    (name, some(value)) = argument.cut('=') else fail InvalidReadings.not_a_pair(argument)
    names.push(name)
    values.push(value)
  }

  positions(policy, names).map(position => if position is some(at) { values[at] } else { "" })
}

spec fn is_pair(argument: [u8], name: [u8], value: [u8]) -> Bool {
  argument == name + ['='] + value
}

// The order of the columns in a log of readings.
pub type Columns { pub readonly positions: List<Int?>, pub readonly cell_count: Size }
  claim every position in @positions {
    if position is some(at) { 0 <= at < @cell_count }
  }

// Whether the line has a cell at that position, and it holds the text.
spec fn has_cell(line: [u8], position: Int, text: [u8]) -> Bool {
  0 <= position < line.parts(',').size and line.parts(',')[position].trim() == text
}

// Takes a line of the inputs' names, in any order, with commas between them.
pub fn Columns.new(policy: Policy, line: [u8]) -> Columns {
  claim if succeeds {
    result.cell_count == line.parts(',').size
      and result.positions.size == policy.schema.inputs.size
      and every i, input in policy.schema.inputs {
        if result.positions[i] is some(at) {
          has_cell(line, at, input.name)
        } else {
          not has_test_of(policy.nodes, i)
            and every at in 0..result.cell_count { not has_cell(line, at, input.name) }
        }
      }
  }

  names = cells(line)
  Columns { positions: positions(policy, names), cell_count: names.size }
}

// An untested input's cell may hold any bytes at all. If they aren't text, its reading is empty.
pub fn Columns.readings(self, policy: Policy, line: [u8]) -> List<Str> {
  from line
  require @positions.size == policy.schema.inputs.size
  claim if succeeds {
    line.parts(',').size == @cell_count
      and result.size == @positions.size
      and every i, position in @positions {
        if position is some(at)
            and (has_test_of(policy.nodes, i) or line.parts(',')[at].trim().utf8() is not none) {
          has_cell(line, at, result[i])
        } else {
          result[i] == ""
        }
      }
  }

  values = line.split(',').list()
  if values.size != @cell_count { fail InvalidReadings.wrong_cell_count(@cell_count) }

  var readings = List<Str>()
  readings.reserve(@positions.size)
  for i, position in @positions {
    reading: Str? = if position is some(at) { values[at].trim().utf8() } else { "" }
    if reading is none and policy.is_tested[i] {
      fail InvalidReadings.reading_not_utf8(policy.schema.inputs[i].name)
    }

    readings.push(reading else "")
  }

  readings
}

fn cells(line: [u8]) -> List<Str> {
  claim if succeeds {
    result.size == line.parts(',').size and every i, cell in result { has_cell(line, i, cell) }
  }

  text = line.utf8() else fail InvalidReadings.not_utf8
  text.split(',').map(cell => cell.trim())
}

// Returns where each input is among the names, or none for an untested one that's left out.
fn positions(policy: Policy, names: [Str]) -> List<Int?> {
  claim if succeeds {
    result.size == policy.schema.inputs.size and every i, input in policy.schema.inputs {
      if result[i] is some(at) {
        0 <= at < names.size and names[at] == input.name
      } else {
        not has_test_of(policy.nodes, i) and not names.has(input.name)
      }
    }
  }

  claim if fails InvalidReadings.missing(name) {
    any i, input in policy.schema.inputs {
      input.name == name and has_test_of(policy.nodes, i) and not names.has(name)
    }
  }

  inputs = policy.schema.inputs
  for i, name in names {
    if not inputs.any(input => input.name == name) { fail InvalidReadings.unknown_input(name) }

    if names[..i].has(name) { fail InvalidReadings.repeated(name) }
  }

  for i, input in inputs {
    if policy.is_tested[i] and not names.has(input.name) {
      fail InvalidReadings.missing(input.name)
    }
  }

  inputs.map(input => names.find(input.name))
}
