// Reads the lines at the top of a table, which give its schema:
//
//   input temperature 10..30 step 0.5
//   input equipment idle heating
//   actions off low high
//   fallback off

import ./decimal { Places, Units }
import ./schema { Input, Range, Scale, Schema }

pub type Declarations {
  inputs: List<Input> = [],
  actions: List<Text>? = none,
  fallback: Text? = none,
}

pub table InvalidDeclaration | message: Str {
  unknown                    | "expected 'input NAME VALUES', 'actions NAMES', 'fallback NAME' or the column names"
  repeated                   | "this is declared twice"
  bad_range                  | "expected a range such as 0..23 or 10..30 step 0.5, in numbers of up to 18 digits"
  uneven_range               | "a range has to rise from its start to its end in a whole number of steps"
  missing_actions            | "the actions have to be declared before the column names"
  missing_fallback           | "the fallback has to be declared before the column names"
}

pub fn Declarations.new() -> Declarations { Declarations {} }

pub fn Declarations.add(edit self, line: Str) {
  words = line.words().map(word => Text(word))
  match words {
    ["input", name, _, ..] => @inputs.push(Input { name, scale: read_scale(words[2..]) })
    ["actions", _, ..] => {
      if @actions is not none { fail InvalidDeclaration.repeated }
      @actions = copy words[1..]
    }
    ["fallback", name] => {
      if @fallback is not none { fail InvalidDeclaration.repeated }
      @fallback = name
    }
    else => fail InvalidDeclaration.unknown
  }
}

pub fn Declarations.schema(self) -> Schema {
  actions = @actions else fail InvalidDeclaration.missing_actions
  name = @fallback else fail InvalidDeclaration.missing_fallback
  fallback = actions.find(name) else fail schema.InvalidSchema.unknown_fallback
  Schema(copy @inputs, copy actions, fallback)
}

fn read_scale(words: [Text]) -> Scale {
  (low, some(high)) = words[0].cut_text("..") else return :labels(copy words)
  match words {
    [_] => :numbers(read_range(low, high, "1"))
    [_, "step", step] => :numbers(read_range(low, high, step))
    else => fail InvalidDeclaration.bad_range
  }
}

fn read_range(low_text: Str, high_text: Str, step_text: Str) -> Range {
  // 0...5 could end at 5 or at 0.5.
  if high_text.starts_with(".") { fail InvalidDeclaration.bad_range }

  end_places = max(decimal.places_in(low_text), decimal.places_in(high_text))
  places =
    Places.of(max(end_places, decimal.places_in(step_text))) else fail InvalidDeclaration.bad_range
  low = read_units(low_text, places)
  high = read_units(high_text, places)
  step = read_units(step_text, places)
  if not schema.is_range(low, high, step) { fail InvalidDeclaration.uneven_range }
  Range { low, high, step, places }
}

fn read_units(text: Str, places: Places) -> Units {
  some(:exactly(units)) = decimal.read(text, places) else fail InvalidDeclaration.bad_range
  units
}
