// Reads the lines at the top of a table, which give its schema and any bans, and may ask for a
// count:
//
//   input temperature 10..30 step 0.5
//   input equipment idle heating
//   actions off low high
//   fallback off
//   never off if equipment is heating
//   rows counted

import ./ban_text { BanLine }
import ./decimal { Places, Units }
import ./schema { Input, Range, Scale, Schema }
import ./table_text { content_of }

pub type Declarations {
  pub readonly inputs: List<Input> = [],
  actions: List<Text>? = none,
  pub readonly fallback: Text? = none,
  pub readonly bans: List<BanLine> = [],
  pub readonly is_counted: Bool = false,
}

pub table InvalidDeclaration | message: Str {
  unknown                    | "expected 'input NAME VALUES', 'actions NAMES', 'fallback NAME', 'never ACTION', 'rows counted' or the column names"
  repeated                   | "this is declared twice"
  bad_range                  | "expected a range such as 0..23 or 10..30 step 0.5, in numbers of up to 18 digits"
  uneven_range               | "a range has to rise from its start to its end in a whole number of steps"
  missing_actions            | "the actions have to be declared before the column names"
  missing_fallback           | "the fallback has to be declared before the column names"
}

// Whether each of the inputs, and the fallback if there is one, is declared by one of the lines.
pub spec fn are_declared(lines: [[u8]], inputs: [Input], fallback: Text?) -> Bool {
  (every input in inputs {
    any line in lines { declares_input(content_of(line), input) }
  })
    and if fallback is some(name) {
      any line in lines { declares_fallback(content_of(line), name) }
    }
}

pub spec fn declares_fallback(line: [u8], name: [u8]) -> Bool {
  words = line.word_list()
  words.size == 2 and words[0] == "fallback".bytes and words[1] == name
}

pub spec fn declares_input(line: [u8], input: Input) -> Bool {
  words = line.word_list()
  words.size > 2
    and words[0] == "input".bytes
    and words[1] == input.name.bytes
    and spells(words[2..], input.scale)
}

spec fn spells(words: [[u8]], scale: Scale) -> Bool {
  match scale {
    :labels(labels) => words == labels.map(label => label.bytes)
    :numbers(range) => {
      if words.size != 1 and words.size != 3 { return false }
      ends = words[0]
      dots = first_split_index(ends, "..", 0)
      step = if words.size == 3 { words[2] } else { "1".bytes }
      0 <= dots <= ends.size - 2 and spells_range(ends[..dots], ends[dots + 2..], step, range)
    }
  }
}

spec fn spells_range(low: [u8], high: [u8], step: [u8], range: Range) -> Bool {
  decimal.compare(low, range.low, range.places) == 0
    and decimal.compare(high, range.high, range.places) == 0
    and decimal.compare(step, range.step, range.places) == 0
}

// Whether a schema's ranges and fallback are the ones that the lines declare.
pub spec fn is_schema_declared(lines: [[u8]], schema: Schema) -> Bool {
  are_declared(lines, schema.inputs, schema.actions[schema.fallback])
}

pub spec fn Declarations.written_bans(self) -> List<List<u8>> { @bans.map(ban => ban.content) }

pub fn is_keyword(word: [u8]) -> Bool {
  word.utf8() is some("input" | "actions" | "fallback" | "never" | "rows")
}

pub fn Declarations.new() -> Declarations { Declarations {} }

pub fn Declarations.add(edit self, line: Str, line_number: Int) {
  claim @inputs == old @inputs
    or (succeeds
      and @inputs.last() is some(input)
      and @inputs == old @inputs + [input]
      and declares_input(line, input))
  claim @fallback == old @fallback
    or (succeeds and @fallback is some(name) and declares_fallback(line, name))
  claim @is_counted == (old @is_counted or (succeeds and table_text.declares_counting(line)))
  claim @written_bans()
    == if succeeds and ban_text.is_ban(line) {
      (old self).written_bans() + [line.bytes]
    } else {
      (old self).written_bans()
    }

  words = line.words().map(word => Text(word))
  prove words.map(word => word.bytes) == line.word_list()
  match words {
    ["input", name, _, ..] => @inputs.push(Input { name, scale: read_scale(words[2..]) })
    ["actions", _, ..] => {
      if @actions is not none { fail InvalidDeclaration.repeated }
      @actions = copy words[1..]
    }
    ["fallback", name] => {
      if @fallback is not none { fail InvalidDeclaration.repeated }
      @fallback = name
    }
    ["never", ..] => @bans.push(BanLine { line_number, content: copy line.bytes })
    ["rows", "counted"] => {
      if @is_counted { fail InvalidDeclaration.repeated }
      @is_counted = true
    }
    else => fail InvalidDeclaration.unknown
  }
}

pub fn Declarations.schema(self) -> Schema {
  claim if succeeds {
    result.inputs == @inputs and @fallback == result.actions[result.fallback]
  }

  actions = @actions else fail InvalidDeclaration.missing_actions
  name = @fallback else fail InvalidDeclaration.missing_fallback
  fallback = actions.find(name) else fail schema.InvalidSchema.unknown_fallback
  Schema(copy @inputs, copy actions, fallback)
}

fn read_scale(words: [Text]) -> Scale {
  claim if succeeds { spells(words.map(word => word.bytes), result) }

  (low, some(high)) = words[0].cut_text("..") else return :labels(copy words)
  match words {
    [_] => :numbers(read_range(low, high, "1"))
    [_, "step", step] => :numbers(read_range(low, high, step))
    else => fail InvalidDeclaration.bad_range
  }
}

fn read_range(low_text: Str, high_text: Str, step_text: Str) -> Range {
  claim if succeeds { spells_range(low_text, high_text, step_text, result) }

  // 0...5 could end at 5 or at 0.5.
  if high_text.starts_with(".") { fail InvalidDeclaration.bad_range }

  end_places = max(decimal.places_in(low_text), decimal.places_in(high_text))
  places =
    Places.of(max(end_places, decimal.places_in(step_text))) else fail InvalidDeclaration.bad_range
  low = read_units(low_text, places)
  high = read_units(high_text, places)
  step = read_units(step_text, places)
  if not schema.is_range(low, high, step) { fail InvalidDeclaration.uneven_range }
  Range { low, high, step, places }
}

fn read_units(text: Str, places: Places) -> Units {
  some(:exactly(units)) = decimal.read(text, places) else fail InvalidDeclaration.bad_range
  units
}
