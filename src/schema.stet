// What a table declares: its inputs with their ranges, its actions and its fallback.
//
// The values of an input are numbered from 0, in order. Such a number is called a level.

must not panic

import ./decimal { Number, Places, Units, max_units }

pub type Level = Int where 0 <= it < 1 << 62

// An action's position in the schema's list.
pub type Action = Size

pub data Range { low: Units, high: Units, step: Units, places: Places }
  where is_range(low, high, step)

pub type Scale = numbers(Range) | labels(List<Text>)
pub data Input { name: Text, scale: Scale }

pub type Schema {
  pub readonly inputs: List<Input>,
  pub readonly actions: List<Text>,
  pub readonly fallback: Action,
} where fallback < actions.size
  claim are_distinct(@actions)
  claim every input in @inputs { input.level_count() > 0 }

// Either the level of each reading, or the inputs whose readings are out of range.
pub type Placement = inside(List<Level>) | outside(inputs: List<Size>)

pub type InvalidSchema =
  | bad_name(Text)
  | repeated_name(Text)
  | no_inputs
  | no_values(Text)
  | unknown_fallback

pub InvalidSchema is Shown {
  fn text(self) -> Text {
    match self {
      :bad_name(name) => "'{name}' can't be a name"
      :repeated_name(name) => "'{name}' is declared twice"
      :no_inputs => "no input is declared"
      :no_values(name) => "the input '{name}' has no values"
      :unknown_fallback => "the fallback isn't one of the actions"
    }
  }
}

pub data NotANumber { input: Text, reading: Text }

pub NotANumber is Shown {
  fn text(self) -> Text { "{@input} has to be a number, but is '{@reading}'" }
}

pub data NotALabel { input: Text, reading: Text }

pub NotALabel is Shown {
  fn text(self) -> Text { "{@input} has to be a label, but is '{@reading}'" }
}

// Its ends have to be under `max_units`, since a reading of that size is only known to be huge.
pub fn is_range(low: Units, high: Units, step: Units) -> Bool {
  -max_units < low <= high < max_units and step > 0 and (high - low) % step == 0
}

// Returns the level of the last step that isn't above the number, or none if it's out of range.
pub fn Range.level(self, number: Number) -> Level? {
  claim (result is not none) == @covers(number)
  claim if result is some(level) { @is_level_of(level, number) }

  match number {
    :exactly(units) if @low <= units <= @high => (units - @low) / @step
    :just_above(units) if @low <= units < @high => (units - @low) / @step
    else => none
  }
}

spec fn Range.is_level_of(self, level: Int, number: Number) -> Bool {
  (number is :exactly(units) | :just_above(units))
    and @low + level * @step <= units < @low + (level + 1) * @step
}

// Doubling everything lets an odd number stand for one that's between two units.
spec fn Range.covers(self, number: Number) -> Bool {
  match number {
    :exactly(units) => 2 * @low <= 2 * units <= 2 * @high
    :just_above(units) => 2 * @low <= 2 * units + 1 <= 2 * @high
    :huge => false
  }
}

// Whether the reading is a number within the input's range, or one of its labels.
pub spec fn Input.covers(self, reading: [u8]) -> Bool {
  match @scale {
    :numbers(range) => {
      decimal.is_number(reading)
        and decimal.compare(reading, range.low, range.places) >= 0
        and decimal.compare(reading, range.high, range.places) <= 0
    }
    :labels(labels) => any label in labels { label.bytes == reading }
  }
}

// Whether the reading is at least this level's number and under the next one's, or is its label.
spec fn Input.is_level_of(self, level: Int, reading: [u8]) -> Bool {
  match @scale {
    :numbers(range) => {
      decimal.compare(reading, range.low + level * range.step, range.places) >= 0
        and decimal.compare(reading, range.low + (level + 1) * range.step, range.places) < 0
    }
    :labels(labels) =>
      labels.find_where(label => label.bytes == reading) is some(at) and at == level
  }
}

// Whether the text is exactly this level's number, however it's spelled, or is its label.
pub spec fn Input.is_value_of(self, level: Int, text: [u8]) -> Bool {
  0 <= level < @level_count() and match @scale {
    :numbers(range) => {
      decimal.is_number(text)
        and decimal.compare(text, range.low + level * range.step, range.places) == 0
    }
    :labels(_) => @is_level_of(level, text)
  }
}

// Whether no table could have the reading as a value of this kind of input.
pub spec fn Input.is_garbled(self, reading: Str) -> Bool {
  match @scale {
    :numbers(_) => not decimal.is_number(reading)
    :labels(_) => not @covers(reading) and not is_name(reading)
  }
}

// A level's own value is in range, and no other level takes it.
pub proof fn value_is_read_as_its_level(input: Input, level: Int, text: [u8]) {
  require input.is_value_of(level, text)
  claim input.covers(text)
  claim every reading: Str {
    if reading.bytes == text { not input.is_garbled(reading) }
  }

  claim every other: Int { input.is_level_of(other, text) == (other == level) }
}

// Returns none if the reading is outside the input's range.
pub fn Input.level(self, reading: Str) -> Level? fails NotANumber | NotALabel {
  claim if succeeds { (result is not none) == @covers(reading) }
  claim if succeeds and result is some(level) {
    @is_level_of(level, reading) and level < @level_count()
  }

  claim fails == @is_garbled(reading)

  match @scale {
    :numbers(range) => {
      number = decimal.read(reading, range.places) else fail NotANumber { input: @name, reading }
      range.level(number)
    }
    :labels(labels) => {
      level = labels.find_where(label => label == reading)
      if level is none and not is_name(reading) { fail NotALabel { input: @name, reading } }
      level
    }
  }
}

pub fn Input.level_count(self) -> Level {
  match @scale {
    :numbers(range) => (range.high - range.low) / range.step + 1
    :labels(labels) => labels.size
  }
}

// Whether each level has the same value in both, however many places its number is written with.
pub spec fn are_same_values(a: Input, b: Input) -> Bool {
  match (a.scale, b.scale) {
    (:numbers(x), :numbers(y)) => {
      a.level_count() == b.level_count()
        and every level in 0..a.level_count() { agree_at(x, y, level) }
    }
    (:labels(x), :labels(y)) => x == y
    else => false
  }
}

spec fn agree_at(a: Range, b: Range, level: Int) -> Bool {
  (a.low + level * a.step) * 10.power(b.places) == (b.low + level * b.step) * 10.power(a.places)
}

pub fn Input.has_values_of(self, other: Input) -> Bool {
  claim result == are_same_values(self, other)

  match (@scale, other.scale) {
    (:numbers(ours), :numbers(theirs)) => {
      same_start = decimal.are_equal(ours.low, ours.places, theirs.low, theirs.places)
      same_step = decimal.are_equal(ours.step, ours.places, theirs.step, theirs.places)
      prove same_start == agree_at(ours, theirs, 0)
      prove if same_start { same_step == agree_at(ours, theirs, 1) }

      @level_count() == other.level_count() and same_start and (same_step or @level_count() == 1)
    }
    else => @scale == other.scale
  }
}

// Returns how many bits can hold each of the input's levels.
pub fn Input.level_bits(self) -> Int {
  claim 0 <= result <= 62

  u64(max(@level_count() - 1, 0)).bit_width()
}

// Writes a level's value as a table would.
pub fn Input.value_text(self, level: Level) -> Text {
  require level < @level_count()

  match @scale {
    :numbers(range) => decimal.text(range.low + level * range.step, range.places)
    :labels(labels) => labels[level]
  }
}

pub fn Schema.new(take inputs: List<Input>, take actions: List<Text>, fallback: Size) -> Schema {
  if inputs.is_empty() { fail InvalidSchema.no_inputs }
  check_names(inputs.map(input => input.name))
  for input in inputs {
    if input.level_count() == 0 { fail InvalidSchema.no_values(input.name) }
    if input.scale is :labels(labels) { check_names(labels) }
  }

  check_names(actions)
  if fallback >= actions.size { fail InvalidSchema.unknown_fallback }
  Schema { inputs, actions, fallback }
}

// Whether the reading is well formed, but not within the input's range.
pub spec fn Input.is_outside(self, reading: Str) -> Bool {
  not @is_garbled(reading) and not @covers(reading)
}

// Those of the first `count` inputs whose readings are outside their ranges, in order.
pub spec fn Schema.outside_among(self, readings: [Str], count: Int) -> [Int] {
  range_list(0, count).filter(i => @inputs[i].is_outside(readings[i]))
}

// Takes a reading for each input. Those that are tested have to be well formed, even if one is out
// of range. Any other that's garbled is put at level 0, which no test will look at.
pub fn Schema.levels(self, readings: [Str], is_tested: [Bool]) -> Placement
    fails NotANumber | NotALabel {
  require readings.size == @inputs.size, is_tested.size == @inputs.size
  claim fails == (any i, input in @inputs { is_tested[i] and input.is_garbled(readings[i]) })
  claim if fails NotANumber { input: name, .. } | NotALabel { input: name, .. } {
    any i, input in @inputs {
      input.name == name and is_tested[i] and input.is_garbled(readings[i])
    }
  }

  claim if succeeds and result is :outside(inputs) {
    inputs.size > 0 and inputs == @outside_among(readings, readings.size)
  }

  claim if succeeds and result is :inside(levels) {
    @is_state(levels) and every i, input in @inputs {
      input.is_garbled(readings[i])
        or (input.covers(readings[i]) and input.is_level_of(levels[i], readings[i]))
    }
  }

  var levels = List<Level>(), outside = List<Size>()
  for i, input in @inputs {
    invariant outside == @outside_among(readings, i)
    invariant if outside.is_empty() {
      levels.size == i and every j in 0..i {
        levels[j] < @inputs[j].level_count()
          and (@inputs[j].is_garbled(readings[j])
            or (@inputs[j].covers(readings[j]) and @inputs[j].is_level_of(levels[j], readings[j])))
      }
    }

    found = input.level(readings[i]) catch e {
      if is_tested[i] { fail e }
      0
    }

    if found is some(level) { levels.push(level) } else { outside.push(i) }
  }

  if outside.is_empty() { :inside(levels) } else { :outside(outside) }
}

pub proof fn values_are_read_as_their_levels(
  schema: Schema,
  levels: [Level],
  readings: [Str],
  is_tested: [Bool],
) {
  require levels.size == schema.inputs.size,
    readings.size == levels.size,
    is_tested.size == levels.size
  require every i, input in schema.inputs { input.is_value_of(levels[i], readings[i]) }
  claim schema.levels(readings, is_tested) is :inside(found) and found == levels
}

// Writes a state as the command line takes it, as in `temperature=18.5 equipment=idle`.
pub fn Schema.state_text(self, levels: [Level]) -> Text {
  require @is_state(levels)

  List.filled_by(levels.size, i => "{@inputs[i].name}={@inputs[i].value_text(levels[i])}").join(" ")
}

// Whether there's one level for each input, within its range.
pub fn Schema.is_state(self, levels: [Level]) -> Bool {
  levels.size == @inputs.size and every i, level in levels { level < @inputs[i].level_count() }
}

spec fn are_distinct(names: [Text]) -> Bool {
  every i, name in names {
    every j in 0..i { names[j] != name }
  }
}

fn check_names(names: [Text]) {
  claim if succeeds { are_distinct(names) }

  var seen = Set<Text>()
  for name in names {
    if not is_name(name) { fail InvalidSchema.bad_name(name) }
    if seen.has(name) { fail InvalidSchema.repeated_name(name) }
    seen.add(name)
  }
}

// A name can't have anything that separates the parts of a table or of a command line.
fn is_name(text: Str) -> Bool {
  for char in text.chars {
    if char.is_unsafe_to_print() or char is ' ' | ',' | '=' | '#' | '"' { return false }
  }

  not text.is_empty() and not text.contains("..")
}
