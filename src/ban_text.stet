// Reads a ban. Its conditions are written as `rules` prints them:
//
//   never off if equipment is starting, low or high
//   never boost if 18 <= temperature < 20 and trend >= 0.5
//
// A name may be a word such as `and`, so only a word's place says what it is.

import ./bans { Ban }
import ./regions { Region, Span }
import ./row_text
import ./schema { Input, Level, Schema }

// A ban as it's written. It may come before the inputs that it names, so it's read after them all.
pub data BanLine { line_number: Int, content: List<u8> }

pub type InvalidBan =
  | malformed
  | unknown_action(Text)
  | unknown_input(Text)
  | unknown_value(input: Text, value: Text)
  | not_numbers(input: Text)
  | not_labels(input: Text)
  | no_states

pub InvalidBan is Shown {
  fn text(self) -> Text {
    match self {
      :malformed => "expected 'never ACTION' or 'never ACTION if CONDITIONS', where 'and' joins conditions such as 'x < B', 'x >= A', 'A <= x < B' and 'x is a, b or c'"
      :unknown_action(name) => "'{name}' isn't a declared action"
      :unknown_input(name) => "'{name}' isn't a declared input"
      :unknown_value(input, value) => "'{value}' isn't one of the declared values of {input}"
      :not_numbers(input) => "{input} has labels, so a condition on it needs 'is'"
      :not_labels(input) => "{input} has numbers, so a condition on it needs '<' or '>='"
      :no_states => "the ban covers no state"
    }
  }
}

// It's met if the input's level is in one of the spans, of which there may be none.
data Condition { input: Size, spans: List<Span> }

pub fn read(schema: Schema, line: BanLine) -> Ban fails InvalidBan {
  words = line.content.words().list()
  if words is not [_, _] | [_, _, "if", ..] { fail :malformed }

  action = schema.actions.find_where(name => name.bytes == words[1])
    else fail :unknown_action(words[1].utf8_lossy())

  var region = Region.whole(schema), at = 2
  while at < words.size {
    end = at + 1 + condition_size(words[at + 1..])
    if end < words.size and words[end] != "and".bytes { fail :malformed }

    condition = read_condition(schema, words.slice(at + 1, end) else fail :malformed)
    region = region.narrowed(condition.input, condition.spans) else fail :no_states
    at = end
  }

  Ban { line_number: line.line_number, action, region }
}

// Returns how many of the words the first condition takes, if it's well formed.
fn condition_size(words: [[u8]]) -> Int {
  match words {
    [_, "<=", ..] => 5
    [_, "is", ..] => {
      var end = 3
      while end < words.size and words[end - 1].ends_with(",") { end += 1 }
      if end < words.size and words[end] == "or".bytes { end + 2 } else { end }
    }
    else => 3
  }
}

fn read_condition(schema: Schema, words: [[u8]]) -> Condition fails InvalidBan {
  match words {
    [name, "<", end] => read_bounds(schema, name, none, end)
    [name, ">=", first] => read_bounds(schema, name, first, none)
    [first, "<=", name, "<", end] => read_bounds(schema, name, first, end)
    [name, "is", _, ..] => read_labels(schema, name, alternatives(words[2..]))
    else => fail :malformed
  }
}

// Takes the labels out of `a`, `a or b` or `a, b or c`.
fn alternatives(words: [[u8]]) -> List<[u8]> fails InvalidBan {
  if words.size == 1 { return [words[0]] }

  last = words.size - 1
  if words.size < 3 or words[last - 1] != "or".bytes { fail :malformed }
  var labels = List<[u8]>()
  for word in words[..last - 2] { labels.push(word.strip_suffix(",") else fail :malformed) }
  labels + [words[last - 2], words[last]]
}

fn read_bounds(schema: Schema, name: [u8], low: [u8]?, high: [u8]?) -> Condition fails InvalidBan {
  index = find_input(schema, name)
  input = schema.inputs[index]
  if input.scale is :labels(_) { fail :not_numbers(input.name) }

  first = if low is some(text) { read_level(input, text) } else { 0 }
  end = if high is some(text) { read_level(input, text) } else { input.level_count() }
  Condition { input: index, spans: if first < end { [Span { first, end }] } else { [] } }
}

fn read_labels(schema: Schema, name: [u8], labels: [[u8]]) -> Condition fails InvalidBan {
  index = find_input(schema, name)
  input = schema.inputs[index]
  if input.scale is :numbers(_) { fail :not_labels(input.name) }

  var levels = List<Level>()
  for label in labels { levels.push_unique(read_level(input, label)) }
  Condition { input: index, spans: levels.sorted().map(first => Span { first, end: first + 1 }) }
}

fn find_input(schema: Schema, name: [u8]) -> Size fails InvalidBan {
  schema.inputs.find_where(input => input.name.bytes == name)
    else fail :unknown_input(name.utf8_lossy())
}

fn read_level(input: Input, text: [u8]) -> Level fails InvalidBan {
  row_text.listed_level(input, text) else fail :unknown_value(input.name, text.utf8_lossy())
}
