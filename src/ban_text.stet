// Says what a ban means as it's written, and reads one. Its conditions are written as `rules`
// prints them:
//
//   never off if equipment is starting, low or high
//   never boost if 18 <= temperature < 20 and trend >= 0.5
//
// A name may be a word such as `and`, so only a word's place says what it is.

import ./bans { Ban }
import ./decimal
import ./regions { Region, Span, is_among }
import ./row_text
import ./schema { Input, Level, Schema }
import ./table_text { content_of, has_column_names }

// A ban as it's written. It may come before the inputs that it names, so it's read after them all.
pub data BanLine { line_number: Int, content: List<u8> }

pub type InvalidBan =
  | malformed
  | unknown_action(Text)
  | unknown_input(Text)
  | unknown_value(input: Text, value: Text)
  | not_numbers(input: Text)
  | not_labels(input: Text)
  | no_states

pub InvalidBan is Shown {
  fn text(self) -> Text {
    match self {
      :malformed => "expected 'never ACTION' or 'never ACTION if CONDITIONS', where 'and' joins conditions such as 'x < B', 'x >= A', 'A <= x < B' and 'x is a, b or c'"
      :unknown_action(name) => "'{name}' isn't a declared action"
      :unknown_input(name) => "'{name}' isn't a declared input"
      :unknown_value(input, value) => "'{value}' isn't one of the declared values of {input}"
      :not_numbers(input) => "{input} has labels, so a condition on it needs 'is'"
      :not_labels(input) => "{input} has numbers, so a condition on it needs '<' or '>='"
      :no_states => "the ban covers no state"
    }
  }
}

// A table's bans are the lines before its column names whose first word is `never`.
pub spec fn bans_in(lines: [[u8]]) -> List<List<u8>> {
  last = lines.last() else return []
  earlier = bans_in(lines[..lines.size - 1])
  if not has_column_names(lines) and is_ban(content_of(last)) {
    earlier + [content_of(last)]
  } else {
    earlier
  }
}

pub spec fn is_ban(content: [u8]) -> Bool {
  words = content.word_list()
  words.size > 0 and words[0] == "never".bytes
}

pub spec fn is_on(written: [u8], action_name: [u8]) -> Bool {
  words = written.word_list()
  words.size >= 2 and words[1] == action_name
}

// Whether it's a state within the ranges that meets all of the ban's conditions.
pub spec fn covers(schema: Schema, written: [u8], levels: [Level]) -> Bool {
  words = written.word_list()
  words.size >= 2 and schema.is_state(levels) and meets_all(schema, words[2..], levels)
}

// Whether the ban has the written one's action, and just the states that it covers.
pub spec fn means(schema: Schema, written: [u8], ban: Ban) -> Bool {
  ban.action < schema.actions.size
    and is_on(written, schema.actions[ban.action])
    and ban.region.spans.size == schema.inputs.size
    and every levels: List<Level> { ban.region.holds(levels) == covers(schema, written, levels) }
}

// Whether the bans mean just what the written ones do, in the same order.
pub spec fn are_read_from(schema: Schema, bans: [Ban], written: [[u8]]) -> Bool {
  bans.size == written.size and every i, ban in bans { means(schema, written[i], ban) }
}

// Each condition has an `if` or an `and` before it.
spec fn meets_all(schema: Schema, words: [[u8]], levels: [Level]) -> Bool {
  if words.is_empty() { return true }
  end = 1 + words_in_condition(words[1..])
  end <= words.size
    and meets(schema, words[1..end], levels)
    and meets_all(schema, words[end..], levels)
}

spec fn words_in_condition(words: [[u8]]) -> Int {
  claim result >= 3

  if words.size > 1 and words[1] == "<=".bytes { return 5 }
  if words.size > 1 and words[1] == "is".bytes { 2 + words_in_list(words[2..]) } else { 3 }
}

spec fn words_in_list(words: [[u8]]) -> Int {
  claim result >= 1

  if words.size < 2 { return 1 }
  if words[0].ends_with(",") { return 1 + words_in_list(words[1..]) }
  if words[1] == "or".bytes { 3 } else { 1 }
}

spec fn meets(schema: Schema, words: [[u8]], levels: [Level]) -> Bool {
  if words.size < 3 { return false }
  name = if words[1] == "<=".bytes { words[2] } else { words[0] }
  index = schema.inputs.find_where(input => input.name.bytes == name) else return false
  if index >= levels.size { return false }

  (input, level) = (schema.inputs[index], levels[index])
  if words[1] == "is".bytes {
    return any label in labels_in(words[2..]) { input.is_value_of(level, label) }
  }

  if words[1] == ">=".bytes { return not is_under(input, level, words[2]) }
  is_under(input, level, words[words.size - 1])
    and if words[1] == "<=".bytes { not is_under(input, level, words[0]) }
}

// Whether the level's value is less than the number that's written.
spec fn is_under(input: Input, level: Int, number: [u8]) -> Bool {
  input.scale is :numbers(range)
    and decimal.compare(number, range.low + level * range.step, range.places) > 0
}

// Takes a list such as `a, b or c`, whose last word but one is the `or`.
spec fn labels_in(words: [[u8]]) -> [[u8]] {
  n = words.size
  if n < 3 { return words }
  words[..n - 3].map(word => word.strip_suffix(",") else word) + [words[n - 3], words[n - 1]]
}

// It's met if the input's level is in one of the spans, of which there may be none.
data Condition { input: Size, spans: List<Span> }

pub fn read(schema: Schema, line: BanLine) -> Ban fails InvalidBan {
  claim if succeeds {
    means(schema, line.content, result) and result.line_number == line.line_number
  }

  words = line.content.words().list()
  if words is not [_, _] | [_, _, "if", ..] { fail :malformed }

  action = schema.actions.find_where(name => name.bytes == words[1])
    else fail :unknown_action(words[1].utf8_lossy())

  var region = Region.whole(schema), at = 2
  while at < words.size {
    // The region has taken in the conditions before `at`.
    invariant 2 <= at <= words.size and region.spans.size == schema.inputs.size
    invariant every levels: List<Level> {
      if region.holds(levels) { schema.is_state(levels) }
    }

    invariant every levels: List<Level> {
      covers(schema, line.content, levels)
        == (region.holds(levels) and meets_all(schema, words[at..], levels))
    }

    end = at + 1 + condition_size(words[at + 1..])
    if end < words.size and words[end] != "and".bytes { fail :malformed }

    condition = read_condition(schema, words.slice(at + 1, end) else fail :malformed)
    region = region.narrowed(condition.input, condition.spans) else fail :no_states
    at = end
  }

  Ban { line_number: line.line_number, action, region }
}

// Returns how many of the words the first condition takes, if it's well formed.
fn condition_size(words: [[u8]]) -> Int {
  claim result == words_in_condition(words)

  match words {
    [_, "<=", ..] => 5
    [_, "is", ..] => {
      var end = 3
      while end < words.size and words[end - 1].ends_with(",") {
        invariant words_in_list(words[2..]) == end - 3 + words_in_list(words[end - 1..])

        end += 1
      }

      if end < words.size and words[end] == "or".bytes { end + 2 } else { end }
    }
    else => 3
  }
}

fn read_condition(schema: Schema, words: [[u8]]) -> Condition fails InvalidBan {
  claim if succeeds {
    result.input < schema.inputs.size and every levels: List<Level> {
      if schema.is_state(levels) {
        is_among(levels[result.input], result.spans) == meets(schema, words, levels)
      }
    }
  }

  match words {
    [name, "<", end] => read_bounds(schema, name, none, end)
    [name, ">=", first] => read_bounds(schema, name, first, none)
    [first, "<=", name, "<", end] => read_bounds(schema, name, first, end)
    [name, "is", _, ..] => read_labels(schema, name, alternatives(words[2..]))
    else => fail :malformed
  }
}

// Takes the labels out of `a`, `a or b` or `a, b or c`.
fn alternatives(words: [[u8]]) -> List<[u8]> fails InvalidBan {
  claim if succeeds { result == labels_in(words) }

  if words.size == 1 { return [words[0]] }

  last = words.size - 1
  if words.size < 3 or words[last - 1] != "or".bytes { fail :malformed }
  var labels = List<[u8]>()
  for word in words[..last - 2] { labels.push(word.strip_suffix(",") else fail :malformed) }
  labels + [words[last - 2], words[last]]
}

fn read_bounds(schema: Schema, name: [u8], low: [u8]?, high: [u8]?) -> Condition fails InvalidBan {
  claim if succeeds {
    schema.inputs.find_where(input => input.name.bytes == name) == result.input
      and every level: Level {
        if level < schema.inputs[result.input].level_count() {
          is_among(level, result.spans)
            == ((if low is some(text) { not is_under(schema.inputs[result.input], level, text) })
              and (if high is some(text) { is_under(schema.inputs[result.input], level, text) }))
        }
      }
  }

  index = find_input(schema, name)
  input = schema.inputs[index]
  if input.scale is :labels(_) { fail :not_numbers(input.name) }

  first = if low is some(text) { read_level(input, text) } else { 0 }
  end = if high is some(text) { read_level(input, text) } else { input.level_count() }
  Condition { input: index, spans: if first < end { [Span { first, end }] } else { [] } }
}

fn read_labels(schema: Schema, name: [u8], labels: [[u8]]) -> Condition fails InvalidBan {
  claim if succeeds {
    schema.inputs.find_where(input => input.name.bytes == name) == result.input
      and every level: Level {
        is_among(level, result.spans)
          == any label in labels { schema.inputs[result.input].is_value_of(level, label) }
      }
  }

  index = find_input(schema, name)
  input = schema.inputs[index]
  if input.scale is :numbers(_) { fail :not_labels(input.name) }

  var levels = List<Level>()
  for done, label in labels {
    invariant every level: Level {
      levels.has(level) == any earlier in labels[..done] { input.is_value_of(level, earlier) }
    }

    levels.push_unique(read_level(input, label))
  }

  Condition { input: index, spans: levels.sorted().map(first => Span { first, end: first + 1 }) }
}

fn find_input(schema: Schema, name: [u8]) -> Size fails InvalidBan {
  schema.inputs.find_where(input => input.name.bytes == name)
    else fail :unknown_input(name.utf8_lossy())
}

fn read_level(input: Input, text: [u8]) -> Level fails InvalidBan {
  claim if succeeds { input.is_value_of(result, text) }
  claim if succeeds and input.scale is :numbers(_) {
    every level: Level { is_under(input, level, text) == (level < result) }
  }

  row_text.listed_level(input, text) else fail :unknown_value(input.name, text.utf8_lossy())
}
