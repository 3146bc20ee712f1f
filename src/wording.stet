// Puts what the commands find into words.

import unicode
import ./action_table { ActionTable }
import ./audit { Offense }
import ./policy { Decision, Policy, Step, has_test_of }
import ./regions { Span }
import ./routes
import ./schema { Input, Schema }

pub fn build_report(source: ActionTable, policy: Policy, image_size: Size) -> Text {
  claim result.contains(
    "Longest lookup:  {counted(routes.longest_lookup(policy).test_count, "test")}, "
  )

  // Nothing follows that line but the untested inputs.
  claim result.ends_with(
    "{policy.schema.state_text(routes.longest_lookup(policy).example)}{untested_line(policy)}"
  )

  var state_count = 1
  for input in source.schema.inputs { state_count *= input.level_count() }

  left_out = state_count - source.rows.size
  longest = routes.longest_lookup(policy)
  example = policy.schema.state_text(longest.example)
  """
    States:          {source.rows.size.with_commas()} listed, {left_out.with_commas()} left out
    Graph:           {counted(policy.nodes.size, "node")}
    Image:           {counted(image_size, "byte")}
    Longest lookup:  {counted(longest.test_count, "test")}, as for {example}
    """
    + untested_line(policy)
}

// It starts with the line end that comes before it, or is empty if every input is tested.
fn untested_line(policy: Policy) -> Text {
  claim if every i in 0..policy.schema.inputs.size { has_test_of(policy.nodes, i) } {
    result == ""
  } else {
    result == "\nUntested inputs: {policy.untested_names().join(", ")}"
  }

  names = policy.untested_names()
  if names.is_empty() { "" } else { "\nUntested inputs: {names.join(", ")}" }
}

// Returns a warning for each ban on the fallback, since no ban reaches outside the ranges.
pub fn fallback_warnings(source: ActionTable) -> List<Text> {
  fallback = source.schema.actions[source.schema.fallback]
  source.bans.filter(ban => ban.action == source.schema.fallback).map(ban => {
    "line {ban.line_number}: {fallback} is the fallback, so a reading outside the ranges still gets it"
  })
}

pub fn range_warning(line_number: Int, input: Input, reading: Str) -> Text {
  claim result.contains(": {input.name}=")

  "line {line_number}: {input.name}={reading} is out of range, so the fallback was given"
}

// Says `safe`, or has a line for each offense.
pub fn verdict(schema: Schema, offenses: [Offense]) -> Text {
  claim (result == "safe\n") == offenses.is_empty()

  if offenses.is_empty() { return "safe\n" }

  var text = ""
  for offense in offenses {
    broken = if offense.line_number is some(number) { "line {number}" } else { "rows" }
    text.add("{broken}: {schema.state_text(offense.levels)} gets {offense.action}\n")
  }

  text
}

// Gives the action, and then a line for each test that led to it. `readings` are those it's for.
pub fn explanation(policy: Policy, readings: [Str], decision: Decision) -> Text {
  claim result.starts_with("{policy.schema.actions[decision.action]}, ")

  action = policy.schema.actions[decision.action]
  match decision.reason {
    :out_of_range(indexes) => {
      input = policy.schema.inputs[indexes[0]]
      "{action}, the fallback, since {input.name} isn't {allowed_values(input)}\n"
    }
    :tests(steps) => {
      lines = steps.map(step => step_cells(policy, readings, step))
      "{action}, after {counted(steps.size, "test")}\n{unicode.format_table(lines, [])}"
    }
  }
}

fn step_cells(policy: Policy, readings: [Str], step: Step) -> List<Text> {
  node = policy.nodes[step.node]
  input = policy.schema.inputs[node.input]
  question = match input.scale {
    :numbers(_) => "{input.name} < {input.value_text(node.threshold)}?"
    :labels(labels) => "{input.name} is {alternatives(labels[..node.threshold])}?"
  }

  ["", question, "{if step.is_below { "yes" } else { "no" }}, it's {readings[node.input]}"]
}

fn allowed_values(input: Input) -> Text {
  match input.scale {
    :numbers(_) => "from {input.value_text(0)} to {input.value_text(input.level_count() - 1)}"
    :labels(labels) => alternatives(labels)
  }
}

// Writes the conditions that a route's tests come to, as in
// `18.0 <= temperature < 19.0 and fan is on`.
pub fn rule(schema: Schema, spans: [Span]) -> Text {
  var conditions = List<Text>()
  for i, input in schema.inputs {
    if condition(input, spans[i]) is some(text) { conditions.push(text) }
  }

  if conditions.is_empty() { "any readings within the ranges" } else { conditions.join(" and ") }
}

// Returns none if the span is the input's whole range.
fn condition(input: Input, span: Span) -> Text? {
  has_start = span.first > 0
  has_end = span.end < input.level_count()
  if not has_start and not has_end { return none }
  if input.scale is :labels(labels) {
    return "{input.name} is {alternatives(labels[span.first..span.end])}"
  }

  if not has_end { return "{input.name} >= {input.value_text(span.first)}" }
  upper = "{input.name} < {input.value_text(span.end)}"
  if has_start { "{input.value_text(span.first)} <= {upper}" } else { upper }
}

// Writes "a", "a or b" or "a, b or c".
fn alternatives(names: [Text]) -> Text {
  require names.size > 0

  last = names.size - 1
  if last == 0 { names[0] } else { "{names[..last].join(", ")} or {names[last]}" }
}

fn counted(count: Int, noun: Str) -> Text {
  claim result.starts_with("{count.with_commas()} ")

  "{count.with_commas()} {noun}{if count == 1 { "" } else { "s" }}"
}
