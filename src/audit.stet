// Tries an existing image against a table, which needn't be the one that it was built from.

import ./action_table { ActionTable }
import ./bans { Ban }
import ./policy { Policy }
import ./routes
import ./rows { Row }
import ./schema { Level, Schema }

pub type Mismatch =
  | inputs(in_table: Text, in_image: Text)
  | values(input: Text)
  | fallback(in_table: Text, in_image: Text)

pub Mismatch is Shown {
  fn text(self) -> Text {
    match self {
      :inputs(in_table, in_image) =>
        "the inputs differ: the table has {in_table}, but the image has {in_image}"
      :values(input) => "the values of the input {input} differ between the table and the image"
      :fallback(in_table, in_image) =>
        "the fallback differs: the table has {in_table}, but the image has {in_image}"
    }
  }
}

// A state that gets an action that it mustn't. The line is the ban's, or none if it breaks the
// rows.
pub data Offense { line_number: Int?, levels: List<Level>, action: Text }

// Returns the first state that breaks the rows, if any does, and then the first for each broken
// ban.
pub fn offenses(source: ActionTable, policy: Policy) -> List<Offense> fails Mismatch {
  compare(source.schema, policy.schema)

  var found = List<Offense>()
  if first_broken_row(source, policy) is some(levels) {
    found.push(Offense { line_number: none, levels, action: action_name(policy, levels) })
  }

  for ban in source.bans {
    levels = first_banned_state(source.schema, ban, policy) else continue
    found.push(Offense {
      line_number: ban.line_number,
      levels,
      action: action_name(policy, levels),
    })
  }

  found
}

// If it succeeds, a level means the same to both.
fn compare(ours: Schema, theirs: Schema) fails Mismatch {
  our_names = ours.inputs.map(input => input.name)
  their_names = theirs.inputs.map(input => input.name)
  if our_names != their_names { fail :inputs(our_names.join(","), their_names.join(",")) }

  for i, input in ours.inputs {
    if not input.has_values_of(theirs.inputs[i]) { fail :values(input.name) }
  }

  our_fallback = ours.actions[ours.fallback]
  their_fallback = theirs.actions[theirs.fallback]
  if our_fallback != their_fallback { fail :fallback(our_fallback, their_fallback) }
}

// The rows are sorted by their packed states, which isn't the order of the inputs.
fn first_broken_row(source: ActionTable, policy: Policy) -> List<Level>? {
  var first: List<Level>? = none
  for row in source.rows {
    levels = source.layout.levels(row.state)
    if accepts(source, row, action_name(policy, levels)) { continue }
    if first is some(earlier) and earlier <= levels { continue }
    first = levels
  }

  first
}

fn first_banned_state(schema: Schema, ban: Ban, policy: Policy) -> List<Level>? {
  action = try policy.schema.actions.find(schema.actions[ban.action])
  routes.first_state(policy, action, ban.region)
}

fn accepts(source: ActionTable, row: Row, name: Str) -> Bool {
  source.sets[row.acceptable].any(action => source.schema.actions[action] == name)
}

fn action_name(policy: Policy, levels: [Level]) -> Str {
  from policy

  policy.schema.actions[policy.action(levels)]
}
