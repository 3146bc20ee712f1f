// Tries an existing image against a table, which needn't be the one that it was built from.

import ./action_table { ActionTable }
import ./bans { Ban }
import ./policy { Policy }
import ./routes { is_no_later }
import ./rows { Row, has_named }
import ./safety { given }
import ./schema { Level, Schema, are_same_values }

pub type Mismatch =
  | inputs(in_table: Text, in_image: Text)
  | values(input: Text)
  | fallback(in_table: Text, in_image: Text)

pub Mismatch is Shown {
  fn text(self) -> Text {
    match self {
      :inputs(in_table, in_image) =>
        "the inputs differ: the table has {in_table}, but the image has {in_image}"
      :values(input) => "the values of the input {input} differ between the table and the image"
      :fallback(in_table, in_image) =>
        "the fallback differs: the table has {in_table}, but the image has {in_image}"
    }
  }
}

// A state that gets an action that it mustn't. It has its ban's line, or none if it breaks a row.
pub data Offense { line_number: Int?, levels: List<Level>, action: Text }

// Whether they have the same inputs, with the same values in the same order, and the same fallback.
pub spec fn are_alike(a: Schema, b: Schema) -> Bool {
  a.inputs.size == b.inputs.size
    and (every i, input in a.inputs {
      input.name == b.inputs[i].name and are_same_values(input, b.inputs[i])
    })
    and a.actions[a.fallback] == b.actions[b.fallback]
}

// This is what `check` means by `safe`.
pub spec fn is_safe(source: ActionTable, policy: Policy) -> Bool {
  are_alike(source.schema, policy.schema)
    and safety.keeps_rows(policy, source.schema, source.lines)
    and safety.keeps_bans(policy, source.schema, source.lines)
}

// Returns the first state that breaks a row, if any does, and then the first for each broken ban.
pub fn offenses(source: ActionTable, policy: Policy) -> List<Offense> fails Mismatch {
  claim fails == not are_alike(source.schema, policy.schema)
  claim (succeeds and result.is_empty()) == is_safe(source, policy)

  compare(source.schema, policy.schema)

  var found = List<Offense>()
  if first_broken_row(source, policy) is some(levels) {
    found.push(Offense { line_number: none, levels, action: action_name(policy, levels) })
  }

  for done, ban in source.bans {
    invariant found.is_empty()
      == (safety.keeps_rows(policy, source.schema, source.lines)
        and every earlier in source.bans[..done] {
          every levels: List<Level> { not breaks(source.schema, earlier, policy, levels) }
        })

    levels = first_banned_state(source.schema, ban, policy) else continue
    found.push(Offense {
      line_number: ban.line_number,
      levels,
      action: action_name(policy, levels),
    })
  }

  found
}

// If it succeeds, a level means the same to both.
fn compare(ours: Schema, theirs: Schema) fails Mismatch {
  claim succeeds == are_alike(ours, theirs)

  our_names = ours.inputs.map(input => input.name)
  their_names = theirs.inputs.map(input => input.name)
  if our_names != their_names { fail :inputs(our_names.join(","), their_names.join(",")) }

  for i, input in ours.inputs {
    if not input.has_values_of(theirs.inputs[i]) { fail :values(input.name) }
  }

  our_fallback = ours.actions[ours.fallback]
  their_fallback = theirs.actions[theirs.fallback]
  if our_fallback != their_fallback { fail :fallback(our_fallback, their_fallback) }
}

// The rows are sorted by their packed states, which isn't the order of the inputs.
fn first_broken_row(source: ActionTable, policy: Policy) -> List<Level>? {
  claim (result is none) == safety.keeps_rows(policy, source.schema, source.lines)

  var first: List<Level>? = none
  for done, row in source.rows {
    invariant (first is none) == every earlier in source.rows[..done] {
      has_named(
        source.schema,
        source.sets[earlier.acceptable],
        given(policy, source.layout.levels(earlier.state)),
      )
    }

    levels = source.layout.levels(row.state)
    if has_action_named(source, row, action_name(policy, levels)) { continue }
    proof safety.broken_row_is_written(source, policy, row)
    if first is some(earlier) and earlier <= levels { continue }
    first = levels
  }

  first
}

spec fn breaks(schema: Schema, ban: Ban, policy: Policy, levels: [Level]) -> Bool {
  ban.action < schema.actions.size
    and schema.is_state(levels)
    and ban.region.holds(levels)
    and given(policy, levels) == schema.actions[ban.action].bytes
}

fn first_banned_state(schema: Schema, ban: Ban, policy: Policy) -> List<Level>? {
  proved require are_alike(schema, policy.schema)
  claim if result is some(first) { breaks(schema, ban, policy, first) }
  claim every levels: List<Level> {
    if breaks(schema, ban, policy, levels) { result is some(first) and is_no_later(first, levels) }
  }

  prove every levels: List<Level> {
    if schema.is_state(levels) { given(policy, levels) == action_name(policy, levels).bytes }
  }

  action = try policy.schema.actions.find(schema.actions[ban.action])
  routes.first_state(policy, action, ban.region)
}

fn has_action_named(source: ActionTable, row: Row, name: Str) -> Bool {
  source.sets[row.acceptable].any(action => source.schema.actions[action] == name)
}

fn action_name(policy: Policy, levels: [Level]) -> Str {
  from policy

  policy.schema.actions[policy.action(levels)]
}
