// A table's rows once they've been read, the merging of those that are for one state, and what the
// bans leave of them.

import ./action_sets { ActionSet, ActionSets, SetId }
import ./bans { Ban }
import ./layout { Layout, State, max_state_bits }
import ./row_text
import ./schema { Action, Schema }

pub data Row { state: State, acceptable: SetId }

pub data NoSharedAction { state: State }
pub data NoAllowedAction { state: State }

pub spec fn Row.accepts(self, sets: [ActionSet], action: Action) -> Bool {
  @acceptable < sets.size and sets[@acceptable].has(action)
}

// Whether every one of the rows for this state accepts the action.
pub spec fn all_accept(rows: [Row], sets: [ActionSet], state: State, action: Action) -> Bool {
  every row in rows {
    if row.state == state { row.accepts(sets, action) }
  }
}

pub spec fn lists(rows: [Row], state: State) -> Bool {
  any row in rows { row.state == state }
}

// Whether the row is for the written one's state, and has no action that the written one lacks.
pub spec fn stands_for(
  schema: Schema,
  layout: Layout,
  sets: [ActionSet],
  row: Row,
  written: [u8],
) -> Bool {
  row_text.is_for_state(schema, written, layout.levels(row.state))
    and row.acceptable < sets.size
    and every action in sets[row.acceptable] {
      row_text.names(schema, row_text.last_cell(written), action)
    }
}

// Whether each name is that of one of the row's actions, or is missing from a written row for its
// state.
pub spec fn has_all_shared(
  schema: Schema,
  layout: Layout,
  sets: [ActionSet],
  row: Row,
  all_written: [[u8]],
) -> Bool {
  row.acceptable < sets.size and every name: List<u8> {
    has_named(schema, sets[row.acceptable], name) or any written in all_written {
      row_text.is_for_state(schema, written, layout.levels(row.state))
        and not row_text.last_cell(written).word_list().has(name)
    }
  }
}

pub spec fn has_named(schema: Schema, actions: [Action], name: [u8]) -> Bool {
  any action in actions {
    action < schema.actions.size and schema.actions[action].bytes == name
  }
}

// Sorts the rows, and leaves one for each state, with the actions that all of its rows accept.
pub fn merge_repeated_states(edit rows: List<Row>, edit known: ActionSets) fails NoSharedAction {
  require rows.size > 0
  proved require every row in rows {
    row.acceptable < known.sets.size and row.state < 1 << max_state_bits
  }

  claim (old known.sets).is_prefix_of(known.sets)
  claim if succeeds {
    every i, row in rows {
      every j in 0..i { rows[j].state < row.state }
    }
  }

  claim if succeeds {
    every state: State { lists(rows, state) == lists(old rows, state) }
  }

  claim if succeeds {
    every row in rows {
      row.acceptable < known.sets.size and every action: Action {
        row.accepts(known.sets, action) == all_accept(old rows, old known.sets, row.state, action)
      }
    }
  }

  claim if fails NoSharedAction(e) {
    every action: Action { not all_accept(old rows, old known.sets, e.state, action) }
  }

  rows.sort_by_int(row => Int(row.state))
  spec sorted = rows
  spec sets = known.sets
  prove every state: State {
    every action: Action {
      all_accept(sorted, sets, state, action) == all_accept(old rows, sets, state, action)
    }
  }

  var last = 0
  for i in 1..rows.size {
    // The rows up to `last` are the merge of the first i, and those from i on are untouched.
    invariant every j in i..rows.size { rows[j] == sorted[j] }
    invariant rows[last].state == sorted[i - 1].state
    invariant every j in 0..=last {
      every k in 0..j { rows[k].state < rows[j].state }
    }

    invariant every state: State { lists(rows[..last + 1], state) == lists(sorted[..i], state) }
    invariant every j in 0..=last {
      rows[j].acceptable < known.sets.size and every action: Action {
        rows[j].accepts(known.sets, action) == all_accept(sorted[..i], sets, rows[j].state, action)
      }
    }

    row = rows[i]
    prove row == sorted[i] and rows[last].state <= row.state
    if row.state != rows[last].state {
      last += 1
      rows[last] = row
    } else {
      rows[last].acceptable = known.shared(rows[last].acceptable, row.acceptable)
        else fail NoSharedAction { state: row.state }
    }
  }

  rows.truncate(last + 1)
}

// Returns what the bans leave of each row's acceptable actions.
pub fn allowed_actions(
  rows: [Row],
  edit known: ActionSets,
  layout: Layout,
  bans: [Ban],
) -> List<SetId> fails NoAllowedAction {
  claim (old known.sets).is_prefix_of(known.sets)

  var allowed = rows.map(row => row.acceptable)
  for i, edit left in allowed {
    state = rows[i].state
    for ban in bans {
      if known.sets[left].has(ban.action) and ban.covers(layout, state) {
        left = known.without(left, ban.action) else fail NoAllowedAction { state }
      }
    }
  }

  allowed
}
