// The spec's rules about listed states, stated on a table's text and not on what's stored of it.

import ./action_table { ActionTable, stands_for }
import ./layout
import ./row_text { is_acceptable, is_for_state, rows_in }
import ./schema { Level }

// A listed state with no acceptable action stops the build, since no ActionTable has one.
pub proof fn listed_state_has_an_action(source: ActionTable, levels: [Level]) {
  require any written in rows_in(source.lines) { is_for_state(source.schema, written, levels) }

  claim any action in 0..source.schema.actions.size {
    is_acceptable(source.schema, source.lines, levels, action)
  }

  stored_actions_are_acceptable(source, levels)
  if source.rows.first_where(row => source.layout.levels(row.state) == levels) is some(row) {
    prove is_acceptable(source.schema, source.lines, levels, source.sets[row.acceptable][0])
  }
}

// So a check of the stored rows is a check of the written ones.
pub proof fn stored_actions_are_acceptable(source: ActionTable, levels: [Level]) {
  require any written in rows_in(source.lines) { is_for_state(source.schema, written, levels) }

  claim any row in source.rows { source.layout.levels(row.state) == levels }
  claim every row in source.rows {
    if source.layout.levels(row.state) == levels {
      every action in source.sets[row.acceptable] {
        is_acceptable(source.schema, source.lines, levels, action)
      }
    }
  }

  prove every written in rows_in(source.lines) {
    every row in source.rows {
      if is_for_state(source.schema, written, levels)
          and stands_for(source.schema, source.layout, source.sets, row, written) {
        source.layout.levels(row.state) == levels
      }
    }
  } by {
    row_text.has_one_state(source.schema, written, levels, source.layout.levels(row.state))
  }

  prove every a in source.rows {
    every b in source.rows {
      if source.layout.levels(a.state) == source.layout.levels(b.state) { a == b }
    }
  } by {
    layout.same_levels_are_one_state(source.layout, a.state, b.state)
  }
}
