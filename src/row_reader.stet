// Collects a table's rows as they're read, and then merges those that are for one state.

part proofs/row_reader

import ./action_sets { ActionSet, ActionSets, SetId }
import ./invalid_table { Problem }
import ./layout { Layout, State }
import ./row_text
import ./rows { Row, has_all_shared, has_named, stands_for }
import ./schema { Action, Schema }

pub type RowReader {
  pub readonly schema: Schema,
  pub readonly layout: Layout,
  rows: List<Row> = [],
  known: ActionSets = ActionSets(),
  cell_ids: Map<List<u8>, SetId> = Map(),  // Each spelling of a set is only parsed once.
  pub readonly written: ProofOnly<List<List<u8>>> = proof_only([]),  // The text of each row.
}
  claim @layout.suits(@schema.inputs)
  claim every row in @rows {
    row.acceptable < @known.sets.size and @layout.is_packed(row.state)
  }
  claim @written.size == @rows.size
    and every i, row in @rows { stands_for(@schema, @layout, @known.sets, row, @written[i]) }
  claim every i, row in @rows {
    row_text.names_just(@schema, row_text.last_cell(@written[i]), @known.sets[row.acceptable])
  }
  claim every cell, id in @cell_ids {
    id < @known.sets.size
      and not cell.has(',')
      and row_text.names_just(@schema, cell, @known.sets[id])
  }

// Each row's `acceptable` is one of the sets in `known`.
pub data MergedRows { rows: List<Row>, known: ActionSets }

pub fn RowReader.new(take schema: Schema) -> RowReader {
  claim if succeeds { result.written.is_empty() and result.schema == old schema }

  layout = Layout.of(schema.inputs) else fail Problem.too_many_states
  RowReader { schema, layout }
}

// A state that's listed twice counts twice.
pub fn RowReader.count(self) -> Size {
  claim result == @written.size

  @rows.size
}

pub fn RowReader.add(edit self, line: [u8]) {
  claim @written == if succeeds { old @written + [line] } else { old @written }

  (state, cell) = row_text.read_state(@schema, @layout, line)
  acceptable = @cell_ids.get(cell) else @add_actions_cell(cell, state)
  @rows.push(Row { state, acceptable })
  @written = proof_only(@written + [line])
}

fn RowReader.add_actions_cell(edit self, cell: [u8], state: State) -> SetId {
  claim if succeeds { @cell_ids.get(cell) == result }

  id = @known.intern(row_text.read_actions(@schema, cell))
    else fail Problem.no_action(state_text(@schema, @layout, state))
  @cell_ids[cell] = id
  id
}

// Returns one row for each state, in order, with just the actions that all its written rows name.
pub fn RowReader.finish(take self) -> MergedRows {
  spec before = old self
  claim if succeeds { result.rows.size > 0 and before.written.size > 0 }
  claim if succeeds {
    every i, row in result.rows {
      before.layout.is_packed(row.state) and every j in 0..i { result.rows[j].state < row.state }
    }
  }

  claim if succeeds {
    every written in before.written {
      any row in result.rows {
        stands_for(before.schema, before.layout, result.known.sets, row, written)
      }
    }
  }

  claim if succeeds {
    every row in result.rows {
      has_all_shared(before.schema, before.layout, result.known.sets, row, before.written)
    }
  }

  if @rows.is_empty() { fail Problem.no_rows }

  var merged = take @rows, known = take @known
  rows.merge_repeated_states(edit merged, edit known) catch e {
    fail Problem.no_shared_action(state_text(@schema, @layout, e.state))
  }

  proof merging_keeps_what_is_written(before, merged, known.sets)
  MergedRows { rows: merged, known }
}

fn state_text(schema: Schema, layout: Layout, state: State) -> Text {
  schema.state_text(layout.levels(state))
}
