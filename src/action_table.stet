// A table of acceptable actions once it has been read. Its claims tie it to the text that it came
// from, which table_reader.stet reads.

import ./action_sets { ActionSet, SetId }
import ./ban_text { are_read_from, bans_in }
import ./bans { Ban, find_dead_end }
import ./declarations
import ./invalid_table { Problem }
import ./layout { Layout }
import ./row_reader { RowReader }
import ./rows { Row, has_all_shared, stands_for }
import ./schema { Level, Schema }
import ./table_text { ends_when_closed, is_closed, is_counted, rows_in }

pub type ActionTable {
  pub readonly schema: Schema,
  pub readonly layout: Layout,
  pub readonly bans: List<Ban>,  // They're in the order of their lines.
  pub readonly sets: List<ActionSet>,
  pub readonly rows: List<Row>,
  pub readonly allowed: List<SetId>,  // What the bans leave of each row's acceptable actions.
  pub readonly lines: ProofOnly<List<List<u8>>>,  // The text that it was read from.
}
  where rows.size > 0
    and layout.fields.size == schema.inputs.size
    and every row in rows { row.acceptable < sets.size }
  claim declarations.is_schema_declared(@lines, @schema)
  claim rows_in(@lines).size > 0

  // No row or declaration is hidden in another line.
  claim every line in @lines { table_text.is_one_line(line) }

  // If it says `rows counted`, it ends with a closing line that gives its number of rows.
  claim is_counted(@lines) == is_closed(@lines) and ends_when_closed(@lines)

  // The rows are sorted by state, and each state has only one.
  claim every i, row in @rows {
    every j in 0..i { @rows[j].state < row.state }
  }
  claim every row in @rows { @layout.is_packed(row.state) }

  // Every row that's written is kept, with no action that it doesn't name.
  claim every written in rows_in(@lines) {
    any row in @rows { stands_for(@schema, @layout, @sets, row, written) }
  }

  // Each row is for a state that's written, and has every action that all its written rows name.
  claim every row in @rows {
    has_all_shared(@schema, @layout, @sets, row, rows_in(@lines))
  }

  // Every ban that's written is kept as it's written, and there are no others.
  claim are_read_from(@schema, @bans, bans_in(@lines))

// Refuses the table if its rows for one state share no action, or the bans leave a state none.
pub fn ActionTable.new(
  take listed: RowReader,
  take bans: List<Ban>,
  lines: ProofOnly<List<List<u8>>>,
) -> ActionTable {
  proved require every line in lines { table_text.is_one_line(line) }
  proved require is_counted(lines) == is_closed(lines) and ends_when_closed(lines)
  proved require declarations.is_schema_declared(lines, listed.schema)
  proved require rows_in(lines) == listed.written
  proved require are_read_from(listed.schema, bans, bans_in(lines))
  claim if succeeds { result.lines == lines }

  schema = copy listed.schema
  layout = copy listed.layout
  var merged = (take listed).finish()
  allowed = rows.allowed_actions(merged.rows, edit merged.known, layout, bans) catch e {
    fail no_allowed_action(schema, bans, layout.levels(e.state))
  }

  if find_dead_end(schema, bans) is some(levels) { fail no_allowed_action(schema, bans, levels) }

  ActionTable { schema, layout, bans, sets: merged.known.sets, rows: merged.rows, allowed, lines }
}

fn no_allowed_action(schema: Schema, bans: [Ban], levels: [Level]) -> Problem {
  covering = bans.filter(ban => ban.region.holds(levels))
  :no_allowed_action(schema.state_text(levels), covering.map(ban => ban.line_number))
}
