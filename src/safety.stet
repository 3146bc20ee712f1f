// The spec's rules about listed states and bans, stated on a table's text and not on what's stored
// of it.

import ./action_table { ActionTable }
import ./ban_text { bans_in, covers, is_on }
import ./layout
import ./policy { Policy, answer }
import ./row_text { is_acceptable, is_for_state, last_cell, names }
import ./rows { Row, has_named, stands_for }
import ./schema { Level, Schema }
import ./table_text {
  content_of, ends_when_closed, has_column_names, is_closed, is_closing_line, is_counted, rows_in,
}

// The name of the action that the graph gives a state.
pub spec fn given(policy: Policy, levels: [Level]) -> [u8] {
  if policy.schema.actions.get(answer(policy.nodes, policy.root, levels)) is some(name) {
    name.bytes
  } else {
    []
  }
}

// Whether each of a table's rows is for a state, and the graph gives that state an action that the
// row names. `schema` is the table's. It goes by names, since the image's actions may be other
// ones.
pub spec fn keeps_rows(policy: Policy, schema: Schema, lines: [[u8]]) -> Bool {
  every written in rows_in(lines) {
    any levels: List<Level> {
      is_for_state(schema, written, levels)
        and last_cell(written).word_list().has(given(policy, levels))
    }
  }
}

// Whether the graph gives no state an action that one of the table's bans names for it. `schema` is
// the table's.
pub spec fn keeps_bans(policy: Policy, schema: Schema, lines: [[u8]]) -> Bool {
  every written in bans_in(lines) {
    every levels: List<Level> {
      if covers(schema, written, levels) { not is_on(written, given(policy, levels)) }
    }
  }
}

// No readings within the ranges get an action that's banned for the state that they fall in.
pub proof fn lookup_gives_no_banned_action(
  policy: Policy,
  lines: [[u8]],
  written: [u8],
  readings: [Str],
) {
  require keeps_bans(policy, policy.schema, lines), bans_in(lines).has(written)
  require readings.size == policy.schema.inputs.size

  claim if policy.schema.levels(readings, policy.is_tested) returns :inside(levels)
      and covers(policy.schema, written, levels) {
    not is_on(written, policy.schema.actions[policy.decide(readings).action])
  }
}

// A row's own values, given to a lookup as readings, get one of the row's actions from the graph.
pub proof fn lookup_gives_a_listed_action(
  policy: Policy,
  lines: [[u8]],
  written: [u8],
  readings: [Str],
) {
  require keeps_rows(policy, policy.schema, lines), rows_in(lines).has(written)
  require readings.size == written.parts(',').size - 1
  require every i, reading in readings { reading.bytes == written.parts(',')[i].trim() }

  claim policy.decide(readings).reason is :tests(_)
  claim names(policy.schema, last_cell(written), policy.decide(readings).action)

  prove every levels: List<Level> {
    if is_for_state(policy.schema, written, levels) {
      policy.schema.levels(readings, policy.is_tested) is :inside(found) and found == levels
    }
  } by {
    // A value that's written in a row is never garbled or out of range.
    schema.values_are_read_as_their_levels(policy.schema, levels, readings, policy.is_tested)
  }
}

// A graph that gives a stored row none of its actions also breaks one of the written rows.
pub proof fn broken_row_is_written(source: ActionTable, policy: Policy, row: Row) {
  spec levels = source.layout.levels(row.state)

  require source.rows.has(row)
  require not has_named(source.schema, source.sets[row.acceptable], given(policy, levels))

  claim not keeps_rows(policy, source.schema, source.lines)

  // A written row is for only one state, so no other can make up for this one.
  prove every written in rows_in(source.lines) {
    every other: List<Level> {
      if is_for_state(source.schema, written, levels)
          and is_for_state(source.schema, written, other) {
        other == levels
      }
    }
  } by {
    row_text.has_one_state(source.schema, written, other, levels)
  }
}

// A listed state with no acceptable action stops the build, since no ActionTable has one.
pub proof fn listed_state_has_an_action(source: ActionTable, levels: [Level]) {
  require any written in rows_in(source.lines) { is_for_state(source.schema, written, levels) }

  claim any action in 0..source.schema.actions.size {
    is_acceptable(source.schema, source.lines, levels, action)
  }

  stored_actions_are_acceptable(source, levels)
  if source.rows.first_where(row => source.layout.levels(row.state) == levels) is some(row) {
    prove is_acceptable(source.schema, source.lines, levels, source.sets[row.acceptable][0])
  }
}

// If a counted table is cut off after some lines, and perhaps part of the next, and is still
// accepted, it has every row. That no row's start reads as a closing line is only tested.
pub proof fn cut_table_has_every_row(whole: ActionTable, cut: ActionTable, kept: Size, rest: [u8]) {
  require is_counted(whole.lines), kept <= whole.lines.size
  require cut.lines == whole.lines[..kept]
    or (cut.lines == whole.lines[..kept] + [rest] and not is_closing_line(content_of(rest)))

  claim rows_in(cut.lines) == rows_in(whole.lines)

  rows_follow_column_names(cut.lines)
  start_decides(whole.lines, kept)
}

proof fn rows_follow_column_names(lines: [[u8]]) {
  claim if rows_in(lines).size > 0 { lines.size > 0 and has_column_names(lines[..lines.size - 1]) }

  if lines.size > 0 { rows_follow_column_names(lines[..lines.size - 1]) }
}

// No line after the column names makes a table counted, and none after a closing line is a row.
proof fn start_decides(lines: [[u8]], kept: Size) {
  require kept <= lines.size, ends_when_closed(lines)
  claim if has_column_names(lines[..kept]) { is_counted(lines) == is_counted(lines[..kept]) }
  claim if is_closed(lines[..kept]) {
    is_closed(lines) and rows_in(lines) == rows_in(lines[..kept])
  }

  if kept < lines.size { start_decides(lines[..lines.size - 1], kept) }
}

// A state that's written is stored, with only actions that all of its written rows name.
proof fn stored_actions_are_acceptable(source: ActionTable, levels: [Level]) {
  require any written in rows_in(source.lines) { is_for_state(source.schema, written, levels) }

  claim any row in source.rows { source.layout.levels(row.state) == levels }
  claim every row in source.rows {
    if source.layout.levels(row.state) == levels {
      every action in source.sets[row.acceptable] {
        is_acceptable(source.schema, source.lines, levels, action)
      }
    }
  }

  prove every written in rows_in(source.lines) {
    every row in source.rows {
      if is_for_state(source.schema, written, levels)
          and stands_for(source.schema, source.layout, source.sets, row, written) {
        source.layout.levels(row.state) == levels
      }
    }
  } by {
    row_text.has_one_state(source.schema, written, levels, source.layout.levels(row.state))
  }

  prove every a in source.rows {
    every b in source.rows {
      if source.layout.levels(a.state) == source.layout.levels(b.state) { a == b }
    }
  } by {
    layout.same_levels_are_one_state(source.layout, a.state, b.state)
  }
}
