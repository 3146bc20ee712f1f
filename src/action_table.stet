// Reads a table of acceptable actions. After its declarations come the column names, and then a row
// for each state that can occur:
//
//   temperature,equipment,actions
//   18.5,idle,low high
//
// A # starts a comment, and blank lines are ignored.

import ./action_sets { ActionSet, ActionSets, SetId }
import ./declarations { Declarations, InvalidDeclaration }
import ./layout { Layout, State }
import ./row_text
import ./rows { Row }
import ./schema { InvalidSchema, Schema }

// The rows are sorted by state, and each state has only one.
pub type ActionTable {
  pub readonly schema: Schema,
  pub readonly layout: Layout,
  pub readonly sets: List<ActionSet>,
  pub readonly rows: List<Row>,
}
  where rows.size > 0
    and layout.fields.size == schema.inputs.size
    and every row in rows { row.acceptable < sets.size }

pub data InvalidTable { line_number: Int?, problem: Problem }

pub type Problem =
  | not_utf8
  | declaration(InvalidDeclaration)
  | schema(InvalidSchema)
  | too_many_states
  | wrong_columns(expected: Text)
  | wrong_cell_count(expected: Int)
  | unknown_value(input: Text, value: Text)
  | unknown_action(Text)
  | no_action(state: Text)
  | no_shared_action(state: Text)
  | no_rows

pub Problem is Shown {
  fn text(self) -> Text {
    match self {
      :not_utf8 => "the line isn't UTF-8"
      :declaration(invalid) => invalid.message
      :schema(invalid) => "{invalid}"
      :too_many_states => "the inputs' values need more than {layout.max_state_bits} bits in all"
      :wrong_columns(expected) => "expected the column names {expected}"
      :wrong_cell_count(expected) => "expected {expected} cells"
      :unknown_value(input, value) => "'{value}' isn't one of the declared values of {input}"
      :unknown_action(name) => "'{name}' isn't a declared action"
      :no_action(state) => "no action is acceptable for {state}"
      :no_shared_action(state) => "the rows for {state} have no acceptable action in common"
      :no_rows => "the table lists no states"
    }
  }
}

pub InvalidTable is Shown {
  fn text(self) -> Text {
    if @line_number is some(number) { "line {number}: {@problem}" } else { "{@problem}" }
  }
}

// Takes a table a line at a time, so that its text is never all in memory.
pub type Reader { line_number: Int = 0, stage: Stage = :head(Declarations()) }

type Stage = head(Declarations) | body(Body)

type Body {
  schema: Schema,
  layout: Layout,
  rows: List<Row> = [],
  known: ActionSets = ActionSets(),
  cell_ids: Map<List<u8>, SetId> = Map(),  // Each spelling of a set is only parsed once.
}
  claim @layout.suits(@schema.inputs)
  claim every row in @rows {
    row.acceptable < @known.sets.size and @layout.is_packed(row.state)
  }
  claim every _, id in @cell_ids { id < @known.sets.size }

pub fn Reader.new() -> Reader { Reader {} }

pub fn Reader.add_line(edit self, line: [u8]) {
  @line_number += 1
  content = line.cut('#').0.trim()
  if content.is_empty() { return }

  @add_content(content) catch e {
    problem: Problem = match e {
      Problem(problem) => problem
      InvalidDeclaration(invalid) => :declaration(invalid)
      InvalidSchema(invalid) => :schema(invalid)
    }

    fail InvalidTable { line_number: @line_number, problem }
  }
}

pub fn Reader.finish(take self) -> ActionTable {
  take_table(take @stage) catch problem { fail InvalidTable { line_number: none, problem } }
}

fn Reader.add_content(edit self, content: [u8]) {
  match edit @stage {
    :body(body) => body.add_row(content)
    :head(head) => {
      text = content.utf8() else fail Problem.not_utf8
      if is_declaration(text) {
        head.add(text)
      } else {
        @stage = :body(start_body(head.schema(), text))
      }
    }
  }
}

// A declaration with a stray comma, such as `actions off, low`, isn't taken for the column names.
fn is_declaration(line: Str) -> Bool {
  (start, rest) = line.cut(',')
  rest is none or start.words().count() > 1
}

// The column names guard against an export whose columns are in another order.
fn start_body(take schema: Schema, column_names: Str) -> Body {
  expected = schema.inputs.map(input => input.name).join(",") + ",actions"
  if column_names.split(',').map(name => name.trim()).join(",") != expected {
    fail Problem.wrong_columns(expected)
  }

  layout = Layout.of(schema.inputs) else fail Problem.too_many_states
  Body { schema, layout }
}

fn Body.add_row(edit self, line: [u8]) {
  (state, cell) = row_text.read_state(@schema, @layout, line)
  acceptable = @cell_ids.get(cell) else @add_actions_cell(cell, state)
  @rows.push(Row { state, acceptable })
}

fn Body.add_actions_cell(edit self, cell: [u8], state: State) -> SetId {
  id = @known.intern(row_text.read_actions(@schema, cell))
    else fail Problem.no_action(state_text(@schema, @layout, state))
  @cell_ids[cell] = id
  id
}

fn state_text(schema: Schema, layout: Layout, state: State) -> Text {
  schema.state_text(layout.levels(state))
}

fn take_table(take stage: Stage) -> ActionTable {
  :body(body) = take stage else fail Problem.no_rows
  if body.rows.is_empty() { fail Problem.no_rows }

  var merged = take body.rows, known = take body.known
  rows.merge_repeated_states(edit merged, edit known) catch e {
    fail Problem.no_shared_action(state_text(body.schema, body.layout, e.state))
  }

  ActionTable { schema: body.schema, layout: body.layout, sets: known.sets, rows: merged }
}
