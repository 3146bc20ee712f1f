// Reads a table of acceptable actions, whose text is laid out as table_text.stet says.

import ./action_sets { ActionSet, ActionSets, SetId }
import ./ban_text { BanLine, bans_in }
import ./bans { Ban }
import ./declarations { Declarations, InvalidDeclaration }
import ./invalid_table { InvalidTable, Problem }
import ./layout { Layout, State }
import ./row_text { InvalidRow }
import ./rows { Row }
import ./schema { Action, Input, InvalidSchema, Level, Schema }
import ./table_text { ends_when_closed, has_column_names, is_closed, is_counted, rows_in }

pub type ActionTable {
  pub readonly schema: Schema,
  pub readonly layout: Layout,
  pub readonly bans: List<Ban>,  // They're in the order of their lines.
  pub readonly sets: List<ActionSet>,
  pub readonly rows: List<Row>,
  pub readonly allowed: List<SetId>,  // What the bans leave of each row's acceptable actions.
  pub readonly lines: ProofOnly<List<List<u8>>>,  // The text that it was read from.
}
  where rows.size > 0
    and layout.fields.size == schema.inputs.size
    and every row in rows { row.acceptable < sets.size }
  claim declarations.declare(@lines, @schema)
  claim rows_in(@lines).size > 0

  // No row or declaration is hidden in another line.
  claim every line in @lines { table_text.is_one_line(line) }

  // If it says `rows counted`, it ends with a closing line that gives its number of rows.
  claim is_counted(@lines) == is_closed(@lines) and ends_when_closed(@lines)

  // The rows are sorted by state, and each state has only one.
  claim every i, row in @rows {
    every j in 0..i { @rows[j].state < row.state }
  }
  claim every row in @rows { @layout.is_packed(row.state) }

  // Every row that's written is kept, with no action that it doesn't name.
  claim every written in rows_in(@lines) {
    any row in @rows { stands_for(@schema, @layout, @sets, row, written) }
  }

  // Each row is for a state that's written, and has every action that all its written rows name.
  claim every row in @rows {
    has_all_shared(@schema, @layout, @sets, row, rows_in(@lines))
  }

  // Every ban that's written is kept as it's written, and there are no others.
  claim are_read_from(@schema, @bans, bans_in(@lines))

spec fn are_read_from(schema: Schema, bans: [Ban], written: [[u8]]) -> Bool {
  bans.size == written.size and every i, ban in bans { ban_text.means(schema, written[i], ban) }
}

// Whether the row is for the written one's state, and has no action that the written one lacks.
pub spec fn stands_for(
  schema: Schema,
  layout: Layout,
  sets: [ActionSet],
  row: Row,
  written: [u8],
) -> Bool {
  row_text.is_for_state(schema, written, layout.levels(row.state))
    and row.acceptable < sets.size
    and every action in sets[row.acceptable] {
      row_text.names(schema, row_text.last_cell(written), action)
    }
}

// Whether each name is that of one of the row's actions, or is missing from a written row for its
// state.
spec fn has_all_shared(
  schema: Schema,
  layout: Layout,
  sets: [ActionSet],
  row: Row,
  all_written: [[u8]],
) -> Bool {
  row.acceptable < sets.size and every name: List<u8> {
    has_named(schema, sets[row.acceptable], name) or any written in all_written {
      row_text.is_for_state(schema, written, layout.levels(row.state))
        and not row_text.last_cell(written).word_list().has(name)
    }
  }
}

pub spec fn has_named(schema: Schema, actions: [Action], name: [u8]) -> Bool {
  any action in actions {
    action < schema.actions.size and schema.actions[action].bytes == name
  }
}

// Takes a table a line at a time, so that its text is never all in memory.
pub type Reader {
  line_number: Int = 0,
  stage: Stage = :head(Declarations()),
  pub readonly lines: ProofOnly<List<List<u8>>> = proof_only([]),  // Those that it has accepted.
}
  claim every line in @lines { table_text.is_one_line(line) }
  claim has_column_names(@lines) == (@stage is :body(_))
  claim rows_in(@lines) == @stage.written() and bans_in(@lines) == @stage.written_bans()
  claim is_counted(@lines) == (@stage.closing() is not :not_counted)
  claim is_closed(@lines) == (@stage.closing() is :read) and ends_when_closed(@lines)
  claim declarations.are_declared(@lines, @stage.inputs(), @stage.fallback())

type Stage = head(Declarations) | body(Body)

spec fn Stage.written(self) -> List<List<u8>> {
  if self is :body(body) { body.written } else { [] }
}

spec fn Stage.written_bans(self) -> List<List<u8>> {
  match self {
    :head(head) => head.written_bans()
    :body(body) => body.written_bans
  }
}

spec fn Stage.inputs(self) -> [Input] {
  match self {
    :head(head) => head.inputs
    :body(body) => body.schema.inputs
  }
}

spec fn Stage.fallback(self) -> Text? {
  match self {
    :head(head) => head.fallback
    :body(body) => body.schema.actions[body.schema.fallback]
  }
}

// Where a table stands with its closing line.
type Closing = not_counted | awaited | read

type Body {
  schema: Schema,
  layout: Layout,
  bans: List<Ban>,
  closing: Closing,
  rows: List<Row> = [],
  known: ActionSets = ActionSets(),
  cell_ids: Map<List<u8>, SetId> = Map(),  // Each spelling of a set is only parsed once.
  written: ProofOnly<List<List<u8>>> = proof_only([]),  // The text of each row.
  written_bans: ProofOnly<List<List<u8>>>,
}
  claim @layout.suits(@schema.inputs) and are_read_from(@schema, @bans, @written_bans)
  claim every row in @rows {
    row.acceptable < @known.sets.size and @layout.is_packed(row.state)
  }
  claim @written.size == @rows.size
    and every i, row in @rows { stands_for(@schema, @layout, @known.sets, row, @written[i]) }
  claim every i, row in @rows {
    row_text.names_just(@schema, row_text.last_cell(@written[i]), @known.sets[row.acceptable])
  }
  claim every cell, id in @cell_ids {
    id < @known.sets.size
      and not cell.has(',')
      and row_text.names_just(@schema, cell, @known.sets[id])
  }

pub fn Reader.new() -> Reader {
  claim result.lines.is_empty()

  Reader {}
}

pub fn Reader.add_line(edit self, line: [u8]) {
  claim if succeeds { @lines == old @lines + [line] }

  @line_number += 1
  if has_inner_carriage_return(line) {
    fail InvalidTable { line_number: @line_number, problem: :inner_carriage_return }
  }

  if @stage is :head(_) and has_unclear_comment(line) {
    fail InvalidTable { line_number: @line_number, problem: :unclear_comment }
  }

  content = line.cut('#').0.trim()
  @stage.add(content, @line_number) catch e {
    problem: Problem = match e {
      Problem(problem) => problem
      InvalidDeclaration(invalid) => :declaration(invalid)
      InvalidSchema(invalid) => :schema(invalid)
      InvalidRow(invalid) => :row(invalid)
      InvalidTable(earlier) => fail earlier
    }

    fail InvalidTable { line_number: @line_number, problem }
  }

  @lines = proof_only(@lines + [line])
}

pub fn Reader.finish(take self) -> ActionTable {
  claim if succeeds { result.lines == (old self).lines }

  take_table(take @stage, @lines) catch problem { fail InvalidTable { line_number: none, problem } }
}

fn Stage.add(edit self, content: [u8], line_number: Int) {
  spec closes =
    old self is :body(body) and body.closing is :awaited and table_text.is_closing_line(content)

  claim every input in @inputs() {
    (old self).inputs().has(input) or (succeeds and declarations.declares_input(content, input))
  }

  claim @fallback() == (old self).fallback()
    or (succeeds and @fallback() is some(name) and declarations.declares_fallback(content, name))
  claim (self is :body(_))
    == (old self is :body(_) or (succeeds and table_text.is_column_names(content)))
  claim @written()
    == if succeeds and old self is :body(_) and not content.is_empty() and not closes {
      (old self).written() + [content]
    } else {
      (old self).written()
    }

  claim @written_bans()
    == if succeeds and self is :head(_) and ban_text.is_ban(content) {
      (old self).written_bans() + [content]
    } else {
      (old self).written_bans()
    }

  claim @closing()
    == if succeeds and closes {
      :read
    } else if succeeds and self is :head(_) and table_text.declares_counting(content) {
      :awaited
    } else {
      (old self).closing()
    }

  claim if succeeds and closes { table_text.gives_count(content, @written().size) }
  claim if succeeds and (old self).closing() is :read { content.is_empty() }

  if content.is_empty() { return }

  match edit self {
    :body(body) => body.add(content)
    :head(head) => {
      text = content.utf8() else fail Problem.not_utf8
      if is_declaration(text) {
        head.add(text, line_number)
      } else {
        self = :body(start_body(head.schema(), head.bans, @closing(), text))
      }
    }
  }
}

fn Stage.closing(self) -> Closing {
  match self {
    :head(head) => if head.is_counted { :awaited } else { :not_counted }
    :body(body) => body.closing
  }
}

// A declaration with a stray comma, such as `actions off, low`, isn't taken for the column names.
fn is_declaration(line: Str) -> Bool {
  claim result == not table_text.is_column_names(line)

  (start, rest) = line.cut(',')
  rest is none or start.words().count() > 1
}

// Returns the digits of a closing line, such as `rows 12`, or none if it's any other line.
fn closing_digits(content: [u8]) -> [u8]? {
  claim (result is not none) == table_text.is_closing_line(content)
  claim if result is some(digits) { digits == content.word_list()[1] }

  if not content.starts_with("rows") { return none }

  [keyword, digits] = content.words().list() else return none
  if keyword == "rows".bytes and digits.all(byte => byte.is_digit()) { digits } else { none }
}

// An editor may show what follows it as a line of its own, which a comment would then swallow.
fn has_inner_carriage_return(line: [u8]) -> Bool {
  claim result == not table_text.is_one_line(line)

  line.trim_end().has('\r')
}

// Whether it's a declaration whose # may be meant as part of a name, as in `stage#1` or `off #1`.
fn has_unclear_comment(line: [u8]) -> Bool {
  (before, some(_)) = line.cut('#') else return false
  not before.trim().is_empty()
    and is_declaration(before.utf8_lossy())
    and line.words().first_where(word => word.has('#')) != "#".bytes
}

// The column names guard against an export whose columns are in another order.
fn start_body(
  take schema: Schema,
  ban_lines: [BanLine],
  closing: Closing,
  column_names: Str,
) -> Body {
  claim if succeeds {
    result.written.is_empty()
      and result.schema == old schema
      and result.closing == closing
      and result.written_bans == ban_lines.map(line => line.content)
  }

  expected = schema.inputs.map(input => input.name).join(",") + ",actions"
  if column_names.split(',').map(name => name.trim()).join(",") != expected {
    fail Problem.wrong_columns(expected)
  }

  layout = Layout.of(schema.inputs) else fail Problem.too_many_states
  bans = read_bans(schema, ban_lines)
  Body {
    schema,
    layout,
    bans,
    closing,
    written_bans: proof_only(ban_lines.map(line => line.content)),
  }
}

// A mistake is reported with the ban's own line, and not the one that's being read.
fn read_bans(schema: Schema, lines: [BanLine]) -> List<Ban> {
  claim if succeeds {
    are_read_from(schema, result, lines.map(line => line.content))
  }

  var found = List<Ban>()
  for line in lines {
    ban = ban_text.read(schema, line) catch invalid {
      fail InvalidTable { line_number: line.line_number, problem: :ban(invalid) }
    }

    found.push(ban)
  }

  found
}

fn Body.add(edit self, content: [u8]) {
  if @closing is :read { fail Problem.after_closing_line }

  if @closing is :awaited and closing_digits(content) is some(digits) {
    if digits.parse_digits(10) != @rows.size {
      fail Problem.wrong_row_count(digits.utf8_lossy(), @rows.size)
    }

    @closing = :read
  } else {
    @add_row(content)
  }
}

fn Body.add_row(edit self, line: [u8]) {
  claim @written == if succeeds { old @written + [line] } else { old @written }

  (state, cell) = row_text.read_state(@schema, @layout, line)
  acceptable = @cell_ids.get(cell) else @add_actions_cell(cell, state)
  @rows.push(Row { state, acceptable })
  @written = proof_only(@written + [line])
}

fn Body.add_actions_cell(edit self, cell: [u8], state: State) -> SetId {
  claim if succeeds { @cell_ids.get(cell) == result }

  id = @known.intern(row_text.read_actions(@schema, cell))
    else fail Problem.no_action(state_text(@schema, @layout, state))
  @cell_ids[cell] = id
  id
}

fn state_text(schema: Schema, layout: Layout, state: State) -> Text {
  schema.state_text(layout.levels(state))
}

fn no_allowed_action(schema: Schema, bans: [Ban], levels: [Level]) -> Problem {
  covering = bans.filter(ban => ban.region.holds(levels))
  :no_allowed_action(schema.state_text(levels), covering.map(ban => ban.line_number))
}

fn take_table(take stage: Stage, lines: ProofOnly<List<List<u8>>>) -> ActionTable {
  proved require every line in lines { table_text.is_one_line(line) }
  proved require is_counted(lines) == (stage.closing() is not :not_counted)
  proved require is_closed(lines) == (stage.closing() is :read) and ends_when_closed(lines)
  proved require bans_in(lines) == stage.written_bans()
  proved require rows_in(lines) == stage.written()
    and declarations.are_declared(lines, stage.inputs(), stage.fallback())
  claim if succeeds { result.lines == lines }

  if stage.closing() is :awaited { fail Problem.cut_short }
  :body(body) = take stage else fail Problem.no_rows
  if body.rows.is_empty() { fail Problem.no_rows }

  spec before = body
  spec unmerged = before.rows
  var merged = take body.rows, known = take body.known
  rows.merge_repeated_states(edit merged, edit known) catch e {
    fail Problem.no_shared_action(state_text(body.schema, body.layout, e.state))
  }

  prove every row in merged {
    rows.lists(merged, row.state) and rows.lists(unmerged, row.state)
  }

  prove every row in unmerged {
    rows.lists(unmerged, row.state) and rows.lists(merged, row.state)
  }

  prove every i, read in unmerged {
    every row in merged {
      if row.state == read.state {
        stands_for(before.schema, before.layout, known.sets, row, before.written[i])
      }
    }
  }

  prove every row in merged {
    has_all_shared(before.schema, before.layout, known.sets, row, before.written)
  } by {
    merged_row_has_all_shared(before, known.sets, row)
  }

  allowed = rows.allowed_actions(merged, edit known, body.layout, body.bans) catch e {
    fail no_allowed_action(body.schema, body.bans, body.layout.levels(e.state))
  }

  if bans.find_dead_end(body.schema, body.bans) is some(levels) {
    fail no_allowed_action(body.schema, body.bans, levels)
  }

  ActionTable {
    schema: body.schema,
    layout: body.layout,
    bans: body.bans,
    sets: known.sets,
    rows: merged,
    allowed,
    lines,
  }
}

// Merging loses no action that all of a state's written rows name.
proof fn merged_row_has_all_shared(body: Body, sets: [ActionSet], row: Row) {
  require rows.lists(body.rows, row.state), row.acceptable < sets.size
  require every action: Action {
    row.accepts(sets, action) == rows.all_accept(body.rows, body.known.sets, row.state, action)
  }

  claim has_all_shared(body.schema, body.layout, sets, row, body.written)

  // No two actions have one name, so a name that's in every written row is one action of them all.
  prove every name: List<u8> {
    has_named(body.schema, sets[row.acceptable], name) or any read in body.rows {
      read.state == row.state and not has_named(body.schema, body.known.sets[read.acceptable], name)
    }
  } by {
    if body.schema.actions.find_where(other => other.bytes == name) is some(action) {
      prove every read in body.rows {
        has_named(body.schema, body.known.sets[read.acceptable], name)
          == read.accepts(body.known.sets, action)
      }
    }
  }
}
