// Reads a table's text, which is laid out as table_text.stet says. This module tells its lines
// apart, and hands each to the reader for its kind.

import ./action_table { ActionTable }
import ./ban_text { BanLine, are_read_from, bans_in }
import ./bans { Ban }
import ./declarations { Declarations, InvalidDeclaration }
import ./invalid_table { InvalidTable, Problem }
import ./row_reader { RowReader }
import ./row_text { InvalidRow }
import ./schema { Input, InvalidSchema, Schema }
import ./table_text { ends_when_closed, has_column_names, is_closed, is_counted, rows_in }

// Takes a table a line at a time, so that its text is never all in memory.
pub type Reader {
  line_number: Int = 0,
  stage: Stage = :head(Declarations()),
  pub readonly lines: ProofOnly<List<List<u8>>> = proof_only([]),  // Those that it has accepted.
}
  claim every line in @lines { table_text.is_one_line(line) }
  claim has_column_names(@lines) == (@stage is :body(_))
  claim rows_in(@lines) == @stage.written() and bans_in(@lines) == @stage.written_bans()
  claim is_counted(@lines) == (@stage.closing() is not :not_counted)
  claim is_closed(@lines) == (@stage.closing() is :read) and ends_when_closed(@lines)
  claim declarations.are_declared(@lines, @stage.inputs(), @stage.fallback())

type Stage = head(Declarations) | body(Body)

spec fn Stage.written(self) -> List<List<u8>> {
  if self is :body(body) { body.rows.written } else { [] }
}

spec fn Stage.written_bans(self) -> List<List<u8>> {
  match self {
    :head(head) => head.written_bans()
    :body(body) => body.written_bans
  }
}

spec fn Stage.inputs(self) -> [Input] {
  match self {
    :head(head) => head.inputs
    :body(body) => body.rows.schema.inputs
  }
}

spec fn Stage.fallback(self) -> Text? {
  match self {
    :head(head) => head.fallback
    :body(body) => body.rows.schema.actions[body.rows.schema.fallback]
  }
}

// Where a table stands with its closing line.
type Closing = not_counted | awaited | read

type Body {
  bans: List<Ban>,
  written_bans: ProofOnly<List<List<u8>>>,
  rows: RowReader,
  closing: Closing,
}
  claim are_read_from(@rows.schema, @bans, @written_bans)

pub fn Reader.new() -> Reader {
  claim result.lines.is_empty()

  Reader {}
}

pub fn Reader.add_line(edit self, line: [u8]) {
  claim if succeeds { @lines == old @lines + [line] }

  @line_number += 1
  if has_inner_carriage_return(line) {
    fail InvalidTable { line_number: @line_number, problem: :inner_carriage_return }
  }

  if @stage is :head(_) and has_unclear_comment(line) {
    fail InvalidTable { line_number: @line_number, problem: :unclear_comment }
  }

  content = line.cut('#').0.trim()
  @stage.add(content, @line_number) catch e {
    problem: Problem = match e {
      Problem(problem) => problem
      InvalidDeclaration(invalid) => :declaration(invalid)
      InvalidSchema(invalid) => :schema(invalid)
      InvalidRow(invalid) => :row(invalid)
      InvalidTable(earlier) => fail earlier
    }

    fail InvalidTable { line_number: @line_number, problem }
  }

  @lines = proof_only(@lines + [line])
}

pub fn Reader.finish(take self) -> ActionTable {
  claim if succeeds { result.lines == (old self).lines }

  {
    if @stage.closing() is :awaited { fail Problem.cut_short }
    :body(body) = take @stage else fail Problem.no_rows
    ActionTable(take body.rows, take body.bans, @lines)
  } catch problem {
    fail InvalidTable { line_number: none, problem }
  }
}

fn Stage.add(edit self, content: [u8], line_number: Int) {
  spec closes =
    old self is :body(body) and body.closing is :awaited and table_text.is_closing_line(content)

  claim every input in @inputs() {
    (old self).inputs().has(input) or (succeeds and declarations.declares_input(content, input))
  }

  claim @fallback() == (old self).fallback()
    or (succeeds and @fallback() is some(name) and declarations.declares_fallback(content, name))
  claim (self is :body(_))
    == (old self is :body(_) or (succeeds and table_text.is_column_names(content)))
  claim @written()
    == if succeeds and old self is :body(_) and not content.is_empty() and not closes {
      (old self).written() + [content]
    } else {
      (old self).written()
    }

  claim @written_bans()
    == if succeeds and self is :head(_) and ban_text.is_ban(content) {
      (old self).written_bans() + [content]
    } else {
      (old self).written_bans()
    }

  claim @closing()
    == if succeeds and closes {
      :read
    } else if succeeds and self is :head(_) and table_text.declares_counting(content) {
      :awaited
    } else {
      (old self).closing()
    }

  claim if succeeds and closes { table_text.gives_count(content, @written().size) }
  claim if succeeds and (old self).closing() is :read { content.is_empty() }

  if content.is_empty() { return }

  match edit self {
    :body(body) => body.add(content)
    :head(head) => {
      text = content.utf8() else fail Problem.not_utf8
      if is_declaration(text) {
        head.add(text, line_number)
      } else {
        self = :body(start_body(head.schema(), head.bans, @closing(), text))
      }
    }
  }
}

fn Stage.closing(self) -> Closing {
  match self {
    :head(head) => if head.is_counted { :awaited } else { :not_counted }
    :body(body) => body.closing
  }
}

// A declaration with a stray comma, such as `actions off, low`, isn't taken for the column names.
fn is_declaration(line: Str) -> Bool {
  claim result == not table_text.is_column_names(line)

  (start, rest) = line.cut(',')
  rest is none or start.words().count() > 1
}

// Returns the digits of a closing line, such as `rows 12`, or none if it's any other line.
fn closing_digits(content: [u8]) -> [u8]? {
  claim (result is not none) == table_text.is_closing_line(content)
  claim if result is some(digits) { digits == content.word_list()[1] }

  if not content.starts_with("rows") { return none }

  [keyword, digits] = content.words().list() else return none
  if keyword == "rows".bytes and digits.all(byte => byte.is_digit()) { digits } else { none }
}

// An editor may show what follows it as a line of its own, which a comment would then swallow.
fn has_inner_carriage_return(line: [u8]) -> Bool {
  claim result == not table_text.is_one_line(line)

  line.trim_end().has('\r')
}

// Whether it's a declaration whose # may be meant as part of a name, as in `stage#1` or `off #1`.
fn has_unclear_comment(line: [u8]) -> Bool {
  (before, some(_)) = line.cut('#') else return false
  not before.trim().is_empty()
    and is_declaration(before.utf8_lossy())
    and line.words().first_where(word => word.has('#')) != "#".bytes
}

// The column names guard against an export whose columns are in another order.
fn start_body(
  take schema: Schema,
  ban_lines: [BanLine],
  closing: Closing,
  column_names: Str,
) -> Body {
  claim if succeeds {
    result.rows.written.is_empty()
      and result.rows.schema == old schema
      and result.closing == closing
      and result.written_bans == ban_lines.map(line => line.content)
  }

  expected = schema.inputs.map(input => input.name).join(",") + ",actions"
  if column_names.split(',').map(name => name.trim()).join(",") != expected {
    fail Problem.wrong_columns(expected)
  }

  rows = RowReader(schema)
  bans = read_bans(rows.schema, ban_lines)
  Body { bans, written_bans: proof_only(ban_lines.map(line => line.content)), rows, closing }
}

// A mistake is reported with the ban's own line, and not the one that's being read.
fn read_bans(schema: Schema, lines: [BanLine]) -> List<Ban> {
  claim if succeeds {
    are_read_from(schema, result, lines.map(line => line.content))
  }

  var found = List<Ban>()
  for line in lines {
    ban = ban_text.read(schema, line) catch invalid {
      fail InvalidTable { line_number: line.line_number, problem: :ban(invalid) }
    }

    found.push(ban)
  }

  found
}

fn Body.add(edit self, content: [u8]) {
  if @closing is :read { fail Problem.after_closing_line }

  if @closing is :awaited and closing_digits(content) is some(digits) {
    if digits.parse_digits(10) != @rows.count() {
      fail Problem.wrong_row_count(digits.utf8_lossy(), @rows.count())
    }

    @closing = :read
  } else {
    @rows.add(content)
  }
}
