// The reasons that a table is refused, and their messages.

import ./ban_text { InvalidBan }
import ./declarations { InvalidDeclaration }
import ./layout
import ./row_text { InvalidRow }
import ./schema { InvalidSchema }

pub data InvalidTable { line_number: Int?, problem: Problem }

pub type Problem =
  | not_utf8
  | inner_carriage_return
  | unclear_comment
  | declaration(InvalidDeclaration)
  | schema(InvalidSchema)
  | ban(InvalidBan)
  | too_many_states
  | wrong_columns(expected: Text)
  | row(InvalidRow)
  | no_action(state: Text)
  | no_shared_action(state: Text)
  | no_allowed_action(state: Text, ban_lines: List<Int>)
  | no_rows
  | cut_short
  | wrong_row_count(stated: Text, found: Int)
  | after_closing_line

pub Problem is Shown {
  fn text(self) -> Text {
    match self {
      :not_utf8 => "the line isn't UTF-8"
      :inner_carriage_return =>
        "a carriage return has text after it, but only a line feed ends a line"
      :unclear_comment =>
        "a name can't have a #, and a comment here needs a space on each side of its #"
      :declaration(invalid) => invalid.message
      :schema(invalid) => "{invalid}"
      :ban(invalid) => "{invalid}"
      :too_many_states => "the inputs' values need more than {layout.max_state_bits} bits in all"
      :wrong_columns(expected) => "expected the column names {expected}"
      :row(invalid) => "{invalid}"
      :no_action(state) => "no action is acceptable for {state}"
      :no_shared_action(state) => "the rows for {state} have no acceptable action in common"
      :no_allowed_action(state, ban_lines) => {
        lines = ban_lines.map(number => "line {number}").join(", ")
        "no action is left for {state} by the bans that cover it: {lines}"
      }
      :no_rows => "the table lists no states"
      :cut_short => "the table is cut short: it says 'rows counted', but doesn't end with 'rows N'"
      :wrong_row_count(stated, found) =>
        "the closing line says {stated}, but the number of rows is {found}"
      :after_closing_line => "only blank lines and comments may follow the closing line"
    }
  }
}

pub InvalidTable is Shown {
  fn text(self) -> Text {
    if @line_number is some(number) { "line {number}: {@problem}" } else { "{@problem}" }
  }
}
