// Says what a row of a table means as it's written, and reads one. A row such as
// `18.5,idle,low high` has a cell for each input, and then one for its acceptable actions.

import ./decimal
import ./layout { Layout, State }
import ./schema { Action, Input, Level, Schema, value_is_read_as_its_level }
import ./table_text { rows_in }

pub type InvalidRow =
  | wrong_cell_count(expected: Int)
  | unknown_value(input: Text, value: Text)
  | unknown_action(Text)

pub InvalidRow is Shown {
  fn text(self) -> Text {
    match self {
      :wrong_cell_count(expected) => "expected {expected} cells"
      :unknown_value(input, value) => "'{value}' isn't one of the declared values of {input}"
      :unknown_action(name) => "'{name}' isn't a declared action"
    }
  }
}

// Whether the row has the right number of cells, and its values are exactly those of the levels.
pub spec fn is_for_state(schema: Schema, row: [u8], levels: [Level]) -> Bool {
  cells = row.parts(',')
  cells.size == schema.inputs.size + 1
    and levels.size == schema.inputs.size
    and every i, input in schema.inputs { input.is_value_of(levels[i], cells[i].trim()) }
}

pub proof fn has_one_state(schema: Schema, row: [u8], a: [Level], b: [Level]) {
  require is_for_state(schema, row, a), is_for_state(schema, row, b)
  claim a == b
}

// Whether the action is named by every row that's written for the state.
pub spec fn is_acceptable(schema: Schema, lines: [[u8]], levels: [Level], action: Int) -> Bool {
  every row in rows_in(lines) {
    if is_for_state(schema, row, levels) { names(schema, last_cell(row), action) }
  }
}

pub spec fn last_cell(row: [u8]) -> [u8] { row.parts(',').last() else [] }

// Whether the action's name is one of the cell's words.
pub spec fn names(schema: Schema, cell: [u8], action: Int) -> Bool {
  0 <= action < schema.actions.size and cell.word_list().has(schema.actions[action].bytes)
}

// Whether each of the actions is named in the cell, and each of its words names one of them.
pub spec fn names_just(schema: Schema, cell: [u8], actions: [Action]) -> Bool {
  (every action in actions { names(schema, cell, action) }) and every word in cell.word_list() {
    any action in actions {
      action < schema.actions.size and schema.actions[action].bytes == word
    }
  }
}

// Returns the row's state, and what follows the cells that give it.
pub fn read_state(schema: Schema, layout: Layout, row: [u8]) -> (State, [u8]) {
  from row
  proved require layout.suits(schema.inputs)
  claim if succeeds { layout.is_packed(result.0) }
  claim if succeeds and not result.1.has(',') {
    is_for_state(schema, row, layout.levels(result.0)) and result.1 == last_cell(row)
  }

  var rest = row, state: State = 0
  spec cells = row.parts(',')
  for i, input in schema.inputs {
    invariant i < cells.size and cells[i..] == rest.parts(',')
    invariant every j in 0..i {
      schema.inputs[j].is_value_of(layout.fields[j].level(state), cells[j].trim())
    }

    invariant every j in i..schema.inputs.size { layout.fields[j].level(state) == 0 }

    (cell, some(after)) =
      rest.cut(',') else fail InvalidRow.wrong_cell_count(schema.inputs.size + 1)
    prove rest.parts(',') == [cell] + after.parts(',')
    level = listed_level(input, cell.trim())
      else fail InvalidRow.unknown_value(input.name, cell.trim().utf8_lossy())
    state = layout.with_level(state, i, level)
    rest = after
  }

  (state, rest)
}

// Unlike a reading, a number in a row or a ban has to be exactly on a step.
pub fn listed_level(input: Input, cell: [u8]) -> Level? {
  claim if result is some(level) { input.is_value_of(level, cell) }
  claim if result is none {
    every level: Level { not input.is_value_of(level, cell) }
  }

  match input.scale {
    :labels(labels) => labels.find_where(label => label.bytes == cell)
    :numbers(range) => {
      :exactly(units) = (try decimal.read(cell, range.places)) else return none
      level = try range.level(:exactly(units))
      if range.low + level * range.step == units { level } else { none }
    }
  }
}

// The actions are sorted, and none is repeated.
pub fn read_actions(schema: Schema, cell: [u8]) -> List<Action> {
  claim if succeeds { not cell.has(',') and names_just(schema, cell, result) }

  if cell.has(',') { fail InvalidRow.wrong_cell_count(schema.inputs.size + 1) }

  var actions = List<Action>()
  for word in cell.words() {
    action = schema.actions.find_where(name => name.bytes == word)
      else fail InvalidRow.unknown_action(word.utf8_lossy())
    actions.push_unique(action)
  }

  actions.sorted()
}
