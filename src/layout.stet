// Packs a state, which is one level for each input, into a single word. A build holds millions of
// states, and can then test one of a state's inputs with a mask and a comparison.

import ./schema { Input, Level }

pub const max_state_bits = 62

pub type State = u64

// Where an input's level is kept in a state. The mask is 0 if the input has only one value.
pub data Field {
  mask: u64 where it < 1 << max_state_bits,
  shift: Int where 0 <= it <= max_state_bits,
}

// It has a field for each input, in the schema's order.
pub type Layout { pub readonly fields: List<Field> }

// Returns none if a state wouldn't fit. The input with the most levels takes the lowest bits, so
// that sorting puts the longest runs of similar states together.
pub fn Layout.of(inputs: [Input]) -> Layout? {
  if inputs.sum(input => input.level_bits()) > max_state_bits { return none }

  var fields = List.filled(inputs.size, Field { mask: 0, shift: 0 }), shift = 0
  for index in List.filled_by(inputs.size, i => i).sorted_by(i => -inputs[i].level_count()) {
    width = inputs[index].level_bits()
    fields[index] = Field { mask: ((u64(1) << width) - 1) << shift, shift }
    shift += width
  }

  Layout { fields }
}

pub fn Field.level(self, state: State) -> Level { Level((state & @mask) >> @shift) }

// Returns the state that has this level here, and 0 in every other field.
pub fn Field.place(self, level: Level) -> State { u64(level) << @shift }

pub fn Layout.levels(self, state: State) -> List<Level> { @fields.map(field => field.level(state)) }
