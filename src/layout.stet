// Packs a state, which is one level for each input, into a single word. A build holds millions of
// states, and can then test one of a state's inputs with a mask and a comparison.

part proofs/layout

import ./schema { Input, Level }

pub const max_state_bits = 62

pub type State = u64

// Where an input's level is kept in a state. The mask is 0 if the input has only one value.
pub data Field {
  mask: u64 where it < 1 << max_state_bits,
  shift: Int where 0 <= it <= max_state_bits,
}

// It has a field for each input, in the schema's order.
pub type Layout { pub readonly fields: List<Field> }
  claim every field in @fields { field.is_one_run() }
  claim every i, field in @fields {
    every j in 0..i { (field.mask & @fields[j].mask) == 0 }
  }

// Whether the mask's bits are next to each other, and start at the shift.
spec fn Field.is_one_run(self) -> Bool {
  highest = @mask >> @shift
  highest << @shift == @mask and (highest & (highest + 1)) == 0
}

pub spec fn Field.has_room_for(self, level: Int) -> Bool { level <= @mask >> @shift }

// Whether each input has a field with room for all of its levels.
pub spec fn Layout.suits(self, inputs: [Input]) -> Bool {
  @fields.size == inputs.size
    and every i, input in inputs { @fields[i].has_room_for(input.level_count() - 1) }
}

// Whether the state has no bits outside its fields.
pub spec fn Layout.is_packed(self, state: State) -> Bool {
  claim if result { state < 1 << max_state_bits }

  (state & ~bits_of(@fields)) == 0
}

spec fn bits_of(fields: [Field]) -> u64 {
  claim result < 1 << max_state_bits
  claim every field in fields { (field.mask & ~result) == 0 }

  last = fields.last() else return 0
  bits_of(fields[..fields.size - 1]) | last.mask
}

// Returns none if a state wouldn't fit. The input with the most levels takes the lowest bits, so
// that sorting puts the longest runs of similar states together.
pub fn Layout.of(inputs: [Input]) -> Layout? {
  claim if result is some(layout) { layout.suits(inputs) }
  claim (result is none) == (inputs.sum(input => input.level_bits()) > max_state_bits)

  if inputs.sum(input => input.level_bits()) > max_state_bits { return none }

  var fields = List.filled(inputs.size, Field { mask: 0, shift: 0 }), shift = 0
  order = List.filled_by(inputs.size, i => i).sorted_by(i => -inputs[i].level_count())
  for done, index in order {
    // The fields so far are all below `shift`, which is why the next one overlaps none of them.
    invariant every field in fields { field.mask < 1 << shift }
    invariant every i in order[..done] { fields[i].has_room_for(inputs[i].level_count() - 1) }

    width = inputs[index].level_bits()
    added = Field { mask: ((u64(1) << width) - 1) << shift, shift }
    proof new_field_fits(added, width)
    prove every field in fields { (field.mask & added.mask) == 0 } by {
      lower_bits_are_apart(field.mask, added)
    }

    fields[index] = added
    shift += width
  }

  Layout { fields }
}

pub fn Field.level(self, state: State) -> Level { Level((state & @mask) >> @shift) }

// Returns the state that has this level here, and 0 in every other field.
pub fn Field.place(self, level: Level) -> State { u64(level) << @shift }

// Fills in a field that's still 0.
pub fn Layout.with_level(self, state: State, input: Size, level: Level) -> State {
  proved require input < @fields.size
  proved require @fields[input].level(state) == 0 and @fields[input].has_room_for(level)
  claim every i, field in @fields {
    field.level(result) == if i == input { level } else { field.level(state) }
  }

  claim if @is_packed(state) { @is_packed(result) }

  proof placing_is_reversible(@fields[input], state, level)
  prove every i, field in @fields {
    if i != input {
      field.level(state | @fields[input].place(level)) == field.level(state)
    }
  } by {
    placing_spares_others(@fields[input], field, state, level)
  }

  prove (@fields[input].mask & ~bits_of(@fields)) == 0
  state | @fields[input].place(level)
}

pub fn Layout.levels(self, state: State) -> List<Level> { @fields.map(field => field.level(state)) }

// So sorting by state brings together all the rows that have the same levels.
pub proof fn same_levels_are_one_state(layout: Layout, a: State, b: State) {
  require layout.is_packed(a), layout.is_packed(b)
  require every field in layout.fields { field.level(a) == field.level(b) }
  claim a == b

  prove every field in layout.fields { ((a ^ b) & field.mask) == 0 } by {
    same_level_is_same_bits(field, a, b)
  }

  agree_on_all(layout.fields, a ^ b)
}
