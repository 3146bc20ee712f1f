// Facts about bits, for the proof that a packed state gives back its levels.

part of layout

proof fn agree_on_all(fields: [Field], difference: u64) {
  require every field in fields { (difference & field.mask) == 0 }
  claim (difference & bits_of(fields)) == 0

  if fields.size > 0 { agree_on_all(fields[..fields.size - 1], difference) }
}

proof fn same_level_is_same_bits(field: Field, a: State, b: State) {
  require field.is_one_run(), field.level(a) == field.level(b)
  claim ((a ^ b) & field.mask) == 0 by bits
}

proof fn new_field_fits(field: Field, width: Int) {
  require 0 <= width <= 62, field.mask == ((u64(1) << width) - 1) << field.shift
  claim field.is_one_run() by bits
  claim field.mask >> field.shift == (u64(1) << width) - 1 by bits
  claim field.mask < 1 << (field.shift + width) by bits
}

proof fn lower_bits_are_apart(lower: u64, field: Field) {
  require field.is_one_run(), lower < 1 << field.shift
  claim (lower & field.mask) == 0 by bits
}

proof fn placing_is_reversible(field: Field, state: State, level: Level) {
  require field.is_one_run(), field.has_room_for(level), field.level(state) == 0
  claim (field.place(level) & ~field.mask) == 0 by bits
  claim field.level(state | field.place(level)) == level by bits
}

proof fn placing_spares_others(field: Field, other: Field, state: State, level: Level) {
  require field.is_one_run(), field.has_room_for(level), (field.mask & other.mask) == 0
  claim other.level(state | field.place(level)) == other.level(state) by bits
}
