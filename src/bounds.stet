// A box of states, kept as two packed corners. Blocks and zones each have one.

import ./cuts { Cut }
import ./layout { Field, State }
import ./schema { Level }

// Every state whose levels are all between `low`'s and `high`'s, inclusive.
pub data Bounds { low: State, high: State }

pub Bounds is Ordered

// Along a field, its levels run from its start up to, but not including, its end.
pub inline fn Bounds.start(self, field: Field) -> Level { field.level(@low) }
pub inline fn Bounds.end(self, field: Field) -> Int { field.level(@high) + 1 }

// Whether it has states on both sides of the cut.
pub inline fn Bounds.straddles(self, cut: Cut) -> Bool {
  not cut.is_below(@high) and cut.is_below(@low)
}

// These two return its part on one side of a cut that it straddles.
pub inline fn Bounds.below(self, cut: Cut) -> Bounds {
  Bounds { ..self, high: cut.just_below(@high) }
}

pub inline fn Bounds.at_least(self, cut: Cut) -> Bounds {
  Bounds { ..self, low: cut.at_threshold(@low) }
}

// Returns its part that's below any cut and its other part, or none for a side that has no states.
pub inline fn Bounds.sides(self, cut: Cut) -> (Bounds?, Bounds?) {
  if cut.is_below(@high) { return (self, none) }
  if not cut.is_below(@low) { return (none, self) }
  (@below(cut), @at_least(cut))
}

// Whether the other starts where it ends along the field, and is the same along every other.
pub inline fn Bounds.is_continued_by(self, other: Bounds, field: Field) -> Bool {
  differing_bits = (@low ^ other.low) | (@high ^ other.high)
  (differing_bits & ~field.mask) == 0 and @end(field) == other.start(field)
}

// Returns the least bounds that hold both.
pub fn Bounds.around(self, other: Bounds, fields: [Field]) -> Bounds {
  var low: State = 0, high: State = 0
  for field in fields {
    low |= min(@low & field.mask, other.low & field.mask)
    high |= max(@high & field.mask, other.high & field.mask)
  }

  Bounds { low, high }
}
