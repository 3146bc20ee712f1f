// The search's tests, which work on packed states. block_cuts.stet and zone_cuts.stet choose them.

import ./layout { Field, State }
import ./schema { Level }

// A threshold test on one input. `bound` is the threshold, in its field's place.
pub data Cut { mask: u64, bound: u64 }

// Returns the cut that has the levels under this one below it.
pub fn Cut.new(field: Field, threshold: Level) -> Cut {
  Cut { mask: field.mask, bound: field.place(threshold) }
}

pub inline fn Cut.is_below(self, state: State) -> Bool { (state & @mask) < @bound }

pub inline fn lowest_bit(mask: u64) -> u64 { mask & (u64(0) -% mask) }
