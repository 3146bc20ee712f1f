// The search's tests, which work on packed states. block_cuts.stet and zone_cuts.stet choose them.

import ./layout { Field, State }
import ./schema { Level }

// A threshold test on one input. `bound` is the threshold, in its field's place.
pub data Cut { mask: u64, bound: u64 }

pub Cut is Ordered

// Returns the cut that has the levels under this one below it.
pub fn Cut.new(field: Field, threshold: Level) -> Cut {
  Cut { mask: field.mask, bound: field.place(threshold) }
}

pub inline fn Cut.is_below(self, state: State) -> Bool { (state & @mask) < @bound }

// Returns the state with the threshold for its level. The mask clears the old level, and leaves the
// other inputs alone.
pub inline fn Cut.at_threshold(self, state: State) -> State { (state & ~@mask) | @bound }

// The same, but one level lower. In a field's place, one level is the mask's lowest bit, which is
// the only bit that the mask shares with its own negation.
pub inline fn Cut.just_below(self, state: State) -> State {
  @at_threshold(state) - (@mask & (u64(0) -% @mask))
}
