// Numbers the sets of acceptable actions. A table has many rows, but few different sets.

import ./schema { Action }

// The actions are sorted, and none is repeated.
pub type ActionSet = List<Action> where it.size > 0

// A position in a list of sets.
pub type SetId = u32

pub type ActionSets {
  pub readonly sets: List<ActionSet> = [],
  ids: Map<List<Action>, SetId> = Map(),
}
  claim every actions, id in @ids { id < @sets.size and @sets[id] == actions }

pub fn ActionSets.new() -> ActionSets { ActionSets {} }

// Returns none if there are no actions.
pub fn ActionSets.intern(edit self, take actions: List<Action>) -> SetId? {
  claim (result is none) == (old actions).is_empty()
  claim if result is some(id) { id < @sets.size and @sets[id] == old actions }
  claim (old @sets).is_prefix_of(@sets)

  if actions.is_empty() { return none }
  if @ids.get(actions) is some(id) { return id }

  id = SetId(@sets.size)
  @ids[actions] = id
  @sets.push(actions)
  id
}

// Returns the set of the actions that are in both, or none if there aren't any.
pub fn ActionSets.shared(edit self, first: SetId, second: SetId) -> SetId? {
  proved require first < @sets.size and second < @sets.size
  claim (old @sets).is_prefix_of(@sets)
  claim if result is some(id) {
    id < @sets.size and every action: Action {
      @sets[id].has(action) == (@sets[first].has(action) and @sets[second].has(action))
    }
  }

  claim if result is none {
    every action in @sets[first] { not @sets[second].has(action) }
  }

  if first == second { return first }
  @intern(@sets[first].filter(action => @sets[second].has(action)))
}

// Returns the set of its other actions, or none if there aren't any.
pub fn ActionSets.without(edit self, id: SetId, action: Action) -> SetId? {
  claim (old @sets).is_prefix_of(@sets)

  @intern(@sets[id].filter(other => other != action))
}
