// Chooses the threshold test that best separates blocks that need different actions.

import ./action_sets { ActionSet, SetId }
import ./action_table { ActionTable }
import ./blocks { Block }
import ./cuts { Cut }
import ./layout { Field }

// `gain` is how much of the blocks' disorder the cut removes.
pub data Choice { input: Int, cut: Cut, gain: F64 }

// Along a field, a block adds `states` to each level from its start on, and takes as many away
// again from its end on.
data Change { level: Int, states: Int, acceptable: SetId }

// Counts states. `accepting` has, for each action, how many of them accept it.
data Tally { states: Int, accepting: List<Int> }

fn Tally.new(action_count: Size) -> Tally {
  Tally { states: 0, accepting: List.filled(action_count, 0) }
}

fn Tally.add(edit self, actions: ActionSet, states: Int) {
  @states += states
  for action in actions { @accepting[action] += states }
}

fn Tally.add_times(edit self, other: Tally, times: Int) {
  @states += other.states * times
  for action, count in other.accepting { @accepting[action] += count * times }
}

// Estimates the work that's left on one side of a cut. It's 0 if one action suits every state, so
// a state with several acceptable actions counts for whichever suits its neighbors best.
fn Tally.disorder(self) -> F64 {
  if @accepting.has(@states) { return 0.0 }
  total = F64(@states)
  var sum = 0.0
  for count in @accepting {
    if count > 0 { sum += F64(count) * (total / F64(count)).ln() }
  }

  sum
}

// Returns the best cut on each input that has one. Each leaves some states on both of its sides.
pub fn best_for_each_input(source: ActionTable, blocks: [Block]) -> List<Choice> {
  sizes = blocks.map(block => state_count(source.layout.fields, block))
  var whole = Tally(source.schema.actions.size)
  for i, block in blocks { whole.add(source.sets[block.acceptable], sizes[i]) }

  var choices = List<Choice>()
  for input, field in source.layout.fields {
    (cut, cost) =
      best_along(source, field, changes_along(field, blocks, sizes), whole) else continue
    choices.push(Choice { input, cut, gain: whole.disorder() - cost })
  }

  choices
}

// Returns a cut through the middle of the input on which the blocks' starts are most spread out.
// Whatever their actions, a run of such cuts soon gets down to single blocks.
pub fn halving(fields: [Field], blocks: [Block]) -> Cut {
  require blocks.size > 1

  var widest = 0, cut: Cut? = none
  for field in fields {
    var first = blocks[0].bounds.start(field), last = first
    for block in blocks {
      first = min(first, block.bounds.start(field))
      last = max(last, block.bounds.start(field))
    }

    if last - first > widest {
      widest = last - first
      cut = Cut(field, last - widest / 2)
    }
  }

  cut else panic("no two blocks start at the same state")
}

fn state_count(fields: [Field], block: Block) -> Int {
  var count = 1
  for field in fields { count *= block.bounds.end(field) - block.bounds.start(field) }

  count
}

fn changes_along(field: Field, blocks: [Block], sizes: [Int]) -> List<Change> {
  var changes = List<Change>()
  for i, block in blocks {
    start = block.bounds.start(field)
    end = block.bounds.end(field)
    states = sizes[i] / (end - start)
    changes.push(Change { level: start, states, acceptable: block.acceptable })
    changes.push(Change { level: end, states: -states, acceptable: block.acceptable })
  }

  changes.sort_by_int(change => change.level)
  changes
}

// Sweeps along the field, and tries a cut wherever a block starts or ends. Returns the best,
// and the disorder that it leaves.
fn best_along(source: ActionTable, field: Field, changes: [Change], whole: Tally) -> (Cut, F64)? {
  var below = Tally(whole.accepting.size)
  var above = copy whole
  var per_level = Tally(whole.accepting.size)
  var best: (Cut, F64)? = none, level = changes[0].level
  for change in changes {
    if change.level > level {
      below.add_times(per_level, change.level - level)
      above.add_times(per_level, level - change.level)
      level = change.level
      if above.states == 0 { break }

      cost = below.disorder() + above.disorder()
      if cost < (best?.1 else F64.infinity()) { best = (Cut(field, level), cost) }
    }

    per_level.add(source.sets[change.acceptable], change.states)
  }

  best
}
