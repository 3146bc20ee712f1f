// Searches for a small decision graph that gives every listed state an acceptable action.

import ./action_table { ActionTable }
import ./blocks { Block }
import ./cuts
import ./graph { Graph, Id }
import ./policy { Policy }

pub fn find_policy(source: ActionTable) -> Policy {
  var tree = Graph(source.schema.actions.size)
  root = grow(edit tree, source, blocks.of_table(source))
  (merged, merged_root) = tree.merged(root)
  merged.to_policy(merged_root, source)
}

// Splits the blocks until one action suits all those that are left.
fn grow(edit tree: Graph, source: ActionTable, take remaining: List<Block>) -> Id {
  for action in source.sets[remaining[0].acceptable] {
    if remaining.all(block => source.sets[block.acceptable].has(action)) { return Id(action) }
  }

  choices = cuts.best_for_each_input(source, remaining)
  cut = choices.min_by(choice => choice.cost)?.cut else panic("two states can be cut apart")
  (below, at_least) = cut.split(remaining)
  below_id = grow(edit tree, source, below)
  at_least_id = grow(edit tree, source, at_least)
  tree.add_branch(cut, below_id, at_least_id)
}
