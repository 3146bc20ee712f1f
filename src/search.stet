// Searches for a small decision graph that gives every listed state an acceptable action.

import ./action_table { ActionTable }
import ./blocks
import ./grower { Grower }
import ./policy { Policy }

pub fn find_policy(source: ActionTable) -> Policy {
  all = blocks.of_table(source)
  var grower = Grower(source, all.size)
  root = grower.grow(all)
  (merged, merged_root) = grower.graph.merged(root)
  merged.to_policy(merged_root, source)
}
