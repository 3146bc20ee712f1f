// Tables and policies for the tests of other modules.

import ./action_table { ActionTable, Reader }
import ./policy { Node, Policy }

pub const small_head = """
  input temperature 17..20 step 0.5
  input equipment idle heating
  actions off low high
  fallback off
  temperature,equipment,actions

  """

pub fn read_table(text: Str) -> ActionTable {
  var reader = Reader()
  for line in text.lines() { reader.add_line(line) }
  reader.finish()
}

// It's off from 19 degrees. Below that it's low, or high below 18 if it's already heating.
pub fn small_policy() -> Policy {
  nodes = [
    Node { input: 0, threshold: 2, below: :action(2), at_least: :action(1) },
    Node { input: 1, threshold: 1, below: :action(1), at_least: :node(0) },
    Node { input: 0, threshold: 4, below: :node(1), at_least: :action(0) },
  ]

  Policy.of(read_table(small_head + "18,idle,low").schema, nodes, :node(2)) else panic("it's valid")
}
