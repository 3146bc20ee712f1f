// Puts what the commands find into words.

import ./action_table { ActionTable }
import ./policy { Policy }
import ./routes

pub fn build_report(source: ActionTable, policy: Policy, image_size: Size) -> Text {
  var state_count = 1
  for input in source.schema.inputs { state_count *= input.level_count() }

  left_out = state_count - source.rows.size
  longest = routes.longest_lookup(policy)
  example = policy.schema.state_text(longest.example)
  """
    States:          {source.rows.size.with_commas()} listed, {left_out.with_commas()} left out
    Graph:           {counted(policy.nodes.size, "node")}
    Image:           {counted(image_size, "byte")}
    Longest lookup:  {counted(longest.test_count, "test")}, as for {example}
    """
}

fn counted(count: Int, noun: Str) -> Text {
  "{count.with_commas()} {noun}{if count == 1 { "" } else { "s" }}"
}
