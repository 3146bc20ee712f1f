import ./policy { Node }
import ./samples { Sketch, small_policy }

fn steps_taken(policy: Policy, readings: [Text]) -> Int {
  :tests(steps) =
    policy.decide(readings.map(reading => reading[..])).reason else panic("they're in range")
  steps.size
}

test "the longest lookup is the longest of any state's" (sketch: Sketch, picks: List<[u8; 4]>) {
  policy = sketch.random_policy(picks)
  longest = longest_lookup(policy)
  expect sketch.states().map(state => steps_taken(policy, state.readings())).max()
    == longest.test_count

  example = List.filled_by(3, i => policy.schema.inputs[i].value_text(longest.example[i]))
  expect steps_taken(policy, example) == longest.test_count
}

test "a path that no lookup can take doesn't count" {
  nodes = [
    Node { input: 1, threshold: 1, below: :action(0), at_least: :action(1) },
    Node { input: 0, threshold: 4, below: :action(2), at_least: :node(0) },
    Node { input: 0, threshold: 2, below: :node(1), at_least: :action(0) },
  ]

  policy = Policy.of(small_policy().schema, nodes, :node(2)) else panic("it's valid")
  expect longest_lookup(policy) == Longest { test_count: 2, example: [0, 0] }
}

test "a state is in one route to its action, and none to another" (
  sketch: Sketch,
  picks: List<[u8; 4]>,
) {
  policy = sketch.random_policy(picks)
  for action in 0..4 {
    var found = List<List<Span>>()
    each_route_to(policy, action, spans => found.push(copy spans))
    for state in sketch.states() {
      holding =
        found.count(spans => every i, span in spans { span.first <= state.levels[i] < span.end })
      expect holding == Int(policy.action(state.levels.map(level => Level(level))) == action)
    }
  }
}
