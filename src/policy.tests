import ./samples { small_policy }

test "a lookup follows the tests from the root" {
  policy = small_policy()
  expect policy.decide(["19", "idle"])
    == Decision { action: 0, reason: :tests([Step { node: 2, is_below: false }]) }
  expect policy.decide(["18.999", "idle"]).action == 1
  expect policy.decide(["18", "heating"]).action == 1

  steps = [
    Step { node: 2, is_below: true },
    Step { node: 1, is_below: false },
    Step { node: 0, is_below: true },
  ]

  expect policy.decide(["17.9", "heating"]) == Decision { action: 2, reason: :tests(steps) }
}

test "a reading that's out of range gets the fallback, even if no test would look at it" {
  policy = small_policy()
  expect policy.decide(["16.99", "heating"]) == Decision { action: 0, reason: :out_of_range([0]) }
  expect policy.decide(["16.99", "lost"]) == Decision { action: 0, reason: :out_of_range([0, 1]) }
  expect policy.decide(["20", "lost"]) == Decision { action: 0, reason: :out_of_range([1]) }
  expect policy.decide(["cold", "lost"]) fails NotANumber { input: "temperature", .. }
}

test "a graph with a circle, or a number that's out of range, isn't a policy" {
  schema = small_policy().schema
  valid = Node { input: 1, threshold: 1, below: :action(0), at_least: :action(2) }
  invalid = each(
    Node { ..valid, input: 2 },
    Node { ..valid, threshold: 0 },
    Node { ..valid, threshold: 2 },
    Node { ..valid, below: :node(0) },
    Node { ..valid, at_least: :action(3) },
  )

  expect Policy.of(schema, [valid], :node(0)) is not none
  expect Policy.of(schema, [invalid], :node(0)) is none
  expect Policy.of(schema, [valid], each(:node(1), :action(3))) is none
}

test "an input is tested if any node tests it, even one that no lookup reaches" {
  schema = small_policy().schema
  node = Node { input: 1, threshold: 1, below: :action(0), at_least: :action(2) }
  expect small_policy().untested_names() == []
  expect Policy.of(schema, [node], each(:node(0), :action(1)))?.untested_names() == ["temperature"]
  expect Policy.of(schema, [], :action(1))?.untested_names() == ["temperature", "equipment"]
}
