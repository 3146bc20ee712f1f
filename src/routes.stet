// Follows the routes that lookups can take through a policy. Since branches are shared, a graph can
// have paths that no lookup takes, such as one that needs both `hour < 6` and `hour >= 9`.

import ./policy { Policy, Target }
import ./schema { Action, Level }

// The levels from `first` up to, but not including, `end`.
pub data Span { first: Level, end: Level } where first < end

// The states that get to `at` by one particular path. It has a span for each input.
data Route { at: Target, spans: List<Span>, test_count: Int }

pub data Longest { test_count: Int, example: List<Level> }

// Returns the most tests that any readings within the ranges take, and a state that takes them.
pub fn longest_lookup(policy: Policy) -> Longest {
  var heights = List<Int>()
  for node in policy.nodes {
    heights.push(max(height(heights, node.below), height(heights, node.at_least)) + 1)
  }

  var longest = Longest { test_count: -1, example: [] }, pending: List<Route> = [start(policy)]
  while pending.pop() is some(route) {
    if route.test_count + height(heights, route.at) <= longest.test_count { continue }
    match route.at {
      // The taller branch is tried first, since it's the likelier to rule out the other.
      :node(index) =>
        pending.append(branches(policy, route, index).sorted_by(next => height(heights, next.at)))
      :action(_) => {
        longest = Longest {
          test_count: route.test_count,
          example: route.spans.map(span => span.first),
        }
      }
    }
  }

  longest
}

// Calls `visit` for each route that ends in the action, with the levels of each input that take it.
// Every state that gets the action is in exactly one of them.
pub fn each_route_to<E>(policy: Policy, action: Action, visit: fn([Span]) fails E) {
  var pending: List<Route> = [start(policy)]
  while pending.pop() is some(route) {
    match route.at {
      :node(index) => pending.append(branches(policy, route, index))
      :action(found) => if found == action { visit(route.spans) }
    }
  }
}

fn height(heights: [Int], target: Target) -> Int {
  if target is :node(index) { heights[index] } else { 0 }
}

fn start(policy: Policy) -> Route {
  spans = policy.schema.inputs.map(input => Span { first: 0, end: input.level_count() })
  Route { at: policy.root, spans, test_count: 0 }
}

// Returns the ways on from a node that some of the route's states take.
fn branches(policy: Policy, route: Route, index: Size) -> List<Route> {
  node = policy.nodes[index]
  span = route.spans[node.input]
  sides = [
    (node.at_least, max(span.first, node.threshold), span.end),
    (node.below, span.first, min(span.end, node.threshold)),
  ]

  sides.filter_map(((at, first, end)) => {
    if first >= end { return none }
    var spans = copy route.spans
    spans[node.input] = Span { first, end }
    Route { at, spans, test_count: route.test_count + 1 }
  })
}
