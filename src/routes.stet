// Follows the routes that lookups can take through a policy. Since branches are shared, a graph can
// have paths that no lookup takes, such as one that needs both `hour < 6` and `hour >= 9`.

import ./policy { Policy, Target, answer, is_valid_target, tests_made }
import ./regions { Region, Span }
import ./schema { Action, Level }

// The states that get to `at` by one particular path. It has a span for each input.
data Route { at: Target, spans: List<Span>, test_count: Int }

spec fn Route.holds(self, levels: [Level]) -> Bool {
  levels.size == @spans.size and every i, span in @spans { span.first <= levels[i] < span.end }
}

// Whether its states are within the ranges, and all get to `at` after `test_count` tests.
spec fn Route.is_in(self, policy: Policy) -> Bool {
  is_valid_target(policy.schema, @at, policy.nodes.size)
    and @spans.size == policy.schema.inputs.size
    and (every i, span in @spans { span.end <= policy.schema.inputs[i].level_count() })
    and every levels: List<Level> {
      if @holds(levels) {
        tests_made(policy.nodes, policy.root, levels)
            == @test_count + tests_made(policy.nodes, @at, levels)
          and answer(policy.nodes, policy.root, levels) == answer(policy.nodes, @at, levels)
      }
    }
}

pub data Longest { test_count: Int, example: List<Level> }

// Returns the most tests that any readings within the ranges take, and a state that takes them.
pub fn longest_lookup(policy: Policy) -> Longest {
  claim every levels: List<Level> {
    if policy.schema.is_state(levels) {
      tests_made(policy.nodes, policy.root, levels) <= result.test_count
    }
  }

  claim policy.schema.is_state(result.example)
    and tests_made(policy.nodes, policy.root, result.example) == result.test_count

  heights = node_heights(policy)
  var longest = Longest { test_count: -1, example: [] }, pending: List<Route> = [start(policy)]
  while pending.pop() is some(route) {
    invariant every other in pending { other.is_in(policy) }

    // Any state that takes more tests than the longest so far is on a route that's still to be
    // tried.
    invariant every levels: List<Level> {
      if policy.schema.is_state(levels)
          and tests_made(policy.nodes, policy.root, levels) > longest.test_count {
        any other in pending { other.holds(levels) }
      }
    }

    invariant longest.test_count == -1
      or policy.schema.is_state(longest.example)
        and tests_made(policy.nodes, policy.root, longest.example) == longest.test_count

    if route.test_count + height(heights, route.at) <= longest.test_count { continue }
    match route.at {
      // The taller branch is tried first, since it's the likelier to rule out the other.
      :node(index) =>
        pending.append(branches(policy, route, index).sorted_by(next => height(heights, next.at)))
      :action(_) => {
        longest = Longest {
          test_count: route.test_count,
          example: route.spans.map(span => span.first),
        }
      }
    }
  }

  // There's at least one state, so the -1 has been replaced.
  prove policy.schema.is_state(start(policy).spans.map(span => span.first))
  longest
}

// No readings at all take more tests than that. Those that are out of range take none.
pub proof fn no_lookup_is_longer(policy: Policy, readings: [Str]) {
  require readings.size == policy.schema.inputs.size
  claim if longest_lookup(policy) returns longest and policy.decide(readings) returns decision {
    if decision.reason is :tests(steps) { steps.size <= longest.test_count }
  }
}

// Calls `visit` for each route that ends in the action, with the levels of each input that take it.
// Every state that gets the action is in exactly one of them.
pub fn each_route_to<E>(policy: Policy, action: Action, visit: fn([Span]) fails E) {
  leads = node_leads(policy, action, Region.whole(policy.schema))
  var pending: List<Route> = [start(policy)]
  while pending.pop() is some(route) {
    if not may_lead(leads, route.at, action) { continue }
    match route.at {
      :node(index) => pending.append(branches(policy, route, index))
      :action(_) => visit(route.spans)
    }
  }
}

// Whether it's a state within the ranges and in the region, and the graph gives it the action.
pub spec fn gets(policy: Policy, action: Action, region: Region, levels: [Level]) -> Bool {
  policy.schema.is_state(levels)
    and region.holds(levels)
    and answer(policy.nodes, policy.root, levels) == action
}

// Whether it's the same state or an earlier one, by the first input's level, then the second's, and
// so on.
pub spec fn is_no_later(a: [Level], b: [Level]) -> Bool {
  a.size == b.size and every i in 0..a.size {
    if a[..i] == b[..i] { a[i] <= b[i] }
  }
}

// Returns a state in the region that gets the action, or none if there isn't one.
pub fn find_state(policy: Policy, action: Action, region: Region) -> List<Level>? {
  require region.spans.size == policy.schema.inputs.size
  claim if result is some(levels) { gets(policy, action, region, levels) }
  claim if result is none {
    every levels: List<Level> { not gets(policy, action, region, levels) }
  }

  leads = node_leads(policy, action, region)
  var pending: List<Route> = [start(policy)]
  while pending.pop() is some(route) {
    invariant every other in pending { other.is_in(policy) }

    // Any such state is on a route that's still to be tried.
    invariant every levels: List<Level> {
      if gets(policy, action, region, levels) {
        any other in pending { other.holds(levels) }
      }
    }

    if not may_lead(leads, route.at, action) { continue }
    example = region.example_in(route.spans) else continue
    :node(index) = route.at else return example
    pending.append(branches(policy, route, index))
  }

  none
}

// Returns the first such state.
pub fn first_state(policy: Policy, action: Action, region: Region) -> List<Level>? {
  require region.spans.size == policy.schema.inputs.size
  claim if result is some(first) { gets(policy, action, region, first) }
  claim every levels: List<Level> {
    if gets(policy, action, region, levels) { result is some(first) and is_no_later(first, levels) }
  }

  var found = try find_state(policy, action, region)
  var rest = copy region
  for input in 0..policy.schema.inputs.size {
    // The levels before this input are settled, and `rest` has the states that start with them.
    invariant rest.spans.size == region.spans.size and gets(policy, action, region, found)
    invariant every levels: List<Level> {
      rest.holds(levels) == (region.holds(levels) and levels[..input] == found[..input])
    }

    invariant every levels: List<Level> {
      if gets(policy, action, region, levels) { is_no_later(found[..input], levels[..input]) }
    }

    spec settled = found[..input]

    // This is a binary search for the lowest level that the input can have.
    var low: Level = 0
    while low < found[input] {
      invariant gets(policy, action, region, found)
        and found[..input] == settled
        and low <= found[input]
      invariant every levels: List<Level> {
        if gets(policy, action, rest, levels) { low <= levels[input] }
      }

      half = Span { first: low, end: (low + found[input] + 1) / 2 }
      if rest.narrowed(input, [half]) is some(lower)
          and find_state(policy, action, lower) is some(earlier) {
        found = earlier
      } else {
        low = half.end
      }
    }

    rest = rest.narrowed(input, [Span { first: low, end: low + 1 }]) else panic("it has `found`")
  }

  found
}

// Returns whether each node has a path to the action on which every test, taken alone, goes as it
// does for some state in the region. A graph can have 2^40 paths, and this rules most of them out.
fn node_leads(policy: Policy, action: Action, region: Region) -> List<Bool> {
  require region.spans.size == policy.schema.inputs.size
  claim result.size == policy.nodes.size
  claim every i, may in result {
    every levels: List<Level> {
      if region.holds(levels) and answer(policy.nodes, :node(i), levels) == action { may }
    }
  }

  var leads = List<Bool>()
  for node in policy.nodes {
    spans = region.spans[node.input]
    is_below = spans.any(span => span.first < node.threshold)
    is_at_least = spans.any(span => span.end > node.threshold)
    leads.push(
      (is_below and may_lead(leads, node.below, action))
        or (is_at_least and may_lead(leads, node.at_least, action))
    )
  }

  leads
}

fn may_lead(leads: [Bool], target: Target, action: Action) -> Bool {
  match target {
    :action(found) => found == action
    :node(index) => leads[index]
  }
}

// Returns the most tests on any path from each node, whether or not a lookup can take it.
fn node_heights(policy: Policy) -> List<Int> {
  claim result.size == policy.nodes.size
  claim every i, most in result {
    every levels: List<Level> { tests_made(policy.nodes, :node(i), levels) <= most }
  }

  var heights = List<Int>()
  for node in policy.nodes {
    heights.push(max(height(heights, node.below), height(heights, node.at_least)) + 1)
  }

  heights
}

fn height(heights: [Int], target: Target) -> Int {
  if target is :node(index) { heights[index] } else { 0 }
}

fn start(policy: Policy) -> Route {
  claim result.is_in(policy)
  claim every levels: List<Level> {
    if policy.schema.is_state(levels) { result.holds(levels) }
  }

  spans = policy.schema.inputs.map(input => Span { first: 0, end: input.level_count() })
  Route { at: policy.root, spans, test_count: 0 }
}

// Returns the ways on from a node that some of the route's states take.
fn branches(policy: Policy, route: Route, index: Size) -> List<Route> {
  claim if route.is_in(policy) and route.at == :node(index) {
    every next in result { next.is_in(policy) }
  }

  claim every levels: List<Level> {
    if route.holds(levels) {
      any next in result { next.holds(levels) }
    }
  }

  node = policy.nodes[index]
  span = route.spans[node.input]
  sides = [
    (node.at_least, max(span.first, node.threshold), span.end),
    (node.below, span.first, min(span.end, node.threshold)),
  ]

  sides.filter_map(((at, first, end)) => {
    if first >= end { return none }
    var spans = copy route.spans
    spans[node.input] = Span { first, end }
    Route { at, spans, test_count: route.test_count + 1 }
  })
}
