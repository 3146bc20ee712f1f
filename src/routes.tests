import ./ban_text { BanLine }
import ./policy { Node }
import ./samples { Sketch, SketchBan, read_table, small_policy }

fn steps_taken(policy: Policy, readings: [Text]) -> Int {
  :tests(steps) =
    policy.decide(readings.map(reading => reading[..])).reason else panic("they're in range")
  steps.size
}

test "the longest lookup is the longest of any state's" (sketch: Sketch, picks: List<[u8; 4]>) {
  policy = sketch.random_policy(picks)
  longest = longest_lookup(policy)
  expect sketch.states().map(state => steps_taken(policy, state.readings())).max()
    == longest.test_count

  example = List.filled_by(3, i => policy.schema.inputs[i].value_text(longest.example[i]))
  expect steps_taken(policy, example) == longest.test_count
}

test "a path that no lookup can take doesn't count" {
  nodes = [
    Node { input: 1, threshold: 1, below: :action(0), at_least: :action(1) },
    Node { input: 0, threshold: 4, below: :action(2), at_least: :node(0) },
    Node { input: 0, threshold: 2, below: :node(1), at_least: :action(0) },
  ]

  policy = Policy.of(small_policy().schema, nodes, :node(2)) else panic("it's valid")
  expect longest_lookup(policy) == Longest { test_count: 2, example: [0, 0] }
}

test "a state is in one route to its action, and none to another" (
  sketch: Sketch,
  picks: List<[u8; 4]>,
) {
  policy = sketch.random_policy(picks)
  for action in 0..4 {
    var found = List<List<Span>>()
    each_route_to(policy, action, spans => found.push(copy spans))
    for state in sketch.states() {
      holding =
        found.count(spans => every i, span in spans { span.first <= state.levels[i] < span.end })
      expect holding == Int(policy.action(state.levels) == action)
    }
  }
}

test "the first state that gets an action in a region is the first that trying them all finds" (
  sketch: Sketch,
  picks: List<[u8; 4]>,
  ban: SketchBan,
) {
  policy = sketch.random_policy(picks)
  line = BanLine { line_number: 1, content: ban.line(sketch).into_bytes() }
  region = ban_text.read(policy.schema, line).region
  covered = sketch.states().filter(state => ban.covers(sketch, state)).map(state => state.levels)
  for action in 0..4 {
    expected = covered.filter(levels => policy.action(levels) == action)
    expect first_state(policy, action, region) == expected.first()
  }
}

// It says whether an even or an odd number of its 40 inputs are on, so it has 2^40 paths.
fn parity_policy() -> Policy {
  names = List.filled_by(40, i => "s{i}")
  head = samples.on_or_off_head(names, "actions even odd unused\nfallback even")
  schema = read_table("{head}{"0,".repeat(40)}even").schema

  var nodes = List<Node>(), even: Target = :action(0), odd: Target = :action(1)
  for input in 0..40 {
    nodes.push(Node { input, threshold: 1, below: even, at_least: odd })
    nodes.push(Node { input, threshold: 1, below: odd, at_least: even })
    (even, odd) = (:node(2 * input), :node(2 * input + 1))
  }

  Policy.of(schema, nodes, even) else panic("it's valid")
}

test "a graph with 2^40 paths is searched without following them all" {
  policy = parity_policy()
  expect first_state(policy, 1, Region.whole(policy.schema)) == List.filled(39, Level(0)) + [1]
  expect first_state(policy, 2, Region.whole(policy.schema)) is none
}

test "an unused action's routes are listed without following every path" {
  var count = 0
  each_route_to(parity_policy(), 2, _ => count += 1)
  expect count == 0
}

// A test on one of the first inputs. One side of it goes on to the next, and the other goes either
// to the rare action or into the parity graph. The last goes on into that graph too.
data Exit { is_below: Bool, is_rare: Bool }

test "a rare action's routes come in order, and take no longer for all the paths to other actions" (
  exits: [Exit; 8],
) {
  parity = parity_policy()
  var nodes = copy parity.nodes, root = parity.root
  for input, exit in reverse exits {
    side: Target = if exit.is_rare { :action(2) } else { parity.root }
    (below, at_least) = if exit.is_below { (side, root) } else { (root, side) }
    nodes.push(Node { input, threshold: 1, below, at_least })
    root = :node(nodes.size - 1)
  }

  var expected = List<List<Span>>(), spans = List.filled(40, Span { first: 0, end: 2 })
  for input, exit in exits {
    level: Level = if exit.is_below { 0 } else { 1 }
    spans[input] = Span { first: level, end: level + 1 }
    if exit.is_rare { expected.push(spans) }
    spans[input] = Span { first: 1 - level, end: 2 - level }
  }

  var found = List<List<Span>>()
  policy = Policy.of(parity.schema, nodes, root) else panic("it's valid")
  each_route_to(policy, 2, route => found.push(copy route))
  expect found == expected.sorted_by(route => route.map(span => span.first))
}
