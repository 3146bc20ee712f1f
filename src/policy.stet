// A decision graph, with the schema that gives its numbers their meaning. An image holds one.

must not panic

import ./schema { Action, Level, NotALabel, NotANumber, Schema }

pub type Target = action(Action) | node(Size)

// Goes to `below` if the input's level is under the threshold, and otherwise to `at_least`.
pub data Node { input: Size, threshold: Level, below: Target, at_least: Target }

pub type Policy {
  pub readonly schema: Schema,
  pub readonly nodes: List<Node>,
  pub readonly root: Target,
  pub readonly is_tested: List<Bool>,  // For each input, whether any node tests it.
}
  // A node only leads to earlier nodes, so no lookup can go round in a circle.
  claim every i, node in @nodes { is_valid_node(@schema, node, i) }
  claim is_valid_target(@schema, @root, @nodes.size)
  claim @is_tested.size == @schema.inputs.size
  claim every i in 0..@is_tested.size { @is_tested[i] == has_test_of(@nodes, i) }

// A test that a lookup made, and how it came out.
pub data Step { node: Size, is_below: Bool }

pub data Decision { action: Action, reason: Reason }

pub type Reason =
  | out_of_range(inputs: List<Size>)  // Those whose readings are, in their declared order.
  | tests(List<Step>)

pub spec fn has_test_of(nodes: [Node], input: Int) -> Bool {
  any node in nodes { node.input == input }
}

pub fn is_valid_target(schema: Schema, target: Target, node_count: Size) -> Bool {
  match target {
    :action(action) => action < schema.actions.size
    :node(index) => index < node_count
  }
}

fn is_valid_node(schema: Schema, node: Node, index: Size) -> Bool {
  node.input < schema.inputs.size
    and 0 < node.threshold < schema.inputs[node.input].level_count()
    and is_valid_target(schema, node.below, index)
    and is_valid_target(schema, node.at_least, index)
}

// Returns none unless the nodes and the root meet Policy's claims.
pub fn Policy.of(take schema: Schema, take nodes: List<Node>, root: Target) -> Policy? {
  for i, node in nodes {
    if not is_valid_node(schema, node, i) { return none }
  }

  if not is_valid_target(schema, root, nodes.size) { return none }

  var is_tested = List.filled(schema.inputs.size, false)
  for node in nodes { is_tested[node.input] = true }
  Policy { schema, nodes, root, is_tested }
}

// The names of those of the first `count` inputs that no node tests, in their declared order.
spec fn Policy.untested_among(self, count: Int) -> [Text] {
  range_list(0, count).filter(i => not has_test_of(@nodes, i)).map(i => @schema.inputs[i].name)
}

pub fn Policy.untested_names(self) -> List<Text> {
  claim result == @untested_among(@schema.inputs.size)

  var names = List<Text>()
  for i, input in @schema.inputs {
    invariant names == @untested_among(i)

    if not @is_tested[i] { names.push(input.name) }
  }

  names
}

// Says what a graph means. The 0 is for graphs that no Policy can hold.
pub spec fn answer(nodes: [Node], from: Target, levels: [Level]) -> Int {
  decreases rank(from)

  match from {
    :action(action) => action
    :node(index) => {
      if index >= nodes.size or nodes[index].input >= levels.size { return 0 }
      node = nodes[index]
      next = if levels[node.input] < node.threshold { node.below } else { node.at_least }
      if rank(next) < rank(from) { answer(nodes, next, levels) } else { 0 }
    }
  }
}

// The number of tests that a lookup makes.
pub spec fn tests_made(nodes: [Node], from: Target, levels: [Level]) -> Int {
  decreases rank(from)
  claim result >= 0

  :node(index) = from else return 0
  if index >= nodes.size or nodes[index].input >= levels.size { return 0 }
  node = nodes[index]
  next = if levels[node.input] < node.threshold { node.below } else { node.at_least }
  if rank(next) < rank(from) { tests_made(nodes, next, levels) + 1 } else { 0 }
}

// It falls at each step of a lookup.
spec fn rank(target: Target) -> Int {
  if target is :node(index) { index + 1 } else { 0 }
}

pub fn Policy.action(self, levels: [Level]) -> Action {
  require levels.size == @schema.inputs.size
  claim terminates
  claim result == answer(@nodes, @root, levels) and result < @schema.actions.size

  var at = @root
  loop {
    // No step changes the answer that's still to be found.
    invariant answer(@nodes, at, levels) == answer(@nodes, @root, levels)
    decreases rank(at)

    match at {
      :action(action) => return action
      :node(index) => {
        node = @nodes[index]
        at = if levels[node.input] < node.threshold { node.below } else { node.at_least }
      }
    }
  }
}

// Returns the tests that a lookup makes, in order.
fn Policy.steps(self, levels: [Level]) -> List<Step> {
  require levels.size == @schema.inputs.size
  claim terminates
  claim @is_path(result, levels) and @after(result) == :action(@action(levels))
  claim result.size == tests_made(@nodes, @root, levels)

  var steps = List<Step>(), at = @root
  while at is :node(index) {
    invariant answer(@nodes, at, levels) == answer(@nodes, @root, levels)
    invariant @is_path(steps, levels) and @after(steps) == at
    invariant steps.size + tests_made(@nodes, at, levels) == tests_made(@nodes, @root, levels)
    decreases rank(at)

    node = @nodes[index]
    is_below = levels[node.input] < node.threshold
    steps.push(Step { node: index, is_below })
    at = if is_below { node.below } else { node.at_least }
  }

  steps
}

// Whether each step is the test that the one before it leads to, with its true outcome.
spec fn Policy.is_path(self, steps: [Step], levels: [Level]) -> Bool {
  every i, step in steps {
    step.node < @nodes.size
      and (if i == 0 { @root } else { @leads_to(steps[i - 1]) }) == :node(step.node)
      and @nodes[step.node].input < levels.size
      and step.is_below == (levels[@nodes[step.node].input] < @nodes[step.node].threshold)
  }
}

spec fn Policy.after(self, steps: [Step]) -> Target {
  if steps.last() is some(last) { @leads_to(last) } else { @root }
}

spec fn Policy.leads_to(self, step: Step) -> Target {
  node = @nodes.get(step.node) else return @root
  if step.is_below { node.below } else { node.at_least }
}

// Takes a reading for each input, in the schema's order. One that no node tests may be garbled.
pub fn Policy.decide(self, readings: [Str]) -> Decision fails NotANumber | NotALabel {
  require readings.size == @schema.inputs.size
  claim terminates
  claim fails
    == (any i, input in @schema.inputs { has_test_of(@nodes, i) and input.is_garbled(readings[i]) })
  claim if fails NotANumber { input: name, .. } | NotALabel { input: name, .. } {
    any i, input in @schema.inputs {
      input.name == name and has_test_of(@nodes, i) and input.is_garbled(readings[i])
    }
  }

  claim if succeeds { result.action < @schema.actions.size }

  // A reading that's out of range gets the fallback, whatever the graph and the other readings are.
  claim if succeeds and (any i, input in @schema.inputs { input.is_outside(readings[i]) }) {
    result.action == @schema.fallback and result.reason is :out_of_range(_)
  }

  // The reason lists just the inputs that are out of range, in their declared order.
  claim if succeeds and result.reason is :out_of_range(inputs) {
    inputs.size > 0 and inputs == @schema.outside_among(readings, readings.size)
  }

  // Otherwise the graph decides, and the steps are the path that it takes.
  claim if succeeds and result.reason is :tests(steps) {
    @schema.levels(readings, @is_tested) is :inside(levels)
      and result.action == answer(@nodes, @root, levels)
      and @is_path(steps, levels)
      and @after(steps) == :action(result.action)
      and steps.size == tests_made(@nodes, @root, levels)
  }

  match @schema.levels(readings, @is_tested) {
    :outside(inputs) => Decision { action: @schema.fallback, reason: :out_of_range(inputs) }
    :inside(levels) => Decision { action: @action(levels), reason: :tests(@steps(levels)) }
  }
}

// If untested inputs' readings are garbled or empty, the decision is just what any good ones give.
pub proof fn lost_readings_change_nothing(policy: Policy, readings: [Str], good: [Str]) {
  require readings.size == policy.schema.inputs.size, good.size == readings.size
  require every i, input in policy.schema.inputs {
    readings[i] == good[i]
      or (not has_test_of(policy.nodes, i)
        and input.is_garbled(readings[i])
        and input.covers(good[i]))
  }

  claim if policy.decide(good) returns decision {
    policy.decide(readings) returns same and same == decision
  }

  same_inputs_are_outside(policy.schema, readings, good, good.size)
  if policy.schema.levels(readings, policy.is_tested) returns :inside(ours)
      and policy.schema.levels(good, policy.is_tested) returns :inside(theirs) {
    prove every node in policy.nodes { ours[node.input] == theirs[node.input] }
    a = policy.steps(ours)
    b = policy.steps(theirs)
    paths_start_alike(policy, a, b, ours, theirs, min(a.size, b.size))
  }
}

proof fn same_inputs_are_outside(schema: Schema, a: [Str], b: [Str], count: Size) {
  require count <= schema.inputs.size, count <= a.size, count <= b.size
  require every i in 0..count {
    schema.inputs[i].is_outside(a[i]) == schema.inputs[i].is_outside(b[i])
  }

  claim schema.outside_among(a, count) == schema.outside_among(b, count)

  if count > 0 { same_inputs_are_outside(schema, a, b, count - 1) }
}

// Two lookups take the same steps if their levels agree wherever a node looks.
proof fn paths_start_alike(
  policy: Policy,
  a: [Step],
  b: [Step],
  ours: [Level],
  theirs: [Level],
  count: Size,
) {
  require policy.is_path(a, ours), policy.is_path(b, theirs), count <= min(a.size, b.size)
  require ours.size == policy.schema.inputs.size, theirs.size == ours.size
  require every node in policy.nodes { ours[node.input] == theirs[node.input] }
  claim every i in 0..count { a[i] == b[i] }

  if count > 0 { paths_start_alike(policy, a, b, ours, theirs, count - 1) }
}
