// The decision graph while it's being searched for. It's laid out for speed, and nothing here is
// trusted: a build checks the finished image against the table.

import ./action_table { ActionSet, ActionTable }
import ./blocks { Block, Cut }
import ./policy { Node, Policy, Target }

// A position in a graph's `vertices`.
pub type Id = u32

// `height` is the most tests on any path from here.
pub data Vertex { cut: Cut, below: Id, at_least: Id, height: u32 }

// The first vertices are the leaves, one for each action, with no use for their fields. The rest
// are branches, which only lead to earlier vertices.
pub type Graph { pub readonly action_count: Id, pub readonly vertices: List<Vertex> }

pub fn Graph.new(action_count: Size) -> Graph {
  leaf = Vertex { cut: Cut { mask: 0, bound: 0 }, below: 0, at_least: 0, height: 0 }
  Graph { action_count: Id(action_count), vertices: List.filled(action_count, leaf) }
}

pub fn Graph.size(self) -> Id { Id(@vertices.size) }

pub fn Graph.add_branch(edit self, cut: Cut, below: Id, at_least: Id) -> Id {
  height = max(@vertices[below].height, @vertices[at_least].height) + 1
  @vertices.push(Vertex { cut, below, at_least, height })
  @size() - 1
}

// Whether lookups from this vertex give an acceptable action for every state in the block.
pub fn Graph.serves(self, from: Id, block: Block, acceptable: ActionSet) -> Bool {
  var at = from, rest = block
  while at >= @action_count {
    vertex = @vertices[at]
    if vertex.cut.is_below(rest.high) {
      at = vertex.below
      continue
    }

    if vertex.cut.part_below(rest) is some(part) {
      if not @serves(vertex.below, part, acceptable) { return false }
      rest = vertex.cut.part_at_least(rest) else panic("its high corner isn't below the cut")
    }

    at = vertex.at_least
  }

  acceptable.has(Int(at))
}

// Returns the graph that's reached from the root, and its new root. Identical branches are merged,
// and a test that leads to one place either way is dropped.
pub fn Graph.merged(self, root: Id) -> (Graph, Id) {
  var is_reached = List.filled(@vertices.size, false)
  is_reached[root] = true
  for id in reverse @action_count..root + 1 {
    if not is_reached[id] { continue }
    is_reached[@vertices[id].below] = true
    is_reached[@vertices[id].at_least] = true
  }

  var merged = Graph(@action_count), known = Map<(u64, u64, Id, Id), Id>()
  var new_ids = List.filled_by(@vertices.size, id => Id(id))
  for id in @action_count..root + 1 {
    if not is_reached[id] { continue }
    cut = @vertices[id].cut
    below = new_ids[@vertices[id].below]
    at_least = new_ids[@vertices[id].at_least]
    new_ids[id] = if below == at_least {
      below
    } else {
      known.get_or_insert_by(
        (cut.mask, cut.bound, below, at_least),
        () => merged.add_branch(cut, below, at_least),
      )
    }
  }

  (merged, new_ids[root])
}

pub fn Graph.to_policy(self, root: Id, source: ActionTable) -> Policy {
  nodes = @vertices[@action_count..].map(vertex => {
    input = source.layout.fields.find_where(field => field.mask == vertex.cut.mask)
      else panic("a cut is made from a field")
    Node {
      input,
      threshold: source.layout.fields[input].level(vertex.cut.bound),
      below: @target(vertex.below),
      at_least: @target(vertex.at_least),
    }
  })

  Policy.of(source.schema, nodes, @target(root)) else panic("branches lead to earlier vertices")
}

fn Graph.target(self, id: Id) -> Target {
  if id < @action_count { :action(id) } else { :node(id - @action_count) }
}
