// The decision graph while it's being searched for. It's laid out for speed, and nothing here is
// trusted: a build checks the finished image against the table.

import ./action_sets { ActionSet }
import ./action_table { ActionTable }
import ./bounds { Bounds }
import ./cuts { Cut }
import ./policy { Node, Policy, Target }
import ./zones { Zone }

// A position in a graph's `vertices`.
pub type Id = u32

// `height` is the most tests on any path from here.
pub data Vertex { cut: Cut, below: Id, at_least: Id, height: u32 }

// The first vertices are the leaves, one for each action, with no use for their fields. The rest
// are branches, which only lead to earlier vertices.
//
// A vertex is live while a caller holds it, or a live branch leads to it. So `live_count` says what
// a change would cost or save, with all sharing taken into account.
pub type Graph {
  pub readonly action_count: Id,
  pub readonly vertices: List<Vertex>,
  use_counts: List<u32>,
  pub readonly live_count: Int = 0,  // Leaves are free, and aren't counted.
}

// A whole graph with nothing to spare. Its root is held, and its branches are in order of height.
pub data Draft { graph: Graph, root: Id }

pub fn Graph.new(action_count: Size) -> Graph {
  leaf = Vertex { cut: Cut { mask: 0, bound: 0 }, below: 0, at_least: 0, height: 0 }
  Graph {
    action_count: Id(action_count),
    vertices: List.filled(action_count, leaf),
    use_counts: List.filled(action_count, u32(0)),
  }
}

pub fn Graph.size(self) -> Id { Id(@vertices.size) }

pub fn Graph.add_branch(edit self, cut: Cut, below: Id, at_least: Id) -> Id {
  height = max(@vertices[below].height, @vertices[at_least].height) + 1
  @vertices.push(Vertex { cut, below, at_least, height })
  @use_counts.push(0)
  @size() - 1
}

// Forgets the latest branches, none of which may be live.
pub fn Graph.truncate(edit self, size: Id) {
  @vertices.truncate(size)
  @use_counts.truncate(size)
}

pub fn Graph.is_live(self, id: Id) -> Bool { @use_counts[id] > 0 }

pub fn Graph.hold(edit self, id: Id) {
  @use_counts[id] += 1
  if @use_counts[id] > 1 or id < @action_count { return }
  @live_count += 1
  @hold(@vertices[id].below)
  @hold(@vertices[id].at_least)
}

pub fn Graph.release(edit self, id: Id) {
  @use_counts[id] -= 1
  if @use_counts[id] > 0 or id < @action_count { return }
  @live_count -= 1
  @release(@vertices[id].below)
  @release(@vertices[id].at_least)
}

// Whether lookups from this vertex give an acceptable action for every state within the bounds.
pub fn Graph.serves(self, from: Id, bounds: Bounds, acceptable: ActionSet) -> Bool {
  var at = from, rest = bounds
  while at >= @action_count {
    vertex = @vertices[at]
    if vertex.cut.is_below(rest.high) {
      at = vertex.below
      continue
    }

    if rest.straddles(vertex.cut) {
      if not @serves(vertex.below, rest.below(vertex.cut), acceptable) { return false }
      rest = rest.at_least(vertex.cut)
    }

    at = vertex.at_least
  }

  acceptable.has(Int(at))
}

// Whether lookups from this vertex are sure to keep the zone's action out of that part of it. A
// zone can take more paths than there's time to follow, so it gives up when it has no steps left.
pub fn Graph.avoids(self, from: Id, zone: Zone, part: Bounds, edit steps_left: Int) -> Bool {
  if from < @action_count { return Int(from) != zone.action }
  if steps_left == 0 { return false }

  steps_left -= 1
  vertex = @vertices[from]
  (below, at_least) = zone.sides(part, vertex.cut)
  if below is some(side) and not @avoids(vertex.below, zone, side, edit steps_left) { return false }
  side = at_least else return true
  @avoids(vertex.at_least, zone, side, edit steps_left)
}

// Returns the part of the graph that's reached from the root, with each key of `replaced` swapped
// for its value. Identical branches are merged, and a test that leads to one place either way is
// dropped.
pub fn Graph.merged(self, root: Id, replaced: Map<Id, Id> = Map()) -> Draft {
  var merger = Merger { new_ids: List.filled(@vertices.size, none), into: Graph(@action_count) }
  merged_root = merger.add(self, replaced, root)
  merger.into.sorted_by_height(merged_root)
}

type Merger { into: Graph, new_ids: List<Id?>, known: Map<(u64, u64, Id, Id), Id> = Map() }

fn Merger.add(edit self, from: Graph, replaced: Map<Id, Id>, id: Id) -> Id {
  if id < from.action_count { return id }
  if @new_ids[id] is some(new_id) { return new_id }
  if replaced.get(id) is some(other) { return @add(from, replaced, other) }

  cut = from.vertices[id].cut
  below = @add(from, replaced, from.vertices[id].below)
  at_least = @add(from, replaced, from.vertices[id].at_least)
  new_id = if below == at_least {
    below
  } else {
    @known.get_or_insert_by(
      (cut.mask, cut.bound, below, at_least),
      () => @into.add_branch(cut, below, at_least),
    )
  }

  @new_ids[id] = new_id
  new_id
}

// With the lowest branches first, a search for one to reuse finds the quickest.
fn Graph.sorted_by_height(self, root: Id) -> Draft {
  ids = List.filled_by(@vertices.size, id => Id(id))
  var order = copy ids[@action_count..], new_ids = copy ids, sorted = Graph(@action_count)
  order.sort_by_int(id => Int(@vertices[id].height))
  for id in order {
    vertex = @vertices[id]
    new_ids[id] = sorted.add_branch(vertex.cut, new_ids[vertex.below], new_ids[vertex.at_least])
  }

  sorted.hold(new_ids[root])
  Draft { graph: sorted, root: new_ids[root] }
}

// The size comes first, and the height settles a tie.
pub fn Draft.cost(self) -> (Int, u32) { (@graph.live_count, @graph.vertices[@root].height) }

pub fn Draft.to_policy(self, source: ActionTable) -> Policy {
  nodes = @graph.vertices[@graph.action_count..].map(vertex => {
    input = source.layout.fields.find_where(field => field.mask == vertex.cut.mask)
      else panic("a cut is made from a field")
    Node {
      input,
      threshold: source.layout.fields[input].level(vertex.cut.bound),
      below: @graph.target(vertex.below),
      at_least: @graph.target(vertex.at_least),
    }
  })

  Policy.of(source.schema, nodes, @graph.target(@root))
    else panic("branches lead to earlier vertices")
}

fn Graph.target(self, id: Id) -> Target {
  if id < @action_count { :action(id) } else { :node(id - @action_count) }
}
