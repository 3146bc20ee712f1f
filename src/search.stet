// Searches for a small decision graph that gives every listed state an acceptable action, and no
// state a banned one.
//
// The order in which the inputs are tested decides how much can be shared, and no rule predicts it.
// So a search first grows whole graphs with different biases among the inputs. Then it goes over
// the best one again and again, regrowing each branch from what the rest of the graph has to offer.
//
// It sees the rows as blocks and the bans as zones, and usually keeps out of the zones by one cut
// at a time. If most of its first graph's tests are such cuts, it also grows that graph with sieves
// in their place (see sieve.stet), and goes on from the smaller of the two.

import parallel
import random { Rng }
import ./action_table { ActionTable }
import ./blocks { Block, split_blocks }
import ./graph { Draft, Graph, Id }
import ./grower { Biases, Grower }
import ./policy { Policy }
import ./sieve { Sieves }
import ./zones { Zone, split_zones }

// With 0, each search keeps the first graph that it grows.
pub type Effort = u16

// This isn't the number of cores, since the image mustn't depend on the machine.
const search_count = 4

// For each unit of effort, a search gets this much work. Each of its two stages also ends after so
// many rounds in a row that saved nothing, which is what stops it on a small table.
const work_per_effort = 400_000_000
const patience_per_effort = 20

// The largest standard deviation of a change to a bias. It's enough to put the inputs in any order.
const max_spread = 6.0

pub fn find_policy(source: ActionTable, effort: Effort) -> Policy {
  all = blocks.of_table(source)
  banned = zones.of_table(source)
  drafts =
    parallel.filled_by(search_count, number => Search(source, all, banned, effort, number).run())
  best = drafts.min_by(draft => draft.cost()) else panic("there's more than one search")
  best.to_policy(source)
}

type Search {
  source: read ActionTable,
  blocks: [Block],
  zones: [Zone],
  grower: Grower,
  rng: Rng,
  biases: Biases,  // These gave the best whole graph so far.
  work_limit: Int,
  patience: Int,
}

// Search 0 starts with no bias. Each later one leans further toward testing coarse inputs first.
fn Search.new(
  source: ActionTable,
  blocks: [Block],
  zones: [Zone],
  effort: Effort,
  number: Int,
) -> Search {
  Search {
    source,
    blocks,
    zones,
    grower: Grower(source, blocks.size + zones.size),
    rng: random.new(number),
    biases: source.schema.inputs.map(input => -F64(number) * F64(input.level_count()).ln()),
    work_limit: Int(effort) * work_per_effort,
    patience: Int(effort) * patience_per_effort,
  }
}

fn Search.run(take self) -> Draft {
  var search = self
  var draft = search.best_whole_graph(), idle_rounds = 0
  while idle_rounds < search.patience and search.grower.work < search.work_limit {
    size = draft.graph.live_count
    draft = search.regrow_each_branch(draft)
    idle_rounds = if draft.graph.live_count < size { 0 } else { idle_rounds + 1 }
  }

  draft
}

// Sieves are only worth a second graph if most of the tests are there for the bans.
fn Search.first_graph(edit self) -> Draft {
  grown = @grower.whole_graph(@blocks, @zones, @biases, Int.max_value(), :zone_cuts)
    else panic("it has no limit")
  size = grown.draft.graph.live_count
  if 2 * grown.zone_cut_count <= size { return grown.draft }

  sieved = @sieved_graph(size) else return grown.draft
  if sieved.graph.live_count < size { sieved } else { grown.draft }
}

// It has a grower of its own, so that its work doesn't come out of the effort. A search that throws
// this graph away then finds just what it would have found without trying it. The time is still
// bounded, since it's tried only once and the sieves limit their own steps.
fn Search.sieved_graph(self, max_live: Int) -> Draft? {
  var grower = Grower(@source, @blocks.size + @zones.size)
  sieves = Sieves(@source.layout.fields)
  grown = try grower.whole_graph(@blocks, @zones, @biases, max_live, :sieves(sieves))
  grown.draft
}

fn Search.best_whole_graph(edit self) -> Draft {
  var best = @first_graph(), idle_rounds = 0
  while idle_rounds < @patience and @grower.work < @work_limit / 3 {
    idle_rounds += 1
    biases = @random_biases()
    size = best.graph.live_count
    grown = @grower.whole_graph(@blocks, @zones, biases, size - 1, :zone_cuts) else continue
    if grown.draft.graph.live_count < size {
      (best, @biases, idle_rounds) = (grown.draft, biases, 0)
    }
  }

  best
}

// Half are variations on the best so far, and half start afresh.
fn Search.random_biases(edit self) -> Biases {
  share = if @rng.chance(0.5) { 1.0 } else { 0.0 }
  spread = @rng.float() * max_spread
  var biases = copy @biases
  for edit bias in biases { bias = bias * share + @rng.normal() * spread }
  biases
}

// It goes from the root down, so by a branch's turn, every block and zone that will reach it has
// been found.
fn Search.regrow_each_branch(edit self, take draft: Draft) -> Draft {
  var graph = take draft.graph, replaced = Map<Id, Id>()
  var arrivals = List.filled(graph.size(), List<Block>())
  var zone_arrivals = List.filled(graph.size(), List<Zone>())
  arrivals[draft.root] = copy @blocks
  zone_arrivals[draft.root] = copy @zones
  for id in reverse graph.action_count..draft.root + 1 {
    if @grower.work >= @work_limit { break }
    reaching = replace(edit arrivals[id], [])
    banned = zones.joined(replace(edit zone_arrivals[id], []), @source.layout.fields)
    if reaching.is_empty() and banned.is_empty() { continue }

    first_new = graph.size()
    other = @grower.regrow(edit graph, id, reaching, banned, @random_biases())
    if other is some(found) { replaced[id] = found }
    pass_down(graph, other else id, id, reaching, edit arrivals)

    zone_arrivals.grow_to(graph.size(), [])
    zone_arrivals[other else id].append(banned)
    for at in reverse first_new..graph.size() { @pass_zones_on(graph, at, edit zone_arrivals) }
    @pass_zones_on(graph, id, edit zone_arrivals)
  }

  graph.merged(draft.root, replaced)
}

// A zone may take every path through the graph, so its parts are joined at each branch.
fn Search.pass_zones_on(self, graph: Graph, at: Id, edit arrivals: [List<Zone>]) {
  vertex = graph.vertices[at]
  arrived = zones.joined(replace(edit arrivals[at], []), @source.layout.fields)
  (below, at_least) = split_zones(arrived, vertex.cut)
  arrivals[vertex.below].append(below)
  arrivals[vertex.at_least].append(at_least)
}

// Sends blocks from `at` to the branches before `turn`, which are those whose turn is still to
// come.
fn pass_down(
  graph: Graph,
  at: Id,
  turn: Id,
  take blocks: List<Block>,
  edit arrivals: [List<Block>],
) {
  if at < graph.action_count or blocks.is_empty() { return }
  if at < turn { return arrivals[at].append(blocks) }

  vertex = graph.vertices[at]
  (below, at_least) = split_blocks(blocks, vertex.cut)
  pass_down(graph, vertex.below, turn, below, edit arrivals)
  pass_down(graph, vertex.at_least, turn, at_least, edit arrivals)
}
