// Grows a tree of tests for a set of blocks and zones. Before it adds a test, it looks for a branch
// that's already there and suits them. That's how a choice of actions turns into sharing.

import ./action_sets { ActionSet }
import ./action_table { ActionTable }
import ./block_cuts
import ./blocks { Block, split_blocks }
import ./cuts { Cut }
import ./graph { Draft, Graph, Id }
import ./schema { Action }
import ./sieve { Sieves }
import ./zone_cuts
import ./zones { Zone, split_zones }

// Trying every branch for every new one would be quadratic, so a table with little structure only
// tries the latest ones. This is about how many tries a whole tree may take.
const reuse_tries = 1 << 27

// The best cut may take just a few states off one end, time after time. Below this depth the blocks
// are halved instead, which keeps both the build and the lookups short.
const max_greedy_depth = 24

// A branch isn't reused if it takes more steps than this to show that it keeps out of a zone.
const max_zone_steps = 1 << 12

// Rounding can make a useless cut's gain a little negative, and its logarithm is needed.
const least_gain = 1e-9

// `work` counts steps of about ten nanoseconds. A search is limited by it and not by the clock, so
// that the same table always gives the same image.
pub type Grower {
  source: read ActionTable,
  every_action: ActionSet,
  window: Int,
  pub readonly work: Int = 0,
}

// An input's bias is added to the logarithm of its cuts' gains, so a high one gets it tested early.
pub type Biases = List<F64>

// What to do where the rows agree on an action, and only the bans still call for tests.
pub type BanMethod =
  | zone_cuts       // Make one cut, and go on growing as usual on each side of it.
  | sieves(Sieves)  // Finish the branch with a sieve.

// One try at a graph or a branch. It may reuse vertices before `old_end`, and its own, which start
// at `first_new`. It gives up once the graph is sure to have more than `max_live` live branches.
data Attempt {
  biases: [F64],
  old_end: Id,
  first_new: Id,
  max_live: Int,
  ban_method: BanMethod = :zone_cuts,
  zone_cut_count: Int = 0,
}

// A whole graph, and how many cuts were made only for the bans while it grew.
pub data Grown { draft: Draft, zone_cut_count: Int }

// `part_count` is the number of blocks and zones.
pub fn Grower.new(source: ActionTable, part_count: Size) -> Grower {
  every_action = List.filled_by(source.schema.actions.size, action => Action(action))
  Grower { source, every_action, window: reuse_tries / part_count }
}

// Grows a graph from nothing. Returns none if it would have more than `max_live` branches, or if it
// was to use sieves and they gave up.
pub fn Grower.whole_graph(
  edit self,
  blocks: [Block],
  zones: [Zone],
  biases: Biases,
  max_live: Int,
  take ban_method: BanMethod,
) -> Grown? {
  var graph = Graph(@source.schema.actions.size)
  var attempt = Attempt {
    biases,
    old_end: graph.size(),
    first_new: graph.size(),
    max_live,
    ban_method,
  }

  root = try @grow(edit graph, blocks, zones, edit attempt)
  Grown { draft: graph.merged(root), zone_cut_count: attempt.zone_cut_count }
}

// Tries to find another way to serve what reaches a live branch. If that leaves the graph no
// larger, it's returned, and is held in place of the branch. Only earlier vertices are reused, so
// the caller can swap it in without making a circle.
pub fn Grower.regrow(
  edit self,
  edit graph: Graph,
  id: Id,
  blocks: [Block],
  zones: [Zone],
  biases: Biases,
) -> Id? {
  var attempt = Attempt { biases, old_end: id, first_new: graph.size(), max_live: graph.live_count }
  while graph.is_live(id) { graph.release(id) }

  if @grow(edit graph, blocks, zones, edit attempt) is some(found) {
    // A tie is accepted too, since the new shape may let a later attempt share more.
    new_cost = (graph.live_count, graph.vertices[found].height)
    if new_cost <= (attempt.max_live, graph.vertices[id].height) { return found }
    graph.release(found)
  }

  graph.truncate(attempt.first_new)
  graph.hold(id)
  none
}

// Returns a vertex that gives each state in the blocks an acceptable action and none in a zone its
// banned one, and holds it. Returns none if the attempt gives up.
fn Grower.grow(
  edit self,
  edit graph: Graph,
  blocks: [Block],
  zones: [Zone],
  edit attempt: Attempt,
  depth: Int = 0,
) -> Id? {
  from constants

  if @find_reusable(graph, blocks, zones, attempt) is some(id) {
    graph.hold(id)
    return id
  }

  // This call will add a branch, and so will each of its callers.
  if graph.live_count + depth + 1 > attempt.max_live { return none }

  agreed = @held_back_actions(blocks, zones)
  cut = if agreed.is_empty() {
    @choose_cut(blocks, attempt.biases, depth)
  } else {
    match edit attempt.ban_method {
      :sieves(sieves) => {
        id = try sieves.add(edit graph, agreed, blocks, zones)
        graph.hold(id)
        return id
      }
      :zone_cuts => {
        attempt.zone_cut_count += 1
        @choose_zone_cut(blocks, zones, agreed, attempt.biases)
      }
    }
  }

  (below, at_least) = split_blocks(blocks, cut)
  (zones_below, zones_at_least) = split_zones(zones, cut)
  below_id = try @grow(edit graph, below, zones_below, edit attempt, depth + 1)
  at_least_id = @grow(edit graph, at_least, zones_at_least, edit attempt, depth + 1) else {
    graph.release(below_id)
    return none
  }

  id = graph.add_branch(cut, below_id, at_least_id)
  graph.hold(id)
  graph.release(below_id)
  graph.release(at_least_id)
  id
}

// Returns the actions that would do for all of the blocks but for the zones. If there are none, the
// blocks are cut apart first.
fn Grower.held_back_actions(edit self, blocks: [Block], zones: [Zone]) -> List<Action> {
  if zones.is_empty() { return [] }

  @work += 3 * zones.size
  @every_action.filter(action => blocks.all(block => @source.sets[block.acceptable].has(action)))
}

fn Grower.choose_zone_cut(
  edit self,
  blocks: [Block],
  zones: [Zone],
  agreed: [Action],
  biases: [F64],
) -> Cut {
  @work += (blocks.size + 5 * zones.size + 2 * @source.schema.actions.size) * biases.size
  choices = zone_cuts.best_for_each_input(@source, blocks, zones, agreed)
  best = choices.min_by(choice => (choice.cost, -biases[choice.input]))
  best?.cut else panic("the bans leave every state an action")
}

fn Grower.choose_cut(edit self, blocks: [Block], biases: [F64], depth: Int) -> Cut {
  @work += (3 * blocks.size + 2 * @source.schema.actions.size) * biases.size
  if depth >= max_greedy_depth { return block_cuts.halving(@source.layout.fields, blocks) }

  choices = block_cuts.best_for_each_input(@source, blocks)
  best = choices.max_by(choice => max(choice.gain, least_gain).ln() + biases[choice.input])
  best?.cut else panic("two states can be cut apart")
}

// A leaf or a live branch is free. One that isn't live is a last resort, as it has to be paid for.
fn Grower.find_reusable(
  edit self,
  graph: Graph,
  blocks: [Block],
  zones: [Zone],
  attempt: Attempt,
) -> Id? {
  var hardest = 0
  actions = if blocks.first() is some(first) {
    @source.sets[first.acceptable]
  } else {
    @every_action
  }

  for action in actions {
    id = Id(action)
    if @serves_all(graph, id, blocks, edit hardest) and @avoids_all(graph, id, zones) { return id }
  }

  var last_resort: Id? = none
  for (start, end) in [(graph.action_count, attempt.old_end), (attempt.first_new, graph.size())] {
    for id in Id(max(Int(start), Int(end) - @window - blocks.size))..end {
      if not graph.is_live(id) and last_resort is not none { continue }
      if not @serves_all(graph, id, blocks, edit hardest) { continue }
      if not @avoids_all(graph, id, zones) { continue }
      if graph.is_live(id) { return id }
      last_resort = id
    }
  }

  last_resort
}

// `hardest` is the block that ruled out the last candidate. It's tried first, since it often rules
// out the next one too.
fn Grower.serves_all(edit self, graph: Graph, id: Id, blocks: [Block], edit hardest: Int) -> Bool {
  if blocks.is_empty() { return true }
  if not @serves(graph, id, blocks[hardest]) { return false }
  hardest = blocks.find_where(block => not @serves(graph, id, block)) else return true
  false
}

fn Grower.serves(edit self, graph: Graph, id: Id, block: Block) -> Bool {
  @work += 1
  graph.serves(id, block.bounds, @source.sets[block.acceptable])
}

fn Grower.avoids_all(edit self, graph: Graph, id: Id, zones: [Zone]) -> Bool {
  for zone in zones {
    var steps_left = max_zone_steps
    avoids = graph.avoids(id, zone, zone.bounds, edit steps_left)
    @work += 1 + max_zone_steps - steps_left
    if not avoids { return false }
  }

  true
}
