// A sieve is a branch that gives the first of some actions that isn't banned, and looks at no rows.
//
// A tree that's grown from rows gives up on an action wherever it runs out of them, which saves
// tests there but leaves no two branches alike. A sieve has one branch for each way that the bans
// can still matter, however it's reached, so separate interlocks take one test for each condition.

import ./blocks { Block }
import ./bounds { Bounds }
import ./cuts { Cut }
import ./graph { Graph, Id }
import ./layout { Field }
import ./schema { Action }
import ./zones { Zone, split_zones }

// Tangled bans can make a sieve huge, so a graph's sieves are given up after this many steps.
const max_steps = 1 << 21

// The actions that are left, and the number and the outline of each of their zones. It decides a
// sieve.
data Task { actions: List<Action>, outlines: List<(Size, List<Cut>)> }

// Adds sieves to one graph.
pub type Sieves { fields: [Field], known: Map<Task, Id> = Map(), steps: Int = 0 }

pub fn Sieves.new(fields: [Field]) -> Sieves { Sieves { fields } }

// Returns a vertex that serves the blocks and avoids the zones, or none if it gave up. All of the
// blocks allow the `agreed` actions, so a sieve that starts with one gives it to them.
pub fn Sieves.add(
  edit self,
  edit graph: Graph,
  agreed: [Action],
  blocks: [Block],
  zones: [Zone],
) -> Id? {
  require agreed.size > 0, zones.size > 0

  var counts = List.filled(graph.action_count, 0)
  for zone in zones { counts[zone.action] += 1 }
  first = agreed.min_by(action => counts[action]) else panic("an action is agreed on")
  var actions = List.filled_by(counts.size, action => Action(action))
  actions.sort_by(action => (action != first, counts[action]))
  if actions.find_where(action => counts[action] == 0) is some(last) { actions.truncate(last + 1) }

  // The last action needs no test, since the bans leave every state one.
  tested = Set.of(actions[..actions.size - 1])
  var within = zones[0].bounds
  for zone in zones { within = within.around(zone.bounds, @fields) }
  for block in blocks { within = within.around(block.bounds, @fields) }

  @grow(edit graph, actions, zones.filter(zone => tested.has(zone.action)), within)
}

fn Sieves.grow(
  edit self,
  edit graph: Graph,
  actions: [Action],
  zones: [Zone],
  within: Bounds,
) -> Id? {
  outlines = zones.map(zone => (zone.number, zone.outline(within, @fields)))
  @steps += outlines.sum(((_, cuts)) => @fields.size + cuts.size)
  if @steps > max_steps { return none }

  var in_the_way = List<[Cut]>()
  for i, zone in zones {
    if zone.action == actions[0] { in_the_way.push(outlines[i].1) }
  }

  nearest = in_the_way.min_by(cuts => cuts.size) else return Id(actions[0])
  if nearest.is_empty() {
    return @grow(edit graph, actions[1..], zones.filter(zone => zone.action != actions[0]), within)
  }

  cut = choose_cut(nearest, in_the_way.flat_map(cuts => cuts))
  task = Task { actions: copy actions, outlines }
  if @known.get(task) is some(id) { return id }

  (below, at_least) = split_zones(zones, cut)
  below_id = try @grow(edit graph, actions, below, within.below(cut))
  at_least_id = try @grow(edit graph, actions, at_least, within.at_least(cut))
  id = graph.add_branch(cut, below_id, at_least_id)
  @known[task] = id
  id
}

// It goes on with the zone that's nearest to being settled, and tests the input of that zone's that
// has the most cuts in all. Halving those keeps a long row of zones from making a long chain.
fn choose_cut(nearest: [Cut], all: [Cut]) -> Cut {
  masks = Set.of(nearest.map(cut => cut.mask)).keys()
  mask = masks.max_by(mask => all.count(cut => cut.mask == mask)) else panic("it has a cut")
  along = all.filter(cut => cut.mask == mask).sorted_by(cut => cut.bound)
  along[along.size / 2]
}
