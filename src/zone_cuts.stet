// Chooses a threshold test where the rows agree on an action, or there are none, but each action
// that would do is banned somewhere.

import ./action_table { ActionTable }
import ./blocks { Block }
import ./cuts { Cut }
import ./layout { Field }
import ./schema { Action, Level }
import ./zones { Zone }

// `cost` estimates the work that the cut leaves.
pub data Choice { input: Int, cut: Cut, cost: F64 }

// Where a zone or one of its gaps starts or ends along a field.
data Edge { level: Level, kind: EdgeKind }
type EdgeKind = start(Action) | end(Action) | gap_start | gap_end

// Returns the best cut on each input that has one. `agreed` has the actions that all of the blocks
// allow. Some input has a cut, since a table is refused if the bans leave a state no action.
pub fn best_for_each_input(
  source: ActionTable,
  blocks: [Block],
  zones: [Zone],
  agreed: [Action],
) -> List<Choice> {
  in_the_way = zones.filter(zone => agreed.has(zone.action))
  var counts = List.filled(source.schema.actions.size, 0)
  for zone in in_the_way { counts[zone.action] += 1 }

  var choices = List<Choice>()
  for input, field in source.layout.fields {
    (cut, cost) =
      best_along(field, blocks, edges_along(field, in_the_way), counts, agreed) else continue
    choices.push(Choice { input, cut, cost })
  }

  choices
}

fn edges_along(field: Field, zones: [Zone]) -> List<Edge> {
  var edges = List<Edge>()
  for zone in zones {
    edges.push(Edge { level: zone.bounds.start(field), kind: :start(zone.action) })
    edges.push(Edge { level: zone.bounds.end(field), kind: :end(zone.action) })
    for gap in zone.gaps {
      if gap.end.mask != field.mask or not zone.bounds.straddles(gap.end) { continue }
      edges.push(Edge { level: field.level(gap.start.bound), kind: :gap_start })
      edges.push(Edge { level: field.level(gap.end.bound), kind: :gap_end })
    }
  }

  edges.sort_by_int(edge => edge.level)
  edges
}

// Sweeps along the field, and tries each edge that has something ending before it and something
// starting after it. No other cut parts anything, and those could go on through all the inputs.
fn best_along(
  field: Field,
  blocks: [Block],
  edges: [Edge],
  counts: [Int],
  agreed: [Action],
) -> (Cut, F64)? {
  var first_end = Int.max_value(), last_start = 0, rows_start = Int.max_value(), rows_end = 0
  for block in blocks {
    start = block.bounds.start(field)
    end = block.bounds.end(field)
    (first_end, last_start) = (min(first_end, end), max(last_start, start))
    (rows_start, rows_end) = (min(rows_start, start), max(rows_end, end))
  }

  for edge in edges {
    match edge.kind {
      :start(_) | :gap_end => last_start = max(last_start, edge.level)
      :end(_) | :gap_start => first_end = min(first_end, edge.level)
    }
  }

  var below = List.filled(counts.size, 0), above = copy counts, best: (Cut, F64)? = none
  for here in edges.chunks_by(edge => edge.level) {
    level = here[0].level
    for edge in here {
      if edge.kind is :end(action) { above[action] -= 1 }
    }

    if first_end <= level <= last_start {
      // A side that loses all the rows is free to use other actions.
      cost_below = if blocks.is_empty() or rows_start < level { work(below, agreed) } else { 0.0 }
      cost_above = if blocks.is_empty() or level < rows_end { work(above, agreed) } else { 0.0 }
      if cost_below + cost_above < (best?.1 else F64.infinity()) {
        best = (Cut(field, level), cost_below + cost_above)
      }
    }

    for edge in here {
      if edge.kind is :start(action) { below[action] += 1 }
    }
  }

  best
}

// Takes the number of zones that each action has on one side of a cut. It's 0 if an agreed action
// has none. The square favors even cuts, so that a long row of zones doesn't make a long chain.
fn work(counts: [Int], agreed: [Action]) -> F64 {
  fewest = agreed.map(action => counts[action]).min() else panic("an action is agreed on")
  F64(fewest) * F64(counts.sum()).powi(2)
}
