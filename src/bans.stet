// A ban keeps one action out of a region, whether or not the table lists its states.

import ./layout { Layout, State }
import ./regions { Region }
import ./schema { Action, Level, Schema }

pub data Ban { line_number: Int, action: Action, region: Region }

// It's tried on every row, so it doesn't unpack the state.
pub fn Ban.covers(self, layout: Layout, state: State) -> Bool {
  every i, field in layout.fields { @region.allows(i, field.level(state)) }
}

// Returns a state in which every action is banned, or none if there isn't one.
pub fn find_dead_end(schema: Schema, bans: [Ban]) -> List<Level>? {
  Hunt { bans, action_count: schema.actions.size }.find_in(Region.whole(schema), [])
}

// A search for a dead end. It takes a ban on each action in turn, for as long as those that it has
// taken overlap.
type Hunt { bans: [Ban], action_count: Size }

// `searched` has regions that are known to have no dead end. An action's bans may overlap, so
// without it the same states would be searched again for each way of choosing among them.
fn Hunt.find_in(self, region: Region, searched: [Region]) -> List<Level>? {
  var rest = copy region
  for other in searched { rest = try rest.trimmed(other) }

  action = @next_action(rest) else return rest.example()
  var known = searched.filter(other => other.meets(rest))
  for ban in @bans {
    if ban.action != action { continue }
    part = rest.overlap(ban.region) else continue
    if @find_in(part, known) is some(levels) { return levels }
    known.push(part)
  }

  none
}

// Returns the action that has the fewest bans in the region. It skips each action that one ban
// keeps out of all of it, and is none if that leaves no action.
fn Hunt.next_action(self, region: Region) -> Action? {
  var counts = List.filled(@action_count, 0), is_out = List.filled(@action_count, false)
  for ban in @bans {
    if is_out[ban.action] or not ban.region.meets(region) { continue }
    counts[ban.action] += 1
    is_out[ban.action] = region.is_plainly_within(ban.region)
  }

  open =
    List.filled_by(@action_count, action => Action(action)).filter(action => not is_out[action])
  open.min_by(action => counts[action])
}
