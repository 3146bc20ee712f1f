// A ban keeps one action out of a region, whether or not the table lists its states.

import ./layout { Layout, State }
import ./regions { Region }
import ./schema { Action, Level, Schema }

pub data Ban { line_number: Int, action: Action, region: Region }

// It's tried on every row, so it doesn't unpack the state.
pub fn Ban.covers(self, layout: Layout, state: State) -> Bool {
  every i, field in layout.fields { @region.allows(i, field.level(state)) }
}

// Returns a state in which every action is banned, or none if there isn't one. It takes a ban on
// each action in turn, for as long as those that it has taken overlap.
pub fn find_dead_end(schema: Schema, bans: [Ban]) -> List<Level>? {
  var pending: List<Region> = [Region.whole(schema)]
  while pending.pop() is some(region) {
    parts = fewest_banned_parts(schema, bans, region) else return region.example()
    pending.append(parts)
  }

  none
}

// Returns the parts of the region where one action is banned, for the action that has the fewest.
// That skips each action that one ban keeps out of all of it, and is none if that leaves no action.
fn fewest_banned_parts(schema: Schema, bans: [Ban], region: Region) -> List<Region>? {
  var fewest: List<Region>? = none
  for action in 0..schema.actions.size {
    parts =
      bans.filter_map(ban => if ban.action == action { region.overlap(ban.region) } else { none })
    if parts.has(region) { continue }
    if fewest is some(others) and others.size <= parts.size { continue }
    fewest = parts
  }

  fewest
}
