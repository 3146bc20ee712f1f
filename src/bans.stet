// A ban keeps one action out of a region, whether or not the table lists its states.

import ./layout { Layout, State }
import ./regions { Region }
import ./schema { Action, Level, Schema }

pub data Ban { line_number: Int, action: Action, region: Region }

// It's tried on every row, so it doesn't unpack the state.
pub fn Ban.covers(self, layout: Layout, state: State) -> Bool {
  every i, field in layout.fields { @region.allows(i, field.level(state)) }
}

spec fn is_banned(bans: [Ban], action: Int, levels: [Level]) -> Bool {
  any ban in bans { ban.action == action and ban.region.holds(levels) }
}

spec fn is_dead_end(bans: [Ban], action_count: Int, levels: [Level]) -> Bool {
  every action in 0..action_count { is_banned(bans, action, levels) }
}

spec fn is_in_any(regions: [Region], levels: [Level]) -> Bool {
  any region in regions { region.holds(levels) }
}

// Returns a state in which every action is banned, or none if there isn't one.
pub fn find_dead_end(schema: Schema, bans: [Ban]) -> List<Level>? {
  claim if result is some(levels) {
    schema.is_state(levels) and is_dead_end(bans, schema.actions.size, levels)
  }

  claim if result is none {
    every levels: List<Level> {
      if schema.is_state(levels) { not is_dead_end(bans, schema.actions.size, levels) }
    }
  }

  var hunt = Hunt { bans, clashes: List.filled(schema.actions.size, 0) }
  hunt.find_in(Region.whole(schema), [], none)
}

// A search for a dead end. It takes a ban on each action in turn, for as long as those that it has
// taken overlap. A clash is when taking a ban on one action leaves none on another, and `clashes`
// counts those that each action has had a part in.
type Hunt { bans: [Ban], clashes: List<Int> }

// `searched` has regions that are known to have no dead end. An action's bans may overlap, so
// without it the same states would be searched again for each way of choosing among them. `latest`
// is the action whose ban was taken last.
fn Hunt.find_in(edit self, region: Region, searched: [Region], latest: Action?) -> List<Level>? {
  claim @bans == old @bans and @clashes.size == (old @clashes).size
  claim if result is some(levels) {
    region.holds(levels) and is_dead_end(@bans, @clashes.size, levels)
  }

  claim if result is none {
    every levels: List<Level> {
      if region.holds(levels) and is_dead_end(@bans, @clashes.size, levels) {
        is_in_any(searched, levels)
      }
    }
  }

  var known = searched.filter(other => other.meets(region))
  var rest = copy region
  for other in known {
    invariant every levels: List<Level> {
      if rest.holds(levels) {
        region.holds(levels)
      } else {
        if region.holds(levels) { is_in_any(searched, levels) }
      }
    }

    rest = try rest.trimmed(other)
  }

  action = @next_action(rest) else return rest.example()
  parts =
    @bans.filter_map(ban => if ban.action == action { rest.overlap(ban.region) } else { none })
  if parts.is_empty() and latest is some(other) {
    @clashes[action] += 1
    @clashes[other] += 1
  }

  for at, part in reverse parts {
    // Neither `known` nor the parts that are done have a dead end outside `searched`.
    invariant every levels: List<Level> {
      if is_dead_end(@bans, @clashes.size, levels)
          and (is_in_any(known, levels) or is_in_any(parts[at..], levels)) {
        is_in_any(searched, levels)
      }
    }

    if @find_in(part, known, action) is some(levels) { return levels }
    known.push(part)
  }

  none
}

// Returns an action that no one ban keeps out of the whole region, or none if there isn't one.
//
// One that leaves no choice of bans comes first, and then one with few bans and many clashes. So
// the search learns which actions decide the answer, and stops trying every mix of the others'
// bans.
fn Hunt.next_action(self, region: Region) -> Action? {
  claim if result is some(action) { action < @clashes.size }
  claim if result is none {
    every levels: List<Level> {
      if region.holds(levels) { is_dead_end(@bans, @clashes.size, levels) }
    }
  }

  var counts = List.filled(@clashes.size, 0), is_out = List.filled(@clashes.size, false)
  for ban in @bans {
    invariant every action, out in is_out {
      every levels: List<Level> {
        if out and region.holds(levels) { is_banned(@bans, action, levels) }
      }
    }

    if is_out[ban.action] or not ban.region.meets(region) { continue }
    counts[ban.action] += 1
    is_out[ban.action] = region.is_plainly_within(ban.region)
  }

  open =
    List.filled_by(@clashes.size, action => Action(action)).filter(action => not is_out[action])
  open.min_by(action => F64(counts[action] - 1) / F64(@clashes[action] + 1))
}
