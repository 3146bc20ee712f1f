// The search sees a ban as a zone. Unlike blocks, zones may overlap each other and the rows.
// Cutting them into pieces that don't would turn a dozen bans on 40 inputs into millions.

import ./action_table { ActionTable }
import ./bans { Ban }
import ./cuts { Cut, lowest_bit }
import ./layout { Field, Layout, State }
import ./schema { Action }

// Every state whose levels are all between `low`'s and `high`'s, inclusive.
pub data Bounds { low: State, high: State }

// The labels that a ban skips, as in `x is a or c`. It has those at both ends, in the field's
// place.
pub data Gap { mask: u64, before: u64, after: u64 }

// The states within the bounds, and in none of the gaps, mustn't get the action. No bound is in a
// gap. Every part of one ban has the same number.
pub data Zone { number: Size, action: Action, bounds: Bounds, gaps: List<Gap> }

Bounds is Ordered
Gap is Ordered
Zone is Ordered

// They're sorted, so that the order of the bans can't change the image.
pub fn of_table(source: ActionTable) -> List<Zone> {
  var zones = source.bans.map(ban => of_ban(source.layout, ban)).sorted()
  zones.dedup()
  for i, edit zone in zones { zone.number = i }
  zones
}

fn of_ban(layout: Layout, ban: Ban) -> Zone {
  var low: State = 0, high: State = 0, gaps = List<Gap>()
  for input, field in layout.fields {
    spans = ban.region.spans[input]
    low |= field.place(spans[0].first)
    high |= field.place(spans[spans.size - 1].end - 1)
    for i in 1..spans.size {
      if spans[i - 1].end == spans[i].first { continue }
      before = field.place(spans[i - 1].end - 1)
      gaps.push(Gap { mask: field.mask, before, after: field.place(spans[i].first) })
    }
  }

  Zone { number: 0, action: ban.action, bounds: Bounds { low, high }, gaps }
}

// Takes the bounds of a part of the zone. Returns those of its states that are below the cut and
// those of the others, or none for a side that has no states.
pub fn Zone.sides(self, part: Bounds, cut: Cut) -> (Bounds?, Bounds?) {
  if cut.is_below(part.high) { return (part, none) }
  if not cut.is_below(part.low) { return (none, part) }

  gap = @gaps.first_where(gap => gap.mask == cut.mask and gap.before < cut.bound <= gap.after)
  before = gap?.before else (cut.bound - lowest_bit(cut.mask))
  after = gap?.after else cut.bound
  (
    Bounds { ..part, high: (part.high & ~cut.mask) | before },
    Bounds { ..part, low: (part.low & ~cut.mask) | after },
  )
}

// Returns the cuts at which it starts or ends inside some bounds that hold it. There are none if it
// fills them.
pub fn Zone.outline(self, within: Bounds, fields: [Field]) -> List<Cut> {
  var cuts = List<Cut>()
  for Field { mask, .. } in fields {
    (low, high) = (@bounds.low & mask, @bounds.high & mask)
    if low > (within.low & mask) { cuts.push(Cut { mask, bound: low }) }
    if high < (within.high & mask) { cuts.push(Cut { mask, bound: high + lowest_bit(mask) }) }
  }

  for Gap { mask, before, after } in @gaps {
    if (@bounds.low & mask) < after <= (@bounds.high & mask) {
      cuts.extend([Cut { mask, bound: before + lowest_bit(mask) }, Cut { mask, bound: after }])
    }
  }

  cuts
}

// Returns the parts that are below the cut, and the others.
pub fn split_zones(zones: [Zone], cut: Cut) -> (List<Zone>, List<Zone>) {
  var below = List<Zone>(), at_least = List<Zone>()
  for zone in zones {
    (lower, upper) = zone.sides(zone.bounds, cut)
    if lower is some(bounds) { below.push(Zone { ..zone, bounds }) }
    if upper is some(bounds) { at_least.push(Zone { ..zone, bounds }) }
  }

  (below, at_least)
}

// Returns one zone for each ban, which holds all of its parts. That may take in more of the ban's
// states, but never one that it doesn't cover.
pub fn joined(parts: [Zone], fields: [Field]) -> List<Zone> {
  var zones = List<Zone>()
  for part in parts.sorted_by(zone => zone.number) {
    if edit zones.last() is some(last) and last.number == part.number {
      last.bounds = last.bounds.around(part.bounds, fields)
    } else {
      zones.push(part)
    }
  }

  zones
}

// Returns the least bounds that hold both.
pub fn Bounds.around(self, other: Bounds, fields: [Field]) -> Bounds {
  var low: State = 0, high: State = 0
  for field in fields {
    low |= min(@low & field.mask, other.low & field.mask)
    high |= max(@high & field.mask, other.high & field.mask)
  }

  Bounds { low, high }
}

// These two return its part on one side of a cut that goes through it.
pub fn Bounds.below(self, cut: Cut) -> Bounds {
  Bounds { ..self, high: (@high & ~cut.mask) | (cut.bound - lowest_bit(cut.mask)) }
}

pub fn Bounds.at_least(self, cut: Cut) -> Bounds {
  Bounds { ..self, low: (@low & ~cut.mask) | cut.bound }
}
