// The search sees a ban as a zone. Unlike blocks, zones may overlap each other and the rows.
// Cutting them into pieces that don't would turn a dozen bans on 40 inputs into millions.

import ./action_table { ActionTable }
import ./bans { Ban }
import ./bounds { Bounds }
import ./cuts { Cut }
import ./layout { Field, Layout, State }
import ./schema { Action }

// The labels that a ban skips, as in `x is a or c`. They lie between two cuts on one input.
pub data Gap { start: Cut, end: Cut }

// The states within the bounds, and in none of the gaps, mustn't get the action. No bound is in a
// gap. Every part of one ban has the same number.
pub data Zone { number: Size, action: Action, bounds: Bounds, gaps: List<Gap> }

Gap is Ordered
Zone is Ordered

// They're sorted, so that the order of the bans can't change the image.
pub fn of_table(source: ActionTable) -> List<Zone> {
  var zones = source.bans.map(ban => of_ban(source.layout, ban)).sorted()
  zones.dedup()
  for i, edit zone in zones { zone.number = i }
  zones
}

fn of_ban(layout: Layout, ban: Ban) -> Zone {
  var low: State = 0, high: State = 0, gaps = List<Gap>()
  for input, field in layout.fields {
    spans = ban.region.spans[input]
    low |= field.place(spans[0].first)
    high |= field.place(spans[spans.size - 1].end - 1)
    for i in 1..spans.size {
      if spans[i - 1].end == spans[i].first { continue }
      gaps.push(Gap { start: Cut(field, spans[i - 1].end), end: Cut(field, spans[i].first) })
    }
  }

  Zone { number: 0, action: ban.action, bounds: Bounds { low, high }, gaps }
}

// Takes the bounds of a part of the zone. Returns those of its states that are below the cut and
// those of the others, or none for a side that has no states. With many bans, most of a
// search's time is spent here, which is why it's inline.
pub inline fn Zone.sides(self, part: Bounds, cut: Cut) -> (Bounds?, Bounds?) {
  if not part.straddles(cut) { return part.sides(cut) }

  // A cut in a gap leaves the gap to neither side.
  gap = @gaps.first_where(
    gap => gap.start.mask == cut.mask and gap.start.bound <= cut.bound <= gap.end.bound
  )
  (part.below(gap?.start else cut), part.at_least(gap?.end else cut))
}

// Returns the cuts at which it starts or ends inside some bounds that hold it. There are none if it
// fills them.
pub fn Zone.outline(self, within: Bounds, fields: [Field]) -> List<Cut> {
  var cuts = List<Cut>()
  for field in fields {
    (start, end) = (@bounds.start(field), @bounds.end(field))
    if start > within.start(field) { cuts.push(Cut(field, start)) }
    if end < within.end(field) { cuts.push(Cut(field, end)) }
  }

  for gap in @gaps {
    if @bounds.straddles(gap.end) { cuts.extend([gap.start, gap.end]) }
  }

  cuts
}

// Returns the parts that are below the cut, and the others.
pub fn split_zones(zones: [Zone], cut: Cut) -> (List<Zone>, List<Zone>) {
  var below = List<Zone>(), at_least = List<Zone>()
  for zone in zones {
    (lower, upper) = zone.sides(zone.bounds, cut)
    if lower is some(bounds) { below.push(Zone { ..zone, bounds }) }
    if upper is some(bounds) { at_least.push(Zone { ..zone, bounds }) }
  }

  (below, at_least)
}

// Returns one zone for each ban, which holds all of its parts. That may take in more of the ban's
// states, but never one that it doesn't cover.
pub fn joined(parts: [Zone], fields: [Field]) -> List<Zone> {
  var zones = List<Zone>()
  for part in parts.sorted_by(zone => zone.number) {
    if edit zones.last() is some(last) and last.number == part.number {
      last.bounds = last.bounds.around(part.bounds, fields)
    } else {
      zones.push(part)
    }
  }

  zones
}
