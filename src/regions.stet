// Sets of states that put a separate condition on each input. They're never gone through a state at
// a time, since a ban on one of 40 inputs covers half a trillion.

import ./schema { Level, Schema }

// The levels from `first` up to, but not including, `end`.
pub data Span { first: Level, end: Level } where first < end

// They're in order, and don't overlap. `x is a or c` needs more than one.
pub type Spans = List<Span> where it.size > 0

// The states whose level for each input is in one of that input's spans. It's never empty.
pub data Region { spans: List<Spans> }

pub fn Span.has(self, level: Level) -> Bool { @first <= level < @end }

pub fn Span.overlap(self, other: Span) -> Span? {
  first = max(@first, other.first)
  end = min(@end, other.end)
  if first < end { Span { first, end } } else { none }
}

// Returns its levels that come before the other's, and those that come after.
fn Span.without(self, other: Span) -> List<Span> {
  claim every level: Level {
    is_among(level, result) == (@has(level) and not other.has(level))
  }

  var left = List<Span>()
  if @first < other.first {
    left.push(Span { first: @first, end: min(@end, other.first) })
  }

  if other.end < @end { left.push(Span { first: max(@first, other.end), end: @end }) }
  left
}

pub spec fn is_among(level: Level, spans: [Span]) -> Bool {
  any span in spans { span.first <= level < span.end }
}

pub fn Region.whole(schema: Schema) -> Region {
  claim result.spans.size == schema.inputs.size
  claim every levels: List<Level> { result.holds(levels) == schema.is_state(levels) }

  Region { spans: schema.inputs.map(input => Spans([Span { first: 0, end: input.level_count() }])) }
}

pub fn Region.allows(self, input: Size, level: Level) -> Bool {
  claim result == is_among(level, @spans[input])

  @spans[input].any(span => span.has(level))
}

pub fn Region.holds(self, levels: [Level]) -> Bool {
  levels.size == @spans.size and every i, level in levels { @allows(i, level) }
}

// Returns the states whose level for the input is in one of the spans, or none if there aren't any.
pub fn Region.narrowed(self, input: Size, spans: [Span]) -> Region? {
  require input < @spans.size
  claim if result is some(region) { region.spans.size == @spans.size }
  claim every levels: List<Level> {
    (result is some(region) and region.holds(levels))
      == (@holds(levels) and is_among(levels[input], spans))
  }

  kept = try common(@spans[input], spans)
  var region = copy self
  region.spans[input] = kept
  region
}

// Returns the states that are in both, or none if there aren't any.
pub fn Region.overlap(self, other: Region) -> Region? {
  require other.spans.size == @spans.size
  claim every levels: List<Level> {
    (result is some(region) and region.holds(levels)) == (@holds(levels) and other.holds(levels))
  }

  var spans = List<Spans>()
  for i, ours in @spans { spans.push(try common(ours, other.spans[i])) }
  Region { spans }
}

// Whether some state is in both.
pub fn Region.meets(self, other: Region) -> Bool {
  require other.spans.size == @spans.size

  every i, ours in @spans {
    ours.any(span => other.spans[i].any(theirs => span.overlap(theirs) is not none))
  }
}

// Whether each of its spans is within one of the other's, as it is in their overlap.
pub fn Region.is_plainly_within(self, other: Region) -> Bool {
  require other.spans.size == @spans.size
  claim every levels: List<Level> {
    if result and @holds(levels) { other.holds(levels) }
  }

  every i, ours in @spans {
    ours.all(span => other.spans[i].any(theirs => span.overlap(theirs) == span))
  }
}

// Returns its states that the other lacks, or none if there aren't any. If it sticks out of the
// other along several inputs, those states aren't a region, and it's returned whole.
pub fn Region.trimmed(self, other: Region) -> Region? {
  require other.spans.size == @spans.size
  claim every levels: List<Level> {
    if result is some(rest) and rest.holds(levels) {
      @holds(levels)
    } else {
      if @holds(levels) { other.holds(levels) }
    }
  }

  var rest: Region? = none
  for input, ours in @spans {
    invariant every levels: List<Level> {
      if rest is some(found) and found.holds(levels) {
        @holds(levels)
      } else {
        if @holds(levels) {
          every i in 0..input { is_among(levels[i], other.spans[i]) }
        }
      }
    }

    outside = difference(ours, other.spans[input]) else continue
    if rest is not none { return self }
    rest = @narrowed(input, outside)
  }

  rest
}

pub fn Region.example(self) -> List<Level> {
  claim @holds(result)

  @spans.map(spans => spans[0].first)
}

// Returns one of its states whose levels are in the spans, with one for each input, if it has any.
pub fn Region.example_in(self, spans: [Span]) -> List<Level>? {
  require spans.size == @spans.size
  claim if result is some(levels) {
    @holds(levels) and every i, span in spans { span.has(levels[i]) }
  }

  claim if result is none {
    every levels: List<Level> {
      not (@holds(levels) and every i, span in spans { span.has(levels[i]) })
    }
  }

  var levels = List<Level>()
  for i, span in spans {
    ours = try @spans[i].first_where(other => other.overlap(span) is not none)
    levels.push(max(ours.first, span.first))
  }

  levels
}

fn common(ours: [Span], theirs: [Span]) -> Spans? {
  claim every level: Level {
    (result is some(spans) and is_among(level, spans))
      == (is_among(level, ours) and is_among(level, theirs))
  }

  Spans.of(ours.flat_map(span => theirs.filter_map(other => span.overlap(other))))
}

fn difference(ours: [Span], theirs: [Span]) -> Spans? {
  claim every level: Level {
    (result is some(spans) and is_among(level, spans))
      == (is_among(level, ours) and not is_among(level, theirs))
  }

  var left = copy ours
  for done, other in theirs {
    invariant every level: Level {
      is_among(level, left) == (is_among(level, ours) and not is_among(level, theirs[..done]))
    }

    left = left.flat_map(span => span.without(other))
  }

  Spans.of(left)
}
