// Sets of states that put a separate condition on each input. They're never gone through a state at
// a time, since a ban on one of 40 inputs covers half a trillion.

import ./schema { Level, Schema }

// The levels from `first` up to, but not including, `end`.
pub data Span { first: Level, end: Level } where first < end

// They're in order, and don't overlap. `x is a or c` needs more than one.
pub type Spans = List<Span> where it.size > 0

// The states whose level for each input is in one of that input's spans. It's never empty.
pub data Region { spans: List<Spans> }

pub fn Span.has(self, level: Level) -> Bool { @first <= level < @end }

pub fn Span.overlap(self, other: Span) -> Span? {
  first = max(@first, other.first)
  end = min(@end, other.end)
  if first < end { Span { first, end } } else { none }
}

pub spec fn is_among(level: Level, spans: [Span]) -> Bool {
  any span in spans { span.first <= level < span.end }
}

pub fn Region.whole(schema: Schema) -> Region {
  claim result.spans.size == schema.inputs.size
  claim every levels: List<Level> { result.holds(levels) == schema.is_state(levels) }

  Region { spans: schema.inputs.map(input => Spans([Span { first: 0, end: input.level_count() }])) }
}

pub fn Region.allows(self, input: Size, level: Level) -> Bool {
  claim result == is_among(level, @spans[input])

  @spans[input].any(span => span.has(level))
}

pub fn Region.holds(self, levels: [Level]) -> Bool {
  levels.size == @spans.size and every i, level in levels { @allows(i, level) }
}

// Returns the states whose level for the input is in one of the spans, or none if there aren't any.
pub fn Region.narrowed(self, input: Size, spans: [Span]) -> Region? {
  require input < @spans.size
  claim if result is some(region) { region.spans.size == @spans.size }
  claim every levels: List<Level> {
    (result is some(region) and region.holds(levels))
      == (@holds(levels) and is_among(levels[input], spans))
  }

  kept = try common(@spans[input], spans)
  var region = copy self
  region.spans[input] = kept
  region
}

// Returns the states that are in both, or none if there aren't any.
pub fn Region.overlap(self, other: Region) -> Region? {
  require other.spans.size == @spans.size
  claim every levels: List<Level> {
    (result is some(region) and region.holds(levels)) == (@holds(levels) and other.holds(levels))
  }

  var spans = List<Spans>()
  for i, ours in @spans { spans.push(try common(ours, other.spans[i])) }
  Region { spans }
}

pub fn Region.example(self) -> List<Level> {
  claim @holds(result)

  @spans.map(spans => spans[0].first)
}

// Returns one of its states whose levels are in the spans, with one for each input, if it has any.
pub fn Region.example_in(self, spans: [Span]) -> List<Level>? {
  require spans.size == @spans.size
  claim if result is some(levels) {
    @holds(levels) and every i, span in spans { span.has(levels[i]) }
  }

  claim if result is none {
    every levels: List<Level> {
      not (@holds(levels) and every i, span in spans { span.has(levels[i]) })
    }
  }

  var levels = List<Level>()
  for i, span in spans {
    ours = try @spans[i].first_where(other => other.overlap(span) is not none)
    levels.push(max(ours.first, span.first))
  }

  levels
}

fn common(ours: [Span], theirs: [Span]) -> Spans? {
  claim every level: Level {
    (result is some(spans) and is_among(level, spans))
      == (is_among(level, ours) and is_among(level, theirs))
  }

  Spans.of(ours.flat_map(span => theirs.filter_map(other => span.overlap(other))))
}
