// Tables and policies for the tests of other modules.

import ./action_table { ActionTable }
import ./policy { Node, Policy, Target }
import ./schema { Level }
import ./table_reader { Reader }

pub const small_head = """
  input temperature 17..20 step 0.5
  input equipment idle heating
  actions off low high
  fallback off
  temperature,equipment,actions

  """

// Returns a table's lines up to its rows. Each of its inputs is either 0 for off or 1 for on.
pub fn on_or_off_head(names: [Text], declarations: Str) -> Text {
  inputs = names.map(name => "input {name} 0..1\n").join("")
  "{inputs}{declarations}\n{names.join(",")},actions\n"
}

pub fn read_table(text: Str) -> ActionTable {
  var reader = Reader()
  for line in text.lines() { reader.add_line(line) }
  reader.finish()
}

// Adds the declaration and the closing line to a table that has no blank lines or comments.
pub fn counted(text: Str) -> Text {
  row_count = text.lines().count(line => line.has(',')) - 1
  "rows counted\n{text}rows {row_count}\n"
}

// It's off from 19 degrees. Below that it's low, or high below 18 if it's already heating.
pub fn small_policy() -> Policy {
  nodes = [
    Node { input: 0, threshold: 2, below: :action(2), at_least: :action(1) },
    Node { input: 1, threshold: 1, below: :action(1), at_least: :node(0) },
    Node { input: 0, threshold: 4, below: :node(1), at_least: :action(0) },
  ]

  Policy.of(read_table(small_head + "18,idle,low").schema, nodes, :node(2)) else panic("it's valid")
}

// A small table of any shape, for generated tests. Its states are taken in order, and each run
// gives the acceptable actions of the next few, one bit for each action. A state with no bits is
// left out.
pub data Sketch { sizes: [SketchSize; 3], runs: List<Run> }
pub data Run { length: Int where 1 <= it <= 9, actions: Int where 0 <= it <= 15 }
pub type SketchSize = Int where 1 <= it <= 6

pub data SketchState { levels: List<Level>, actions: Int }

pub const sketch_inputs: List<Text> = ["trend", "hour", "mode"]
pub const sketch_actions: List<Text> = ["off", "low", "high", "boost"]

// Returns every state, listed or not. The first is always listed, since a table can't be empty.
pub fn Sketch.states(self) -> List<SketchState> {
  pattern = [1] + @runs.flat_map(run => List.filled(run.length, run.actions))
  var states = List<SketchState>()
  for a in 0..@sizes[0] {
    for b in 0..@sizes[1] {
      for c in 0..@sizes[2] {
        states.push(SketchState { levels: [a, b, c], actions: pattern[states.size % pattern.size] })
      }
    }
  }

  states
}

// No input's values are its levels, so that mixing the two up is noticed.
pub fn SketchState.readings(self) -> List<Text> {
  ["{F64(@levels[0]) / 2.0 - 1.0}", "{@levels[1] + 7}", "mode{@levels[2]}"]
}

pub fn SketchState.accepts(self, action: Int) -> Bool { ((@actions >> action) & 1) == 1 }

pub fn Sketch.table_text(self) -> Text {
  var text = """
    input trend -1..{F64(@sizes[0] - 1) / 2.0 - 1.0} step 0.5
    input hour 7..{@sizes[1] + 6}
    input mode {List.filled_by(@sizes[2], i => "mode{i}").join(" ")}
    actions {sketch_actions.join(" ")}
    fallback low
    trend,hour,mode,actions

    """
  for state in @states() {
    names = [0, 1, 2, 3].filter(i => state.accepts(i)).map(i => sketch_actions[i])
    if state.actions != 0 { text.add("{state.readings().join(",")},{names.join(" ")}\n") }
  }

  text
}

// Any graph at all for a sketch's schema, including ones that no search would make.
pub fn Sketch.random_policy(self, picks: [[u8; 4]]) -> Policy {
  schema = read_table(@table_text()).schema
  var nodes = List<Node>(), targets: List<Target> = [:action(0), :action(1), :action(2), :action(3)]
  for [input_pick, threshold_pick, below_pick, at_least_pick] in picks {
    input = Int(input_pick) % 3
    if @sizes[input] == 1 { continue }

    // Small picks choose recent nodes, which makes long paths.
    nodes.push(Node {
      input,
      threshold: Int(threshold_pick) % (@sizes[input] - 1) + 1,
      below: targets[targets.size - 1 - Int(below_pick) % targets.size],
      at_least: targets[targets.size - 1 - Int(at_least_pick) % targets.size],
    })

    targets.push(:node(nodes.size - 1))
  }

  Policy.of(schema, nodes, targets[targets.size - 1]) else panic("it's valid")
}

// A ban for any sketch. Each pick stands for one of its input's levels, and may be in a condition.
// `modes` has a bit for each mode that it names.
pub data SketchBan {
  action: Int where 0 <= it <= 3,
  picks: [(u8, u8)?; 2],
  modes: Int where 0 <= it <= 63,
  is_reversed: Bool,
}

// Returns the lowest and the highest level that it covers, of the trend or the hour.
fn SketchBan.bounds(self, sketch: Sketch, input: Int) -> (Int, Int) {
  size = sketch.sizes[input]
  (a, b) = @picks[input] else return (0, size - 1)
  (min(Int(a) % size, Int(b) % size), max(Int(a) % size, Int(b) % size))
}

fn SketchBan.named_modes(self, sketch: Sketch) -> List<Int> {
  List.filled_by(sketch.sizes[2], mode => mode).filter(mode => ((@modes >> mode) & 1) == 1)
}

pub fn SketchBan.covers(self, sketch: Sketch, state: SketchState) -> Bool {
  for input in 0..2 {
    (low, high) = @bounds(sketch, input)
    if not (low <= state.levels[input] <= high) { return false }
  }

  modes = @named_modes(sketch)
  modes.is_empty() or modes.has(state.levels[2])
}

pub fn SketchBan.line(self, sketch: Sketch) -> Text {
  var conditions = List<Text>()
  for input, name in ["trend", "hour"] {
    if @picks[input] is none { continue }
    (low, high) = @bounds(sketch, input)
    first = SketchState { levels: [low, low, 0], actions: 0 }.readings()[input]
    end = SketchState { levels: [high + 1, high + 1, 0], actions: 0 }.readings()[input]
    if high + 1 == sketch.sizes[input] {
      conditions.push("{name} >= {first}")
    } else if @is_reversed {
      conditions.extend(["{name} >= {first}", "{name} < {end}"])
    } else {
      conditions.push(if low == 0 { "{name} < {end}" } else { "{first} <= {name} < {end}" })
    }
  }

  var modes = @named_modes(sketch).map(mode => "mode{mode}")
  if @is_reversed { modes.reverse() }
  if modes.pop() is some(last) {
    conditions.push("mode is {if modes.is_empty() { "" } else { modes.join(", ") + " or " }}{last}")
  }

  if @is_reversed { conditions.reverse() }
  start = "never {sketch_actions[@action]}"
  if conditions.is_empty() { start } else { "{start} if {conditions.join(" and ")}" }
}

// The bans come first, so each one's line number is its position, counted from 1.
pub fn Sketch.text_with(self, bans: [SketchBan]) -> Text {
  bans.map(ban => ban.line(self) + "\n").join("") + @table_text()
}

// Returns the sketch with most of its states left out.
pub fn Sketch.thinned(self) -> Sketch {
  gap = List.filled(4, Run { length: 9, actions: 0 })
  Sketch { ..self, runs: gap + @runs.flat_map(run => [Run { ..run, length: 1 }] + gap) }
}

// Returns the actions that the state may get, whether it's listed or not.
pub fn Sketch.allowed(self, bans: [SketchBan], state: SketchState) -> List<Int> {
  [0, 1, 2, 3].filter(action => {
    (state.actions == 0 or state.accepts(action))
      and not bans.any(ban => ban.action == action and ban.covers(self, state))
  })
}

// Most long lists of bans leave some state no action. This skips each ban that would.
pub fn Sketch.compatible(self, bans: [SketchBan]) -> List<SketchBan> {
  states = @states()
  var kept = List<SketchBan>()
  for ban in bans {
    kept.push(ban)
    if states.any(state => @allowed(kept, state).is_empty()) { _ = kept.pop() }
  }

  kept
}

pub fn SketchState.text(self) -> Text {
  "trend={(F64(@levels[0]) / 2.0 - 1.0).to_fixed(1)} hour={@readings()[1]} mode={@readings()[2]}"
}

pub type Sensor = working | absent | empty | garbled | out_of_range

// Returns none if it's left out.
pub fn Sensor.reading(self, good: Str) -> Text? {
  match self {
    :working => good
    :absent => none
    :empty => ""
    :garbled => "{good}#"
    :out_of_range => "99"
  }
}
