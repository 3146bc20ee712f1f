import random
import ./regions { Span }
import ./samples { read_table }

// The inputs have these numbers of levels.
fn schema_of(sizes: [Int], action_count: Size) -> Schema {
  names = List.filled_by(sizes.size, i => "x{i}")
  read_table(
    List.filled_by(sizes.size, i => "input {names[i]} 0..{sizes[i] - 1}\n").join("")
      + "actions {List.filled_by(action_count, i => "a{i}").join(" ")}\n"
      + "fallback a0\n{names.join(",")},actions\n{"0,".repeat(names.size)}a0"
  ).schema
}

// Each condition is an input, and the first and the end of its levels.
fn ban_on(schema: Schema, action: Action, conditions: [(Int, Int, Int)]) -> Ban {
  var region = Region.whole(schema)
  for (input, first, end) in conditions { region.spans[input] = [Span { first, end }] }
  Ban { line_number: 1, action, region }
}

// Each action has a place among the states, and is banned wherever an input is too far from it.
data Limits {
  input_count: Int where 1 <= it <= 3,
  reach: Int where 1 <= it <= 2,
  is_paired: Bool,  // Each ban is written as two, with a second condition on one more input.
  has_hole: Bool,   // The actions near one state are missing.
  seed: u16,
}

fn Limits.is_near(self, place: [Int], levels: [Int]) -> Bool {
  every i, level in place { (level - levels[i]).abs() <= @reach }
}

test "a table with few states is soon settled, however many actions its bans are on" (
  limits: Limits,
) {
  count = limits.input_count
  size = [150, 15, 6][count - 1]
  states =
    List.filled_by(size.pow(count), at => List.filled_by(count, i => at / size.pow(i) % size))
  var rng = random.new(limits.seed)
  hole = states[rng.below(states.size)]
  places = states.filter(place => not limits.has_hole or not limits.is_near(place, hole))
  schema = schema_of(List.filled(count, size) + [2], places.size)

  modes: List<(Int, Int)> = if limits.is_paired { [(0, 1), (1, 2)] } else { [(0, 2)] }
  var bans = List<Ban>()
  for action, place in places {
    for input, level in place {
      for (first, end) in [(0, level - limits.reach), (level + limits.reach + 1, size)] {
        if first >= end { continue }
        for mode in modes {
          bans.push(ban_on(schema, action, [(input, first, end), (count, mode.0, mode.1)]))
        }
      }
    }
  }

  found = find_dead_end(schema, bans)
  expect (found is not none) == limits.has_hole
  if found is some(levels) {
    expect places.all(place => not limits.is_near(place, levels.map(level => Int(level))))
  }
}
