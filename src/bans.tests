import random
import ./regions { Span }
import ./samples { read_table }

// The inputs have these numbers of levels.
fn schema_of(sizes: [Int], action_count: Size) -> Schema {
  names = List.filled_by(sizes.size, i => "x{i}")
  read_table(
    List.filled_by(sizes.size, i => "input {names[i]} 0..{sizes[i] - 1}\n").join("")
      + "actions {List.filled_by(action_count, i => "a{i}").join(" ")}\n"
      + "fallback a0\n{names.join(",")},actions\n{"0,".repeat(names.size)}a0"
  ).schema
}

// Each condition is an input, and the first and the end of its levels.
fn ban_on(schema: Schema, action: Action, conditions: [(Int, Int, Int)]) -> Ban {
  var region = Region.whole(schema)
  for (input, first, end) in conditions { region.spans[input] = [Span { first, end }] }
  Ban { line_number: 1, action, region }
}

// Each action has a place among the states, and is banned wherever an input is too far from it.
data Limits {
  input_count: Int where 1 <= it <= 3,
  reach: Int where 1 <= it <= 2,
  is_paired: Bool,  // Each ban is written as two, with a second condition on one more input.
  has_hole: Bool,   // The actions near one state are missing.
  seed: u16,
}

fn Limits.is_near(self, place: [Int], levels: [Int]) -> Bool {
  every i, level in place { (level - levels[i]).abs() <= @reach }
}

test "a table with few states is soon settled, however many actions its bans are on" (
  limits: Limits,
) {
  count = limits.input_count
  size = [150, 15, 6][count - 1]
  states =
    List.filled_by(size.pow(count), at => List.filled_by(count, i => at / size.pow(i) % size))
  var rng = random.new(limits.seed)
  hole = states[rng.below(states.size)]
  places = states.filter(place => not limits.has_hole or not limits.is_near(place, hole))
  schema = schema_of(List.filled(count, size) + [2], places.size)

  modes: List<(Int, Int)> = if limits.is_paired { [(0, 1), (1, 2)] } else { [(0, 2)] }
  var bans = List<Ban>()
  for action, place in places {
    for input, level in place {
      for (first, end) in [(0, level - limits.reach), (level + limits.reach + 1, size)] {
        if first >= end { continue }
        for mode in modes {
          bans.push(ban_on(schema, action, [(input, first, end), (count, mode.0, mode.1)]))
        }
      }
    }
  }

  found = find_dead_end(schema, bans)
  expect (found is not none) == limits.has_hole
  if found is some(levels) {
    expect places.all(place => not limits.is_near(place, levels.map(level => Int(level))))
  }
}

fn bans_every_action(bans: [Ban], action_count: Size, levels: [Level]) -> Bool {
  every action in 0..action_count {
    bans.any(ban => ban.action == action and ban.region.holds(levels))
  }
}

// A few actions, with bans on the first six inputs, decide whether there's a dead end. Each of the
// bystanders has two bans, one of which is on an input of its own, so it can always be banned too.
data Crowd {
  ban_count: Int where 3 <= it <= 8,  // on each of the few
  is_linked: Bool,  // A bystander's second ban also has a condition on one of the first six inputs.
  has_hole: Bool,
  seed: u16,
}

fn either_level(edit rng: random.Rng, input: Int) -> (Int, Int, Int) {
  level = rng.below(2)
  (input, level, level + 1)
}

test "bans that play no part don't slow the search, wherever they are" (crowd: Crowd) {
  (bystander_count, action_count) = (28, 40)
  schema = schema_of(List.filled(6 + 2 * bystander_count, 2), action_count)
  var rng = random.new(crowd.seed), actions = List.filled_by(action_count, i => Action(i))
  rng.shuffle(edit actions)

  var bans = List<Ban>()
  for i, action in actions[..bystander_count] {
    var second: List<(Int, Int, Int)> = [either_level(edit rng, 7 + 2 * i)]
    if crowd.is_linked { second.push(either_level(edit rng, rng.below(6))) }
    bans.push(ban_on(schema, action, [either_level(edit rng, 6 + 2 * i)]))
    bans.push(ban_on(schema, action, second))
  }

  // These are the states of the first six inputs in which all of the few so far are banned.
  var left = List.filled_by(64, at => {
    List.filled_by(schema.inputs.size, i => Level((at >> i) & 1))
  })

  for action in actions[bystander_count..] {
    var own = List<Ban>()
    for _ in 0..crowd.ban_count {
      inputs = rng.sample([0, 1, 2, 3, 4, 5], 3)
      own.push(ban_on(schema, action, inputs.map(input => either_level(edit rng, input))))
    }

    still_left = left.filter(levels => own.any(ban => ban.region.holds(levels)))
    if crowd.has_hole and still_left.is_empty() {
      bans.push(ban_on(schema, action, []))
    } else {
      bans.append(own)
      left = still_left
    }
  }

  found = find_dead_end(schema, bans)
  expect (found is none) == left.is_empty()
  if found is some(levels) { expect bans_every_action(bans, action_count, levels) }
}
