import ./compile
import ./image
import ./routes
import ./samples { Sketch, SketchBan, read_table, small_head }
import ./schema { Level }

test "every listed state gets an acceptable action" (sketch: Sketch) {
  policy = find_policy(read_table(sketch.table_text()), 1)
  for state in sketch.states().filter(state => state.actions != 0) {
    expect state.accepts(policy.action(state.levels))
  }
}

test "an action that suits every state needs no test" {
  policy = find_policy(read_table(small_head + "17,idle,off high\n20,heating,low high"), 1)
  expect policy.nodes.is_empty() and policy.root == :action(2)
}

test "a choice of actions is used to save a test" {
  rows = "17,idle,high\n17.5,idle,low high\n18,idle,off low\n18.5,idle,off"
  expect find_policy(read_table(small_head + rows), 1).nodes.size == 1
}

test "the search finds the sharing that a greedy tree misses" {
  // Modes a and b can use one test of temperature, but only if the mode is tested first.
  text = """
    input temperature 0..3
    input mode a stop b
    actions off low high
    fallback off
    temperature,mode,actions
    0,a,high
    1,a,high
    2,a,low
    3,a,low
    0,stop,off
    1,stop,off
    2,stop,off
    3,stop,off
    0,b,high
    1,b,low high
    2,b,low
    3,b,low
    """
  expect find_policy(read_table(text), 1).nodes.size == 3
}

test "more effort never gives a larger graph than none, and a search repeats exactly" (
  sketch: Sketch,
) {
  source = read_table(sketch.table_text())
  policy = find_policy(source, 1)
  expect policy.nodes.size <= find_policy(source, 0).nodes.size
  expect policy.nodes == find_policy(source, 1).nodes
}

// The best cut always takes one state off an end, which would make a chain of 999 tests.
test "actions that alternate don't make a long chain" {
  var text = "input x 1..1000\nactions a b\nfallback a\nx,actions\n"
  for x in 1..=1000 { text.add("{x},{if x % 2 == 0 { "a" } else { "b" }}\n") }
  expect routes.longest_lookup(find_policy(read_table(text), 0)).test_count <= 24 + 10
}

test "no state gets a banned action, and the order of the bans doesn't matter" (
  sketch: Sketch,
  drawn: List<SketchBan>,
  is_sparse: Bool,
) {
  shape = if is_sparse { sketch.thinned() } else { sketch }
  bans = shape.compatible(drawn)
  effort: Effort = each(0, 1)
  policy = find_policy(read_table(shape.text_with(bans)), effort)
  for state in shape.states() {
    expect shape.allowed(bans, state).has(policy.action(state.levels))
  }

  reordered = find_policy(read_table(shape.text_with(bans.reversed())), effort)
  expect reordered.nodes == policy.nodes and reordered.root == policy.root
}

test "a ban needs no test if an action that it doesn't name will do" {
  policy =
    find_policy(read_table("never off if temperature >= 19\n" + small_head + "17,idle,off low"), 1)
  expect policy.nodes.is_empty() and policy.root == :action(1)
}

test "bans that only overlap two at a time are cut apart" {
  bans = "never a if x is p or q\nnever b if x is q or r\nnever c if x is r or p\n"
  rest = "input x p q r\ninput y 0..1\nactions a b c\nfallback a\nx,y,actions\np,0,b"
  policy = find_policy(read_table(bans + rest), 0)
  expect [0, 1, 2].map(x => policy.action([Level(x), 1])) == [1, 2, 0]
}

test "bans that alternate don't make a long chain" {
  var text = ""
  for x in 1..1000 {
    text.add("never {if x % 2 == 0 { "a" } else { "b" }} if {x} <= x < {x + 1}\n")
  }

  text.add("input x 1..1000\nactions a b\nfallback a\nx,actions\n1,a")
  expect routes.longest_lookup(find_policy(read_table(text), 0)).test_count <= 12
}

// Each room has inputs of its own, and heating is banned when they're all at their tripping levels.
data Interlocks {
  room_count: Int where 1 <= it <= 19,
  condition_count: Int where 2 <= it <= 3,
  row_count: Int where 1 <= it <= 200,
  has_demand: Bool,     // One more input says whether the rows want heat at all.
  has_bystander: Bool,  // An action that no row wants has bans on the same inputs.
  seed: u16,
}

fn Interlocks.table_text(self) -> Text {
  var rng = random.new(@seed), bans = "", rooms = List<List<(Int, Int)>>()
  count = @room_count * @condition_count
  var order = List.filled_by(count, i => i)
  rng.shuffle(edit order)
  for inputs in order.chunks(@condition_count) {
    trips = inputs.map(input => (input, rng.below(2)))
    conditions = trips.map(((input, level)) => "s{input} {if level == 0 { "<" } else { ">=" }} 1")
    bans.add("never heat if {conditions.join(" and ")}\n")
    if @has_bystander { bans.add("never boost if {conditions[0]}\n") }
    rooms.push(trips)
  }

  names = List.filled_by(count, i => "s{i}") + ["demand"]
  var text = samples.on_or_off_head(names, "actions boost heat off\nfallback off\n{bans}")
  for _ in 0..@row_count {
    var levels = List.filled_by(count + 1, _ => rng.below(2))
    for trips in rooms {
      (input, level) = trips[rng.below(trips.size)]
      levels[input] = 1 - level
    }

    action = if @has_demand and levels[count] == 0 { "off" } else { "heat" }
    text.add("{levels.map(level => "{level}").join(",")},{action}\n")
  }

  text
}

test "bans on separate inputs take one test for each condition" (drawn: Interlocks) {
  source = read_table(drawn.table_text())
  policy = image.decode(compile.compile(source, 0))
  expect policy.nodes.size <= drawn.room_count * drawn.condition_count + Int(drawn.has_demand)
}
