import ./samples { Run, Sketch, SketchBan, read_table, small_head }

test "a choice of actions is used to share a branch" {
  // Alone, the heating rows would be cut at 17.5. Their choice lets them use the cut at 18.
  idle_rows = "17,idle,high\n17.5,idle,high\n18,idle,low\n"
  heating_rows = "17,heating,high\n17.5,heating,low high\n18,heating,low"
  source = read_table(small_head + idle_rows + heating_rows)
  field = source.layout.fields[1]
  all = blocks.of_table(source)
  (idle, heating) = blocks.split_blocks(all, Cut(field, 1))

  var grower = Grower(source, all.size), alone = Graph(3), together = Graph(3)
  var attempt = Attempt { biases: [0.0, 0.0], old_end: 3, first_new: 3, max_live: 9 }
  heating_id = grower.grow(edit alone, heating, [], edit attempt) else panic("there's room")
  expect alone.vertices[heating_id].cut.bound == 1
  idle_id = grower.grow(edit together, idle, [], edit attempt) else panic("there's room")
  expect together.vertices[idle_id].cut.bound == 2
  expect grower.grow(edit together, heating, [], edit attempt) == idle_id
}

test "a branch is replaced only by one that's no worse" {
  source = read_table(small_head + "17,idle,high\n17.5,idle,low high\n18,idle,off low\n19,idle,off")
  all = blocks.of_table(source)
  var grower = Grower(source, all.size), graph = Graph(3)

  // It gives high, low, low and off, where high, high, off and off would do.
  upper = graph.add_branch(Cut { mask: 7, bound: 3 }, 1, 0)
  root = graph.add_branch(Cut { mask: 7, bound: 1 }, 2, upper)
  graph.hold(root)
  better = grower.regrow(edit graph, root, all, [], [0.0, 0.0]) else panic("one test will do")
  expect graph.live_count == 1 and graph.is_live(better) and not graph.is_live(root)

  // A bias toward a useless input gives a larger tree, so the graph stays as it was.
  wider = read_table(
    small_head + "17,idle,high\n18,idle,off\n17.5,heating,high\n19,heating,off\n20,heating,off"
  )
  var other = Grower(wider, 5)
  size = graph.size()
  expect other.regrow(edit graph, better, blocks.of_table(wider), [], [0.0, 99.0]) is none
  expect graph.live_count == 1 and graph.is_live(better) and graph.size() == size
}

test "each graph counts only its own zone cuts" {
  source = read_table("never low if temperature >= 19\n" + small_head + "17,idle,low")
  (all, banned) = (blocks.of_table(source), zones.of_table(source))
  var grower = Grower(source, all.size)
  for _ in 0..2 {
    expect grower.whole_graph(all, banned, [0.0, 0.0], 9, :zone_cuts)?.zone_cut_count == 1
  }
}

// A search keeps such a graph only if it's smaller, so its own tests seldom see one.
test "a graph with sieves keeps every row and ban" (sketch: Sketch, drawn: [SketchBan; 10]) {
  shape =
    each(sketch, sketch.thinned(), Sketch { ..sketch, runs: [Run { length: 9, actions: 15 }] })
  bans = shape.compatible(drawn)
  source = read_table(shape.text_with(bans))
  (all, banned) = (blocks.of_table(source), zones.of_table(source))
  var grower = Grower(source, all.size)
  sieves = Sieves(source.layout.fields)
  grown = grower.whole_graph(all, banned, [0.0, 0.0, 0.0], Int.max_value(), :sieves(sieves))
    else panic("it's small")
  policy = grown.draft.to_policy(source)
  for state in shape.states() {
    expect shape.allowed(bans, state).has(policy.action(state.levels))
  }
}
