import ./zones { Gap }

fn cut_at(bound: u64) -> Cut { Cut { mask: 0xf, bound } }

fn span(low: u64, high: u64) -> Bounds { Bounds { low, high } }

test "a vertex serves a block only if every part of the block gets an acceptable action" {
  // It gives action 0 below 3, action 1 at 3 and action 2 above.
  var graph = Graph(3)
  lower = graph.add_branch(cut_at(3), 0, 1)
  root = graph.add_branch(cut_at(4), lower, 2)
  expect graph.serves(root, span(0, 2), [0]) and graph.serves(root, span(3, 9), [1, 2])
  expect graph.serves(root, span(0, 9), [0, 1, 2])
  expect not graph.serves(root, span(0, 9), each([0, 1], [0, 2], [1, 2]))
}

test "merging joins identical branches, and drops useless and unreached ones" {
  var graph = Graph(2)
  first = graph.add_branch(cut_at(3), 0, 1)
  _ = graph.add_branch(cut_at(4), 1, 0)
  twin = graph.add_branch(cut_at(3), 0, 1)
  useless = graph.add_branch(cut_at(5), first, twin)
  root = graph.add_branch(cut_at(6), useless, 0)

  merged = graph.merged(root)
  expect merged.root == 3 and merged.cost() == (2, 2)
  expect merged.graph.vertices[2..] == [
    Vertex { cut: cut_at(3), below: 0, at_least: 1, height: 1 },
    Vertex { cut: cut_at(6), below: 2, at_least: 0, height: 2 },
  ]
}

test "merging swaps in the replacements" {
  var graph = Graph(2)
  first = graph.add_branch(cut_at(3), 0, 1)
  second = graph.add_branch(cut_at(4), 0, 1)
  root = graph.add_branch(cut_at(6), first, second)
  merged = graph.merged(root, Map.of_pairs([(second, first)]))
  expect merged.graph.vertices[2..] == [graph.vertices[first]]
}

test "a shared branch counts once, and stays live until its last user is released" {
  var graph = Graph(2)
  common = graph.add_branch(cut_at(3), 0, 1)
  left = graph.add_branch(cut_at(4), common, 0)
  right = graph.add_branch(cut_at(5), common, 0)
  graph.hold(left)
  graph.hold(right)
  expect graph.live_count == 3
  graph.release(left)
  expect graph.live_count == 2 and graph.is_live(common) and not graph.is_live(left)
  graph.release(right)
  expect graph.live_count == 0
}

test "a vertex avoids a zone only if it's shown to give none of its states the action" {
  // It gives action 1 at 3, and action 0 elsewhere.
  var graph = Graph(2)
  lower = graph.add_branch(cut_at(3), 0, 1)
  root = graph.add_branch(cut_at(4), lower, 0)
  skip_3 = Gap { start: cut_at(3), end: cut_at(4) }
  (low, high, gaps, steps, expected): (u64, u64, List<Gap>, Int, Bool) = each(
    (0, 2, [], 2, true),
    (0, 3, [], 2, false),
    (0, 9, [], 2, false),
    (0, 9, [skip_3], 2, true),
    (0, 9, [skip_3], 1, false),
  )

  zone = Zone { number: 0, action: 1, bounds: span(low, high), gaps }
  var steps_left = steps
  expect graph.avoids(root, zone, zone.bounds, edit steps_left) == expected
}
