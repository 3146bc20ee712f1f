import ./samples { Sketch, read_table, small_head }
import ./schema { Level }

test "every listed state gets an acceptable action" (sketch: Sketch) {
  policy = find_policy(read_table(sketch.table_text()))
  for state in sketch.states().filter(state => state.actions != 0) {
    expect state.accepts(policy.action(state.levels.map(level => Level(level))))
  }
}

test "an action that suits every state needs no test" {
  policy = find_policy(read_table(small_head + "17,idle,off high\n20,heating,low high"))
  expect policy.nodes.is_empty() and policy.root == :action(2)
}

test "a choice of actions is used to save a test" {
  rows = "17,idle,high\n17.5,idle,low high\n18,idle,off low\n18.5,idle,off"
  expect find_policy(read_table(small_head + rows)).nodes.size == 1
}
