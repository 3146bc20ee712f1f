import ./samples { Sketch, read_table, small_head, small_policy }

test "the check passes a safe policy, and fails one that's wrong in a single row" {
  rows = "17,heating,high\n17,idle,low off\n19,idle,off\n"
  expect passes_check(small_policy(), read_table(small_head + rows))
  wrong = each("17.5,idle,off high", "18,heating,high", "20,heating,low high")
  expect not passes_check(small_policy(), read_table(small_head + rows + wrong))
}

test "the check fails a policy with another fallback or range" {
  head =
    each(small_head.replace("fallback off", "fallback low"), small_head.replace("..20", "..20.5"))
  expect not passes_check(small_policy(), read_table(head + "19,idle,off"))
}

test "an image gives acceptable actions for a table's own readings" (sketch: Sketch) {
  policy = image.decode(compile(read_table(sketch.table_text()), 1))
  for state in sketch.states().filter(state => state.actions != 0) {
    readings = state.readings()
    expect state.accepts(policy.decide(readings.map(reading => reading[..])).action)
  }
}

test "the check fails a policy that breaks a ban in a single state that's left out" {
  text = small_head + "19,idle,off"
  expect passes_check(small_policy(), read_table("never high if temperature >= 18\n" + text))
  expect not passes_check(small_policy(), read_table("never high if temperature >= 17.5\n" + text))
}
