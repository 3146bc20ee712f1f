import ./blocks
import ./samples { Sketch, read_table, small_head }

fn choices_for(rows: Str) -> List<Choice> {
  source = read_table(small_head + rows)
  best_for_each_input(source, blocks.of_table(source))
}

test "a cut that leaves one action acceptable on each side costs nothing" {
  choices =
    choices_for("17,idle,high\n17.5,idle,high low\n18,idle,high\n18.5,idle,low\n19,idle,low off")
  expect choices == [Choice { cut: Cut { mask: 7, bound: 3 }, cost: 0.0 }]
}

test "the input that decides the action has the cheaper cut" {
  [by_temperature, by_equipment] = choices_for(
    "17,idle,low\n18,idle,low\n17,heating,off\n18,heating,off"
  ) else panic("both inputs vary")
  expect by_equipment.cost == 0.0 and by_temperature.cost > 0.0
}

test "any two states can be cut apart, and no cut has an empty side" (sketch: Sketch) {
  source = read_table(sketch.table_text())
  all = blocks.of_table(source)
  choices = best_for_each_input(source, all)
  if all.size > 1 { expect choices.size > 0 }
  for choice in choices {
    (below, at_least) = choice.cut.split(all)
    expect below.size > 0 and at_least.size > 0
  }
}
