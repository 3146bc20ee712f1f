import ./blocks
import ./samples { Sketch, read_table, small_head }

fn choices_for(rows: Str) -> List<Choice> {
  source = read_table(small_head + rows)
  best_for_each_input(source, blocks.of_table(source))
}

test "a cut that leaves one action acceptable on each side removes all the disorder" {
  choices =
    choices_for("17,idle,high\n17.5,idle,high low\n18,idle,high\n18.5,idle,low\n19,idle,low off")
  expect choices.map(choice => choice.cut) == [Cut { mask: 7, bound: 3 }]

  // Of the five states, three accept high, three accept low and one accepts off.
  expect (choices[0].gain - (6.0 * (5.0 / 3.0).ln() + 5.0.ln())).abs() < 1e-12
}

test "the input that decides the action has the better cut" {
  [by_temperature, by_equipment] = choices_for(
    "17,idle,low\n18,idle,low\n17,heating,off\n18,heating,off"
  ) else panic("both inputs vary")
  expect by_equipment.gain > 0.0 and by_temperature.gain == 0.0
}

test "any two states can be cut apart, and no cut has an empty side" (sketch: Sketch) {
  source = read_table(sketch.table_text())
  all = blocks.of_table(source)
  var candidates = best_for_each_input(source, all).map(choice => choice.cut)
  if all.size > 1 {
    expect candidates.size > 0
    candidates.push(halving(source.layout.fields, all))
  }

  for cut in candidates {
    (below, at_least) = blocks.split_blocks(all, cut)
    expect below.size > 0 and at_least.size > 0
  }
}
