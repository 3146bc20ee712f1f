import ./samples { Sketch, SketchBan, read_table, small_head, small_policy }

fn mismatch_with(head: Str, row: Str = "19,idle,off") -> Text {
  _ = offenses(read_table(head + row), small_policy()) catch e { return "{e}" }
  "none"
}

test "the inputs have to be the same ones, in the same order" {
  expect mismatch_with(small_head.replace("equipment", "fan"))
    == "the inputs differ: the table has temperature,fan, but the image has temperature,equipment"

  lines = small_head.lines()
  rest = "actions off\nfallback off\n"
  (head, row) = each(
    ("{lines[0]}\n{rest}temperature,actions\n", "19,off"),
    ("{lines[1]}\n{lines[0]}\n{rest}equipment,temperature,actions\n", "idle,19,off"),
    ("{lines[0]}\n{lines[1]}\ninput x a\n{rest}temperature,equipment,x,actions\n", "19,idle,a,off"),
  )

  expect mismatch_with(head, row).starts_with("the inputs differ: ")
}

test "each input has to have the same values, in the same order" {
  range = each("17..20", "17..20 step 0.25", "17..20.5 step 0.5", "16.5..19.5 step 0.5", "17 19 20")
  expect mismatch_with(small_head.replace("17..20 step 0.5", range))
    == "the values of the input temperature differ between the table and the image"
  expect mismatch_with(small_head.replace("idle heating", each("heating idle", "idle", "idle on")))
    == "the values of the input equipment differ between the table and the image"
  expect mismatch_with(small_head.replace("17..20 step 0.5", "+17.000..020 step .50")) == "none"
}

test "the fallback and the actions are matched by name" {
  expect mismatch_with(small_head.replace("off low high\nfallback off", "low off\nfallback low"))
    == "the fallback differs: the table has low, but the image has off"

  head = small_head.replace("off low high", "boost low off")
  expect offenses(read_table(head + "17,idle,low\n19,idle,boost off"), small_policy()).is_empty()
  expect offenses(read_table(head + "17,heating,boost low off"), small_policy())
    == [Offense { line_number: none, levels: [0, 1], action: "high" }]
}

test "each offense is the first that trying every state finds" (
  sketch: Sketch,
  picks: List<[u8; 4]>,
  drawn: List<SketchBan>,
) {
  policy = sketch.random_policy(picks)
  bans = sketch.compatible(drawn)
  var expected = List<Offense>()
  for line_number in [none] + List.filled_by(bans.size, i => some(i + 1)) {
    for state in sketch.states() {
      action = policy.action(state.levels)
      is_broken = if line_number is some(number) {
        bans[number - 1].action == action and bans[number - 1].covers(sketch, state)
      } else {
        state.actions != 0 and not state.accepts(action)
      }

      if is_broken {
        expected.push(Offense {
          line_number,
          levels: state.levels,
          action: samples.sketch_actions[action],
        })

        break
      }
    }
  }

  expect offenses(read_table(sketch.text_with(bans)), policy) == expected
}

test "a ban's action is matched by name, and the image may not have it at all" {
  head = "never boost\nnever high\n" + small_head.replace("off low high", "high boost low off")
  expect offenses(read_table(head + "19,idle,off"), small_policy())
    == [Offense { line_number: 2, levels: [0, 1], action: "high" }]
}

test "a row is judged with the bans aside" {
  expect offenses(read_table("never low\n" + small_head + "17,idle,low high"), small_policy())
    == [Offense { line_number: 1, levels: [0, 0], action: "low" }]
}
