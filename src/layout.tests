import ./schema { Range }

type Count = Int where 1 <= it <= 1 << 20

fn input_with(count: Int) -> Input {
  Input { name: "x", scale: :numbers(Range { low: 1, high: count, step: 1, places: 0 }) }
}

test "a state gives back the levels that were placed in it" (picks: [(Count, u32); 3]) {
  layout = Layout.of(picks.map(((count, _)) => input_with(count))) else panic("60 bits fit")
  levels = picks.map(((count, pick)) => Level(Int(pick) % count))
  var state: State = 0
  for i, level in levels { state = layout.with_level(state, i, level) }
  expect layout.levels(state) == levels
}

test "the input with the most levels takes the lowest bits" {
  expect Layout.of([input_with(3), input_with(16), input_with(1)])?.fields
    == [Field { mask: 0x30, shift: 4 }, Field { mask: 0xf, shift: 0 }, Field { mask: 0, shift: 6 }]
}

test "a state has at most 62 bits" {
  expect Layout.of([input_with(1 << 31), input_with(1 << 31), input_with(1)]) is not none
  expect Layout.of([input_with(1 << 31), input_with((1 << 31) + 1)]) is none
}
