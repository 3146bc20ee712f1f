import ./samples { Sketch, SketchBan, read_table, small_head }
import ./schema { Level }

fn holds(layout: Layout, zone: Zone, levels: [Level]) -> Bool {
  every i, field in layout.fields {
    level = field.place(levels[i])
    (zone.bounds.low & field.mask) <= level <= (zone.bounds.high & field.mask)
      and not zone.gaps.any(
        gap => gap.start.mask == field.mask and gap.start.bound <= level < gap.end.bound
      )
  }
}

test "a cut puts each of a ban's states on its own side, and joining the parts undoes that" (
  sketch: Sketch,
  drawn: SketchBan,
  pick: u8,
) {
  ban = SketchBan { ..drawn, action: 1 }
  source = read_table(Sketch { ..sketch, runs: [] }.text_with([ban]))
  input = Int(pick) % 3
  threshold = Int(pick) / 3 % sketch.sizes[input]
  field = source.layout.fields[input]
  (below, at_least) = split_zones(of_table(source), Cut(field, threshold))
  for (side, is_below) in [(below, true), (at_least, false)] {
    expected = sketch.states().filter(state => {
      ban.covers(sketch, state) and (state.levels[input] < threshold) == is_below
    })

    expect side.is_empty() == expected.is_empty()
    for zone in side {
      expect sketch.states().filter(state => holds(source.layout, zone, state.levels)) == expected
    }
  }

  expect joined(at_least + below, source.layout.fields) == of_table(source)
}

test "the zones don't depend on how the bans are ordered, repeated or worded" {
  rest = small_head + "17,idle,low"
  expect of_table(read_table("never off\nnever high if temperature < 18\n" + rest)) == of_table(
    read_table(
      "never high if 17 <= temperature < 18\nnever off if equipment is heating or idle\nnever off\n"
        + rest
    )
  )
}
