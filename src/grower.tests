import ./blocks { Cut }
import ./samples { read_table, small_head }

test "a choice of actions is used to share a branch" {
  // Alone, the heating rows would be cut at 17.5. Their choice lets them use the cut at 18.
  idle_rows = "17,idle,high\n17.5,idle,high\n18,idle,low\n"
  heating_rows = "17,heating,high\n17.5,heating,low high\n18,heating,low"
  source = read_table(small_head + idle_rows + heating_rows)
  field = source.layout.fields[1]
  all = blocks.of_table(source)
  (idle, heating) = Cut { mask: field.mask, bound: field.place(1) }.split(all)

  var alone = Grower(source, all.size), together = Grower(source, all.size)
  heating_id = alone.grow(heating)
  expect alone.graph.vertices[heating_id].cut.bound == 1
  idle_id = together.grow(idle)
  expect together.graph.vertices[idle_id].cut.bound == 2 and together.grow(heating) == idle_id
}
