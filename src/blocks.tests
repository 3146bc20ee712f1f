import ./samples { Sketch, read_table, small_head }
import ./schema { Level }

fn holds(source: ActionTable, block: Block, levels: [Level]) -> Bool {
  every i, field in source.layout.fields {
    field.level(block.bounds.low) <= levels[i] <= field.level(block.bounds.high)
  }
}

// Returns the acceptable actions of each block that holds the state, as bits.
fn actions_at(source: ActionTable, blocks: [Block], levels: [Level]) -> List<Int> {
  blocks
    .filter(block => holds(source, block, levels))
    .map(block => source.sets[block.acceptable].sum(action => 1 << action))
}

test "the blocks hold each listed state once, and no other" (sketch: Sketch) {
  source = read_table(sketch.table_text())
  blocks = of_table(source)
  for state in sketch.states() {
    expect actions_at(source, blocks, state.levels) == [state.actions].filter(bits => bits != 0)
  }
}

test "a cut puts each state on its own side" (sketch: Sketch, pick: u8) {
  source = read_table(sketch.table_text())
  blocks = of_table(source)
  input = Int(pick) % 3
  threshold = Int(pick) / 3 % sketch.sizes[input]
  field = source.layout.fields[input]
  (below, at_least) = split_blocks(blocks, Cut(field, threshold))
  for state in sketch.states() {
    found = (actions_at(source, below, state.levels), actions_at(source, at_least, state.levels))
    whole = actions_at(source, blocks, state.levels)
    expect found == if state.levels[input] < threshold { (whole, []) } else { ([], whole) }
  }
}

test "neighbors are joined along every input, but not across a gap" {
  rows = "17,idle,low\n17.5,idle,low\n17,heating,low\n17.5,heating,low\n18.5,heating,low"
  expect of_table(read_table(small_head + rows)).size == 2
}
