// The search works on blocks of states and not on rows. Neighboring states mostly have the same
// acceptable actions, so a table of millions of rows comes to some thousands of blocks.

import ./action_sets { SetId }
import ./action_table { ActionTable }
import ./bounds { Bounds }
import ./cuts { Cut }
import ./layout { Field }

// The table lists every state within the bounds, and they all have the same acceptable actions once
// the banned ones are taken out.
pub data Block { bounds: Bounds, acceptable: SetId }

// Returns the parts that are below the cut, and the others.
pub fn split_blocks(blocks: [Block], cut: Cut) -> (List<Block>, List<Block>) {
  var below = List<Block>(), at_least = List<Block>()
  for block in blocks {
    (lower, upper) = block.bounds.sides(cut)
    if lower is some(bounds) { below.push(Block { ..block, bounds }) }
    if upper is some(bounds) { at_least.push(Block { ..block, bounds }) }
  }

  (below, at_least)
}

// Returns blocks that hold each listed state once, and no other state.
pub fn of_table(source: ActionTable) -> List<Block> {
  fields = source.layout.fields.filter(field => field.mask != 0).sorted_by(field => field.shift)

  // The rows are already in order along the lowest field.
  lowest = fields.first() else source.layout.fields[0]
  var blocks = List<Block>()
  for i, row in source.rows {
    bounds = Bounds { low: row.state, high: row.state }
    add_along(edit blocks, Block { bounds, acceptable: source.allowed[i] }, lowest)
  }

  for i in 1..fields.size { blocks = join_along(blocks, fields[i]) }
  blocks
}

fn join_along(take blocks: List<Block>, field: Field) -> List<Block> {
  // The rotation makes this field the last thing that the sort looks at.
  var sorted = blocks, joined = List<Block>()
  sorted.sort_by_int(block => Int.wrap(block.bounds.low.rotate_right(field.shift)))
  for block in sorted { add_along(edit joined, block, field) }
  joined
}

// Extends the last block if the new one continues it along the field, and otherwise adds the new
// one.
inline fn add_along(edit blocks: List<Block>, block: Block, field: Field) {
  if edit blocks.last() is some(last)
      and last.acceptable == block.acceptable
      and last.bounds.is_continued_by(block.bounds, field) {
    last.bounds.high = block.bounds.high
    return
  }

  blocks.push(block)
}
