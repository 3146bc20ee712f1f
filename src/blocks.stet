// The search works on blocks of states and not on rows. Neighboring states mostly have the same
// acceptable actions, so a table of millions of rows comes to some thousands of blocks.

import ./action_sets { SetId }
import ./action_table { ActionTable }
import ./cuts { Cut, lowest_bit }
import ./layout { Field, State }

// Every state whose levels are all between `low`'s and `high`'s, inclusive. The table lists each of
// them, with the same acceptable actions once the banned ones are taken out.
pub data Block { low: State, high: State, acceptable: SetId }

// These two return its part on one side of a cut, if it has any states there.
pub inline fn Block.part_below(self, cut: Cut) -> Block? {
  if not cut.is_below(@low) { return none }
  if cut.is_below(@high) { return self }
  Block { ..self, high: (@high & ~cut.mask) | (cut.bound - lowest_bit(cut.mask)) }
}

pub inline fn Block.part_at_least(self, cut: Cut) -> Block? {
  if cut.is_below(@high) { return none }
  if not cut.is_below(@low) { return self }
  Block { ..self, low: (@low & ~cut.mask) | cut.bound }
}

// Returns the parts that are below the cut, and the others.
pub fn split_blocks(blocks: [Block], cut: Cut) -> (List<Block>, List<Block>) {
  var below = List<Block>(), at_least = List<Block>()
  for block in blocks {
    if block.part_below(cut) is some(part) { below.push(part) }
    if block.part_at_least(cut) is some(part) { at_least.push(part) }
  }

  (below, at_least)
}

// Returns blocks that hold each listed state once, and no other state.
pub fn of_table(source: ActionTable) -> List<Block> {
  fields = source.layout.fields.filter(field => field.mask != 0).sorted_by(field => field.shift)

  // The rows are already in order along the lowest field.
  lowest = fields.first() else source.layout.fields[0]
  var blocks = List<Block>()
  for i, row in source.rows {
    add_along(
      edit blocks,
      Block { low: row.state, high: row.state, acceptable: source.allowed[i] },
      lowest,
    )
  }

  for i in 1..fields.size { blocks = join_along(blocks, fields[i]) }
  blocks
}

fn join_along(take blocks: List<Block>, field: Field) -> List<Block> {
  // The rotation makes this field the last thing that the sort looks at.
  var sorted = blocks, joined = List<Block>()
  sorted.sort_by_int(block => Int.wrap(block.low.rotate_right(field.shift)))
  for block in sorted { add_along(edit joined, block, field) }
  joined
}

// Extends the last block if the new one continues it along the field, and otherwise adds the new
// one.
inline fn add_along(edit blocks: List<Block>, block: Block, field: Field) {
  if edit blocks.last() is some(last)
      and last.acceptable == block.acceptable
      and (((last.low ^ block.low) | (last.high ^ block.high)) & ~field.mask) == 0
      and field.level(last.high) + 1 == field.level(block.low) {
    last.high = block.high
    return
  }

  blocks.push(block)
}
