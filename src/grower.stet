// Grows a tree of tests for a set of blocks. Before it adds a test, it looks for a branch that's
// already there and suits the blocks. That's how a choice of actions turns into sharing.

import ./action_table { ActionTable }
import ./blocks { Block }
import ./cuts
import ./graph { Graph, Id }

// Trying every branch for every new one would be quadratic, so a table with little structure only
// tries the latest ones. This is about how many tries a whole tree may take.
const reuse_tries = 1 << 27

pub type Grower { source: read ActionTable, pub readonly graph: Graph, window: Int }

pub fn Grower.new(source: ActionTable, block_count: Size) -> Grower {
  Grower { source, graph: Graph(source.schema.actions.size), window: reuse_tries / block_count }
}

// Returns a vertex that gives each state in the blocks an acceptable action.
pub fn Grower.grow(edit self, blocks: [Block]) -> Id {
  if @find_reusable(blocks) is some(id) { return id }

  choices = cuts.best_for_each_input(@source, blocks)
  cut = choices.min_by(choice => choice.cost)?.cut else panic("two states can be cut apart")
  (below, at_least) = cut.split(blocks)
  below_id = @grow(below)
  at_least_id = @grow(at_least)
  @graph.add_branch(cut, below_id, at_least_id)
}

fn Grower.find_reusable(self, blocks: [Block]) -> Id? {
  var hardest = 0
  for action in @source.sets[blocks[0].acceptable] {
    if @serves_all(Id(action), blocks, edit hardest) { return Id(action) }
  }

  first = max(Int(@graph.action_count), @graph.vertices.size - @window - blocks.size)
  for id in Id(first)..@graph.size() {
    if @serves_all(id, blocks, edit hardest) { return id }
  }

  none
}

// `hardest` is the block that ruled out the last candidate. It's tried first, since it often rules
// out the next one too.
fn Grower.serves_all(self, id: Id, blocks: [Block], edit hardest: Int) -> Bool {
  if not @serves(id, blocks[hardest]) { return false }
  hardest = blocks.find_where(block => not @serves(id, block)) else return true
  false
}

fn Grower.serves(self, id: Id, block: Block) -> Bool {
  @graph.serves(id, block, @source.sets[block.acceptable])
}
