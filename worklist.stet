// Pushes liveness backwards through a shader's blocks until nothing moves.

import ./bit_set { BitSet }
import ./graph { Edge, Graph }
import ./shader { Exit, Instruction, Shader }

// Returns, for each block, the variables that are live at its start.
pub fn solve(shader: Shader) -> List<BitSet> {
  var worklist = Worklist(shader)
  worklist.settle(shader)
  worklist.live_in
}

// Every set starts empty and only grows, so nothing becomes live without a path to a read. A block
// is pending from the time that one of its successors' sets grows until it's next visited.
type Worklist {
  predecessors: Graph,
  order: List<u32>,
  pending: BitSet,
  live_in: List<BitSet>,
  scratch: BitSet,
}

fn Worklist.new(shader: Shader) -> Worklist {
  block_count = shader.blocks.size
  variable_count = shader.variable_names.size
  var edges = List<Edge>()
  for from, block in shader.blocks {
    block.exit.each_successor(to => edges.push(Edge { from: u32(from), to: u32(to) }))
  }

  successors = Graph(block_count, edges)
  predecessors = Graph(block_count, edges.map(edge => Edge { from: edge.to, to: edge.from }))

  Worklist {
    order: visiting_order(successors, predecessors),
    predecessors,
    pending: BitSet.full(block_count),
    live_in: List.filled(block_count, BitSet(variable_count)),
    scratch: BitSet(variable_count),
  }
}

// Returns two sweeps over all of the blocks. The first carries liveness from anywhere in a nest of
// loops up to its head, and the second from the head back to everywhere in the nest. With only the
// first, liveness would cross one back edge in each sweep, and a deep nest would take quadratic
// time. The answer is the same in any order that has every block.
fn visiting_order(successors: Graph, predecessors: Graph) -> List<u32> {
  // The entry is the first root, and the others bring in any blocks that it can't reach.
  inward = successors.postorder(List.filled_by(successors.node_count(), n => u32(n)))

  // As in Kosaraju's algorithm, each root's search covers exactly one nest, starting at its head.
  outward = predecessors.postorder(inward.reversed()).reversed()
  inward + outward
}

fn Worklist.settle(edit self, shader: Shader) {
  claim never allocates

  while not @pending.is_empty() {
    for at in @order {
      if not @pending.remove(at) { continue }

      block = shader.blocks[at]
      find_live_before_exit(edit @scratch, block.exit, @live_in)
      for instruction in reverse block.instructions { step_back(edit @scratch, instruction) }
      if @live_in[at].union_with(@scratch) {
        for predecessor in @predecessors.neighbors(at) { @pending.add(predecessor) }
      }
    }
  }
}

// Sets live to the variables that are live after a block's last instruction.
pub fn find_live_before_exit(edit live: BitSet, exit: Exit, live_in: [BitSet]) {
  live.clear()
  exit.each_successor(next => { live.union_with(live_in[Int(next)]) })
  if exit.selector() is some(selector) { live.add(Int(selector)) }
}

// Turns the variables that are live after an instruction into those that are live before it. The
// write goes first, so that "x = x + y" leaves x live.
pub fn step_back(edit live: BitSet, instruction: Instruction) {
  if instruction.target() is some(target) { live.remove(Int(target)) }
  instruction.each_read(variable => { live.add(Int(variable)) })
}
