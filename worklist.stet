// Pushes liveness backwards through a shader's blocks until nothing moves.

import ./bit_set { BitSet }
import ./graph { Edge, Graph }
import ./shader { Exit, Instruction, Shader }

// Returns, for each block, the variables that are live at its start.
pub fn solve(shader: Shader) -> List<BitSet> {
  var worklist = Worklist(shader)
  worklist.settle(shader)
  worklist.live_in
}

// Every set starts empty and only grows, so nothing becomes live without a path to a read. A block
// is pending from the time that one of its successors' sets grows until it's next visited.
type Worklist {
  predecessors: Graph,
  postorder: List<u32>,
  pending: BitSet,
  live_in: List<BitSet>,

  // These are scratch space, which is made once so that settling doesn't allocate.
  live: BitSet,
  stacked: BitSet,
  stack: List<u32>,
}

fn Worklist.new(shader: Shader) -> Worklist {
  block_count = shader.blocks.size
  variable_count = shader.variable_names.size
  var edges = List<Edge>()
  for from, block in shader.blocks {
    block.exit.each_successor(to => edges.push(Edge { from: u32(from), to: u32(to) }))
  }

  Worklist {
    predecessors: Graph(block_count, edges.map(edge => Edge { from: edge.to, to: edge.from })),
    // The entry is the first root, and the others bring in any blocks that it can't reach.
    postorder: Graph(block_count, edges).postorder(List.filled_by(block_count, n => u32(n))),
    pending: BitSet.full(block_count),
    live_in: List.filled(block_count, BitSet(variable_count)),
    live: BitSet(variable_count),
    stacked: BitSet(block_count),
    stack: List.filled(block_count, u32(0)),
  }
}

// Any order gives the same answer. But with postorder alone, liveness would cross one back edge in
// each sweep, and a deep nest of loops would take quadratic time. So two kinds of sweep take turns.
fn Worklist.settle(edit self, shader: Shader) {
  claim never allocates

  while not @pending.is_empty() {
    @gather(shader)
    @spread(shader)
  }
}

// Visits successors first, which carries liveness from anywhere in a nest of loops up to its head.
fn Worklist.gather(edit self, shader: Shader) {
  for i in 0..@postorder.size {
    at = @postorder[i]
    if @pending.has(at) { _ = @visit(shader, at) }
  }
}

// Carries liveness from the outermost heads back into their loops, by following each change depth
// first. It visits a block at most once, and leaves it pending if another change reaches it.
fn Worklist.spread(edit self, shader: Shader) {
  @stacked.clear()
  for i in reverse 0..@postorder.size {
    root = @postorder[i]
    if not (@pending.has(root) and @stacked.add(root)) { continue }

    @stack[0] = root
    var depth = 1
    while depth > 0 {
      depth -= 1
      at = @stack[depth]
      if not @visit(shader, at) { continue }
      for predecessor in @predecessors.neighbors(at) {
        if @stacked.add(predecessor) {
          @stack[depth] = predecessor
          depth += 1
        }
      }
    }
  }
}

// Brings one block's set up to date with its successors', and returns true if it grew.
fn Worklist.visit(edit self, shader: Shader, at: u32) -> Bool {
  @pending.remove(at)
  block = shader.blocks[at]
  find_live_before_exit(edit @live, block.exit, @live_in)
  for instruction in reverse block.instructions { step_back(edit @live, instruction) }
  if not @live_in[at].union_with(@live) { return false }

  for predecessor in @predecessors.neighbors(at) { @pending.add(predecessor) }
  true
}

// Sets live to the variables that are live after a block's last instruction.
pub fn find_live_before_exit(edit live: BitSet, exit: Exit, live_in: [BitSet]) {
  live.clear()
  exit.each_successor(next => { live.union_with(live_in[Int(next)]) })
  if exit.selector() is some(selector) { live.add(Int(selector)) }
}

// Turns the variables that are live after an instruction into those that are live before it. The
// write goes first, so that "x = x + y" leaves x live.
pub fn step_back(edit live: BitSet, instruction: Instruction) {
  if instruction.target() is some(target) { live.remove(Int(target)) }
  instruction.each_read(variable => { live.add(Int(variable)) })
}
