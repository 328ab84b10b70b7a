// Pushes liveness backwards through a shader's blocks until nothing moves.

import ./bands { Band, is_empty, union, without }
import ./graph { Graph, Node }

// One block's part of one band. live starts as the variables that the block reads before it writes
// them, and grows until it has all that are live at the block's start.
pub data Cell { live: Band = bands.empty, written: Band = bands.empty }

// Sets only grow, so nothing becomes live without a path to a read. A block is pending from the
// time that one of its successors' sets grows until it's next visited. The bits are by rank.
pub type Worklist { pending: List<u64>, stacked: List<u64>, stack: List<u32> }

pub fn Worklist.new(block_count: Size) -> Worklist {
  words = block_count.ceil_div(64)
  Worklist {
    pending: List.filled(words, u64(0)),
    stacked: List.filled(words, u64(0)),
    stack: List.filled(block_count, u32(0)),
  }
}

// This many are enough for loops that are nested six deep.
const plain_sweeps = 8

// Any order gives the same answer. But with postorder alone, liveness would cross one back edge in
// each sweep, and a deep nest of loops would take quadratic time. So if the first few sweeps aren't
// enough, two kinds take turns.
pub simd fn Worklist.settle(edit self, graph: Graph, edit cells: [Cell]) {
  claim never allocates

  count = graph.nodes.size
  @pending.fill(u64.max_value())
  if count % 64 != 0 { @pending[count / 64] = (u64(1) << (count % 64)) - 1 }
  var sweeps = 0
  while @pending.any(word => word != 0) {
    gather(edit @pending, graph, edit cells)
    sweeps += 1
    if sweeps >= plain_sweeps { @spread(graph, edit cells) }
  }
}

// Visits successors first, which carries liveness from anywhere in a nest of loops up to its head.
simd fn gather(edit pending: [u64], graph: Graph, edit cells: [Cell]) {
  for word in 0..pending.size {
    var ahead = pending[word], behind: u64 = 0
    while ahead != 0 {
      rank = 64 * word + ahead.trailing_zeros()
      passed = ahead ^ (ahead - 1)
      ahead &= ahead - 1
      node = graph.nodes[rank]
      if not visit(graph, edit cells, node) { continue }

      near = node.near_predecessors
      ahead |= near & ~passed
      behind |= near & passed
      for far in graph.numbers_in(node.far_predecessors) {
        pending[far / 64] |= u64(1) << (far % 64)
      }
    }

    pending[word] = behind
  }
}

// Carries liveness from the outermost heads back into their loops, by following each change depth
// first. It visits a block at most once, and leaves it pending if another change reaches it.
simd fn Worklist.spread(edit self, graph: Graph, edit cells: [Cell]) {
  @stacked.fill(0)
  for word in reverse 0..@pending.size {
    loop {
      roots = @pending[word] & ~@stacked[word]
      if roots == 0 { break }

      var depth = @push(0, word, u64(1) << (roots.bit_width() - 1))
      while depth > 0 {
        depth -= 1
        rank = @stack[depth]
        @pending[rank / 64] &= ~(u64(1) << (rank % 64))
        node = graph.nodes[rank]
        if not visit(graph, edit cells, node) { continue }

        depth = @push(depth, rank / 64, node.near_predecessors)
        for far in graph.numbers_in(node.far_predecessors) {
          depth = @push(depth, far / 64, u64(1) << (far % 64))
        }
      }
    }
  }
}

// Makes some of one word's ranks pending, and stacks those that are new. Returns the stack's depth.
inline fn Worklist.push(edit self, depth: Int, word: Int, ranks: u64) -> Int {
  var fresh = ranks & ~@stacked[word], top = depth
  @pending[word] |= ranks
  @stacked[word] |= ranks
  while fresh != 0 {
    @stack[top] = u32(64 * word + fresh.trailing_zeros())
    top += 1
    fresh &= fresh - 1
  }

  top
}

// Brings one block's set up to date with its successors', and returns true if it grew.
inline fn visit(graph: Graph, edit cells: [Cell], node: Node) -> Bool {
  after = live_after(graph, cells, node)
  edit cell = cells[node.block]
  added = without(without(after, cell.written), cell.live)
  cell.live = union(cell.live, without(after, cell.written))
  not is_empty(added)
}

pub inline fn live_after(graph: Graph, cells: [Cell], node: Node) -> Band {
  var after = union(cells[node.successors.first].live, cells[node.successors.second].live)
  for next in graph.numbers_in(node.successors.cases) { after = union(after, cells[next].live) }
  after
}
