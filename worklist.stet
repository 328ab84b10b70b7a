// Pushes liveness backwards through a shader's blocks until nothing moves.

part proofs/worklist

import ./bands { Band, band_size, is_empty, union, without }
import ./graph { Graph, Node, has_predecessor, is_in_chain }
import ./meaning { is_live, is_live_out, leads_to, overwrites, reads_first }
import ./shader { Block }
import ./word_sets { is_in }

// One block's part of one band. live starts as the variables that the block reads before it writes
// them, and grows until it has all that are live at the block's start.
pub data Cell { live: Band = bands.empty, written: Band = bands.empty }

// Whether this bit of a band's cells says what each block does with the variable. The last cell is
// for the end of a run.
pub spec fn is_summary(cells: [Cell], bit: Int, blocks: [Block], v: Int) -> Bool {
  opaque
  cells.size == blocks.size + 1
    and not is_in(bit, cells[blocks.size].live)
    and every b in 0..blocks.size {
      is_in(bit, cells[b].live) == reads_first(blocks[b], 0, v)
        and is_in(bit, cells[b].written) == overwrites(blocks[b], 0, v)
    }
}

// Whether this bit of a band's cells is set just where the variable is live.
pub spec fn is_exact(cells: [Cell], bit: Int, blocks: [Block], v: Int) -> Bool {
  opaque
  cells.size == blocks.size + 1
    and not is_in(bit, cells[blocks.size].live)
    and every b in 0..blocks.size { is_in(bit, cells[b].live) == is_live(blocks, b, 0, v) }
}

// Whether each bit that was a variable's summary now says where that variable is live.
pub spec fn settles(before: [Cell], after: [Cell], blocks: [Block]) -> Bool {
  opaque
  every bit in 0..band_size {
    every v: Int {
      if is_summary(before, bit, blocks, v) { is_exact(after, bit, blocks, v) }
    }
  }
}

// Sets only grow, so nothing becomes live without a path to a read. A block is pending from the
// time that one of its successors' sets grows until it's next visited. The bits are by rank.
pub type Worklist { pending: List<u64>, stacked: List<u64>, stack: List<u32> }

pub fn Worklist.new(block_count: Size) -> Worklist {
  claim result.suits(block_count)

  Worklist {
    pending: word_sets.empty(block_count),
    stacked: word_sets.empty(block_count),
    stack: List.filled(block_count, u32(0)),
  }
}

pub spec fn Worklist.suits(self, block_count: Int) -> Bool {
  @pending.size == (block_count + 63) / 64
}

// This many are enough for loops that are nested six deep.
const plain_sweeps = 8

// Any order gives the same answer. But with postorder alone, liveness would cross one back edge in
// each sweep, and a deep nest of loops would take quadratic time. So if the first few sweeps aren't
// enough, two kinds take turns. Some graphs defeat those too, so this gives up and returns false
// once they could have taken a step for each block and variable, as a search does. With hundreds of
// cases in each block, that's before the first sweep.
internal simd fn Worklist.sweep(edit self, graph: Graph, edit cells: [Cell]) -> Bool {
  proved require @suits(graph.nodes.size), cells.size == graph.nodes.size + 1
  claim keeps_track(cells, old cells, graph.blocks)
  claim if result {
    every node in graph.nodes { is_settled(graph.blocks, cells, node.block) }
  }

  claim @suits(graph.nodes.size)
  claim terminates
  claim never allocates

  count = graph.nodes.size
  @pending.fill(u64.max_value())
  if count % 64 != 0 { @pending[count / 64] = (u64(1) << (count % 64)) - 1 }
  max_sweeps = band_size * count / (count + graph.links.size)
  for done in 0..max_sweeps {
    // Nothing is live without a path to a read, and no block that could still grow is forgotten.
    invariant keeps_track(cells, old cells, graph.blocks)
    invariant are_pending_or_settled(@pending, graph, cells)

    if done >= plain_sweeps { @spread(graph, edit cells) }
    gather(edit @pending, graph, edit cells)
    if @pending.all(word => word == 0) { return true }
  }

  false
}

// Visits successors first, which carries liveness from anywhere in a nest of loops up to its head.
simd fn gather(edit pending: [u64], graph: Graph, edit cells: [Cell]) {
  proved require are_pending_or_settled(pending, graph, cells)
  claim are_pending_or_settled(pending, graph, cells)
  claim keeps_track(cells, old cells, graph.blocks)

  for word in 0..pending.size {
    var ahead = pending[word], behind: u64 = 0
    while ahead != 0 {
      invariant are_pending_or_settled(pending.with_item_at(word, ahead | behind), graph, cells)
      decreases 64 - ahead.trailing_zeros()

      rank = 64 * word + ahead.trailing_zeros()
      passed = ahead ^ (ahead - 1)

      // Only this rank stops waiting, and whatever joins ahead comes after it.
      spec was_waiting = ahead | behind
      spec waiting = pending.with_item_at(word, was_waiting)
      prove every other in 0..graph.nodes.size {
        if other != rank and is_in(other, waiting) {
          is_in(other, pending.with_item_at(word, (ahead & (ahead - 1)) | behind))
        }
      }

      spec lowest = ahead.trailing_zeros()
      prove every later: u64 {
        ((ahead & (ahead - 1)) | (later & ~passed)).trailing_zeros() > lowest
      }

      ahead &= ahead - 1
      node = graph.nodes[rank]
      if not visit(graph, edit cells, node) { continue }

      near = node.near_predecessors
      spec still_waiting = ahead | behind
      ahead |= near & ~passed
      behind |= near & passed
      prove ahead | behind == still_waiting | near and rank / 64 == word
      spec marked = pending
      for far in graph.numbers_in(node.far_predecessors) {
        invariant every other in 0..graph.nodes.size {
          if is_in(other, marked) or is_in_chain(graph.links, node.far_predecessors, other) {
            is_in(other, pending) or is_in_chain(graph.links, _rest.rest, other)
          }
        }

        word_sets.add(edit pending, far)
      }

      // Every predecessor is now waiting, whether it's near or far.
      spec now_waiting = pending.with_item_at(word, ahead | behind)
      prove every other in 0..graph.nodes.size {
        if (other != rank and is_in(other, waiting))
            or has_predecessor(node, rank, graph.links, other) {
          is_in(other, now_waiting)
        }
      } by {
        word_sets.with_word(marked, word, was_waiting, other)
      }
    }

    pending[word] = behind
  }
}

// Carries liveness from the outermost heads back into their loops, by following each change depth
// first. It visits a block at most once, and leaves it pending if another change reaches it.
simd fn Worklist.spread(edit self, graph: Graph, edit cells: [Cell]) {
  proved require are_pending_or_settled(@pending, graph, cells)
  claim are_pending_or_settled(@pending, graph, cells)
  claim keeps_track(cells, old cells, graph.blocks)

  @stacked.fill(0)
  for word in reverse 0..@pending.size {
    loop {
      invariant are_pending_or_settled(@pending, graph, cells)
      invariant keeps_track(cells, old cells, graph.blocks) and room(cells) <= room(old cells)
      decreases (room(cells), ~(@stacked.get(word) else 0))

      roots = @pending[word] & ~@stacked[word]
      if roots == 0 { break }

      var depth = @push(0, word, u64(1) << (roots.bit_width() - 1))
      spec (room_before, stacked_before) = (room(cells), @stacked)
      while depth > 0 {
        invariant are_pending_or_settled(@pending, graph, cells)
        invariant room(cells) < room_before
          or (room(cells) == room_before and @stacked == stacked_before)
        decreases (room(cells), max(depth, 0))

        depth -= 1
        rank = @stack[depth]
        word_sets.remove(edit @pending, rank)
        node = graph.nodes[rank]
        if not visit(graph, edit cells, node) { continue }

        depth = @push(depth, rank / 64, node.near_predecessors)
        spec marked = @pending
        for far in graph.numbers_in(node.far_predecessors) {
          invariant every other in 0..graph.nodes.size {
            if is_in(other, marked) or is_in_chain(graph.links, node.far_predecessors, other) {
              is_in(other, @pending) or is_in_chain(graph.links, _rest.rest, other)
            }
          }

          depth = @push(depth, far / 64, u64(1) << (far % 64))
        }
      }
    }
  }
}

// Makes some of one word's ranks pending, and stacks those that are new. Returns the stack's depth.
inline fn Worklist.push(edit self, depth: Int, word: Int, ranks: u64) -> Int {
  claim 0 <= word < @pending.size
    and @pending == (old @pending).with_item_at(word, (old @pending)[word] | ranks)
  claim word < @stacked.size
    and @stacked == (old @stacked).with_item_at(word, (old @stacked)[word] | ranks)

  var fresh = ranks & ~@stacked[word], top = depth
  @pending[word] |= ranks
  @stacked[word] |= ranks
  while fresh != 0 {
    @stack[top] = u32(64 * word + fresh.trailing_zeros())
    top += 1
    fresh &= fresh - 1
  }

  top
}

// Brings one block's set up to date with its successors', and returns true if it grew.
inline fn visit(graph: Graph, edit cells: [Cell], node: Node) -> Bool {
  proved require graph.has(node), cells.size == graph.nodes.size + 1
  claim keeps_track(cells, old cells, graph.blocks)
  claim if result { room(cells) < room(old cells) } else { cells == old cells }

  // It settles the block, and can only unsettle those that lead to it.
  claim every rank, other in graph.nodes {
    if other == node or is_settled(graph.blocks, old cells, other.block) {
      is_settled(graph.blocks, cells, other.block)
        or (result and has_predecessor(node, graph.ranks[node.block], graph.links, rank))
    }
  }

  after = live_after(graph, cells, node)
  edit cell = cells[node.block]
  added = without(without(after, cell.written), cell.live)
  cell.live = union(cell.live, without(after, cell.written))
  proof growth_takes_room(
    old cells,
    cells,
    node.block,
    without(after, (old cells)[node.block].written),
  )
  prove every bit in 0..band_size {
    every v: Int {
      if tracks(old cells, bit, graph.blocks, v) { tracks(cells, bit, graph.blocks, v) }
    }
  } by {
    meaning.live_across_block(graph.blocks, node.block, 0, v)
    unfold tracks(old cells, bit, graph.blocks, v)
  }

  not is_empty(added)
}

// Returns one band of what's live once the node's exit has been taken.
internal inline fn live_after(graph: Graph, cells: [Cell], node: Node) -> Band {
  proved require graph.has(node), cells.size == graph.nodes.size + 1
  claim every bit in 0..band_size {
    if is_in_successor(graph.blocks, cells, node.block, bit) {
      is_in(bit, result)
    } else {
      is_in(bit, cells[graph.nodes.size].live) or not is_in(bit, result)
    }
  }

  claim every bit in 0..band_size {
    every v: Int {
      if is_exact(cells, bit, graph.blocks, v) {
        is_in(bit, result) == is_live_out(graph.blocks, node.block, v)
      }
    }
  }

  var after = union(cells[node.successors.first].live, cells[node.successors.second].live)
  for next in graph.numbers_in(node.successors.cases) {
    invariant every next in 0..cells.size {
      if is_in_chain(graph.links, _rest.rest, next) {
        is_in_chain(graph.links, node.successors.cases, next)
      }
    }

    invariant every bit in 0..band_size {
      every next in 0..graph.nodes.size {
        if leads_to(graph.blocks[node.block].exit, next) and is_in(bit, cells[next].live) {
          is_in(bit, after) or is_in_chain(graph.links, _rest.rest, next)
        }
      }
    }

    invariant every bit in 0..band_size {
      if is_in(bit, after) {
        is_in_successor(graph.blocks, cells, node.block, bit)
          or is_in(bit, cells[graph.nodes.size].live)
      }
    }

    after = union(after, cells[next].live)
  }

  after
}
