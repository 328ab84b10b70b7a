// Why the worklist stops, and why it has found just what's live when it does.

part of worklist

// Whether this bit of a band's cells stands for the variable, and is somewhere on its way from what
// each block reads to what's live there.
pub spec fn tracks(cells: [Cell], bit: Int, blocks: [Block], v: Int) -> Bool {
  opaque
  cells.size == blocks.size + 1
    and not is_in(bit, cells[blocks.size].live)
    and every b in 0..blocks.size {
      is_in(bit, cells[b].written) == overwrites(blocks[b], 0, v)
        and if is_in(bit, cells[b].live) {
          is_live(blocks, b, 0, v)
        } else {
          not reads_first(blocks[b], 0, v)
        }
    }
}

// Whether each bit that stood for a variable still does.
pub spec fn keeps_track(cells: [Cell], earlier: [Cell], blocks: [Block]) -> Bool {
  every bit in 0..band_size {
    every v: Int {
      if tracks(earlier, bit, blocks, v) { tracks(cells, bit, blocks, v) }
    }
  }
}

pub spec fn is_in_successor(blocks: [Block], cells: [Cell], block: Int, bit: Int) -> Bool {
  0 <= block < blocks.size < cells.size and any next in 0..blocks.size {
    leads_to(blocks[block].exit, next) and is_in(bit, cells[next].live)
  }
}

// Whether the block already has all that its successors could give it.
pub spec fn is_settled(blocks: [Block], cells: [Cell], block: Int) -> Bool {
  opaque
  0 <= block < blocks.size < cells.size and every bit in 0..band_size {
    if is_in_successor(blocks, cells, block, bit) {
      is_in(bit, cells[block].live) or is_in(bit, cells[block].written)
    }
  }
}

spec fn are_pending_or_settled(pending: [u64], graph: Graph, cells: [Cell]) -> Bool {
  cells.size == graph.nodes.size + 1 and every rank, node in graph.nodes {
    is_in(rank, pending) or is_settled(graph.blocks, cells, node.block)
  }
}

pub proof fn nothing_pending_is_settled(graph: Graph, before: [Cell], after: [Cell]) {
  require keeps_track(after, before, graph.blocks)
  require every node in graph.nodes { is_settled(graph.blocks, after, node.block) }
  claim settles(before, after, graph.blocks)

  prove every bit in 0..band_size {
    every v: Int {
      if is_summary(before, bit, graph.blocks, v) { is_exact(after, bit, graph.blocks, v) }
    }
  } by {
    if is_summary(before, bit, graph.blocks, v) {
      summary_tracks(before, bit, graph.blocks, v)
      settled_is_exact(graph, after, bit, v)
    }
  }
}

proof fn summary_tracks(cells: [Cell], bit: Int, blocks: [Block], v: Int) {
  require is_summary(cells, bit, blocks, v)
  claim tracks(cells, bit, blocks, v)

  prove every b in 0..blocks.size {
    if reads_first(blocks[b], 0, v) { is_live(blocks, b, 0, v) }
  } by {
    meaning.live_across_block(blocks, b, 0, v)
  }
}

proof fn settled_is_exact(graph: Graph, cells: [Cell], bit: Int, v: Int) {
  require 0 <= bit < band_size, tracks(cells, bit, graph.blocks, v)
  require every node in graph.nodes { is_settled(graph.blocks, cells, node.block) }
  claim is_exact(cells, bit, graph.blocks, v)

  spec blocks = graph.blocks
  spec marks = cells[..blocks.size].map(cell => is_in(bit, cell.live))
  prove every block in 0..blocks.size {
    marks[block] or not meaning.is_owed_mark(blocks, marks, block, 0, v)
  } by {
    prove is_settled(blocks, cells, graph.nodes[graph.ranks[block]].block)
  }

  prove every block in 0..blocks.size {
    if is_live(blocks, block, 0, v) { marks[block] }
  } by {
    meaning.marks_cover_live(blocks, marks, block, v)
  }
}

// The bits that aren't set yet, read as numbers and added up. Setting any bit makes it smaller.
spec fn room(cells: [Cell]) -> Int {
  opaque

  claim result >= 0

  cells.sum(cell => room_in(cell.live))
}

spec fn room_in(band: Band) -> Int {
  Int(~band[0]) + Int(~band[1]) + Int(~band[2]) + Int(~band[3])
}

proof fn growth_takes_room(before: [Cell], after: [Cell], block: Int, more: Band) {
  require 0 <= block < before.size
  require after
    == before.with_item_at(block, Cell { ..before[block], live: union(before[block].live, more) })
  claim if is_empty(without(more, before[block].live)) {
    after == before
  } else {
    room(after) < room(before)
  }

  spec live = before[block].live
  word_loses_room(live[0], more[0])
  word_loses_room(live[1], more[1])
  word_loses_room(live[2], more[2])
  word_loses_room(live[3], more[3])
}

proof fn word_loses_room(word: u64, more: u64) {
  claim if more & ~word == 0 { word | more == word } else { ~(word | more) < ~word }
}
