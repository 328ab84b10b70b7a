// Why following one variable at a time finds just what's live.

part of search

// Whether it has what the cells say about the ranks below end, and nothing else.
spec fn Column.is_loaded(self, bit: Int, cells: [Cell], graph: Graph, end: Int) -> Bool {
  every rank: Int {
    not @frontier.has_taken(rank)
      and @frontier.has_reached(rank) == (rank < end and is_live_in(cells, bit, graph, rank))
      and is_in(rank, @stops) == (rank < end and is_stop(cells, bit, graph, rank))
  }
}

spec fn is_live_in(cells: [Cell], bit: Int, graph: Graph, rank: Int) -> Bool {
  graph.nodes.get(rank) is some(node)
    and cells.get(node.block) is some(cell)
    and is_in(bit, cell.live)
}

spec fn is_stop(cells: [Cell], bit: Int, graph: Graph, rank: Int) -> Bool {
  graph.nodes.get(rank) is some(node)
    and cells.get(node.block) is some(cell)
    and is_in(bit, cell.written)
    and not is_in(bit, cell.live)
}

// Whether the cells are the earlier ones, but live in the ranks below end that it has found.
spec fn Column.is_stored(
  self,
  bit: Int,
  cells: [Cell],
  earlier: [Cell],
  graph: Graph,
  end: Int,
) -> Bool {
  cells.size == earlier.size and every b, cell in cells {
    is_in(bit, cell.live)
      == (is_in(bit, earlier[b].live)
        or (graph.ranks.get(b) is some(rank)
          and rank < end
          and @frontier.has_reached(rank)
          and not is_in(rank, @stops)))
  }
}

// For each rank, whether it's a stop or else this bit's variable is live there.
spec fn live_or_stops(cells: [Cell], bit: Int, graph: Graph) -> [Bool] {
  graph.nodes.map(node => is_live_or_stop(cells, bit, graph.blocks, node.block))
}

spec fn is_live_or_stop(cells: [Cell], bit: Int, blocks: [Block], block: Int) -> Bool {
  opaque
  cell = cells.get(block) else return false
  (is_in(bit, cell.written) and not is_in(bit, cell.live)) or every v: Int {
    if tracks(cells, bit, blocks, v) { is_live(blocks, block, 0, v) }
  }
}

// Whether this bit has crossed every edge that it can.
spec fn has_spread(cells: [Cell], bit: Int, blocks: [Block]) -> Bool {
  opaque
  cells.size == blocks.size + 1 and every from in 0..blocks.size {
    every to in 0..blocks.size {
      if leads_to(blocks[from].exit, to) and is_in(bit, cells[to].live) {
        is_in(bit, cells[from].live) or is_in(bit, cells[from].written)
      }
    }
  }
}

spec fn differ_only_in(bit: Int, cells: [Cell], earlier: [Cell]) -> Bool {
  cells.size == earlier.size and every b in 0..cells.size {
    cells[b].written == earlier[b].written and every other: Int {
      other == bit or is_in(other, cells[b].live) == is_in(other, earlier[b].live)
    }
  }
}
